// All that a store keeps beside its diagram: the names of the options, the roots that hold the
// nodes, and when to make a pass.
import bytes { Bytes }
import ./auto { Trigger }
import ./blob
import ./diagram
import ./model { share }
import ./node { NodeId, OptionId }
import ./page { Damaged }
import ./pager { Pager }
import ./reference { Reference, is_numbered }
import ./refusal { Refusal }
import ./rule

// This page begins the blob that holds the Catalog.
const first_page: page.Number = diagram.shape_page + 1

pub data Catalog {
  // These are in the order that they were declared, which is that of their ids.
  options: Map<Text, OptionId> = Map(),
  // The root of the combinations that all the rules allow.
  current: NodeId = node.allowed,
  references: Map<Text, Reference> = Map(),
  trigger: Trigger = Trigger {},
}

pub Catalog is Bytes { is_saved = true }

// Starts an empty catalog, just after a new store's diagram.
pub fn create(edit pages: Pager) -> Catalog {
  if pages.allocate() != first_page { panic("a new diagram has one page") }
  Catalog {}
}

pub fn load(edit pages: Pager) -> Catalog {
  saved = blob.load(edit pages, first_page)
  bytes.try_decode<Catalog>(saved) else fail Damaged { what: "its names can't be read" }
}

pub fn Catalog.save(self, edit pages: Pager) {
  blob.save(edit pages, first_page, bytes.encode(self))
}

pub fn page_numbers(edit pages: Pager) -> List<page.Number> {
  blob.page_numbers(edit pages, first_page)
}

// The current rules, as a reference that was saved now would have them.
pub fn Catalog.present(self) -> Reference { Reference(@current, @options.size) }

pub fn Catalog.reference_named(self, name: Str) -> Reference {
  @references.get(name) else fail Refusal.unknown_reference(name)
}

pub fn Catalog.option_named(self, name: Str) -> OptionId {
  @options.get(name) else fail Refusal.unknown_option(name)
}

pub fn Catalog.check_new_name(self, name: Str) {
  if not rule.is_name(name) { fail Refusal.bad_name(name) }
  if @options.has(name) { fail Refusal.option_exists(name) }
}

pub fn Catalog.rename(edit self, old_name: Str, new_name: Str) {
  renamed = @option_named(old_name)
  @check_new_name(new_name)
  keep_name_in_each(edit @references, renamed, old_name)

  // The map is built again, since its entries have to stay in the order of their ids.
  @options = Map.of(@options.entry_list(), entry => {
    (if entry.value == renamed { Text(new_name) } else { entry.key }, entry.value)
  })

  proof if (old self).has_sound_names() { keeping_names(self, old self) }
}

fn keep_name_in_each(edit references: Map<Text, Reference>, option: OptionId, name: Str) {
  for _, edit saved in references {
    invariant every key, before in old references {
      references.get(key) is some(now)
        and if _rest.has(key) { now == before } else { now.has_kept(before, option, name) }
    }

    saved.keep_name(option, name)
  }
}

pub spec fn Catalog.has_sound_names(self) -> Bool {
  is_numbered(@options) and every _, saved in @references { saved.has_sound_names(@options) }
}

pub spec fn Catalog.keeps_saved(self, was: Catalog) -> Bool {
  every name, saved in was.references {
    @references.get(name) is some(kept)
      and kept.root == saved.root
      and kept.option_count == saved.option_count
      and if is_numbered(was.options) and saved.option_count <= was.options.size {
        every option in 0..saved.option_count {
          kept.name_of(@options, option) == saved.name_of(was.options, option)
        }
      }
  }
}

proof fn keeping_names(now: Catalog, was: Catalog) {
  require was.has_sound_names(), now.keeps_saved(was), now.options.size == was.options.size
  require every name, kept in now.references {
    was.references.has(name) and kept.names_only_its_own()
  }

  claim every _, kept in now.references { kept.has_sound_names(now.options) }
}

pub spec fn saved_shares(references: Map<Text, Reference>, id: NodeId) -> Int {
  claim result >= 0 and every _, saved in references { result >= share(id, saved.root) }

  references.entry_list().sum(entry => share(id, entry.value.root))
}
