// The engine: a diagram, the names of its options, and the roots that hold it. A change lasts only
// once it's committed. After any failure, close the store, which discards the rest.
import big { Nat }
import bytes { Bytes }
import ./audit
import ./auto { Setting, Threshold, Trigger }
import ./blob
import ./diagram { Diagram }
import ./logic
import ./model { Combination, Meaning, share }
import ./node { NodeId, OptionId }
import ./page { Damaged }
import ./page_files { Access }
import ./pager { CachePages }
import ./query { Choice }
import ./rule
import ./sift

const catalog_page: page.Number = diagram.shape_page + 1

data Catalog {
  // These are in the order that they were declared, which is that of their ids.
  options: Map<Text, OptionId> = Map(),
  // The root of the combinations that all the rules allow.
  current: NodeId = node.allowed,
  references: Map<Text, Reference> = Map(),
  trigger: Trigger = Trigger {},
}

// A root as it was once saved. It covers only the options that had been declared by then.
data Reference {
  root: NodeId,
  option_count: Size,
  // The name that an option had then, for each that has been renamed since.
  former_names: Map<OptionId, Text> = Map(),
}

Catalog is Bytes { is_saved = true }

pub type Store { graph: Diagram, catalog: Catalog }
  // Only `drop` removes a reference, and only `rename` changes one.
  claim every method except [drop, rename] {
    every name, saved in old @catalog.references { @catalog.references.get(name) == saved }
  }
  // Even then it keeps its root, its options and its names for them.
  claim every method except [drop] { @catalog.keeps_saved(old @catalog) }
  claim every method except [declare, rename] { identical(@catalog.options, old @catalog.options) }
  claim every method except [verify] {
    if succeeds and @graph.pages.reads_back { old @graph.pages.reads_back }
  }
  // Whatever is done to a sound store, it stays sound, and its references allow what they did.
  claim every method except [verify] {
    if succeeds and @graph.pages.reads_back and old @is_sound() {
      @is_sound() and @keeps_references(old self)
    }
  }
  claim every method except [set_auto] { @catalog.trigger.setting == old @catalog.trigger.setting }
  // Nothing else changes what the current rules allow.
  claim every method except [add_rules, restore, verify] {
    if succeeds and @graph.pages.reads_back and old @is_sound() {
      identical(@allowed(), old @allowed())
    }
  }

// The diagram is sound, and each node's count is just that of its branches and roots.
spec fn Store.is_sound(self) -> Bool {
  @graph.is_sound()
    and (every id: NodeId {
      @graph.model.held(id) == share(id, @catalog.current) + saved_shares(@catalog.references, id)
    })
    and @catalog.options.size == @graph.levels.size
    and @catalog.has_sound_names()
}

spec fn Catalog.has_sound_names(self) -> Bool {
  is_numbered(@options) and every _, saved in @references { saved.has_sound_names(@options) }
}

// Each option has one name, and a map has no name twice.
spec fn is_numbered(options: Map<Text, OptionId>) -> Bool {
  every index, entry in options.entry_list() { entry.value == index }
}

// What a reference calls an option, given the names that the options have now.
spec fn Reference.name_of(self, options: Map<Text, OptionId>, option: Int) -> Text? {
  if option >= @option_count { return none }
  if OptionId.of(option) is some(id) and @former_names.get(id) is some(former) { return former }
  options.entry_list().get(option)?.key
}

// It has a different name for each of its options, and none for any other.
spec fn Reference.has_sound_names(self, options: Map<Text, OptionId>) -> Bool {
  @option_count <= options.size
    and (every option, _ in @former_names { option < @option_count })
    and every second in 0..@option_count {
      every first in 0..second { @name_of(options, first) != @name_of(options, second) }
    }
}

spec fn Catalog.keeps_saved(self, was: Catalog) -> Bool {
  every name, saved in was.references {
    @references.get(name) is some(kept)
      and kept.root == saved.root
      and kept.option_count == saved.option_count
      and if is_numbered(was.options) and saved.option_count <= was.options.size {
        every option in 0..saved.option_count {
          kept.name_of(@options, option) == saved.name_of(was.options, option)
        }
      }
  }
}

proof fn keeping_names(now: Catalog, was: Catalog) {
  require was.has_sound_names(), now.keeps_saved(was), now.options.size == was.options.size
  require every name, kept in now.references {
    was.references.has(name) and every option, _ in kept.former_names { option < kept.option_count }
  }

  claim every _, kept in now.references { kept.has_sound_names(now.options) }
}

spec fn saved_shares(references: Map<Text, Reference>, id: NodeId) -> Int {
  claim result >= 0 and every _, saved in references { result >= share(id, saved.root) }

  references.entry_list().sum(entry => share(id, entry.value.root))
}

spec fn Store.allowed(self) -> Meaning { @graph.model.meaning(@catalog.current) }

spec fn Store.keeps_references(self, was: Store) -> Bool {
  every _, saved in was.catalog.references {
    identical(@graph.model.meaning(saved.root), was.graph.model.meaning(saved.root))
  }
}

// Which models a query is about: those of a saved reference, or else of the current rules.
pub data Selection { reference: Text? = none, having: List<Text> = [], lacking: List<Text> = [] }

pub type Refusal =
  | bad_name(Text)
  | option_exists(Text)
  | unknown_option(Text)
  | later_option(Text)
  | later_name(name: Text, former: Text)
  | reference_exists(Text)
  | unknown_reference(Text)
  | picked_both_ways(Text)
  | nothing_below(Text)
  | no_model_left(line: Int)

pub Refusal is Shown {
  fn text(self) -> Text {
    match self {
      :bad_name(name) =>
        "\"{name}\" can't be a name: use letters, digits and _ . - and no word of the rule language"
      :option_exists(name) => "there's already an option named {name}"
      :unknown_option(name) => "no option is named {name}"
      :later_option(name) => "{name} was declared after that reference was saved"
      :later_name(name, former) => "{name} was named {former} when that reference was saved"
      :reference_exists(name) => "there's already a reference named {name}"
      :unknown_reference(name) => "no reference is named {name}"
      :picked_both_ways(name) => "a model can't be both with and without {name}"
      :nothing_below(name) => "{name} is asked last, so there's nothing to swap it with"
      :no_model_left(line) => "line {line}: this rule would leave no valid model"
    }
  }
}

pub fn open(folder: Path, access: Access, cache: CachePages) -> Store {
  claim if succeeds and access is :creating {
    result.is_sound() and result.allowed() == :always(true)
  }

  pages = pager.open(folder, access, cache)
  if access is :creating {
    var graph = diagram.create(pages)
    if graph.pages.allocate() != catalog_page { panic("a new diagram has one page") }
    return Store { graph, catalog: Catalog {} }
  }

  var graph = diagram.open(pages)
  saved = blob.load(edit graph.pages, catalog_page)
  catalog = bytes.try_decode<Catalog>(saved) else fail Damaged { what: "its names can't be read" }
  if catalog.options.size != graph.option_count() {
    fail Damaged { what: "its names don't match its levels" }
  }

  Store { graph, catalog }
}

pub fn Store.commit(edit self) {
  claim if succeeds { Diagram.commit returned _ }

  blob.save(edit @graph.pages, catalog_page, bytes.encode(@catalog))
  @graph.commit()
}

pub fn Store.close(take self) { (take @graph).close() }

pub fn Store.node_count(self) -> Size { @graph.node_count() }

pub fn Store.page_count(self) -> Int { @graph.pages.page_count() }

// It's none if adding rules never makes a pass.
pub fn Store.threshold(self) -> Threshold? {
  // An option that has no node makes no difference to the default limit.
  claim if @is_sound() and @catalog.trigger.setting is :on {
    used = @graph.shape.tables.count(unique => unique.size > 0)
    result is some(found) and found.limit == max(used * used / 10, 2000)
  }

  @catalog.trigger.threshold(@graph.used_options)
}

pub fn Store.set_auto(edit self, setting: Setting) { @catalog.trigger.setting = setting }

pub fn Store.declare(edit self, names: [Text]) {
  for name in names {
    @check_new_name(name)
    @catalog.options[name] = @graph.add_option()
  }

  @lower_mark()
}

// The diagram knows an option only by its id, so no node changes.
pub fn Store.rename(edit self, old_name: Str, new_name: Str) {
  spec was = old @catalog.options
  claim identical(@graph, old @graph) and @catalog.current == old @catalog.current
  claim if fails { identical(self, old self) }
  claim if is_numbered(was) {
    succeeds == (was.has(old_name) and rule.is_name(new_name) and not was.has(new_name))
  }

  // Each option keeps its id and its place, and only the one has another name.
  claim if succeeds and is_numbered(was) {
    @catalog.options.size == was.size and every option, entry in @catalog.options.entry_list() {
      name = was.entry_list()[option].key
      entry.value == option and entry.key == if name == old_name { new_name } else { name }
    }
  }

  renamed = @option_named(@current(), old_name)
  @check_new_name(new_name)

  // A reference's answers never change, so it keeps the name that it was saved with.
  for _, edit saved in @catalog.references {
    invariant every name, before in old @catalog.references {
      @catalog.references.get(name) is some(now)
        and now.root == before.root
        and now.option_count == before.option_count
        and every option: OptionId {
          now.former_names.get(option)
            == if option == renamed
                and option < before.option_count
                and not _rest.has(name)
                and not before.former_names.has(option) {
                  some(Text(old_name))
                } else {
                  before.former_names.get(option)
                }
        }
    }

    if renamed < saved.option_count and not saved.former_names.has(renamed) {
      saved.former_names[renamed] = old_name
    }
  }

  // The map is built again, since its entries have to stay in the order of their ids.
  @catalog.options = Map.of(@catalog.options.entry_list(), entry => {
    (if entry.value == renamed { Text(new_name) } else { entry.key }, entry.value)
  })

  proof if (old @catalog).has_sound_names() { keeping_names(@catalog, old @catalog) }
  @lower_mark()
}

fn Store.check_new_name(self, name: Str) {
  if not rule.is_name(name) { fail Refusal.bad_name(name) }
  if @catalog.options.has(name) { fail Refusal.option_exists(name) }
}

// Adds the rule on each line. Returns the passes that it made, each with the line that it followed.
pub fn Store.add_rules(edit self, text: Str) -> List<(Int, Pass)> {
  claim if old @catalog.current != node.forbidden { @catalog.current != node.forbidden }

  // What's left is just what was allowed before, and follows every rule that was read.
  claim if succeeds and @graph.pages.reads_back and old @is_sound() {
    every rule.parse_lines(_, _) returned rules { @narrows(old @allowed(), rules) }
  }

  // The rules and their passes are all left to the caller's one commit.
  claim sift.commits_nothing()

  // No rule leaves more nodes than `auto` would show, and none starts a pass if that's off.
  claim if succeeds {
    every rule.parse_lines(_, _) returned rules { rules.is_empty() or @is_within_threshold() }
  }

  claim if old @catalog.trigger.setting is :off { sift.run_pass never called }

  parsed = rule.parse_lines(text, @catalog.options)
  var passes = List<(Int, Pass)>()
  for done, (line, added) in parsed {
    invariant if @graph.pages.reads_back and old @is_sound() {
      @is_sound() and @keeps_references(old self) and @narrows(old @allowed(), parsed[..done])
    }

    invariant done == 0 or @is_within_threshold()

    root = logic.constrain(edit @graph, @catalog.current, added)
    if root == node.forbidden { fail Refusal.no_model_left(line) }
    @graph.release(replace(edit @catalog.current, root))
    @lower_mark()
    if @threshold() is some(threshold) and @node_count() > threshold.next_pass_above {
      passes.push((line, @make_pass(:left_to_caller, _ => {})))
    }
  }

  passes
}

spec fn Store.is_within_threshold(self) -> Bool {
  if @threshold() is some(shown) { @node_count() <= shown.next_pass_above }
}

spec fn Store.narrows(self, before: Meaning, rules: [(Int, rule.Rule)]) -> Bool {
  every combination: Combination {
    @allowed().allows(combination)
      == (before.allows(combination) and every numbered in rules { numbered.1.allows(combination) })
  }
}

// Keeps the combinations that are allowed now, under a name.
pub fn Store.save(edit self, name: Str) {
  claim if succeeds { @catalog.references.get(name) == @current() }

  if not rule.is_name(name) { fail Refusal.bad_name(name) }
  if @catalog.references.has(name) { fail Refusal.reference_exists(name) }
  @graph.retain(@catalog.current)
  @catalog.references[name] = @current()
  @lower_mark()
}

// Goes back to a reference's combinations, in place of the current rules.
pub fn Store.restore(edit self, name: Str) {
  claim if succeeds { @catalog.references.get(name)?.root == @catalog.current }

  root = @reference_named(name).root
  @graph.retain(root)
  @graph.release(replace(edit @catalog.current, root))
  @lower_mark()
}

pub fn Store.drop(edit self, name: Str) {
  claim every kept, saved in old @catalog.references {
    kept == name or @catalog.references.get(kept) == saved
  }

  root = @reference_named(name).root
  @catalog.references.retain((other, _) => other != name)
  @graph.release(root)
  @lower_mark()
}

// Returns each reference's name and root, in the order that they were saved.
pub fn Store.references(self) -> List<(Text, NodeId)> {
  @catalog.references.map((name, reference) => (Text(name), reference.root))
}

// Returns each option's name and its number of nodes, in the order that they're asked.
pub fn Store.order(self) -> List<(Text, Size)> {
  names = @catalog.options.keys()
  @graph.shape.order.map(option => (names[option], @graph.shape.tables[option].size))
}

// Swaps an option with the one that's asked next.
pub fn Store.swap(edit self, name: Str) {
  level = @graph.levels[@option_named(@current(), name)]
  if level + 1 == @graph.option_count() { fail Refusal.nothing_below(name) }
  @graph.swap(level)
  @lower_mark()
}

pub data Pass { nodes_before: Int, nodes_after: Int, swaps: Int }

// Makes a reordering pass, which commits each swap. `on_swap` then gets the options that are now
// above and below, and the number of nodes.
pub fn Store.reorder(edit self, on_swap: fn(Str, Str, Int)) -> Pass {
  // Wherever a kill stops it, the last commit is as sound as the store was, with the same meanings.
  claim before Diagram.commit(committed) { committed.preserves(old @graph) }
  claim before sift.run_pass(_, commits, _) { commits is :each_swap }

  // A swap's commit doesn't save the catalog, so any earlier change has to go first.
  @commit()

  names = @catalog.options.keys()
  @make_pass(:each_swap, made => on_swap(names[made.upper], names[made.lower], made.size))
}

fn Store.make_pass(edit self, commits: sift.Commits, on_swap: fn(sift.Swap)) -> Pass {
  claim @catalog.trigger.mark == if succeeds { @node_count() } else { old @catalog.trigger.mark }

  nodes_before = @node_count()
  var swaps = 0
  nodes_after = sift.run_pass(edit @graph, commits, made => {
    swaps += 1
    on_swap(made)
  })

  @catalog.trigger.mark = nodes_after
  Pass { nodes_before, nodes_after, swaps }
}

pub fn Store.count(edit self, selection: Selection) -> Nat {
  claim if succeeds and @graph.pages.reads_back and old @is_sound() {
    if @subject_of(selection) returns subject and @picks(subject, selection) returns picks {
      result.value() == query.model_count(@graph.model.meaning(subject.root), picks, [])
    }
  }

  subject = @subject_of(selection)
  picks = @picks(subject, selection)
  query.count(edit @graph, subject.root, picks)
}

// Returns each option's name and the choice that's left for it, or none if there's no valid model.
pub fn Store.choices(edit self, selection: Selection) -> List<(Text, Choice)>? {
  claim if succeeds and @graph.pages.reads_back and old @is_sound() {
    if @subject_of(selection) returns subject and @picks(subject, selection) returns picks {
      meaning = @graph.model.meaning(subject.root)
      (result is not none) == query.has_model(meaning, picks)
        and if result is some(listed) {
          listed.size == subject.option_count and every option, item in listed {
            subject.name_of(@catalog.options, option) == item.0
              and item.1.can_have == query.is_possible(meaning, picks, option, true)
              and item.1.can_lack == query.is_possible(meaning, picks, option, false)
          }
        }
    }
  }

  subject = @subject_of(selection)
  picks = @picks(subject, selection)
  found = try query.choices(edit @graph, subject.root, picks)
  var named = @catalog.options.map(
    (name, option) => (Text(subject.former_names.get(option) else name), found[option])
  )
  named.truncate(subject.option_count)
  named
}

pub fn Store.verify(edit self) {
  catalog_pages = blob.page_numbers(edit @graph.pages, catalog_page)
  roots = @catalog.references.map((_, reference) => reference.root) + [@catalog.current]
  audit.verify(edit @graph, roots, catalog_pages)
}

// Even a change that frees no nodes calls this, since an interrupted `reorder` may have.
fn Store.lower_mark(edit self) {
  @catalog.trigger.mark = min(@catalog.trigger.mark, @node_count())
}

fn Store.current(self) -> Reference {
  Reference { root: @catalog.current, option_count: @catalog.options.size }
}

fn Store.reference_named(self, name: Str) -> Reference {
  @catalog.references.get(name) else fail Refusal.unknown_reference(name)
}

fn Store.subject_of(self, selection: Selection) -> Reference {
  claim if succeeds {
    if selection.reference is some(name) {
      @catalog.references.get(name) == result
    } else {
      result.root == @catalog.current
        and result.option_count == @catalog.options.size
        and result.former_names.is_empty()
    }
  }

  if selection.reference is some(name) { @reference_named(name) } else { @current() }
}

fn Store.picks(self, subject: Reference, selection: Selection) -> List<Bool?> {
  spec is_named = is_numbered(@catalog.options) and subject.has_sound_names(@catalog.options)
  claim if succeeds {
    result.size == max(subject.option_count, @catalog.options.size)
  }

  claim if succeeds and is_named {
    every option, pick in result {
      pick
        == if @names_option(subject, selection.having, option) {
          some(true)
        } else if @names_option(subject, selection.lacking, option)
            or option >= subject.option_count {
              some(false)
            } else {
              none
            }
    }
  }

  var picks = List<Bool?>.filled(subject.option_count, none)

  // Its nodes never ask about later options, so fixing those just keeps them out of the count.
  picks.grow_to(@catalog.options.size, false)
  spec blank = picks
  for done, name in selection.having {
    invariant if is_named {
      every option, pick in picks {
        pick
          == if @names_option(subject, selection.having[..done], option) {
            some(true)
          } else {
            blank[option]
          }
      }
    }

    picks[@option_named(subject, name)] = true
  }

  spec having = picks
  for done, name in selection.lacking {
    invariant if is_named {
      every option, pick in picks {
        pick
          == if having[option] != true
              and @names_option(subject, selection.lacking[..done], option) {
                some(false)
              } else {
                having[option]
              }
      }
    }

    option = @option_named(subject, name)
    if picks[option] == true { fail Refusal.picked_both_ways(name) }
    picks[option] = false
  }

  picks
}

spec fn Store.names_option(self, subject: Reference, names: [Text], option: Int) -> Bool {
  any name in names { subject.name_of(@catalog.options, option) == name }
}

fn Store.option_named(self, subject: Reference, name: Str) -> OptionId {
  claim if is_numbered(@catalog.options) and subject.has_sound_names(@catalog.options) {
    every option: Int {
      (succeeds and result == option) == (subject.name_of(@catalog.options, option) == name)
    }
  }

  for option, former in subject.former_names {
    if former == name { return option }
  }

  option = @catalog.options.get(name) else fail Refusal.unknown_option(name)
  if option >= subject.option_count { fail Refusal.later_option(name) }
  if subject.former_names.get(option) is some(former) { fail Refusal.later_name(name, former) }
  option
}
