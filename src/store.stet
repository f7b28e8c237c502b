// The engine's commands, which work on a diagram and its catalog together. A change lasts only once
// it's committed. After any failure, close the store, which discards the rest.
import big { Nat }
import ./audit
import ./auto { Setting, Threshold }
import ./catalog { Catalog, saved_shares }
import ./diagram { Diagram }
import ./logic
import ./model { Combination, Meaning, share }
import ./node { NodeId }
import ./page { Damaged }
import ./page_files { Access }
import ./pager { CachePages }
import ./query { Choice }
import ./reference { is_numbered }
import ./refusal { Refusal }
import ./rule
import ./selection { Selection }
import ./sift

pub type Store { graph: Diagram, catalog: Catalog }
  // Only `drop` removes a reference, and only `rename` changes one.
  claim every method except [drop, rename] {
    every name, saved in old @catalog.references { @catalog.references.get(name) == saved }
  }
  // Even then it keeps its root, its options and its names for them.
  claim every method except [drop] { @catalog.keeps_saved(old @catalog) }
  claim every method except [declare, rename] { identical(@catalog.options, old @catalog.options) }
  claim every method except [verify] {
    if succeeds and @graph.pages.reads_back { old @graph.pages.reads_back }
  }
  // Whatever is done to a sound store, it stays sound, and its references allow what they did.
  claim every method except [verify] {
    if succeeds and @graph.pages.reads_back and old @is_sound() {
      @is_sound() and @keeps_references(old self)
    }
  }
  claim every method except [set_auto] { @catalog.trigger.setting == old @catalog.trigger.setting }
  // Each change ends with `lower_mark`, and a new command won't be proved if it forgets. Those that
  // are left out may make a pass, or else keep the mark.
  claim every pub method except [add_rules, reorder, set_auto, commit, count, choices, verify] {
    if succeeds {
      @catalog.trigger.mark == min(old @catalog.trigger.mark, @node_count())
    }
  }
  // Nothing else changes what the current rules allow.
  claim every method except [add_rules, restore, verify] {
    if succeeds and @graph.pages.reads_back and old @is_sound() {
      identical(@allowed(), old @allowed())
    }
  }

// The diagram is sound, and each node's count is just that of its branches and roots.
spec fn Store.is_sound(self) -> Bool {
  @graph.is_sound()
    and (every id: NodeId {
      @graph.model.held(id) == share(id, @catalog.current) + saved_shares(@catalog.references, id)
    })
    and @catalog.options.size == @graph.levels.size
    and @catalog.has_sound_names()
}

spec fn Store.allowed(self) -> Meaning { @graph.model.meaning(@catalog.current) }

spec fn Store.keeps_references(self, was: Store) -> Bool {
  every _, saved in was.catalog.references {
    identical(@graph.model.meaning(saved.root), was.graph.model.meaning(saved.root))
  }
}

pub fn open(folder: Path, access: Access, cache: CachePages) -> Store {
  claim if succeeds and access is :creating {
    result.is_sound() and result.allowed() == :always(true)
  }

  pages = pager.open(folder, access, cache)
  if access is :creating {
    var graph = diagram.create(pages)
    empty = catalog.create(edit graph.pages)
    return Store { graph, catalog: empty }
  }

  var graph = diagram.open(pages)
  loaded = catalog.load(edit graph.pages)
  if loaded.options.size != graph.option_count() {
    fail Damaged { what: "its names don't match its levels" }
  }

  Store { graph, catalog: loaded }
}

pub fn Store.commit(edit self) {
  claim if succeeds { Diagram.commit returned _ }

  @catalog.save(edit @graph.pages)
  @graph.commit()
}

pub fn Store.close(take self) { (take @graph).close() }

pub fn Store.node_count(self) -> Size { @graph.node_count() }

pub fn Store.page_count(self) -> Int { @graph.pages.page_count() }

// It's none if adding rules never makes a pass.
pub fn Store.threshold(self) -> Threshold? {
  // An option that has no node makes no difference to the default limit.
  claim if @is_sound() and @catalog.trigger.setting is :on {
    used = @graph.shape.tables.count(unique => unique.size > 0)
    result is some(found) and found.limit == max(used * used / 10, 2000)
  }

  @catalog.trigger.threshold(@graph.used_options)
}

pub fn Store.set_auto(edit self, setting: Setting) { @catalog.trigger.setting = setting }

pub fn Store.declare(edit self, names: [Text]) {
  for name in names {
    @catalog.check_new_name(name)
    @catalog.options[name] = @graph.add_option()
  }

  @lower_mark()
}

// The diagram knows an option only by its id, so no node changes.
pub fn Store.rename(edit self, old_name: Str, new_name: Str) {
  spec was = old @catalog.options
  claim identical(@graph, old @graph) and @catalog.current == old @catalog.current
  claim if fails { identical(self, old self) }
  claim if is_numbered(was) {
    succeeds == (was.has(old_name) and rule.is_name(new_name) and not was.has(new_name))
  }

  // Each option keeps its id and its place, and only the one has another name.
  claim if succeeds and is_numbered(was) {
    @catalog.options.size == was.size and every option, entry in @catalog.options.entry_list() {
      name = was.entry_list()[option].key
      entry.value == option and entry.key == if name == old_name { new_name } else { name }
    }
  }

  @catalog.rename(old_name, new_name)
  @lower_mark()
}

// Adds the rule on each line. Returns the passes that it made, each with the line that it followed.
pub fn Store.add_rules(edit self, text: Str) -> List<(Int, Pass)> {
  claim if old @catalog.current != node.forbidden { @catalog.current != node.forbidden }

  // What's left is just what was allowed before, and follows every rule that was read.
  claim if succeeds and @graph.pages.reads_back and old @is_sound() {
    every rule.parse_lines(_, _) returned rules { @narrows(old @allowed(), rules) }
  }

  // The rules and their passes are all left to the caller's one commit.
  claim sift.commits_nothing()

  // No rule leaves more nodes than `auto` would show, and none starts a pass if that's off.
  claim if succeeds {
    every rule.parse_lines(_, _) returned rules { rules.is_empty() or @is_within_threshold() }
  }

  claim if old @catalog.trigger.setting is :off { sift.run_pass never called }

  // Each rule lowers the mark, as any other change does.
  claim if succeeds {
    every rule.parse_lines(_, _) returned rules {
      rules.is_empty() or @catalog.trigger.mark <= @node_count()
    }
  }

  parsed = rule.parse_lines(text, @catalog.options)
  var passes = List<(Int, Pass)>()
  for done, (line, added) in parsed {
    invariant if @graph.pages.reads_back and old @is_sound() {
      @is_sound() and @keeps_references(old self) and @narrows(old @allowed(), parsed[..done])
    }

    invariant done == 0 or (@is_within_threshold() and @catalog.trigger.mark <= @node_count())

    root = logic.constrain(edit @graph, @catalog.current, added)
    if root == node.forbidden { fail Refusal.no_model_left(line) }
    @graph.release(replace(edit @catalog.current, root))
    @lower_mark()
    if @threshold() is some(threshold) and @node_count() > threshold.next_pass_above {
      passes.push((line, @make_pass(:left_to_caller, _ => {})))
    }
  }

  passes
}

spec fn Store.is_within_threshold(self) -> Bool {
  if @threshold() is some(shown) { @node_count() <= shown.next_pass_above }
}

spec fn Store.narrows(self, before: Meaning, rules: [(Int, rule.Rule)]) -> Bool {
  every combination: Combination {
    @allowed().allows(combination)
      == (before.allows(combination) and every numbered in rules { numbered.1.allows(combination) })
  }
}

// Keeps the combinations that are allowed now, under a name.
pub fn Store.save(edit self, name: Str) {
  claim if succeeds { @catalog.references.get(name) == @catalog.present() }

  if not rule.is_name(name) { fail Refusal.bad_name(name) }
  if @catalog.references.has(name) { fail Refusal.reference_exists(name) }
  @graph.retain(@catalog.current)
  @catalog.references[name] = @catalog.present()
  @lower_mark()
}

// Goes back to a reference's combinations, in place of the current rules.
pub fn Store.restore(edit self, name: Str) {
  claim if succeeds { @catalog.references.get(name)?.root == @catalog.current }

  root = @catalog.reference_named(name).root
  @graph.retain(root)
  @graph.release(replace(edit @catalog.current, root))
  @lower_mark()
}

pub fn Store.drop(edit self, name: Str) {
  claim every kept, saved in old @catalog.references {
    kept == name or @catalog.references.get(kept) == saved
  }

  root = @catalog.reference_named(name).root
  @catalog.references.retain((other, _) => other != name)
  @graph.release(root)
  @lower_mark()
}

// Returns each reference's name and root, in the order that they were saved.
pub fn Store.references(self) -> List<(Text, NodeId)> {
  @catalog.references.map((name, saved) => (Text(name), saved.root))
}

// Returns each option's name and its number of nodes, in the order that they're asked.
pub fn Store.order(self) -> List<(Text, Size)> {
  names = @catalog.options.keys()
  @graph.shape.order.map(option => (names[option], @graph.shape.tables[option].size))
}

// Swaps an option with the one that's asked next.
pub fn Store.swap(edit self, name: Str) {
  level = @graph.levels[@catalog.option_named(name)]
  if level + 1 == @graph.option_count() { fail Refusal.nothing_below(name) }
  @graph.swap(level)
  @lower_mark()
}

pub data Pass { nodes_before: Int, nodes_after: Int, swaps: Int }

// Makes a reordering pass, which commits each swap. `on_swap` then gets the options that are now
// above and below, and the number of nodes.
pub fn Store.reorder(edit self, on_swap: fn(Str, Str, Int)) -> Pass {
  // Wherever a kill stops it, the last commit is as sound as the store was, with the same meanings.
  claim before Diagram.commit(committed) { committed.preserves(old @graph) }
  claim before sift.run_pass(_, commits, _) { commits is :each_swap }

  // A swap's commit doesn't save the catalog, so any earlier change has to go first.
  @commit()

  names = @catalog.options.keys()
  @make_pass(:each_swap, made => on_swap(names[made.upper], names[made.lower], made.size))
}

fn Store.make_pass(edit self, commits: sift.Commits, on_swap: fn(sift.Swap)) -> Pass {
  claim @catalog.trigger.mark == if succeeds { @node_count() } else { old @catalog.trigger.mark }

  nodes_before = @node_count()
  var swaps = 0
  nodes_after = sift.run_pass(edit @graph, commits, made => {
    swaps += 1
    on_swap(made)
  })

  @catalog.trigger.mark = nodes_after
  Pass { nodes_before, nodes_after, swaps }
}

pub fn Store.count(edit self, selection: Selection) -> Nat {
  claim if succeeds and @graph.pages.reads_back and old @is_sound() {
    if selection.subject(@catalog) returns subject
        and selection.picks(subject, @catalog.options) returns picks {
      result.value() == query.model_count(@graph.model.meaning(subject.root), picks, [])
    }
  }

  subject = selection.subject(@catalog)
  picks = selection.picks(subject, @catalog.options)
  query.count(edit @graph, subject.root, picks)
}

// Returns each option's name and the choice that's left for it, or none if there's no valid model.
pub fn Store.choices(edit self, selection: Selection) -> List<(Text, Choice)>? {
  claim if succeeds and @graph.pages.reads_back and old @is_sound() {
    if selection.subject(@catalog) returns subject
        and selection.picks(subject, @catalog.options) returns picks {
      meaning = @graph.model.meaning(subject.root)
      (result is not none) == query.has_model(meaning, picks)
        and if result is some(listed) {
          listed.size == subject.option_count and every option, item in listed {
            subject.name_of(@catalog.options, option) == item.0
              and item.1.can_have == query.is_possible(meaning, picks, option, true)
              and item.1.can_lack == query.is_possible(meaning, picks, option, false)
          }
        }
    }
  }

  subject = selection.subject(@catalog)
  picks = selection.picks(subject, @catalog.options)
  found = try query.choices(edit @graph, subject.root, picks)
  var named =
    @catalog.options.map((name, option) => (subject.name_for(option, name), found[option]))
  named.truncate(subject.option_count)
  named
}

pub fn Store.verify(edit self) {
  catalog_pages = catalog.page_numbers(edit @graph.pages)
  roots = @catalog.references.map((_, saved) => saved.root) + [@catalog.current]
  audit.verify(edit @graph, roots, catalog_pages)
}

// Even a change that frees no nodes calls this, since an interrupted `reorder` may have.
fn Store.lower_mark(edit self) {
  @catalog.trigger.mark = min(@catalog.trigger.mark, @node_count())
}
