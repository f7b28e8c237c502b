// The diagram as proofs see it, and the words that claims use about it. None of this runs.
import ./node { Branches, Node, NodeId, OptionId, allowed, is_end }
import ./unique_table { Entry, UniqueTable }

part proofs/model, proofs/swap

// An answer for each option.
pub spec data Combination { answers: List<Bool> }

pub spec fn Combination.has(self, option: OptionId) -> Bool { @answers.get(option) == true }

// Where a node's branches lead a combination.
pub spec fn Combination.follow(self, option: OptionId, branches: Branches) -> NodeId {
  if @has(option) { branches.yes } else { branches.no }
}

// A set of combinations, written out as a tree of questions.
pub type Meaning = always(Bool) | depends(OptionId, Meaning, Meaning)

pub spec fn Meaning.allows(self, combination: Combination) -> Bool {
  match self {
    :always(verdict) => verdict
    :depends(option, no, yes) => if combination.has(option) {
      yes.allows(combination)
    } else {
      no.allows(combination)
    }
  }
}

pub spec data Model {
  // What was last written to each slot that's in use.
  nodes: SpecMap<NodeId, Node> = SpecMap<NodeId, Node>(),
  // What each node allowed when it was made. `is_meaningful` says that its paths still agree.
  meanings: SpecMap<NodeId, Meaning> = SpecMap<NodeId, Meaning>(),
  // The nodes that a swap has taken out of their hash table, and has still to rewrite.
  detached: SpecMap<NodeId, Branches> = SpecMap<NodeId, Branches>(),
}

pub spec fn Model.has(self, id: NodeId) -> Bool { is_end(id) or @nodes.has(id) }

pub spec fn Model.meaning(self, id: NodeId) -> Meaning {
  if is_end(id) { :always(id == allowed) } else { @meanings.get(id) else :always(false) }
}

pub spec fn Model.allows(self, id: NodeId, combination: Combination) -> Bool {
  @meaning(id).allows(combination)
}

pub spec fn option_level(levels: [Size], option: OptionId) -> Int { levels.get(option) else -1 }

pub spec fn Model.level(self, levels: [Size], id: NodeId) -> Int {
  if @nodes.get(id) is some(found) { option_level(levels, found.option) } else { levels.size }
}

pub spec fn Model.split(self, id: NodeId, option: OptionId) -> Branches {
  if @nodes.get(id) is some(found) and found.option == option { return found.branches }
  Branches { no: id, yes: id }
}

// Whether both branches lead to something that exists, below an option's level.
pub spec fn Model.is_below(self, levels: [Size], option: OptionId, branches: Branches) -> Bool {
  option < levels.size
    and @has(branches.no)
    and @has(branches.yes)
    and @level(levels, branches.no) > levels[option]
    and @level(levels, branches.yes) > levels[option]
}

// Each node asks a question that matters, and leads to lower nodes unless a swap has detached it.
pub spec fn Model.is_ordered(self, levels: [Size]) -> Bool {
  opaque

  every id, found in @nodes {
    not is_end(id)
      and found.option < levels.size
      and found.branches.no != found.branches.yes
      and @has(found.branches.no)
      and @has(found.branches.yes)
      and (@detached.has(id) or @is_below(levels, found.option, found.branches))
  }
}

// Each node allows just what the branch that a combination takes from it does.
pub spec fn Model.is_meaningful(self) -> Bool {
  opaque

  every id, found in @nodes {
    every combination: Combination {
      @allows(id, combination)
        == @allows(combination.follow(found.option, found.branches), combination)
    }
  }
}

// Where a combination's path from a node has got to after some questions.
pub spec fn Model.walk(self, id: NodeId, combination: Combination, steps: Int) -> NodeId {
  decreases steps

  if steps <= 0 { return id }
  found = @nodes.get(id) else return id
  @walk(combination.follow(found.option, found.branches), combination, steps - 1)
}

// The hash tables have each node that isn't detached, and nothing else.
pub spec fn Model.is_indexed(self, tables: [UniqueTable]) -> Bool {
  opaque

  (every id, found in @nodes {
    found.option < tables.size
      and (tables[found.option].ids.get(found.branches) == id) != @detached.has(id)
  })
    and (every option, unique in tables {
      every branches, id in unique.ids {
        @nodes.get(id) is some(found) and found.option == option and found.branches == branches
      }
    })
    and every id, branches in @detached {
      @nodes.get(id) is some(found) and found.branches == branches
    }
}

pub spec fn Model.references(self, id: NodeId) -> Int {
  if @nodes.get(id) is some(found) { found.references } else { 0 }
}

// How many of a node's two branches lead to `id`.
pub spec fn branches_to(id: NodeId, from: Node?) -> Int {
  if from is some(found) { Int(found.branches.no == id) + Int(found.branches.yes == id) } else { 0 }
}

// How many branches in the whole diagram lead to `id`.
pub spec fn incoming(nodes: SpecMap<NodeId, Node>, id: NodeId) -> Int {
  opaque

  claim result >= 0

  nodes.entry_list().sum(entry => branches_to(id, entry.value))
}

// The part of a node's reference count that no branch accounts for, and so its roots have to.
pub spec fn Model.held(self, id: NodeId) -> Int {
  if is_end(id) { 0 } else { @references(id) - incoming(@nodes, id) }
}

// 1 if a reference to `root` counts toward `id`, and otherwise 0.
pub spec fn share(id: NodeId, root: NodeId) -> Int { Int(id == root and not is_end(id)) }

pub spec fn Model.is_held(self, id: NodeId) -> Bool { is_end(id) or @held(id) > 0 }

// Every branch is counted.
pub spec fn Model.is_counted(self) -> Bool {
  every id: NodeId { @held(id) >= 0 }
}

pub spec fn Model.is_unused(self, id: NodeId) -> Bool { @nodes.has(id) and @references(id) == 0 }

pub spec fn Model.has_no_garbage(self) -> Bool {
  every id: NodeId { not @is_unused(id) }
}

// Whether each node of another model is in this one too, and differs at most in its count.
pub spec fn Model.includes(self, other: Model) -> Bool {
  identical(@detached, other.detached) and every id, was in other.nodes {
    @nodes.get(id) is some(now)
      and now.option == was.option
      and now.branches == was.branches
      and identical(@meaning(id), other.meaning(id))
  }
}

// Whether each root that was held in an earlier model has the same meaning in this one.
pub spec fn Model.keeps_roots(self, was: Model) -> Bool {
  every root: NodeId {
    if was.is_held(root) { identical(@meaning(root), was.meaning(root)) }
  }
}

pub spec fn Model.holds_the_same(self, was: Model) -> Bool {
  @keeps_roots(was) and every id: NodeId { @held(id) == was.held(id) }
}

// Whether this has one more reference to a root than an earlier model, and is otherwise held the
// same.
pub spec fn Model.also_holds(self, was: Model, root: NodeId) -> Bool {
  @keeps_roots(was) and every id: NodeId { @held(id) == was.held(id) + share(id, root) }
}

pub spec fn Model.with_node(self, id: NodeId, written: Node) -> Model {
  claim every to: NodeId {
    incoming(result.nodes, to)
      == incoming(@nodes, to) - branches_to(to, @nodes.get(id)) + branches_to(to, written)
  }

  Model { ..self, nodes: @nodes.with_entry(id, written) }
}

pub spec fn Model.without_node(self, id: NodeId) -> Model {
  claim every to: NodeId {
    incoming(result.nodes, to) == incoming(@nodes, to) - branches_to(to, @nodes.get(id))
  }

  Model { ..self, nodes: @nodes.without(id) }
}

pub spec fn Model.with_new_node(self, id: NodeId, made: Node) -> Model {
  meaning: Meaning = :depends(made.option, @meaning(made.branches.no), @meaning(made.branches.yes))
  Model { ..@with_node(id, made), meanings: @meanings.with_entry(id, meaning) }
}

pub spec fn Model.is_well_formed(self, levels: [Size], tables: [UniqueTable]) -> Bool {
  @is_indexed(tables) and @is_ordered(levels) and @is_meaningful()
}

// Whether one list of tables is another with an entry added to an option's.
pub spec fn adds_entry(
  larger: [UniqueTable],
  smaller: [UniqueTable],
  option: OptionId,
  entry: Entry,
) -> Bool {
  larger.size == smaller.size
    and option < larger.size
    and larger[option].adds(smaller[option], entry)
    and every other in 0..larger.size {
      other == option or identical(larger[other], smaller[other])
    }
}

pub spec fn Model.asks(self, id: NodeId, option: OptionId) -> Bool {
  @nodes.get(id) is some(found) and found.option == option
}

pub spec fn Model.leads_to(self, branches: Branches, option: OptionId) -> Bool {
  @asks(branches.no, option) or @asks(branches.yes, option)
}

// Whether a node that asked `upper` and then `lower` can be rewritten for these new levels.
pub spec fn Model.can_rewrite(
  self,
  levels: [Size],
  upper: OptionId,
  lower: OptionId,
  entry: Entry,
) -> Bool {
  @asks(entry.id, upper)
    and @leads_to(entry.branches, lower)
    and @is_below(levels, upper, @split(entry.branches.no, lower))
    and @is_below(levels, upper, @split(entry.branches.yes, lower))
}

// What holds while a swap rewrites its detached nodes. `lower` is by then the higher option.
pub spec fn Model.is_swapping(self, levels: [Size], upper: OptionId, lower: OptionId) -> Bool {
  opaque

  max(upper, lower) < levels.size
    and levels[lower] + 1 == levels[upper]
    and (every id, branches in @detached {
      @can_rewrite(levels, upper, lower, Entry { branches, id })
    })
    and every _, found in @nodes {
      if found.option == lower {
        not @detached.has(found.branches.no) and not @detached.has(found.branches.yes)
      }
    }
}

pub spec fn Model.with_detached(self, entry: Entry) -> Model {
  Model { ..self, detached: @detached.with_entry(entry.id, entry.branches) }
}

pub spec fn Model.with_attached(self, id: NodeId) -> Model {
  Model { ..self, detached: @detached.without(id) }
}

// Whether no two options share a level, and each level is one that exists.
pub spec fn are_distinct(levels: [Size]) -> Bool {
  every j in 0..levels.size {
    levels[j] < levels.size and every i in 0..j { levels[i] != levels[j] }
  }
}

// Whether the detached nodes are just those in a range of a list, which has none of them twice.
pub spec fn Model.has_detached(self, entries: [Entry], from: Int, to: Int) -> Bool {
  0 <= from <= to <= entries.size
    and (every j in from..to {
      @detached.get(entries[j].id) == entries[j].branches
        and every i in from..j { entries[i].id != entries[j].id }
    })
    and every id, _ in @detached {
      any i in from..to { entries[i].id == id }
    }
}
