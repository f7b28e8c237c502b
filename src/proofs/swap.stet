// Each stage of a swap keeps the nodes well formed.
part of model

pub proof fn detaching_a_node(
  was: Model,
  levels: [Size],
  before: [UniqueTable],
  after: [UniqueTable],
  option: OptionId,
  entry: Entry,
) {
  spec now = was.with_detached(entry)

  require was.is_well_formed(levels, before), adds_entry(before, after, option, entry)

  claim not was.detached.has(entry.id)
  claim now.is_indexed(after)
  claim now.is_ordered(levels)
  claim now.is_meaningful()
}

// Once the nodes that ask about both options are detached, the rest are in order either way.
pub proof fn exchanging_levels(
  was: Model,
  now: Model,
  levels: [Size],
  exchanged: [Size],
  upper: OptionId,
  lower: OptionId,
) {
  require are_distinct(levels), max(upper, lower) < levels.size, levels[upper] + 1 == levels[lower]
  require exchanged == levels.with_item_at(upper, levels[lower]).with_item_at(lower, levels[upper])
  require was.is_ordered(levels), was.detached.is_empty(), identical(now.nodes, was.nodes)
  require every id, branches in now.detached {
    was.nodes.get(id) is some(found)
      and found.option == upper
      and found.branches == branches
      and was.leads_to(branches, lower)
  }

  require every id, found in was.nodes {
    if found.option == upper and was.leads_to(found.branches, lower) { now.detached.has(id) }
  }

  claim now.is_ordered(exchanged)
  claim now.is_swapping(exchanged, upper, lower)

  prove every id: NodeId {
    if was.has(id) and was.level(levels, id) > levels[upper] {
      now.is_below(exchanged, upper, now.split(id, lower))
    }
  } by {
    if was.nodes.get(id) is some(found) { prove was.is_below(levels, found.option, found.branches) }
    cases was.asks(id, lower)
  }

  prove every id, branches in now.detached {
    now.can_rewrite(exchanged, upper, lower, Entry { branches, id })
  } by {
    prove was.is_below(levels, upper, branches)
  }
}

pub proof fn swapping_with_more_nodes(
  was: Model,
  now: Model,
  levels: [Size],
  upper: OptionId,
  lower: OptionId,
) {
  require was.is_swapping(levels, upper, lower),
    was.is_ordered(levels),
    now.is_ordered(levels),
    now.includes(was)
  require every id, found in now.nodes { was.has(id) or found.option != lower }

  claim now.is_swapping(levels, upper, lower)
}

pub proof fn swapping_with_fewer_nodes(
  was: Model,
  now: Model,
  levels: [Size],
  tables: [UniqueTable],
  upper: OptionId,
  lower: OptionId,
) {
  require was.is_swapping(levels, upper, lower),
    was.is_ordered(levels),
    now.is_well_formed(levels, tables),
    was.includes(now)

  claim now.is_swapping(levels, upper, lower)
}

// Whether new branches for a detached node lead where its old ones did, with the questions
// exchanged.
pub spec fn Model.regroups(
  self,
  levels: [Size],
  upper: OptionId,
  lower: OptionId,
  was: Branches,
  now: Branches,
) -> Bool {
  @is_below(levels, lower, now)
    and not @detached.has(now.no)
    and not @detached.has(now.yes)
    and @split(now.no, upper)
      == Branches { no: @split(was.no, lower).no, yes: @split(was.yes, lower).no }
    and @split(now.yes, upper)
      == Branches { no: @split(was.no, lower).yes, yes: @split(was.yes, lower).yes }
}

pub proof fn splitting_keeps_the_meaning(graph: Model, id: NodeId, option: OptionId) {
  require graph.is_meaningful()

  claim every combination: Combination {
    graph.allows(id, combination)
      == graph.allows(combination.follow(option, graph.split(id, option)), combination)
  }
}

pub proof fn rewriting_a_node(
  was: Model,
  levels: [Size],
  before: [UniqueTable],
  after: [UniqueTable],
  upper: OptionId,
  entry: Entry,
  changed: Node,
) {
  spec now = was.with_node(entry.id, changed).with_attached(entry.id)
  spec lower = changed.option

  require are_distinct(levels),
    was.is_well_formed(levels, before),
    was.is_swapping(levels, upper, lower)
  require was.detached.get(entry.id) == entry.branches
  require was.regroups(levels, upper, lower, entry.branches, changed.branches)
  require adds_entry(after, before, lower, Entry { branches: changed.branches, id: entry.id })

  claim now.is_indexed(after)
  claim now.is_ordered(levels)
  claim now.is_swapping(levels, upper, lower)
  claim now.is_meaningful()

  prove was.can_rewrite(levels, upper, lower, entry) and levels[lower] + 1 == levels[upper]
  prove was.nodes[entry.id].branches == entry.branches and not is_end(entry.id)
  prove every id: NodeId {
    now.has(id) == was.has(id)
      and identical(now.meaning(id), was.meaning(id))
      and (id == entry.id or now.nodes.get(id) == was.nodes.get(id))
  }

  rewritten_is_ordered(was, now, levels, upper, entry, changed)
  rewritten_is_swapping(was, now, levels, upper, entry, changed)
  regrouping_keeps_the_meaning(was, levels, upper, lower, entry, changed.branches)
  prove every id, found in now.nodes {
    every combination: Combination {
      was.allows(id, combination)
        == was.allows(combination.follow(found.option, found.branches), combination)
    }
  } by {
    cases id == entry.id
  }
}

proof fn regrouping_keeps_the_meaning(
  was: Model,
  levels: [Size],
  upper: OptionId,
  lower: OptionId,
  entry: Entry,
  branches: Branches,
) {
  require was.is_meaningful(), was.split(entry.id, upper) == entry.branches
  require was.regroups(levels, upper, lower, entry.branches, branches)

  claim every combination: Combination {
    was.allows(entry.id, combination)
      == was.allows(combination.follow(lower, branches), combination)
  }

  splitting_keeps_the_meaning(was, entry.id, upper)
  splitting_keeps_the_meaning(was, entry.branches.no, lower)
  splitting_keeps_the_meaning(was, entry.branches.yes, lower)
  splitting_keeps_the_meaning(was, branches.no, upper)
  splitting_keeps_the_meaning(was, branches.yes, upper)  // So all four grandchildren are reached.
}

// Whether one model is another with a detached node rewritten.
spec fn Model.rewrites(
  self,
  was: Model,
  levels: [Size],
  upper: OptionId,
  entry: Entry,
  changed: Node,
) -> Bool {
  are_distinct(levels)
    and was.is_ordered(levels)
    and was.is_swapping(levels, upper, changed.option)
    and was.detached.get(entry.id) == entry.branches
    and was.nodes.get(entry.id) is some(found)
    and found.branches == entry.branches
    and was.regroups(levels, upper, changed.option, entry.branches, changed.branches)
    and identical(@nodes, was.nodes.with_entry(entry.id, changed))
    and identical(@detached, was.detached.without(entry.id))
}

proof fn rewritten_is_ordered(
  was: Model,
  now: Model,
  levels: [Size],
  upper: OptionId,
  entry: Entry,
  changed: Node,
) {
  spec lower = changed.option

  require now.rewrites(was, levels, upper, entry, changed)

  claim now.is_ordered(levels)

  prove was.can_rewrite(levels, upper, lower, entry) and levels[lower] + 1 == levels[upper]
  prove changed.branches.no != changed.branches.yes
  prove every id: NodeId {
    now.has(id) == was.has(id)
      and now.level(levels, id) == was.level(levels, id) - Int(id == entry.id)
  }

  prove now.is_below(levels, lower, changed.branches)
  prove every id, found in was.nodes {
    was.detached.has(id) or now.is_below(levels, found.option, found.branches)
  } by {
    prove was.detached.has(id) or was.is_below(levels, found.option, found.branches)
    cases found.option == lower
  }
}

proof fn rewritten_is_swapping(
  was: Model,
  now: Model,
  levels: [Size],
  upper: OptionId,
  entry: Entry,
  changed: Node,
) {
  spec lower = changed.option

  require now.rewrites(was, levels, upper, entry, changed)

  claim now.is_swapping(levels, upper, lower)

  prove was.asks(entry.id, upper) and levels[lower] + 1 == levels[upper]
  prove every id, branches in now.detached {
    now.can_rewrite(levels, upper, lower, Entry { branches, id })
  } by {
    prove was.can_rewrite(levels, upper, lower, Entry { branches, id })
    prove branches.no != entry.id and branches.yes != entry.id
    prove now.split(branches.no, lower) == was.split(branches.no, lower)
    prove now.split(branches.yes, lower) == was.split(branches.yes, lower)
  }
}

pub proof fn attaching_the_next(was: Model, now: Model, entries: [Entry], done: Int) {
  require was.has_detached(entries, done, entries.size), done < entries.size
  require identical(now.detached, was.detached.without(entries[done].id))

  claim now.has_detached(entries, done + 1, entries.size)
}
