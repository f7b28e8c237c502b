// Each small change to the nodes keeps them well formed.
part of model

pub proof fn branches_are_counted(nodes: SpecMap<NodeId, Node>, id: NodeId) {
  claim every _, from in nodes { branches_to(id, from) <= incoming(nodes, id) }
}

pub proof fn changing_a_count(
  was: Model,
  levels: [Size],
  tables: [UniqueTable],
  id: NodeId,
  changed: Node,
) {
  spec now = was.with_node(id, changed)

  require was.is_well_formed(levels, tables)
  require was.nodes.get(id) is some(found)
    and found.option == changed.option
    and found.branches == changed.branches

  claim now.is_indexed(tables)
  claim now.is_ordered(levels)
  claim now.is_meaningful()
  claim now.includes(was) and was.includes(now)
}

pub proof fn adding_a_node(
  was: Model,
  levels: [Size],
  before: [UniqueTable],
  after: [UniqueTable],
  id: NodeId,
  made: Node,
) {
  spec now = was.with_new_node(id, made)

  require was.is_well_formed(levels, before), not was.has(id)
  require was.is_below(levels, made.option, made.branches), made.branches.no != made.branches.yes
  require adds_entry(after, before, made.option, Entry { branches: made.branches, id })

  claim now.includes(was) and not was.detached.has(id) and incoming(was.nodes, id) == 0
  claim now.is_indexed(after)
  claim now.is_ordered(levels)
  claim now.is_meaningful()
}

pub proof fn removing_a_node(
  was: Model,
  levels: [Size],
  before: [UniqueTable],
  after: [UniqueTable],
  id: NodeId,
) {
  spec now = was.without_node(id)

  require was.is_well_formed(levels, before), incoming(was.nodes, id) == 0
  require was.nodes.get(id) is some(found)
    and adds_entry(before, after, found.option, Entry { branches: found.branches, id })

  claim was.includes(now)
  claim now.is_indexed(after)
  claim now.is_ordered(levels)
  claim now.is_meaningful()

  branches_are_counted(was.nodes, id)
}

pub proof fn walking(
  graph: Model,
  levels: [Size],
  id: NodeId,
  combination: Combination,
  steps: Int,
) {
  require graph.is_ordered(levels), graph.is_meaningful(), graph.detached.is_empty(), graph.has(id)
  require (every level in levels { level < levels.size }),
    graph.level(levels, id) + steps >= levels.size
  decreases max(steps, 0)

  claim graph.walk(id, combination, steps)
    == if graph.allows(id, combination) { allowed } else { node.forbidden }

  if graph.nodes.get(id) is some(found) {
    walking(graph, levels, combination.follow(found.option, found.branches), combination, steps - 1)
  }
}
