// What the proofs of `count` and `choices` share.
part of query

spec data Query { graph: Model, levels: List<Size>, picks: List<Bool?> }

spec fn query_of(graph: Diagram, picks: [Bool?]) -> Query {
  Query { graph: graph.model, levels: graph.levels, picks }
}

pub spec fn can_ask(graph: Diagram, root: NodeId, picks: [Bool?]) -> Bool {
  graph.is_sound() and graph.model.has(root) and picks.size == graph.levels.size
}

spec fn Query.is_valid(self) -> Bool {
  @picks.size == @levels.size
    and model.are_distinct(@levels)
    and @graph.detached.is_empty()
    and @graph.is_ordered(@levels)
    and @graph.is_meaningful()
}

spec fn Query.level(self, id: NodeId) -> Int { @graph.level(@levels, id) }

spec fn Query.is_at(self, id: NodeId, level: Int) -> Bool { @graph.has(id) and @level(id) == level }

spec fn Query.permits(self, option: Int, answer: Bool) -> Bool {
  @picks.get(option) != some(not answer)
}

spec fn Query.steps(self, id: NodeId) -> [Step] {
  found = @graph.nodes.get(id) else return []
  no = if found.branches.no != forbidden and @permits(found.option, false) {
    [Step { answer: false, to: found.branches.no }]
  } else {
    []
  }

  yes = if found.branches.yes != forbidden and @permits(found.option, true) {
    [Step { answer: true, to: found.branches.yes }]
  } else {
    []
  }

  no + yes
}

proof fn taking_a_step(asked: Query, id: NodeId, step: Step) {
  require asked.is_valid(), asked.steps(id).has(step)

  claim asked.graph.has(step.to)
    and 0 <= asked.level(id) < asked.level(step.to) <= asked.levels.size
}

spec fn differ_only_in(first: [Bool], second: [Bool], option: Int) -> Bool {
  first.size == second.size and every i in 0..first.size { i == option or first[i] == second[i] }
}

// A node's verdict doesn't depend on an option that's asked above it.
proof fn ignoring_higher_options(
  asked: Query,
  id: NodeId,
  option: Int,
  first: Combination,
  second: Combination,
) {
  require asked.is_valid(),
    asked.graph.has(id),
    differ_only_in(first.answers, second.answers, option)
  require 0 <= option < asked.levels.size, asked.levels[option] < asked.level(id)
  decreases asked.levels.size - asked.level(id)

  claim asked.graph.allows(id, first) == asked.graph.allows(id, second)

  if asked.graph.nodes.get(id) is some(found) {
    ignoring_higher_options(
      asked,
      first.follow(found.option, found.branches),
      option,
      first,
      second,
    )
  }
}
