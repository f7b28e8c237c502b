// Why `combine`'s stack of tasks ends with the right node. Throughout, `was` is the diagram that it
// began with, which has every node of every pair.
part of logic

spec fn how_many(parts: [Rule], combination: Combination) -> Int {
  parts.count(each => each.allows(combination))
}

proof fn halving(parts: [Rule]) {
  claim every combination: Combination {
    how_many(parts, combination)
      == how_many(parts[..parts.size / 2], combination)
        + how_many(parts[parts.size / 2..], combination)
  }
}

spec fn holds_both(graph: Model, left: NodeId, right: NodeId) -> Bool {
  every id: NodeId { graph.held(id) >= share(id, left) + share(id, right) }
}

// Whether a node allows just what an operator makes of a pair's verdicts.
spec fn combines(now: Model, id: NodeId, operator: Operator, was: Model, pair: Pair) -> Bool {
  every combination: Combination {
    now.allows(id, combination)
      == operator.holds(was.allows(pair.left, combination), was.allows(pair.right, combination))
  }
}

spec fn top_level(was: Model, levels: [Size], pair: Pair) -> Int {
  min(was.level(levels, pair.left), was.level(levels, pair.right))
}

spec fn answers(
  now: Model,
  levels: [Size],
  id: NodeId,
  operator: Operator,
  was: Model,
  pair: Pair,
) -> Bool {
  opaque

  now.has(id)
    and now.level(levels, id) >= top_level(was, levels, pair)
    and combines(now, id, operator, was, pair)
}

// Where one answer about an option leads from each side of a pair.
spec fn half(was: Model, pair: Pair, option: OptionId, answer: Bool) -> Pair {
  (left, right) = (was.split(pair.left, option), was.split(pair.right, option))
  if answer {
    Pair { left: left.yes, right: right.yes }
  } else {
    Pair { left: left.no, right: right.no }
  }
}

spec fn splits_on(was: Model, levels: [Size], pair: Pair, option: OptionId) -> Bool {
  option < levels.size
    and levels[option] == top_level(was, levels, pair)
    and was.is_below(levels, option, was.split(pair.left, option))
    and was.is_below(levels, option, was.split(pair.right, option))
}

// Whether the waiting tasks, given results for some pairs, end with a result for just the goal.
spec fn leads_to_goal(
  was: Model,
  levels: [Size],
  waiting: [Task],
  answered: [Pair],
  goal: Pair,
) -> Bool {
  decreases waiting.size

  task = waiting.last() else return answered == [goal]
  rest = waiting[..waiting.size - 1]
  match task {
    :expand(pair) => was.has(pair.left)
      and was.has(pair.right)
      and leads_to_goal(was, levels, rest, answered + [pair], goal)
    :join(pair, option) => answered.size >= 2
      and answered[answered.size - 2] == half(was, pair, option, false)
      and answered[answered.size - 1] == half(was, pair, option, true)
      and splits_on(was, levels, pair, option)
      and leads_to_goal(was, levels, rest, answered[..answered.size - 2] + [pair], goal)
  }
}

spec fn is_expansion(
  graph: Model,
  levels: [Size],
  rest: [Task],
  waiting: [Task],
  pair: Pair,
) -> Bool {
  waiting.get(rest.size) is some(:join(_, option))
    and option < levels.size
    and levels[option] == top_level(graph, levels, pair)
    and waiting
      == rest + [
        Task.join(pair, option),
        :expand(half(graph, pair, option, true)),
        :expand(half(graph, pair, option, false)),
      ]
}

proof fn expanding(
  was: Model,
  now: Model,
  levels: [Size],
  rest: [Task],
  waiting: [Task],
  answered: [Pair],
  pair: Pair,
  goal: Pair,
) {
  require model.are_distinct(levels), was.is_ordered(levels), was.detached.is_empty()
  require now.includes(was), now.is_ordered(levels), was.has(pair.left), was.has(pair.right)
  require is_expansion(now, levels, rest, waiting, pair)
  require leads_to_goal(was, levels, rest, answered + [pair], goal)

  claim leads_to_goal(was, levels, waiting, answered, goal)

  if waiting[rest.size] is :join(_, option) {
    splitting_goes_down(was, now, levels, pair.left, option)
    splitting_goes_down(was, now, levels, pair.right, option)
  }
}

proof fn splitting_goes_down(was: Model, now: Model, levels: [Size], id: NodeId, option: OptionId) {
  require model.are_distinct(levels), was.is_ordered(levels), was.detached.is_empty()
  require now.includes(was), now.is_ordered(levels), was.has(id)
  require option < levels.size, now.level(levels, id) >= levels[option]

  claim now.level(levels, id) == was.level(levels, id)
    and now.split(id, option) == was.split(id, option)
  claim was.is_below(levels, option, was.split(id, option))
}

proof fn shortcuts_answer(now: Model, levels: [Size], operator: Operator, was: Model, pair: Pair) {
  require model.are_distinct(levels),
    now.includes(was),
    now.is_ordered(levels),
    was.is_ordered(levels)
  require was.has(pair.left), was.has(pair.right)

  claim if shortcut(operator, pair) is some(id) { answers(now, levels, id, operator, was, pair) }
}

proof fn answers_last(before: Model, now: Model, levels: [Size], operator: Operator, was: Model) {
  require now.includes(before), now.is_ordered(levels), before.is_ordered(levels)

  claim every id: NodeId {
    every pair: Pair {
      if answers(before, levels, id, operator, was, pair) {
        answers(now, levels, id, operator, was, pair)
      }
    }
  }
}

proof fn joining(
  now: Model,
  levels: [Size],
  id: NodeId,
  operator: Operator,
  was: Model,
  pair: Pair,
  option: OptionId,
  branches: Branches,
) {
  require now.is_meaningful(), was.is_meaningful(), splits_on(was, levels, pair, option)
  require now.has(id), now.level(levels, id) >= levels[option], now.split(id, option) == branches
  require answers(now, levels, branches.no, operator, was, half(was, pair, option, false))
  require answers(now, levels, branches.yes, operator, was, half(was, pair, option, true))

  claim answers(now, levels, id, operator, was, pair)

  model.splitting_keeps_the_meaning(now, id, option)
  model.splitting_keeps_the_meaning(was, pair.left, option)
  model.splitting_keeps_the_meaning(was, pair.right, option)
}
