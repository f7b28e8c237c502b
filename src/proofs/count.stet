// Why `count` is exact. Each way to reach a node is worth the models that it can be finished to,
// and sending the ways down a level never changes their total worth. So that no step divides, every
// worth is multiplied by the number of ways to answer all the unpicked options.
part of query

spec fn two_to(exponent: Int) -> Int {
  claim result > 0

  big.power(2, exponent)
}

proof fn adding_exponents(a: Int, b: Int) {
  require a >= 0, b >= 0
  decreases a

  claim two_to(a + b) == two_to(a) * two_to(b)

  if a > 0 { adding_exponents(a - 1, b) }
}

spec fn Query.models(self, id: NodeId) -> Int { @completions(id, []) }

spec fn Query.is_unpicked_above(self, option: Int, level: Int) -> Bool {
  0 <= option < min(@picks.size, @levels.size)
    and @picks[option] is none
    and @levels[option] < level
}

spec fn Query.unpicked_above(self, level: Int) -> Int {
  claim result >= 0 and (level > 0 or result == 0)

  range_list(0, @picks.size).count(option => @is_unpicked_above(option, level))
}

spec fn Query.worth(self, id: NodeId, ways: Int) -> Int {
  opaque

  claim if ways == 0 { result == 0 }

  ways * (@models(id) * two_to(@unpicked_above(@levels.size) - @unpicked_above(@level(id))))
}

spec fn Query.worth_of(self, entries: [MapEntry<NodeId, Nat>]) -> Int {
  entries.sum(entry => @worth(entry.key, entry.value.value()))
}

spec fn Query.total_worth(self, waiting: [Map<NodeId, Nat>]) -> Int {
  waiting.sum(ways => @worth_of(ways.entry_list()))
}

// Whether each waiting node is at its own level, and none is above `from`.
spec fn Query.waits_from(self, waiting: [Map<NodeId, Nat>], from: Int) -> Bool {
  every level, ways in waiting {
    every id, _ in ways { level >= from and @is_at(id, level) }
  }
}

// The number of unpicked options that a branch skips.
spec fn Query.skipped(self, from: NodeId, to: NodeId) -> Int {
  @unpicked_above(@level(to)) - @unpicked_above(@level(from) + 1)
}

spec fn Query.worth_sent(self, id: NodeId, ways: Int, steps: [Step]) -> Int {
  steps.sum(step => @worth(step.to, ways * two_to(@skipped(id, step.to))))
}

proof fn worth_adds_up(asked: Query, id: NodeId, first: Int, second: Int) {
  claim asked.worth(id, first + second) == asked.worth(id, first) + asked.worth(id, second)
}

proof fn sending_once_more(asked: Query, id: NodeId, ways: Int, steps: [Step], done: Int) {
  require 0 <= done < steps.size

  claim asked.worth_sent(id, ways, steps[..done + 1])
    == asked.worth_sent(id, ways, steps[..done])
      + asked.worth(steps[done].to, ways * two_to(asked.skipped(id, steps[done].to)))
}

proof fn counting_one_more_level(asked: Query, option: OptionId) {
  require asked.is_valid(), option < asked.levels.size

  spec level = asked.levels[option]

  claim asked.unpicked_above(level + 1)
    == asked.unpicked_above(level) + Int(asked.picks[option] is none)
}

proof fn counting_more_levels(asked: Query, higher: Int, lower: Int) {
  require higher <= lower

  claim asked.unpicked_above(higher) <= asked.unpicked_above(lower)
}

proof fn counting_an_end(verdict: Bool, picks: [Bool?], answers: [Bool]) {
  require answers.size <= picks.size
  decreases picks.size - answers.size

  claim model_count(:always(verdict), picks, answers)
    == if verdict {
      two_to(range_list(answers.size, picks.size).count(option => picks.get(option) == some(none)))
    } else {
      0
    }

  if answers.size < picks.size {
    counting_an_end(verdict, picks, answers + [false])
    counting_an_end(verdict, picks, answers + [true])
  }
}

// Once its option is answered, a node has the models of that branch, which ignores the answer.
proof fn counting_a_branch(
  asked: Query,
  id: NodeId,
  option: OptionId,
  to: NodeId,
  given: [Bool],
  other: [Bool],
) {
  require asked.is_valid(),
    option < given.size <= asked.picks.size,
    differ_only_in(given, other, option)
  require asked.graph.asks(id, option),
    to == Combination { answers: given }.follow(option, asked.graph.split(id, option))
  decreases asked.picks.size - given.size

  claim model_count(asked.graph.meaning(id), asked.picks, given)
    == model_count(asked.graph.meaning(to), asked.picks, other)

  if given.size < asked.picks.size {
    counting_a_branch(asked, id, option, to, given + [false], other + [false])
    counting_a_branch(asked, id, option, to, given + [true], other + [true])
  } else {
    prove asked.graph.is_below(asked.levels, option, asked.graph.split(id, option))
    ignoring_higher_options(
      asked,
      to,
      option,
      Combination { answers: given },
      Combination { answers: other },
    )
  }
}

spec fn Query.completions(self, id: NodeId, answers: [Bool]) -> Int {
  model_count(@graph.meaning(id), @picks, answers)
}

// A node has the models of the branch that's picked, or else half of those of each.
proof fn counting_a_node(asked: Query, id: NodeId, option: OptionId, answers: [Bool]) {
  spec branches = asked.graph.split(id, option)

  require asked.is_valid(), asked.graph.asks(id, option), answers.size <= option < asked.picks.size
  decreases option - answers.size

  claim match asked.picks[option] {
    none => 2 * asked.completions(id, answers)
      == asked.completions(branches.no, answers) + asked.completions(branches.yes, answers)
    some(false) => asked.completions(id, answers) == asked.completions(branches.no, answers)
    some(true) => asked.completions(id, answers) == asked.completions(branches.yes, answers)
  }

  (without, having) = (answers + [false], answers + [true])
  if answers.size < option {
    counting_a_node(asked, id, option, without)
    counting_a_node(asked, id, option, having)
  } else {
    counting_a_branch(asked, id, option, branches.no, without, without)
    counting_a_branch(asked, id, option, branches.no, without, having)
    counting_a_branch(asked, id, option, branches.yes, having, without)
    counting_a_branch(asked, id, option, branches.yes, having, having)
  }
}

proof fn sending_down_a_branch(asked: Query, id: NodeId, to: NodeId, ways: Int) {
  spec total = asked.unpicked_above(asked.levels.size)

  require asked.level(id) < asked.level(to) <= asked.levels.size

  claim asked.worth(to, ways * two_to(asked.skipped(id, to)))
    == ways * two_to(total - asked.unpicked_above(asked.level(id) + 1)) * asked.models(to)

  adding_exponents(asked.skipped(id, to), total - asked.unpicked_above(asked.level(to)))
}

proof fn sending_keeps_the_worth(asked: Query, id: NodeId, ways: Int) {
  require asked.is_valid(), asked.graph.nodes.has(id)

  claim asked.worth_sent(id, ways, asked.steps(id)) == asked.worth(id, ways)

  found = asked.graph.nodes[id]
  (no, yes) = (found.branches.no, found.branches.yes)
  prove asked.graph.is_below(asked.levels, found.option, found.branches)
  counting_a_node(asked, id, found.option, [])
  counting_an_end(false, asked.picks, [])
  counting_one_more_level(asked, found.option)
  counting_more_levels(asked, asked.level(id) + 1, asked.levels.size)
  sending_down_a_branch(asked, id, no, ways)
  sending_down_a_branch(asked, id, yes, ways)
  scale = ways
    * two_to(asked.unpicked_above(asked.levels.size) - asked.unpicked_above(asked.level(id) + 1))
  prove asked.worth(id, ways)
    == scale * asked.models(id) * if asked.picks[found.option] is none { 2 } else { 1 }
  prove asked.worth_sent(id, ways, asked.steps(id))
    == (if asked.permits(found.option, false) { scale * asked.models(no) } else { 0 })
      + (if asked.permits(found.option, true) { scale * asked.models(yes) } else { 0 })
}

proof fn starting_at_the_root(asked: Query, waiting: [Map<NodeId, Nat>], root: NodeId) {
  require asked.is_valid(), asked.graph.has(root), every ways in waiting { ways.is_empty() }

  claim asked.total_worth(waiting) == 0 and asked.waits_from(waiting, asked.level(root))
  claim asked.worth(root, two_to(asked.unpicked_above(asked.level(root))))
    == asked.models(root) * two_to(asked.unpicked_above(asked.levels.size))

  above = asked.unpicked_above(asked.level(root))
  adding_exponents(above, asked.unpicked_above(asked.levels.size) - above)
}

proof fn taking_a_level(asked: Query, waiting: [Map<NodeId, Nat>], level: Int) {
  require 0 <= level < waiting.size, asked.waits_from(waiting, level)

  spec rest = waiting.with_item_at(level, Map())

  claim asked.waits_from(rest, level + 1)
  claim asked.total_worth(rest) + asked.worth_of(waiting[level].entry_list())
    == asked.total_worth(waiting)
}

proof fn ending_at_the_bottom(asked: Query, waiting: [Map<NodeId, Nat>], root: NodeId) {
  spec bottom = asked.levels.size

  require asked.is_valid(), waiting.size == bottom + 1, asked.waits_from(waiting, bottom)
  require asked.total_worth(waiting) == asked.models(root) * two_to(asked.unpicked_above(bottom))

  claim asked.models(root) == (waiting[bottom].get(allowed)?.value() else 0)

  ways = waiting[bottom].get(allowed)?.value() else 0
  counting_an_end(true, asked.picks, [])
  counting_an_end(false, asked.picks, [])
  count_same(
    range_list(0, bottom),
    option => asked.picks.get(option) == some(none),
    option => asked.is_unpicked_above(option, bottom),
  )
  prove every level in 0..bottom { waiting[level].is_empty() }
  prove asked.total_worth(waiting[..bottom]) == 0
  prove asked.total_worth(waiting) == asked.worth_of(waiting[bottom].entry_list())
  others = SpecMap.of(waiting[bottom]).without(allowed)
  prove every id, other in others { id == forbidden and asked.worth(id, other.value()) == 0 }
  prove asked.worth_of(others.entry_list()) == 0
  prove asked.total_worth(waiting) == asked.worth(allowed, ways)
  prove asked.worth(allowed, ways) == ways * two_to(asked.unpicked_above(bottom))
}
