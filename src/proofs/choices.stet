// Why `choices` lists an answer just when a valid model gives it.
part of query

spec fn Query.is_model(self, id: NodeId, combination: Combination) -> Bool {
  is_model(@graph.meaning(id), @picks, combination)
}

spec fn Query.is_viable(self, id: NodeId) -> Bool { has_model(@graph.meaning(id), @picks) }

spec fn Query.is_possible(self, id: NodeId, option: Int, answer: Bool) -> Bool {
  is_possible(@graph.meaning(id), @picks, option, answer)
}

spec fn with_answer(combination: Combination, option: Int, answer: Bool) -> Combination {
  if not 0 <= option < combination.answers.size { return combination }
  Combination { answers: combination.answers.with_item_at(option, answer) }
}

// The step that a combination takes from a node.
spec fn Query.step_of(self, id: NodeId, combination: Combination) -> Step {
  found = @graph.nodes.get(id) else return Step { answer: false, to: id }
  Step {
    answer: combination.has(found.option),
    to: combination.follow(found.option, found.branches),
  }
}

spec fn Query.option_of(self, id: NodeId) -> OptionId { @graph.nodes.get(id)?.option else 0 }

proof fn changing_a_higher_answer(
  asked: Query,
  id: NodeId,
  option: Int,
  answer: Bool,
  given: Combination,
) {
  spec changed = with_answer(given, option, answer)

  require asked.is_valid(), asked.graph.has(id), asked.is_model(id, given)
  require 0 <= option < asked.levels.size,
    asked.levels[option] < asked.level(id),
    asked.permits(option, answer)

  claim asked.is_model(id, changed) and changed.answers[option] == answer

  ignoring_higher_options(asked, id, option, given, changed)
}

proof fn stepping_down(asked: Query, id: NodeId, given: Combination) {
  spec step = asked.step_of(id, given)

  require asked.is_valid(), asked.graph.nodes.has(id), asked.is_model(id, given)

  claim asked.steps(id).has(step) and asked.is_model(step.to, given) and asked.is_viable(step.to)
}

proof fn stepping_up(asked: Query, id: NodeId, step: Step, given: Combination) {
  spec changed = with_answer(given, asked.option_of(id), step.answer)

  require asked.is_valid(), asked.steps(id).has(step), asked.is_model(step.to, given)

  claim asked.is_model(id, changed) and asked.is_viable(id)
  claim asked.is_possible(id, asked.option_of(id), step.answer)

  taking_a_step(asked, id, step)
  changing_a_higher_answer(asked, step.to, asked.option_of(id), step.answer, given)
  prove asked.step_of(id, changed) == step
}

proof fn the_ends_are_known(asked: Query) {
  claim asked.is_viable(allowed) and not asked.is_viable(forbidden)

  prove asked.is_model(allowed, Combination { answers: asked.picks.map(pick => pick == true) })
}

proof fn viable_by_a_step(asked: Query, id: NodeId) {
  require asked.is_valid(), asked.graph.nodes.has(id)

  claim asked.is_viable(id) == asked.steps(id).any(step => asked.is_viable(step.to))

  prove every step in asked.steps(id) {
    if asked.is_viable(step.to) { asked.is_viable(id) }
  } by {
    prove every given: Combination {
      if asked.is_model(step.to, given) { asked.is_viable(id) }
    } by {
      stepping_up(asked, id, step, given)
    }
  }
}

// Whether each answer that's possible from a node, at some level or below, is possible from the
// root.
spec fn Query.feeds(self, root: NodeId, id: NodeId, from: Int) -> Bool {
  every option, level in @levels {
    every answer: Bool {
      if level >= from and @is_possible(id, option, answer) { @is_possible(root, option, answer) }
    }
  }
}

proof fn feeding_through_a_step(asked: Query, root: NodeId, id: NodeId, step: Step) {
  require asked.is_valid(), asked.steps(id).has(step), asked.feeds(root, id, asked.level(id))

  claim asked.feeds(root, step.to, asked.level(id) + 1)

  prove every option, level in asked.levels {
    if level > asked.level(id) {
      every answer: Bool {
        if asked.is_possible(step.to, option, answer) { asked.is_possible(id, option, answer) }
      }
    }
  } by {
    possible_through_a_step(asked, id, step, option, false)
    possible_through_a_step(asked, id, step, option, true)  // The other answer goes the same way.
  }
}

proof fn possible_through_a_step(asked: Query, id: NodeId, step: Step, option: Int, answer: Bool) {
  require asked.is_valid(), asked.steps(id).has(step), option != asked.option_of(id)

  claim if asked.is_possible(step.to, option, answer) { asked.is_possible(id, option, answer) }

  prove every given: Combination {
    if asked.is_model(step.to, given) and given.answers.get(option) == answer {
      asked.is_possible(id, option, answer)
    }
  } by {
    stepping_up(asked, id, step, given)
  }
}

// Which nodes are reached.

spec fn Query.is_listed(self, reached: [List<NodeId>], id: NodeId) -> Bool {
  is_end(id) or (reached.get(@level(id)) is some(ids) and ids.has(id))
}

spec fn Query.all_feed(self, root: NodeId, reached: [List<NodeId>]) -> Bool {
  every level, ids in reached {
    every id in ids { @is_at(id, level) and @feeds(root, id, level) }
  }
}

spec fn Query.is_searching(self, root: NodeId, reached: [List<NodeId>], seen: BitSet) -> Bool {
  reached.size == @levels.size + 1
    and @all_feed(root, reached)
    and @is_listed(reached, root)
    and every id: NodeId {
      if seen.has(id) { @is_listed(reached, id) }
    }
}

spec fn Query.has_seen_steps(self, id: NodeId, seen: BitSet) -> Bool {
  every step in @steps(id) { seen.has(step.to) }
}

spec fn Query.has_followed(self, reached: [List<NodeId>], to: Int, seen: BitSet) -> Bool {
  every level, ids in reached {
    level >= to or every id in ids { @has_seen_steps(id, seen) }
  }
}

// Whether each listed node is at its own level, and leads only to listed ones.
spec fn Query.is_closed(self, reached: [List<NodeId>]) -> Bool {
  reached.size == @levels.size and every level, ids in reached {
    every id in ids {
      @is_at(id, level) and every step in @steps(id) { @is_listed(reached, step.to) }
    }
  }
}

// Which of them lead to a model.

// Whether a set has only viable nodes, and all that are listed from some level down.
spec fn Query.knows_from(self, reached: [List<NodeId>], from: Int, viable: BitSet) -> Bool {
  every id: NodeId {
    if viable.has(id) {
      @is_viable(id)
    } else {
      not (@is_viable(id) and @is_listed(reached, id) and (is_end(id) or @level(id) >= from))
    }
  }
}

spec fn Query.knows_steps(self, id: NodeId, viable: BitSet) -> Bool {
  every step in @steps(id) { viable.has(step.to) == @is_viable(step.to) }
}

// Which answers those give.

spec fn Choice.can(self, answer: Bool) -> Bool {
  if answer { @can_have } else { @can_lack }
}

spec fn Choice.covers(self, other: Choice) -> Bool {
  (@can_have or not other.can_have) and (@can_lack or not other.can_lack)
}

spec fn Query.branch(self, id: NodeId, answer: Bool) -> NodeId {
  branches = @graph.split(id, @option_of(id))
  if answer { branches.yes } else { branches.no }
}

// Whether an answer at a node leads to a valid model.
spec fn Query.opens(self, id: NodeId, answer: Bool) -> Bool {
  @permits(@option_of(id), answer)
    and @branch(id, answer) != forbidden
    and @is_viable(@branch(id, answer))
}

spec fn Query.depth(self, id: NodeId, answer: Bool) -> Int {
  if @opens(id, answer) { @level(@branch(id, answer)) } else { 0 }
}

spec fn Query.is_noted(self, id: NodeId, choice: Choice, deepest: Int) -> Bool {
  choice.covers(Choice { can_have: @opens(id, true), can_lack: @opens(id, false) })
    and deepest >= max(@depth(id, true), @depth(id, false))
}

spec fn Query.can_claim(self, root: NodeId, option: Int, choice: Choice) -> Bool {
  (not choice.can_have or @is_possible(root, option, true))
    and (not choice.can_lack or @is_possible(root, option, false))
}

spec fn Query.either_way(self, option: Int) -> Choice {
  Choice { can_have: @permits(option, true), can_lack: @permits(option, false) }
}

// Whether each option in a range of levels can have any answer that the picks permit.
spec fn Query.is_skipped(self, root: NodeId, from: Int, to: Int) -> Bool {
  every option, level in @levels {
    if from <= level < to { @can_claim(root, option, @either_way(option)) }
  }
}

spec fn Query.is_truthful(self, root: NodeId, found: [Choice], level: Int, deepest: Int) -> Bool {
  found.size == @levels.size
    and @is_skipped(root, level, deepest)
    and every option, choice in found { @can_claim(root, option, choice) }
}

// The first node on a combination's path that's at a level or below it.
spec fn Query.path(self, root: NodeId, combination: Combination, level: Int) -> NodeId {
  decreases level

  if level <= 0 { return root }
  id = @path(root, combination, level - 1)
  if @level(id) == level - 1 { @step_of(id, combination).to } else { id }
}

// Whether each valid model's answers above a level have been found.
spec fn Query.misses_nothing(
  self,
  root: NodeId,
  found: [Choice],
  level: Int,
  deepest: Int,
) -> Bool {
  opaque

  every given: Combination {
    if @is_model(root, given) { @has_found(root, given, found, level, deepest) }
  }
}

spec fn Query.has_found(
  self,
  root: NodeId,
  given: Combination,
  found: [Choice],
  level: Int,
  deepest: Int,
) -> Bool {
  deepest >= @level(@path(root, given, level)) and every option, choice in found {
    if @levels.get(option) is some(above) and above < level {
      choice.can(given.answers.get(option) == true)
    }
  }
}

proof fn skipping_an_option(asked: Query, id: NodeId, option: Int, answer: Bool) {
  require asked.is_valid(), asked.graph.has(id), asked.is_viable(id)
  require 0 <= option < asked.levels.size, asked.levels[option] < asked.level(id)

  claim if asked.permits(option, answer) { asked.is_possible(id, option, answer) }

  prove every given: Combination {
    if asked.is_model(id, given) and asked.permits(option, answer) {
      asked.is_possible(id, option, answer)
    }
  } by {
    changing_a_higher_answer(asked, id, option, answer, given)
  }
}

proof fn skipping_levels(asked: Query, id: NodeId) {
  require asked.is_valid(), asked.graph.has(id), asked.is_viable(id)

  claim asked.is_skipped(id, 0, asked.level(id))

  prove every option, level in asked.levels {
    if level < asked.level(id) { asked.can_claim(id, option, asked.either_way(option)) }
  } by {
    skipping_an_option(asked, id, option, false)
    skipping_an_option(asked, id, option, true)  // The other answer goes the same way.
  }
}

proof fn opening_a_branch(asked: Query, root: NodeId, id: NodeId, answer: Bool) {
  require asked.is_valid(), asked.graph.nodes.has(id), asked.feeds(root, id, asked.level(id))

  claim if asked.opens(id, answer) { asked.is_possible(root, asked.option_of(id), answer) }
  claim asked.is_skipped(root, asked.level(id) + 1, asked.depth(id, answer))

  if asked.opens(id, answer) {
    step = Step { answer, to: asked.branch(id, answer) }
    feeding_through_a_step(asked, root, id, step)
    skipping_levels(asked, step.to)
    prove every given: Combination {
      if asked.is_model(step.to, given) { asked.is_possible(id, asked.option_of(id), answer) }
    } by {
      stepping_up(asked, id, step, given)
    }
  }
}

proof fn following_a_path(
  asked: Query,
  root: NodeId,
  reached: [List<NodeId>],
  given: Combination,
  level: Int,
) {
  spec id = asked.path(root, given, level)

  require asked.is_valid(),
    asked.graph.has(root),
    asked.is_model(root, given),
    0 <= level <= asked.levels.size
  require asked.is_closed(reached), asked.is_listed(reached, root)
  decreases level

  claim asked.graph.has(id)
    and asked.level(id) >= level
    and asked.is_listed(reached, id)
    and asked.is_model(id, given)

  if level > 0 {
    following_a_path(asked, root, reached, given, level - 1)
    above = asked.path(root, given, level - 1)
    if asked.level(above) == level - 1 {
      stepping_down(asked, above, given)
      taking_a_step(asked, above, asked.step_of(above, given))
    }
  }
}

proof fn starting_with_no_choices(asked: Query, root: NodeId, found: [Choice]) {
  require asked.is_valid(), asked.graph.has(root), asked.is_viable(root)
  require found.size == asked.levels.size, every choice in found { choice == Choice {} }

  claim asked.is_truthful(root, found, 0, asked.level(root))
  claim asked.misses_nothing(root, found, 0, asked.level(root))

  skipping_levels(asked, root)
}

proof fn finishing_a_level(
  asked: Query,
  root: NodeId,
  reached: [List<NodeId>],
  found: [Choice],
  was_deepest: Int,
  option: OptionId,
  choice: Choice,
  deepest: Int,
) {
  require asked.is_valid(),
    asked.graph.has(root),
    asked.is_closed(reached),
    asked.is_listed(reached, root)
  require option < asked.levels.size, found.size == asked.levels.size

  spec level = asked.levels[option]

  require asked.misses_nothing(root, found, level, was_deepest), deepest >= was_deepest
  require was_deepest <= level or choice.covers(asked.either_way(option))
  require every id in reached[level] { asked.is_noted(id, choice, deepest) }

  claim asked.misses_nothing(root, found.with_item_at(option, choice), level + 1, deepest)

  prove every given: Combination {
    if asked.is_model(root, given) {
      asked.has_found(root, given, found.with_item_at(option, choice), level + 1, deepest)
    }
  } by {
    following_a_path(asked, root, reached, given, level)
    id = asked.path(root, given, level)
    if asked.level(id) == level { stepping_down(asked, id, given) }
  }
}

proof fn finishing_the_choices(asked: Query, root: NodeId, found: [Choice], deepest: Int) {
  require asked.is_valid(),
    found.size == asked.levels.size,
    asked.misses_nothing(root, found, found.size, deepest)

  claim every option, choice in found {
    choice.covers(Choice {
      can_have: asked.is_possible(root, option, true),
      can_lack: asked.is_possible(root, option, false),
    })
  }
}
