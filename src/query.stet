// Questions about the models that a root allows. `picks` has an item for each option, which is none
// if it's still to be chosen.
import big { Nat }
import bitset { BitSet }
import ./diagram { Diagram }
import ./model { Combination, Meaning, Model }
import ./node { NodeId, OptionId, allowed, forbidden, is_end }

part proofs/query, proofs/count, proofs/choices

// A valid model is an allowed combination that agrees with the picks.
pub spec fn is_model(meaning: Meaning, picks: [Bool?], combination: Combination) -> Bool {
  combination.answers.size == picks.size
    and (every option, pick in picks { pick is none or pick == combination.answers[option] })
    and meaning.allows(combination)
}

pub spec fn has_model(meaning: Meaning, picks: [Bool?]) -> Bool {
  opaque

  any combination: Combination { is_model(meaning, picks, combination) }
}

// Whether some valid model gives an option this answer.
pub spec fn is_possible(meaning: Meaning, picks: [Bool?], option: Int, answer: Bool) -> Bool {
  opaque

  any combination: Combination {
    is_model(meaning, picks, combination) and combination.answers.get(option) == answer
  }
}

// Counts the valid models one by one: those that agree with the picks, and begin with `answers`.
pub spec fn model_count(meaning: Meaning, picks: [Bool?], answers: [Bool]) -> Int {
  decreases picks.size - answers.size

  if answers.size >= picks.size { return Int(meaning.allows(Combination { answers })) }
  pick = picks[answers.size]
  (if pick == true { 0 } else { model_count(meaning, picks, answers + [false]) })
    + (if pick == false { 0 } else { model_count(meaning, picks, answers + [true]) })
}

// Sends the number of ways to reach each node down its branches, a level at a time, so that only
// the nodes that are waiting their turn take any memory.
pub fn count(edit graph: Diagram, root: NodeId, picks: [Bool?]) -> Nat {
  spec asked = query_of(old graph, picks)
  spec is_ready = can_ask(old graph, root, picks)
  claim if graph.pages.reads_back { old graph.pages.reads_back }
  claim if succeeds and graph.pages.reads_back and is_ready {
    result.value() == model_count(graph.model.meaning(root), picks, [])
  }

  // Each unpicked option that a branch skips doubles its ways.
  var unpicked_above: List<Int> = [0]
  for level, option in graph.shape.order {
    invariant unpicked_above.size == level + 1
    invariant if is_ready {
      every i, above in unpicked_above { above == asked.unpicked_above(i) }
    }

    proof if is_ready { counting_one_more_level(asked, option) }
    unpicked_above.push(unpicked_above[level] + Int(picks[option] is none))
  }

  bottom = graph.option_count()
  var waiting = List.filled(bottom + 1, Map<NodeId, Nat>())
  top = graph.level_of(root)
  proof if graph.pages.reads_back and is_ready { starting_at_the_root(asked, waiting, root) }
  add_ways(edit waiting, top, root, Nat.from_u64(1).shl(unpicked_above[top]), proof_only(asked))
  spec goal = asked.models(root) * two_to(asked.unpicked_above(bottom))
  for level in top..bottom {
    invariant if graph.pages.reads_back and is_ready {
      waiting.size == bottom + 1
        and asked.waits_from(waiting, level)
        and asked.total_worth(waiting) == goal
    }

    spec before = waiting
    arrived = replace(edit waiting[level], Map())
    proof if graph.pages.reads_back and is_ready { taking_a_level(asked, before, level) }
    for id, ways in arrived {
      invariant if graph.pages.reads_back and is_ready {
        waiting.size == bottom + 1
          and asked.waits_from(waiting, level + 1)
          and (every each, _ in arrived { asked.is_at(each, level) })
          and asked.total_worth(waiting) + asked.worth_of(_rest.entry_list()) == goal
      }

      send_down(edit graph, id, level, ways, picks, unpicked_above, edit waiting)
    }
  }

  proof if graph.pages.reads_back and is_ready { ending_at_the_bottom(asked, waiting, root) }
  waiting[bottom].get(allowed) else Nat.zero()
}

// Adds the ways to reach a node to those of the nodes that it leads to.
fn send_down(
  edit graph: Diagram,
  id: NodeId,
  level: Size,
  ways: Nat,
  picks: [Bool?],
  unpicked_above: [Int],
  edit waiting: [Map<NodeId, Nat>],
) {
  spec asked = query_of(old graph, picks)
  spec is_ready = can_ask(old graph, id, picks)
    and asked.is_at(id, level)
    and level < picks.size
    and asked.waits_from(old waiting, level + 1)
    and unpicked_above.size == picks.size + 1
    and every i, above in unpicked_above { above == asked.unpicked_above(i) }
  claim if graph.pages.reads_back { old graph.pages.reads_back }
  claim if succeeds and graph.pages.reads_back and is_ready {
    asked.waits_from(waiting, level + 1)
      and asked.total_worth(waiting)
        == asked.total_worth(old waiting) + asked.worth(id, ways.value())
  }

  steps = steps_from(edit graph, id, picks)
  spec read_back = graph.pages.reads_back
  for done, step in steps {
    invariant if graph.pages.reads_back and is_ready {
      read_back
        and asked.waits_from(waiting, level + 1)
        and asked.total_worth(waiting)
          == asked.total_worth(old waiting) + asked.worth_sent(id, ways.value(), steps[..done])
    }

    below = graph.level_of(step.to)
    proof if graph.pages.reads_back and is_ready {
      taking_a_step(asked, id, step)
      sending_once_more(asked, id, ways.value(), steps, done)
    }

    sent = ways.shl(unpicked_above[below] - unpicked_above[level + 1])
    add_ways(edit waiting, below, step.to, sent, proof_only(asked))
  }

  proof if graph.pages.reads_back and is_ready { sending_keeps_the_worth(asked, id, ways.value()) }
}

fn add_ways(
  edit waiting: [Map<NodeId, Nat>],
  level: Size,
  id: NodeId,
  ways: Nat,
  asked: ProofOnly<Query>,
) {
  claim asked.total_worth(waiting) == asked.total_worth(old waiting) + asked.worth(id, ways.value())
  claim every from: Size {
    if from <= level and asked.is_at(id, level) and asked.waits_from(old waiting, from) {
      asked.waits_from(waiting, from)
    }
  }

  edit total = waiting[level].get_or_insert(id, Nat.zero())
  proof worth_adds_up(asked, id, total.value(), ways.value())
  total = total.add(ways)
}

// Whether some valid model has an option, and whether some valid model lacks it.
pub data Choice { can_have: Bool = false, can_lack: Bool = false }

// Returns the choice that's left for each option, or none if there's no valid model.
pub fn choices(edit graph: Diagram, root: NodeId, picks: [Bool?]) -> List<Choice>? {
  spec asked = query_of(old graph, picks)
  spec is_ready = can_ask(old graph, root, picks)
  spec meaning = (old graph.model).meaning(root)
  claim if graph.pages.reads_back { old graph.pages.reads_back }
  claim if succeeds and graph.pages.reads_back and is_ready {
    (result is not none) == has_model(meaning, picks)
      and if result is some(listed) {
        listed.size == picks.size and every option, choice in listed {
          choice.can_have == is_possible(meaning, picks, option, true)
            and choice.can_lack == is_possible(meaning, picks, option, false)
        }
      }
  }

  reached = reachable(edit graph, root, picks)
  viable = leading_to_models(edit graph, reached, picks)
  if not viable.has(root) { return none }

  var found = List.filled(graph.option_count(), Choice {})
  var deepest_branch = graph.level_of(root)
  spec read_back = graph.pages.reads_back
  proof if graph.pages.reads_back and is_ready { starting_with_no_choices(asked, root, found) }
  for level, ids in reached {
    invariant if graph.pages.reads_back and is_ready {
      read_back
        and asked.is_truthful(root, found, level, deepest_branch)
        and asked.misses_nothing(root, found, level, deepest_branch)
    }

    spec (earlier, was_deepest) = (found, deepest_branch)
    option = graph.shape.order[level]

    // A model's path that skips this level allows either answer.
    var choice = Choice {}
    if deepest_branch > level {
      choice = Choice { can_have: picks[option] != false, can_lack: picks[option] != true }
    }

    spec (skipping, had_read_back) = (choice, graph.pages.reads_back)
    for done, id in ids {
      invariant if graph.pages.reads_back and is_ready {
        had_read_back
          and asked.can_claim(root, option, choice)
          and asked.is_skipped(root, level + 1, deepest_branch)
          and choice.covers(skipping)
          and deepest_branch >= was_deepest
          and every each in ids[..done] { asked.is_noted(each, choice, deepest_branch) }
      }

      note_steps(edit graph, id, picks, viable, edit choice, edit deepest_branch)
      proof if graph.pages.reads_back and is_ready {
        opening_a_branch(asked, root, id, false)
        opening_a_branch(asked, root, id, true)
      }
    }

    found[option] = choice
    proof if graph.pages.reads_back and is_ready {
      finishing_a_level(asked, root, reached, earlier, was_deepest, option, choice, deepest_branch)
    }
  }

  proof if graph.pages.reads_back and is_ready {
    finishing_the_choices(asked, root, found, deepest_branch)
  }

  found
}

// Notes which answers at a node lead to a valid model, and how far down their branches go.
fn note_steps(
  edit graph: Diagram,
  id: NodeId,
  picks: [Bool?],
  viable: BitSet,
  edit choice: Choice,
  edit deepest_branch: Size,
) {
  spec asked = query_of(old graph, picks)
  spec is_ready = can_ask(old graph, id, picks) and not is_end(id) and asked.knows_steps(id, viable)
  claim if graph.pages.reads_back { old graph.pages.reads_back }
  claim if succeeds and graph.pages.reads_back and is_ready {
    choice.can_have == (old choice.can_have or asked.opens(id, true))
      and choice.can_lack == (old choice.can_lack or asked.opens(id, false))
      and deepest_branch
        == max(old deepest_branch, max(asked.depth(id, true), asked.depth(id, false)))
  }

  steps = steps_from(edit graph, id, picks)
  spec read_back = graph.pages.reads_back
  for done, step in steps {
    spec has_no = asked.opens(id, false) and done > 0
    spec has_yes = asked.opens(id, true) and done == steps.size

    invariant if graph.pages.reads_back and is_ready {
      read_back
        and choice.can_have == (old choice.can_have or has_yes)
        and choice.can_lack == (old choice.can_lack or has_no)
        and deepest_branch == max(
          old deepest_branch,
          max(
            if has_yes { asked.depth(id, true) } else { 0 },
            if has_no { asked.depth(id, false) } else { 0 },
          ),
        )
    }

    if not viable.has(step.to) { continue }
    if step.answer { choice.can_have = true } else { choice.can_lack = true }
    deepest_branch = max(deepest_branch, graph.level_of(step.to))
  }
}

// Returns the nodes at each level that the picks don't cut off from the root.
fn reachable(edit graph: Diagram, root: NodeId, picks: [Bool?]) -> List<List<NodeId>> {
  spec asked = query_of(old graph, picks)
  spec is_ready = can_ask(old graph, root, picks)
  claim if graph.pages.reads_back { old graph.pages.reads_back }
  claim if succeeds and graph.pages.reads_back and is_ready {
    asked.is_closed(result) and asked.is_listed(result, root) and asked.all_feed(root, result)
  }

  bottom = graph.option_count()
  var reached = List.filled(bottom + 1, List<NodeId>()), seen = BitSet()
  top = graph.level_of(root)
  reached[top].push(root)
  proof if graph.pages.reads_back and is_ready { prove asked.feeds(root, root, top) }
  for level in 0..bottom {
    invariant reached.size == bottom + 1
    invariant if graph.pages.reads_back and is_ready {
      asked.is_searching(root, reached, seen) and asked.has_followed(reached, level, seen)
    }

    reach_below(edit graph, level, picks, edit reached, edit seen, proof_only(root))
  }

  reached.truncate(bottom)
  reached
}

// Adds the nodes that those at one level lead to.
fn reach_below(
  edit graph: Diagram,
  level: Size,
  picks: [Bool?],
  edit reached: [List<NodeId>],
  edit seen: BitSet,
  root: ProofOnly<NodeId>,
) {
  spec asked = query_of(old graph, picks)
  spec is_ready = can_ask(old graph, root, picks)
    and level < picks.size
    and asked.is_searching(root, old reached, old seen)
    and asked.has_followed(old reached, level, old seen)
  claim if graph.pages.reads_back { old graph.pages.reads_back }
  claim if succeeds and graph.pages.reads_back and is_ready {
    asked.is_searching(root, reached, seen) and asked.has_followed(reached, level + 1, seen)
  }

  ids = copy reached[level]
  for done, id in ids {
    invariant if graph.pages.reads_back and is_ready {
      asked.is_searching(root, reached, seen)
        and reached[level] == ids
        and asked.has_followed(reached, level, seen)
        and every each in ids[..done] { asked.has_seen_steps(each, seen) }
    }

    reach_from(edit graph, id, picks, edit reached, edit seen, root)
  }
}

// Adds the nodes that one leads to, unless they've been seen.
fn reach_from(
  edit graph: Diagram,
  id: NodeId,
  picks: [Bool?],
  edit reached: [List<NodeId>],
  edit seen: BitSet,
  root: ProofOnly<NodeId>,
) {
  spec asked = query_of(old graph, picks)
  spec is_ready = can_ask(old graph, id, picks)
    and not is_end(id)
    and asked.is_searching(root, old reached, old seen)
    and asked.feeds(root, id, asked.level(id))
  claim if graph.pages.reads_back { old graph.pages.reads_back }
  claim every each: Int {
    if (old seen).has(each) { seen.has(each) }
  }

  claim if succeeds and graph.pages.reads_back and is_ready {
    asked.is_searching(root, reached, seen)
      and asked.has_seen_steps(id, seen)
      and every level, ids in reached { level > asked.level(id) or ids == (old reached)[level] }
  }

  steps = steps_from(edit graph, id, picks)
  spec read_back = graph.pages.reads_back
  for done, step in steps {
    invariant every each: Int {
      if (old seen).has(each) { seen.has(each) }
    }

    invariant if graph.pages.reads_back and is_ready {
      read_back
        and asked.is_searching(root, reached, seen)
        and (every taken in steps[..done] { seen.has(taken.to) })
        and every level, ids in reached { level > asked.level(id) or ids == (old reached)[level] }
    }

    proof if graph.pages.reads_back and is_ready {
      taking_a_step(asked, id, step)
      feeding_through_a_step(asked, root, id, step)
      prove asked.feeds(root, step.to, asked.level(step.to))
    }

    if seen.add(step.to) { reached[graph.level_of(step.to)].push(step.to) }
  }
}

fn leading_to_models(edit graph: Diagram, reached: [List<NodeId>], picks: [Bool?]) -> BitSet {
  spec asked = query_of(old graph, picks)
  spec is_ready = can_ask(old graph, allowed, picks) and asked.is_closed(reached)
  claim if graph.pages.reads_back { old graph.pages.reads_back }
  claim if succeeds and graph.pages.reads_back and is_ready { asked.knows_from(reached, 0, result) }

  var viable = BitSet.of([allowed])
  proof if is_ready { the_ends_are_known(asked) }
  for level, ids in reverse reached {
    invariant if graph.pages.reads_back and is_ready { asked.knows_from(reached, level, viable) }

    for done, id in ids {
      invariant if graph.pages.reads_back and is_ready {
        asked.knows_from(reached, level + 1, viable)
          and every each in ids[..done] { viable.has(each) == asked.is_viable(each) }
      }

      proof if graph.pages.reads_back and is_ready {
        prove every step in asked.steps(id) { viable.has(step.to) == asked.is_viable(step.to) } by {
          taking_a_step(asked, id, step)
        }

        viable_by_a_step(asked, id)
      }

      if steps_from(edit graph, id, picks).any(step => viable.has(step.to)) { viable.add(id) }
    }
  }

  viable
}

data Step { answer: Bool, to: NodeId }

// Returns a node's branches that agree with the picks, and aren't forbidden outright.
fn steps_from(edit graph: Diagram, id: NodeId, picks: [Bool?]) -> List<Step> {
  claim if graph.pages.reads_back { old graph.pages.reads_back }
  claim if succeeds and graph.pages.reads_back and graph.model.nodes.has(id) {
    result == query_of(graph, picks).steps(id)
  }

  question = graph.get(id)
  [
    Step { answer: false, to: question.branches.no },
    Step { answer: true, to: question.branches.yes },
  ].filter(step => step.to != forbidden and picks[question.option] != (not step.answer))
}
