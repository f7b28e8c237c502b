// Questions about the models that a root allows. `picks` has an item for each option, which is none
// if it's still to be chosen.
import big { Nat }
import bitset { BitSet }
import ./diagram { Diagram }
import ./model { Combination, Meaning, Model }
import ./node { NodeId, OptionId, allowed, forbidden, is_end }

part proofs/query, proofs/count

// Counts the valid models one by one: those that agree with the picks, and begin with `answers`.
pub spec fn model_count(meaning: Meaning, picks: [Bool?], answers: [Bool]) -> Int {
  decreases picks.size - answers.size

  if answers.size >= picks.size { return Int(meaning.allows(Combination { answers })) }
  pick = picks[answers.size]
  (if pick == true { 0 } else { model_count(meaning, picks, answers + [false]) })
    + (if pick == false { 0 } else { model_count(meaning, picks, answers + [true]) })
}

// Sends the number of ways to reach each node down its branches, a level at a time, so that only
// the nodes that are waiting their turn take any memory.
pub fn count(edit graph: Diagram, root: NodeId, picks: [Bool?]) -> Nat {
  spec asked = query_of(old graph, picks)
  spec is_ready = can_ask(old graph, root, picks)
  claim if graph.pages.reads_back { old graph.pages.reads_back }
  claim if succeeds and graph.pages.reads_back and is_ready {
    result.value() == model_count(graph.model.meaning(root), picks, [])
  }

  // Each unpicked option that a branch skips doubles its ways.
  var unpicked_above: List<Int> = [0]
  for level, option in graph.shape.order {
    invariant unpicked_above.size == level + 1
    invariant if is_ready {
      every i, above in unpicked_above { above == asked.unpicked_above(i) }
    }

    proof if is_ready { counting_one_more_level(asked, option) }
    unpicked_above.push(unpicked_above[level] + Int(picks[option] is none))
  }

  bottom = graph.option_count()
  var waiting = List.filled(bottom + 1, Map<NodeId, Nat>())
  top = graph.level_of(root)
  proof if graph.pages.reads_back and is_ready { starting_at_the_root(asked, waiting, root) }
  add_ways(edit waiting, top, root, Nat.from_u64(1).shl(unpicked_above[top]), proof_only(asked))
  spec goal = asked.models(root) * two_to(asked.unpicked_above(bottom))
  for level in top..bottom {
    invariant if graph.pages.reads_back and is_ready {
      waiting.size == bottom + 1
        and asked.waits_from(waiting, level)
        and asked.total_worth(waiting) == goal
    }

    spec before = waiting
    arrived = replace(edit waiting[level], Map())
    proof if graph.pages.reads_back and is_ready { taking_a_level(asked, before, level) }
    for id, ways in arrived {
      invariant if graph.pages.reads_back and is_ready {
        waiting.size == bottom + 1
          and asked.waits_from(waiting, level + 1)
          and (every each, _ in arrived { asked.is_at(each, level) })
          and asked.total_worth(waiting) + asked.worth_of(_rest.entry_list()) == goal
      }

      send_down(edit graph, id, level, ways, picks, unpicked_above, edit waiting)
    }
  }

  proof if graph.pages.reads_back and is_ready { ending_at_the_bottom(asked, waiting, root) }
  waiting[bottom].get(allowed) else Nat.zero()
}

// Adds the ways to reach a node to those of the nodes that it leads to.
fn send_down(
  edit graph: Diagram,
  id: NodeId,
  level: Size,
  ways: Nat,
  picks: [Bool?],
  unpicked_above: [Int],
  edit waiting: [Map<NodeId, Nat>],
) {
  spec asked = query_of(old graph, picks)
  spec is_ready = can_ask(old graph, id, picks)
    and asked.is_at(id, level)
    and level < picks.size
    and asked.waits_from(old waiting, level + 1)
    and unpicked_above.size == picks.size + 1
    and every i, above in unpicked_above { above == asked.unpicked_above(i) }
  claim if graph.pages.reads_back { old graph.pages.reads_back }
  claim if succeeds and graph.pages.reads_back and is_ready {
    asked.waits_from(waiting, level + 1)
      and asked.total_worth(waiting)
        == asked.total_worth(old waiting) + asked.worth(id, ways.value())
  }

  steps = steps_from(edit graph, id, picks)
  spec read_back = graph.pages.reads_back
  for done, step in steps {
    invariant if graph.pages.reads_back and is_ready {
      read_back
        and asked.waits_from(waiting, level + 1)
        and asked.total_worth(waiting)
          == asked.total_worth(old waiting) + asked.worth_sent(id, ways.value(), steps[..done])
    }

    below = graph.level_of(step.to)
    proof if graph.pages.reads_back and is_ready {
      taking_a_step(asked, id, step)
      sending_once_more(asked, id, ways.value(), steps, done)
    }

    sent = ways.shl(unpicked_above[below] - unpicked_above[level + 1])
    add_ways(edit waiting, below, step.to, sent, proof_only(asked))
  }

  proof if graph.pages.reads_back and is_ready { sending_keeps_the_worth(asked, id, ways.value()) }
}

fn add_ways(
  edit waiting: [Map<NodeId, Nat>],
  level: Size,
  id: NodeId,
  ways: Nat,
  asked: ProofOnly<Query>,
) {
  claim asked.total_worth(waiting) == asked.total_worth(old waiting) + asked.worth(id, ways.value())
  claim every from: Size {
    if from <= level and asked.is_at(id, level) and asked.waits_from(old waiting, from) {
      asked.waits_from(waiting, from)
    }
  }

  edit total = waiting[level].get_or_insert(id, Nat.zero())
  proof worth_adds_up(asked, id, total.value(), ways.value())
  total = total.add(ways)
  prove asked.worth_of(waiting[level].entry_list())
    == asked.worth_of((old waiting)[level].entry_list()) + asked.worth(id, ways.value())
}

// Whether some valid model has an option, and whether some valid model lacks it.
pub data Choice { can_have: Bool = false, can_lack: Bool = false }

// Returns the choice that's left for each option, or none if there's no valid model.
pub fn choices(edit graph: Diagram, root: NodeId, picks: [Bool?]) -> List<Choice>? {
  reached = reachable(edit graph, root, picks)
  viable = leading_to_models(edit graph, reached, picks)
  if not viable.has(root) { return none }

  var found = List.filled(graph.option_count(), Choice {})
  var deepest_branch = graph.level_of(root)
  for level, ids in reached {
    option = graph.shape.order[level]

    // A model's path that skips this level allows either answer.
    if deepest_branch > level {
      found[option] = Choice { can_have: picks[option] != false, can_lack: picks[option] != true }
    }

    for id in ids {
      for step in steps_from(edit graph, id, picks) {
        if not viable.has(step.to) { continue }
        if step.answer { found[option].can_have = true } else { found[option].can_lack = true }
        deepest_branch = max(deepest_branch, graph.level_of(step.to))
      }
    }
  }

  found
}

// Returns the nodes at each level that the picks don't cut off from the root.
fn reachable(edit graph: Diagram, root: NodeId, picks: [Bool?]) -> List<List<NodeId>> {
  bottom = graph.option_count()
  var reached = List.filled(bottom + 1, List<NodeId>()), seen = BitSet()
  reached[graph.level_of(root)].push(root)
  for level in 0..bottom {
    for id in copy reached[level] {
      for step in steps_from(edit graph, id, picks) {
        if seen.add(step.to) { reached[graph.level_of(step.to)].push(step.to) }
      }
    }
  }

  reached.truncate(bottom)
  reached
}

fn leading_to_models(edit graph: Diagram, reached: [List<NodeId>], picks: [Bool?]) -> BitSet {
  var viable = BitSet.of([allowed])
  for ids in reverse reached {
    for id in ids {
      if steps_from(edit graph, id, picks).any(step => viable.has(step.to)) { viable.add(id) }
    }
  }

  viable
}

data Step { answer: Bool, to: NodeId }

// Returns a node's branches that agree with the picks, and aren't forbidden outright.
fn steps_from(edit graph: Diagram, id: NodeId, picks: [Bool?]) -> List<Step> {
  claim if graph.pages.reads_back { old graph.pages.reads_back }
  claim if succeeds and graph.pages.reads_back and graph.model.nodes.has(id) {
    result == query_of(graph, picks).steps(id)
  }

  question = graph.get(id)
  [
    Step { answer: false, to: question.branches.no },
    Step { answer: true, to: question.branches.yes },
  ].filter(step => step.to != forbidden and picks[question.option] != (not step.answer))
}
