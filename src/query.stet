// Questions about the models that a root allows. `picks` has an item for each option, which is none
// if it's still to be chosen.
import big { Nat }
import bitset { BitSet }
import ./diagram { Diagram }
import ./node { NodeId, allowed, forbidden }

// Sends the number of ways to reach each node down its branches, a level at a time, so that only
// the nodes that are waiting their turn take any memory.
pub fn count(edit graph: Diagram, root: NodeId, picks: [Bool?]) -> Nat {
  // Each unpicked option that a branch skips doubles its ways.
  var unpicked_above: List<Int> = [0]
  for level, option in graph.shape.order {
    unpicked_above.push(unpicked_above[level] + Int(picks[option] is none))
  }

  bottom = graph.option_count()
  var waiting = List.filled(bottom + 1, Map<NodeId, Nat>())
  top = graph.level_of(root)
  waiting[top][root] = Nat.from_u64(1).shl(unpicked_above[top])
  for level in top..bottom {
    for id, ways in replace(edit waiting[level], Map()) {
      for step in steps_from(edit graph, id, picks) {
        below = graph.level_of(step.to)
        edit total = waiting[below].get_or_insert(step.to, Nat.zero())
        total = total.add(ways.shl(unpicked_above[below] - unpicked_above[level + 1]))
      }
    }
  }

  waiting[bottom].get(allowed) else Nat.zero()
}

// Whether some valid model has an option, and whether some valid model lacks it.
pub data Choice { can_have: Bool = false, can_lack: Bool = false }

// Returns the choice that's left for each option, or none if there's no valid model.
pub fn choices(edit graph: Diagram, root: NodeId, picks: [Bool?]) -> List<Choice>? {
  reached = reachable(edit graph, root, picks)
  viable = leading_to_models(edit graph, reached, picks)
  if not viable.has(root) { return none }

  var found = List.filled(graph.option_count(), Choice {})
  var deepest_branch = graph.level_of(root)
  for level, ids in reached {
    option = graph.shape.order[level]

    // A model's path that skips this level allows either answer.
    if deepest_branch > level {
      found[option] = Choice { can_have: picks[option] != false, can_lack: picks[option] != true }
    }

    for id in ids {
      for step in steps_from(edit graph, id, picks) {
        if not viable.has(step.to) { continue }
        if step.answer { found[option].can_have = true } else { found[option].can_lack = true }
        deepest_branch = max(deepest_branch, graph.level_of(step.to))
      }
    }
  }

  found
}

// Returns the nodes at each level that the picks don't cut off from the root.
fn reachable(edit graph: Diagram, root: NodeId, picks: [Bool?]) -> List<List<NodeId>> {
  bottom = graph.option_count()
  var reached = List.filled(bottom + 1, List<NodeId>()), seen = BitSet()
  reached[graph.level_of(root)].push(root)
  for level in 0..bottom {
    for id in copy reached[level] {
      for step in steps_from(edit graph, id, picks) {
        if seen.add(step.to) { reached[graph.level_of(step.to)].push(step.to) }
      }
    }
  }

  reached.truncate(bottom)
  reached
}

fn leading_to_models(edit graph: Diagram, reached: [List<NodeId>], picks: [Bool?]) -> BitSet {
  var viable = BitSet.of([allowed])
  for ids in reverse reached {
    for id in ids {
      if steps_from(edit graph, id, picks).any(step => viable.has(step.to)) { viable.add(id) }
    }
  }

  viable
}

data Step { answer: Bool, to: NodeId }

// Returns a node's branches that agree with the picks, and aren't forbidden outright.
fn steps_from(edit graph: Diagram, id: NodeId, picks: [Bool?]) -> List<Step> {
  question = graph.get(id)
  [
    Step { answer: false, to: question.branches.no },
    Step { answer: true, to: question.branches.yes },
  ].filter(step => step.to != forbidden and picks[question.option] != (not step.answer))
}
