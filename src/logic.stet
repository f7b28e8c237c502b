// Turns rules into nodes. Each function here that returns a root has retained it for its caller.
import ./diagram { Diagram }
import ./model { Combination, Model, share }
import ./node { Branches, NodeId, OptionId, allowed, forbidden, is_end }
import ./rule { Relation, Rule }

part proofs/logic

type Operator = both | either | implies | not_both | same

fn Operator.holds(self, left: Bool, right: Bool) -> Bool {
  match self {
    :both => left and right
    :either => left or right
    :implies => not left or right
    :not_both => not (left and right)
    :same => left == right
  }
}

table operator_for(relation: Relation) -> Operator {
  :requires => :implies
  :excludes => :not_both
  :iff      => :same
}

// Returns the combinations that `root` allows, and that follow the rule too.
pub fn constrain(edit graph: Diagram, root: NodeId, added: Rule) -> NodeId {
  spec was = old graph.model
  claim if graph.pages.reads_back { old graph.pages.reads_back }
  claim if succeeds and graph.pages.reads_back and old graph.is_sound() and was.is_held(root) {
    graph.is_sound() and graph.model.also_holds(was, result) and every combination: Combination {
      graph.model.allows(result, combination)
        == (was.allows(root, combination) and added.allows(combination))
    }
  }

  built = build(edit graph, added)
  constrained = combine(edit graph, :both, root, built)
  graph.release(built)
  constrained
}

fn build(edit graph: Diagram, source: Rule) -> NodeId {
  spec was = old graph.model
  claim if graph.pages.reads_back { old graph.pages.reads_back }
  claim if succeeds and graph.pages.reads_back and old graph.is_sound() {
    graph.is_sound() and graph.model.also_holds(was, result) and every combination: Combination {
      graph.model.allows(result, combination) == source.allows(combination)
    }
  }

  match source {
    :option(option) => {
      id = graph.find_or_make(option, Branches { no: forbidden, yes: allowed })
      proof if graph.pages.reads_back and old graph.is_sound() {
        model.splitting_keeps_the_meaning(graph.model, id, option)
      }

      graph.retain(id)
      id
    }
    :negation(inner) => {
      built = build(edit graph, inner)
      merge(edit graph, :same, built, forbidden)
    }
    :all_of(parts) => build_joined(edit graph, :both, parts)
    :any_of(parts) => build_joined(edit graph, :either, parts)
    :one_of(parts) => {
      tally = build_tally(edit graph, parts)
      graph.release(tally.zero)
      tally.one
    }
    :at_most_one(parts) => {
      tally = build_tally(edit graph, parts)
      merge(edit graph, :either, tally.zero, tally.one)
    }
    :related(relation, first, second) => {
      left = build(edit graph, first)
      right = build(edit graph, second)
      merge(edit graph, operator_for(relation), left, right)
    }
  }
}

// Lists are built by halves, since adding one part at a time can take quadratic time.
fn build_joined(edit graph: Diagram, operator: Operator, parts: [Rule]) -> NodeId {
  spec was = old graph.model
  require parts.size > 0
  claim if graph.pages.reads_back { old graph.pages.reads_back }
  claim if succeeds
      and graph.pages.reads_back
      and old graph.is_sound()
      and operator is :both | :either {
    graph.is_sound() and graph.model.also_holds(was, result) and every combination: Combination {
      graph.model.allows(result, combination)
        == (how_many(parts, combination) >= if operator is :both { parts.size } else { 1 })
    }
  }

  if parts.size == 1 { return build(edit graph, parts[0]) }
  left = build_joined(edit graph, operator, parts[..parts.size / 2])
  right = build_joined(edit graph, operator, parts[parts.size / 2..])
  merge(edit graph, operator, left, right)
}

// The combinations in which none of some rules holds, and those in which exactly one does.
data Tally { zero: NodeId, one: NodeId }

fn build_tally(edit graph: Diagram, parts: [Rule]) -> Tally {
  spec was = old graph.model
  require parts.size > 0
  claim if graph.pages.reads_back { old graph.pages.reads_back }
  claim if succeeds and graph.pages.reads_back and old graph.is_sound() {
    graph.is_sound()
      and graph.model.keeps_roots(was)
      and (every id: NodeId {
        graph.model.held(id) == was.held(id) + share(id, result.zero) + share(id, result.one)
      })
      and every combination: Combination {
        graph.model.allows(result.zero, combination) == (how_many(parts, combination) == 0)
          and graph.model.allows(result.one, combination) == (how_many(parts, combination) == 1)
      }
  }

  if parts.size == 1 {
    one = build(edit graph, parts[0])
    return Tally { zero: combine(edit graph, :same, one, forbidden), one }
  }

  proof halving(parts)
  left = build_tally(edit graph, parts[..parts.size / 2])
  right = build_tally(edit graph, parts[parts.size / 2..])
  zero = combine(edit graph, :both, left.zero, right.zero)
  only_left = merge(edit graph, :both, left.one, right.zero)
  only_right = merge(edit graph, :both, left.zero, right.one)
  Tally { zero, one: merge(edit graph, :either, only_left, only_right) }
}

// Like `combine`, but it releases both operands.
fn merge(edit graph: Diagram, operator: Operator, left: NodeId, right: NodeId) -> NodeId {
  spec was = old graph.model
  claim if graph.pages.reads_back { old graph.pages.reads_back }
  claim if succeeds
      and graph.pages.reads_back
      and old graph.is_sound()
      and holds_both(was, left, right) {
    graph.is_sound()
      and graph.model.keeps_roots(was)
      and (every id: NodeId {
        graph.model.held(id)
          == was.held(id) - share(id, left) - share(id, right) + share(id, result)
      })
      and combines(graph.model, result, operator, was, Pair { left, right })
  }

  merged = combine(edit graph, operator, left, right)
  graph.release(left)
  graph.release(right)
  merged
}

data Pair { left: NodeId, right: NodeId }

// `join` makes a pair's node from the last two results.
type Task = expand(Pair) | join(Pair, OptionId)

// Bryant's apply algorithm. It has its own stack, so that a path can be of any length. Every node
// that it makes is part of its result, so it leaves none without a reference.
fn combine(edit graph: Diagram, operator: Operator, left: NodeId, right: NodeId) -> NodeId {
  spec was = old graph.model
  claim if graph.pages.reads_back { old graph.pages.reads_back }
  claim if succeeds
      and graph.pages.reads_back
      and old graph.is_sound()
      and was.has(left)
      and was.has(right) {
    graph.is_sound()
      and graph.model.also_holds(was, result)
      and combines(graph.model, result, operator, was, Pair { left, right })
  }

  var waiting: List<Task> = [:expand(Pair { left, right })]
  var results = List<NodeId>(), known = Map<Pair, NodeId>()
  spec is_ready = old graph.is_sound() and was.has(left) and was.has(right)
  spec var answered: List<Pair> = []
  while waiting.pop() is some(task) {
    invariant if graph.pages.reads_back and is_ready {
      graph.is_intact()
        and graph.model.includes(was)
        and (every id: NodeId { graph.model.held(id) == was.held(id) })
        and (every id: NodeId {
          if graph.model.is_unused(id) { results.has(id) }
        })
    }

    invariant if graph.pages.reads_back and is_ready {
      leads_to_goal(was, graph.levels, waiting, answered, Pair { left, right })
    }

    invariant if graph.pages.reads_back and is_ready {
      answered.size == results.size
        and (every i, id in results {
          answers(graph.model, graph.levels, id, operator, was, answered[i])
        })
        and every pair, id in known { answers(graph.model, graph.levels, id, operator, was, pair) }
    }

    match task {
      :expand(pair) => {
        answer = shortcut(operator, pair) else known.get(pair)

        // A shortcut answers its pair just as a joined node would.
        proof if graph.pages.reads_back and is_ready {
          shortcuts_answer(graph.model, graph.levels, operator, was, pair)
        }

        if answer is some(id) {
          results.push(id)
          spec answered = answered + [pair]
        } else {
          spec rest = waiting
          expand(edit graph, pair, edit waiting)
          proof if graph.pages.reads_back and is_ready {
            expanding(was, graph.model, graph.levels, rest, waiting, answered, pair, Pair {
              left,
              right,
            })
          }
        }
      }
      :join(pair, option) => {
        spec before = graph.model
        yes = results.pop() else panic("both branches are built before they're joined")
        no = results.pop() else panic("both branches are built before they're joined")
        proof if graph.pages.reads_back and is_ready {
          prove before.is_below(graph.levels, option, Branches { no, yes })
        }

        id = graph.find_or_make(option, Branches { no, yes })
        proof if graph.pages.reads_back and is_ready {
          answers_last(before, graph.model, graph.levels, operator, was)
          joining(graph.model, graph.levels, id, operator, was, pair, option, Branches { no, yes })
        }

        known[pair] = id
        results.push(id)
        spec answered = answered[..max(answered.size - 2, 0)] + [pair]
      }
    }
  }

  prove if graph.pages.reads_back and is_ready { answered == [Pair { left, right }] }
  graph.retain(results[0])
  results[0]
}

// Splits a pair on the first option that either side asks about.
fn expand(edit graph: Diagram, pair: Pair, edit waiting: List<Task>) {
  spec was = old graph.model
  claim if graph.pages.reads_back { old graph.pages.reads_back }
  claim if succeeds
      and graph.pages.reads_back
      and old graph.is_well_formed()
      and was.has(pair.left)
      and was.has(pair.right) {
    is_expansion(was, graph.levels, old waiting, waiting, pair)
  }

  level = min(graph.level_of(pair.left), graph.level_of(pair.right))
  option = graph.shape.order[level]
  left = graph.split(pair.left, option)
  right = graph.split(pair.right, option)
  waiting.push(:join(pair, option))
  waiting.push(:expand(Pair { left: left.yes, right: right.yes }))
  waiting.push(:expand(Pair { left: left.no, right: right.no }))
}

// Returns the result for a pair, if it's an end or one of the pair.
fn shortcut(operator: Operator, pair: Pair) -> NodeId? {
  // Two ends ask no question, so `expand` couldn't split them.
  claim if is_end(pair.left) and is_end(pair.right) { result is not none }

  Pair { left, right } = pair
  if is_end(left) and is_end(right) {
    return end_for(operator.holds(left == allowed, right == allowed))
  }

  if not is_end(left) and not is_end(right) and left != right { return none }

  // Only one node's verdict is unknown, so try it both ways.
  if_forbidden = operator.holds(left == allowed, right == allowed)
  if_allowed = operator.holds(left != forbidden, right != forbidden)
  if if_forbidden == if_allowed { return end_for(if_allowed) }
  if if_allowed { max(left, right) } else { none }
}

fn end_for(is_allowed: Bool) -> NodeId {
  if is_allowed { allowed } else { forbidden }
}
