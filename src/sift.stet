// Reordering, by Rudell's sifting. Each option in turn is swapped up and down through the levels,
// and is left where the diagram was smallest.
import ./diagram { Diagram }
import ./node { OptionId }
import ./page { Damaged }
import ./page_files { PageFiles }
import ./pager { Pager }

// An option turns back once the diagram is more than this many times its smallest size.
const max_growth = 2

// Whether each swap is a commit of its own, or all are left to the change that the pass is part of.
pub type Commits = each_swap | left_to_caller

// A finished swap: the options that are now above and below, and the number of nodes.
pub data Swap { upper: OptionId, lower: OptionId, size: Int }

// The best level that has been found for an option, and the number of nodes with it there.
data Best { level: Size, size: Int }

// Sifts each option once, and returns the number of nodes that are left.
pub fn run_pass(edit graph: Diagram, commits: Commits, on_swap: fn(Swap)) -> Int {
  // No arrangement that it tried was smaller, nor was the one that it began with.
  claim if succeeds {
    result == graph.node_count() and result <= old graph.node_count()
  }

  claim if succeeds {
    every make_swap(_, _, _) returned made { result <= made.size }
  }

  claim never uses Diagram.swap except [make_swap, on_swap]
  claim before make_swap(_, _, asked) { asked == commits }
  claim if commits is :left_to_caller { commits_nothing() }

  // No root's combinations change, and wherever a kill stops it, the last commit is sound.
  claim if succeeds { graph.preserves(old graph) }
  claim before Diagram.commit(committed) { committed.preserves(old graph) }

  var size = graph.node_count()
  for option in widest_first(graph) {
    invariant graph.preserves(old graph)

    size = sift(edit graph, option, size, commits, on_swap)
  }

  size
}

// A checkpoint would discard the change that's open.
pub spec fn commits_nothing() -> Bool {
  Pager.commit never called and PageFiles.checkpoint never called
}

// An option with no nodes is left out, since its level makes no difference.
fn widest_first(graph: Diagram) -> List<OptionId> {
  graph.shape.order
    .filter(option => graph.shape.tables[option].size > 0)
    .sorted_by(option => -graph.shape.tables[option].size)
}

// Takes the number of nodes before, and returns the number after.
fn sift(
  edit graph: Diagram,
  option: OptionId,
  size: Int,
  commits: Commits,
  on_swap: fn(Swap),
) -> Int {
  claim if succeeds { result == graph.node_count() and result <= size }
  claim if succeeds {
    every make_swap(_, _, _) returned made { result <= made.size }
  }

  claim if succeeds { graph.preserves(old graph) }

  start = graph.levels[option]
  bottom = graph.option_count() - 1
  var best = Best { level: start, size }

  // The nearer end comes first, since the way there is always retraced.
  (near, far) = if start * 2 > bottom { (bottom, 0) } else { (0, bottom) }
  travel(edit graph, option, :explore, near, edit best, commits, on_swap)
  travel(edit graph, option, :retrace, start, edit best, commits, on_swap)
  travel(edit graph, option, :explore, far, edit best, commits, on_swap)
  travel(edit graph, option, :retrace, best.level, edit best, commits, on_swap)

  kept = graph.node_count()
  if kept != best.size {
    fail Damaged { what: "one order of the options has had two sizes" }
  }

  kept
}

type Leg = explore | retrace

// Swaps an option toward a level. It stops early only if it's exploring.
fn travel(
  edit graph: Diagram,
  option: OptionId,
  leg: Leg,
  goal: Size,
  edit best: Best,
  commits: Commits,
  on_swap: fn(Swap),
) {
  claim best.size <= old best.size
  claim every make_swap(_, _, _) returned tried { best.size <= tried.size }

  claim if succeeds { graph.preserves(old graph) }

  while graph.levels[option] != goal {
    invariant graph.preserves(old graph)

    level = graph.levels[option]
    made = make_swap(edit graph, if level < goal { level } else { level - 1 }, commits)
    on_swap(made)
    if made.size < best.size { best = Best { level: graph.levels[option], size: made.size } }
    if leg is :explore and made.size > best.size * max_growth { return }
  }
}

fn make_swap(edit graph: Diagram, level: Size, commits: Commits) -> Swap {
  claim if succeeds { result.size == graph.node_count() }
  claim if succeeds { graph.preserves(old graph) }
  claim before Diagram.commit(_) { Diagram.swap.calls.size == 1 }
  claim before Diagram.commit(committed) { committed.preserves(old graph) }
  claim if commits is :left_to_caller { commits_nothing() }

  // With a commit for each, the log holds no more than a cache's worth of pages and one swap.
  claim if succeeds and commits is :each_swap {
    Diagram.commit returned _ and graph.pages.has_short_log()
  }

  // A checkpoint discards whatever hasn't been committed.
  claim before Pager.trim_log(_) { Diagram.commit returned _ }

  graph.swap(level)
  (upper, lower) = (graph.shape.order[level], graph.shape.order[level + 1])
  match commits {
    :each_swap => {
      graph.commit()
      graph.pages.trim_log()
    }
    // A swap reads all of a table's pages, so these can't wait for the commit to shrink them.
    :left_to_caller => {
      graph.shrink_table(upper)
      graph.shrink_table(lower)
    }
  }

  Swap { upper, lower, size: graph.node_count() }
}
