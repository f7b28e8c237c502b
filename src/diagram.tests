import system { FakeDisk }
import ./audit
import ./fixtures { Formula, UpperLevel, allowed_from, build_formula, combinations, new_diagram }

with Fs, Disk, FileInfo, FileControl = FakeDisk.new()

const chosen = Branches { no: node.forbidden, yes: node.allowed }

test "identical nodes are shared, even across runs, and a needless question isn't asked" {
  var graph = new_diagram(2)
  id = graph.find_or_make(1, chosen)
  graph.retain(id)
  graph.commit()
  graph.close()

  var reopened = open(pager.open("store", :writing, 1))
  expect reopened.find_or_make(1, chosen) == id
  expect reopened.find_or_make(0, Branches { no: id, yes: id }) == id
  expect reopened.node_count() == 1
}

test "a node lasts until its last reference is released" {
  var graph = new_diagram(2)
  common = graph.find_or_make(1, chosen)
  both = graph.find_or_make(0, Branches { no: node.forbidden, yes: common })
  either = graph.find_or_make(0, Branches { no: common, yes: node.allowed })
  graph.retain(both)
  graph.retain(either)
  expect graph.get(common).references == 2

  graph.release(both)
  expect graph.node_count() == 2 and graph.get(common).references == 1
  graph.release(either)
  expect graph.node_count() == 0
}

type Swaps = List<UpperLevel> where it.size <= 20

test "swaps keep every root's combinations, and undoing them restores the size" (
  formula: Formula,
  seed: u16,
  swaps: Swaps,
) {
  var graph = new_diagram(6)
  formulas = [formula, :listed(seed), :either(formula, :listed(seed))]
  roots = formulas.map(source => build_formula(edit graph, source))
  expected = formulas.map(source => combinations.filter(combination => source.allows(combination)))
  size = graph.node_count()
  for level in swaps {
    graph.swap(level)
    expect roots.map(root => allowed_from(edit graph, root)) == expected
    audit.verify(edit graph, roots, [])
  }

  for level in reverse swaps { graph.swap(level) }
  expect graph.node_count() == size
}
