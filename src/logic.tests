import system { FakeDisk }
import ./audit
import ./fixtures { Formula, allowed_from, build_formula, combinations, letter_ids, new_diagram }

with Fs, Disk, FileInfo, FileControl = FakeDisk.new()

test "rules allow what their truth tables do, and leave no stray nodes" (
  first: Formula,
  second: Formula,
) {
  var graph = new_diagram(6)
  loose = build_formula(edit graph, first)
  tight = constrain(edit graph, loose, rule.parse(second.text(), letter_ids))
  expected = combinations.filter(combination => first.allows(combination))
  expect allowed_from(edit graph, loose) == expected
  expect allowed_from(edit graph, tight)
    == expected.filter(combination => second.allows(combination))
  audit.verify(edit graph, [loose, tight], [])

  graph.release(loose)
  graph.release(tight)
  expect graph.node_count() == 0
}

test "rules that mean the same have the same root" {
  var graph = new_diagram(6)
  roots = ["a excludes b", "not a or not b", "at_most_one(b, a)", "b requires not a"].map(
    text => build(edit graph, rule.parse(text, letter_ids))
  )
  expect roots.all(root => root == roots[0]) and graph.node_count() == 2
}
