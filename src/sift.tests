import system { FakeDisk }
import ./audit
import ./fixtures { Formula, allowed_from, build_formula, combinations, letter_ids, new_diagram }
import ./logic
import ./page
import ./rule

with Fs, Disk, FileInfo, FileControl = FakeDisk.new()

test "a pass keeps the combinations, and the smallest size that it tried" (
  formulas: (Formula, Formula),
) {
  var graph = new_diagram(6)
  sources = [formulas.0, formulas.1]
  roots = sources.map(source => build_formula(edit graph, source))
  var tried: List<Int> = [graph.node_count()]
  kept = run_pass(edit graph, made => tried.push(made.size))
  expect kept == graph.node_count() and kept == tried.min()
  expect roots.map(root => allowed_from(edit graph, root))
    == sources.map(source => combinations.filter(combination => source.allows(combination)))
  audit.verify(edit graph, roots, [])
}

test "a pass brings pairs of options together, and a second leaves them alone" {
  var graph = new_diagram(6)
  _ = logic.constrain(
    edit graph,
    node.allowed,
    rule.parse("a and d or b and e or c and f", letter_ids),
  )
  expect graph.node_count() == 14
  expect run_pass(edit graph, _ => {}) == 6

  order = copy graph.shape.order
  expect run_pass(edit graph, _ => {}) == 6 and graph.shape.order == order
}

test "there's nothing to swap with fewer than two options" {
  var graph = new_diagram(each(0, 1))
  if graph.option_count() == 1 { _ = build_formula(edit graph, :letter(:a)) }
  expect run_pass(edit graph, _ => panic("a swap was made")) == graph.option_count()
}

test "a pass empties its log whenever that outgrows the cache" {
  var graph = new_diagram(6), logged = List<Int>()
  _ = build_formula(edit graph, :listed(1))
  _ = run_pass(edit graph, _ => logged.push((Fs.files.get("store/log")?.size else 0) / page.size))

  // The cache has 64 pages, and the log has one more for its header.
  expect logged.all(pages => pages <= 65)
  expect logged.count(pages => pages == 0) >= 3 and logged.any(pages => pages > 50)
}
