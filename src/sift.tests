import system { FakeDisk }
import ./audit
import ./diagram
import ./fixtures { Formula, allowed_from, build_formula, combinations, letter_ids, new_diagram }
import ./logic
import ./page
import ./pager
import ./rule

with Fs, Disk, FileInfo, FileControl = FakeDisk.new()

test "a pass keeps the combinations, and the smallest size that it tried" (
  formulas: (Formula, Formula),
) {
  var graph = new_diagram(6)
  sources = [formulas.0, formulas.1]
  roots = sources.map(source => build_formula(edit graph, source))
  var tried: List<Int> = [graph.node_count()]
  kept = run_pass(edit graph, each(Commits.all), made => tried.push(made.size))
  expect kept == graph.node_count() and kept == tried.min()
  expect roots.map(root => allowed_from(edit graph, root))
    == sources.map(source => combinations.filter(combination => source.allows(combination)))
  audit.verify(edit graph, roots, [])
}

test "a pass brings pairs of options together, and a second leaves them alone" {
  var graph = new_diagram(6)
  _ = logic.constrain(
    edit graph,
    node.allowed,
    rule.parse("a and d or b and e or c and f", letter_ids),
  )
  expect graph.node_count() == 14
  expect run_pass(edit graph, :each_swap, _ => {}) == 6

  order = copy graph.shape.order
  expect run_pass(edit graph, :each_swap, _ => {}) == 6 and graph.shape.order == order
}

test "there's nothing to swap with fewer than two options" {
  var graph = new_diagram(each(0, 1))
  if graph.option_count() == 1 { _ = build_formula(edit graph, :letter(:a)) }
  expect run_pass(edit graph, :each_swap, _ => panic("a swap was made")) == graph.option_count()
}

test "a pass empties its log whenever that outgrows the cache" {
  var graph = new_diagram(6), logged = List<Int>()
  _ = build_formula(edit graph, :listed(1))
  _ = run_pass(
    edit graph,
    :each_swap,
    _ => logged.push((Fs.files.get("store/log")?.size else 0) / page.size),
  )

  // The cache has 64 pages, and the log has one more for its header.
  expect logged.all(pages => pages <= 65)
  expect logged.count(pages => pages == 0) >= 3 and logged.any(pages => pages > 50)
}

test "a pass that's left uncommitted can be discarded, and makes the same swaps" (seed: u16) {
  var graph = new_diagram(6)
  root = build_formula(edit graph, :listed(seed))
  graph.commit()
  graph.close()
  before = Fs.files["store/pages"]

  swaps = [Commits.left_to_caller, :each_swap].map(commits => {
    expect Fs.files["store/pages"] == before
    var reopened = diagram.open(pager.open("store", :writing, 6)), made = List<Swap>()
    _ = run_pass(edit reopened, commits, swap => made.push(swap))
    audit.verify(edit reopened, [root], [])
    reopened.close()
    made
  })

  expect swaps[0] == swaps[1]
}

test "a pass frees the pages of hash tables that it empties, without a commit" {
  var graph = new_diagram(16)
  ids = Map.of(List.filled_by(16, i => i), i => ("o{i}", u32(i)))
  pairs = List.filled_by(8, i => "(o{i} iff o{i + 8})").join(" and ")
  _ = logic.constrain(edit graph, node.allowed, rule.parse(pairs, ids))
  expect graph.shape.tables.any(unique => unique.page_numbers.size > 1)
  expect run_pass(edit graph, :left_to_caller, _ => {}) == 24
  expect graph.shape.tables.all(unique => unique.page_numbers.size == 1)
}
