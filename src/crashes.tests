// These tests meet whole commands with kills, power cuts and disk errors. commits.tests tries every
// write of the layers below them.
import server/scenarios { check_all_or_nothing, power_loss, run_command, write_file }
import ./main { Change, file_bytes, models, numbered, reads, with_machine, with_saved_scooters }
import ./page

test "whatever fails, a change is made wholly or not at all" with scenarios {
  change = each(Change.all)
  with_saved_scooters(() => check_all_or_nothing(change.arguments, reads: reads))
}

test "whatever fails, a store is made wholly or not at all" with scenarios {
  with_machine(() => check_all_or_nothing("s init a b", reads: ["s order", "s check"]))
}

test "whatever fails, rules and their passes are committed wholly or not at all" with scenarios {
  with_machine(() => {
    for command in ["init a b c", "save spring", "auto 1"] { _ = models(command) }

    // The pass changes the order and the mark, and another rule follows it.
    change = "--cache-pages {each(5, 16384)} rule b 'a iff c' a"
    write_file("sample/pages", file_bytes("s/pages"))
    expect run_command("sample {change} --trace").stdout == "line 2: 5 -> 4 nodes after 13 swaps\n"
    check_all_or_nothing("s {change}", reads: reads)
  })
}

test "whatever interrupts a pass, the store is sound and gives the same answers" with scenarios {
  with_saved_scooters(() => {
    questions = ["count", "choices --with large", "count --at spring", "references"]
    answers = questions.map(models)
    simulate(() => { _ = run_command("s --cache-pages 16 reorder") })
    expect models("check").starts_with("ok") and questions.map(models) == answers

    _ = models("reorder")
    order = models("order")
    power_loss()
    expect models("check").starts_with("ok") and questions.map(models) == answers
    expect models("order") == order
  })
}

const wide_rules: Text = List.filled_by(8, i => "(a{i} iff b{i})").join(" and ")

// A reference with this name takes a page of its own in the list of names.
const long_name: Text = "n".repeat(page.size)

// The number of pages in the chain that begins at a page.
fn chain_length(first: Int) -> Int {
  pages = file_bytes("s/pages")
  var length = 0, number = first
  while number != 0 {
    length += 1
    number = pages.load_le32(number * page.size)
  }

  length
}

// In this store the names, the nodes and b0's hash table each take several pages. So do the levels,
// if there are enough options that no rule mentions.
fn with_wide_store(unused_options: Size, scene: fn()) {
  with_machine(() => {
    _ = models("init {numbered("a", 8)} {numbered("b", 8)} {numbered("x", unused_options)}")
    _ = models("save {long_name}")
    _ = models("rule '{wide_rules}'")
    scene()
  })
}

test "the wide store's levels, names and largest hash table span pages" with scenarios {
  with_wide_store(1020, () => {
    expect chain_length(1) == 2 and chain_length(2) == 3

    // A table takes a second page at its 227th entry.
    expect models("order").contains("\nb0 256\n")
  })
}

test "whatever fails, a change that spans pages is made wholly or not at all" with scenarios {
  command = each(
    "s --cache-pages 8 swap a7",
    "s --cache-pages 8 rule a0",
    "s drop {long_name}",
    "s save {long_name}2",
    "s rename a0 {long_name}",
    "s declare {numbered("y", 1020)}",
  )
  with_wide_store(1020, () => check_all_or_nothing(command, reads: [
    "s check", "s order", "s references", "s count",
  ]))
}

test "whatever interrupts a pass over wide levels, the store is sound" with scenarios {
  with_wide_store(0, () => {
    _ = models("save matched")
    _ = models("rule 'a0 or b7'")
    references = models("references")
    simulate(() => { _ = run_command("s --cache-pages 32 reorder") })
    expect models("check").starts_with("ok") and models("references") == references
    expect models("count") == "192\n" and models("count --at matched") == "256\n"
    expect models("count --without b0 --with a3") == "32\n"
  })
}
