// These tests are about the limit, the mark, and the passes that adding a rule starts.
import system { FakeDisk }
import server/scenarios { CommandResult, read_file_bytes, run_command }
import ./fixtures { Formula, Letter }
import ./main { file_bytes, models, numbered, refused_with, with_machine, with_scooters }
import ./refusal { Refusal }
import ./store { Pass, SmallLimit, Store, finish, mark_of, new_store, set_mark }

test "auto sets the limit, and the default follows the options in use" with scenarios {
  with_scooters(() => {
    expect models("auto") == "limit 2,000, next pass above 2,000\n"
    expect models("auto 1000000000") == ""
    _ = models("declare {numbered("x", 139)}")
    expect models("auto") == "limit 1,000,000,000, next pass above 1,000,000,000\n"
    _ = models("save spring")
    expect models("auto off") == ""
    _ = models("restore spring")
    expect models("auto") == "off\n"
    expect models("auto on") == ""
    expect models("auto") == "limit 2,000, next pass above 2,000\n"
    _ = models("rule '{numbered("x", 139).replace(" ", " or ")}'")
    expect models("auto") == "limit 2,044, next pass above 2,044\n"
  })
}

test "options that have no node don't raise the default limit" with scenarios {
  with_machine(() => {
    _ = models("init {numbered("o", 200)}")
    listed = numbered("o", 150).replace(" ", ", ")
    expect models("rule --trace 'one_of({listed})' 'o150 or not o150'") == ""
    expect models("auto") == "limit 2,250, next pass above 2,250\n"
  })
}

test "auto takes no other argument, and changes nothing if it has none" with scenarios {
  with_scooters(() => {
    before = file_bytes("s/pages")
    for wrong in [
      "0",
      "1000000001",
      "9".repeat(30),
      "-1",
      "+1",
      "1.5",
      "1,000",
      "''",
      "ON",
      "on 5",
    ] {
      outcome = run_command("s auto {wrong}")
      expect (outcome.exit_code, outcome.stdout) == (2, "")
    }

    _ = models("auto")
    expect file_bytes("s/pages") == before
    expect run_command("t auto {each("", "on")}") == refused_with("there's no store in t")
  })
}

// The mark shows only in what `auto` prints, and only if it's above half the limit.
fn mark() -> Int {
  _ = models("auto 1")
  above = models("auto").trim().trim_prefix("limit 1, next pass above ")
  (above.to_int() else panic("it's a small number")) / 2
}

test "a pass sets the mark even if auto is off, and only smaller diagrams move it" with scenarios {
  with_machine(() => {
    _ = models("init a b c d")
    _ = models("auto off")
    _ = models("save empty")
    _ = models("rule 'a iff c' 'b iff d'")
    _ = models("save pairs")
    expect models("reorder").starts_with("9 -> 6 nodes") and mark() == 6
    _ = models("swap c")
    expect models("check").starts_with("ok: 9 nodes") and mark() == 6
    _ = models("restore empty")
    expect mark() == 6
    _ = models("drop pairs")
    expect mark() == 0
  })
}

// In the order that they're declared, these take 3, 9, 21 and 45 nodes.
const pairs: List<Text> = ["a1 iff b1", "a2 iff b2", "a3 iff b3", "a4 iff b4"]
const quoted_pairs: Text = "'{pairs.join("' '")}'"

pub fn with_pairs(limit: Int, scene: fn()) {
  with_machine(files: [("pairs", pairs.join("\n"))], () => {
    _ = models("init a1 a2 a3 a4 b1 b2 b3 b4")
    expect models("auto {limit}") == ""
    scene()
  })
}

test "rules end in the same order, whether they're loaded or given one at a time" with scenarios {
  with_pairs(8, () => {
    for command in each(["load pairs"], pairs.map(line => "rule '{line}'")) {
      expect models(command) == ""
    }

    expect models("order") == "a1 1\nb1 2\na2 1\nb2 2\na3 1\nb3 2\na4 1\nb4 2\n"
    expect models("auto") == "limit 8, next pass above 24\n" and models("count") == "16\n"
  })
}

test "only a rule starts a pass, and the nodes of references count" with scenarios {
  with_pairs(45, () => {
    _ = models("save empty")
    _ = models("load pairs")
    _ = models("save pairs")
    for command in [
      "auto 8", "restore empty", "declare bell", "save again", "drop again", "rename a1 c1",
    ] {
      _ = models(command)
      expect models("check").starts_with("ok: 45 nodes")
    }

    references = models("references")
    _ = models("rule bell")
    expect models("check").starts_with("ok: 13 nodes") and models("references") == references
    expect models("count --at pairs") == "16\n" and models("count") == "256\n"
  })
}

test "a refused rule undoes the passes before it, and none is printed" with scenarios {
  with_pairs(8, () => {
    before = file_bytes("s/pages")
    cache = each(2, 16384)
    expect run_command("s --cache-pages {cache} rule --trace {quoted_pairs} 'a1 and not b1'")
      == refused_with("line 5: this rule would leave no valid model")
    expect file_bytes("s/pages") == before and read_file_bytes("s/log") is none

    expect models("--cache-pages {cache} rule --trace {quoted_pairs}")
      == "line 2: 9 -> 6 nodes after 53 swaps\nline 4: 24 -> 12 nodes after 111 swaps\n"
    expect models("auto") == "limit 8, next pass above 24\n"
  })
}

test "a trace counts blank lines and comments, as an error does" with scenarios {
  with_pairs(8, () => {
    expect run_command("s load --trace -", input: "# Pairs\r\na1 iff b1\r\ra2 iff b2\n")
      == CommandResult { stdout: "line 4: 9 -> 6 nodes after 53 swaps\n" }
  })
}

test "an interrupted reorder and auto keep the mark, and the next change lowers it"
    with Fs, Disk, FileInfo, FileControl = FakeDisk.new() {
  var engine = new_store(["a", "b", "c", "d"])
  _ = engine.add_rules("a iff c\nb iff d")
  set_mark(edit engine, 9)
  finish(engine)

  // The first leaves 6 nodes, so the second starts below the mark.
  for _ in 0..2 {
    engine = store.open("store", :writing, 8)
    _ = engine.reorder((_, _, _) => {})
    engine.close()
  }

  engine = store.open("store", :writing, 8)
  engine.set_auto(:fixed(1))
  expect engine.node_count() == 6 and mark_of(engine) == 9
  match each("declare", "save", "rename") {
    "declare" => engine.declare(["e"])
    "save" => engine.save("spring")
    else => engine.rename("a", "e")
  }

  expect mark_of(engine) == 6
}

type Seeds = List<u16> where it.size <= 3

test "a load makes just the passes that a maker who watched its size would ask for" (
  limit: SmallLimit,
  seeds: Seeds,
) with Fs, Disk, FileInfo, FileControl = FakeDisk.new() {
  rules: List<Text> = ["a iff d", "b requires e"] + seeds.map(seed => Formula.listed(seed).text())
  var by_hand = new_store(folder: "by_hand"), asked = List<(Int, Pass)>(), mark = 0
  by_hand.set_auto(:off)
  for index, line in rules {
    expect by_hand.add_rules(line).is_empty()
    size = by_hand.node_count()
    mark = min(mark, size)
    if size > limit and size > 2 * mark {
      asked.push((index + 1, by_hand.reorder((_, _, _) => {})))
      mark = by_hand.node_count()
    }
  }

  var loaded = new_store(folder: "loaded")
  loaded.set_auto(:fixed(limit))
  expect loaded.add_rules(rules.join("\n")) == asked
  expect loaded.order() == by_hand.order() and mark_of(loaded) == mark
  loaded.verify()
}

// Each `add_family` puts 90 more options in use, so that two lift the limit above 2,000.
type UsageStep = declare | add_family | tie(Letter, Letter) | swap(Letter) | save | restore | drop
type UsageSteps = List<UsageStep> where it.size <= 10

fn Store.declare_family(edit self) -> List<Text> {
  declared = @order().size
  names = List.filled_by(90, index => "o{declared + index}")
  @declare(names)
  names
}

fn Store.take_step(edit self, step: UsageStep) {
  match step {
    :declare => _ = @declare_family()
    :add_family => {
      names = @declare_family()
      _ = @add_rules(names.join(" or "))
    }
    :tie(one, other) => _ = @add_rules("{one.name} iff {other.name}")
    :swap(letter) => @swap(letter.name)
    :save => @save("spring")
    :restore => @restore("spring")
    :drop => @drop("spring")
  }
}

test "the default limit goes by the options that order shows with a node" (steps: UsageSteps)
    with Fs, Disk, FileInfo, FileControl = FakeDisk.new() {
  var engine = new_store(cache: 2000)
  for index, step in [UsageStep.add_family, :add_family] + steps {
    engine.take_step(step) catch Refusal(_) {}
    if index % 3 == 2 {
      finish(engine)
      engine = store.open("store", :writing, 2000)
    }

    used = engine.order().count(((_, nodes)) => nodes > 0)
    expect engine.threshold()?.limit == max(used * used / 10, 2000)
  }
}
