// These tests run the real main on a simulated machine, with its store in the folder s. They try
// the everyday commands, and other subjects have files of their own, which share the helpers here.
import server/scenarios { CommandResult, read_file_bytes, run_command, write_file }

const rules = """
  # Motors
  one_of(small, large)
  large requires brakes
  eu excludes large
  """

pub fn with_machine(files: [(Str, [u8])] = [], scene: fn()) {
  scenarios.run(main, autostart: false, files: files, scene)
}

// Runs a command that has to succeed, and returns what it printed.
pub fn models(command: Str) -> Text {
  outcome = run_command("s {command}")
  expect (outcome.exit_code, outcome.stderr) == (0, "")
  outcome.stdout
}

pub fn refused_with(message: Str) -> CommandResult {
  CommandResult { exit_code: 1, stderr: "models: {message}\n" }
}

pub fn file_bytes(path: Str) -> List<u8> { read_file_bytes(path) else panic("the file was made") }

pub fn with_scooters(scene: fn()) {
  with_machine(files: [("rules", rules)], () => {
    _ = models("init small eu brakes large")
    _ = models("load rules")
    scene()
  })
}

pub fn numbered(prefix: Str, count: Size) -> Text {
  List.filled_by(count, i => "{prefix}{i}").join(" ")
}

// Between them, these show all of a store's state.
pub const reads: List<Text> = [
  "s check",
  "s order",
  "s references",
  "s count",
  "s count --at spring",
  "s choices --at spring",
  "s auto",
]

// The small caches make a transaction reach the log before it's committed.
pub table Change | arguments: Str {
  declare        | "s declare bell horn"
  rename         | "s --cache-pages 1 rename small tiny"
  rule           | "s --cache-pages 2 rule 'eu iff brakes' small"
  save           | "s save summer"
  restore        | "s restore spring"
  drop           | "s drop spring"
  swap           | "s --cache-pages 3 swap small"
  auto           | "s auto 3"
}

pub fn with_saved_scooters(scene: fn()) {
  with_scooters(() => {
    _ = models("save spring")
    _ = models("rule 'eu or brakes'")
    scene()
  })
}

pub fn describe_store(folder: Str) -> List<CommandResult> {
  ["check", "order", "count"].map(command => run_command("{folder} {command}"))
}

test "rules narrow the count and the choices" with scenarios {
  with_scooters(() => {
    expect models("count") == "5\n"
    expect models("count --with brakes --without eu") == "2\n"
    expect models("choices --with eu") == "small yes\neu yes\nbrakes open\nlarge no\n"
    _ = models("declare bell")
    expect models("count") == "10\n"
    _ = models("rule 'eu requires bell' brakes")
    expect run_command("s load -", input: "\u{feff}small\r\n") == CommandResult {}
    expect models("count") == "3\n"
    expect models("check").starts_with("ok: 7 nodes in ")
  })
}

test "a reference keeps its answers through later rules and options" with scenarios {
  with_scooters(() => {
    choices = models("choices")
    _ = models("save spring")
    _ = models("declare bell")
    _ = models("rule 'eu and bell'")
    expect models("count") == "2\n"
    expect models("count --at spring") == "5\n" and models("choices --at spring") == choices
    expect run_command("s save spring") == refused_with("there's already a reference named spring")
    expect run_command("s count --at spring --with bell")
      == refused_with("bell was declared after that reference was saved")

    _ = models("restore spring")
    expect models("references").starts_with("spring ")
    _ = models("drop spring")
    expect models("count") == "10\n" and models("references") == ""
    expect run_command("s {each("drop", "restore", "count --at")} spring")
      == refused_with("no reference is named spring")
    expect models("check").starts_with("ok: 5 nodes in ")
  })
}

test "a reference keeps its choices through a later rule and a pass" with scenarios {
  with_machine(() => {
    expect models("init motor seat battery bell") == ""
    spring = "# Spring\r\nmotor iff battery\r\n\r\nseat iff bell  # sold as a pack\r\n"
    expect run_command("s load -", input: spring) == CommandResult {}
    expect models("save spring") == "" and models("rule 'motor excludes bell'") == ""
    expect models("reorder") == "11 -> 9 nodes after 23 swaps\n"
    expect models("choices --at spring --with bell")
      == "motor open\nseat yes\nbattery open\nbell yes\n"
    expect models("count --without motor") == "2\n"
  })
}

test "a swap changes the order, and leaves references where they are" with scenarios {
  with_scooters(() => {
    _ = models("save spring")
    references = models("references")
    expect models("order") == "small 1\neu 1\nbrakes 1\nlarge 2\n"
    _ = models("swap small")
    expect models("order") == "eu 1\nsmall 2\nbrakes 1\nlarge 2\n"
    expect models("references") == references and models("count --at spring") == "5\n"
    expect run_command("s swap large")
      == refused_with("large is asked last, so there's nothing to swap it with")
  })
}

test "reorder shrinks the diagram, and reports each swap" with scenarios {
  with_machine(() => {
    _ = models("init a b c")
    _ = models("rule 'a iff c' b")
    printed = models("reorder --trace")
    expect printed.starts_with("b above a: 4 nodes\na above b: 5 nodes\nc above b: 4 nodes\n")
    expect printed.ends_with("\n5 -> 4 nodes after 13 swaps\n") and printed.lines().size == 14
    expect models("order") == "b 1\na 1\nc 2\n"
    expect models("count") == "2\n"
  })
}

test "a refused command says why, and changes nothing" with scenarios {
  with_scooters(() => {
    before = file_bytes("s/pages")
    expect run_command("s init") == refused_with("there's already a store in s")
    expect run_command("t count") == refused_with("there's no store in t")
    expect run_command("s declare bell eu") == refused_with("there's already an option named eu")
    expect run_command("s declare not").exit_code == 1
    expect run_command("s rule eu 'us or eu'")
      == refused_with("line 2, column 1: no option is named us")
    expect run_command("s --cache-pages 1 rule eu large")
      == refused_with("line 2: this rule would leave no valid model")
    expect run_command("s count --with us") == refused_with("no option is named us")
    expect run_command("s count --with eu --without eu")
      == refused_with("a model can't be both with and without eu")
    expect run_command("s choices --with eu --with large")
      == refused_with("no valid model has those choices")
    expect run_command("s --cache-pages 0 count").exit_code == 2
    expect run_command("s rule ''").exit_code == 2
    expect run_command("s load missing").exit_code == 3
    expect file_bytes("s/pages") == before and read_file_bytes("s/log") is none
  })
}

test "check finds damage to any page" (position: u16, is_cut: Bool) with scenarios {
  with_scooters(() => {
    var pages = file_bytes("s/pages")
    at = Int(position) % pages.size
    if is_cut { pages.truncate(max(at, 1)) } else { pages[at] ^= 1 }
    write_file("s/pages", pages)
    expect run_command("s check").exit_code == 4
  })
}

test "a file whose lines end with CR alone isn't read as one comment" with scenarios {
  with_scooters(() => {
    expect run_command("s load -", input: "# Spring\rsmall\rbrakes\r") == CommandResult {}
    expect models("count") == "2\n"
  })
}
