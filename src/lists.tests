// These tests give `one_of` and `at_most_one` lists that repeat an item.
import system { FakeDisk }
import server/scenarios { run_command }
import ./fixtures { Formula, Letter, combinations }
import ./main { file_bytes, models, refused_with, with_machine }
import ./rule { options, problem }
import ./selection { Selection }
import ./store { allowed_now, new_store }

test "an option that's listed twice is refused, and stays on sale" with scenarios {
  colors = "seat requires red\n# paint\nat_most_one(blue, green, (blue))\n"
  with_machine(files: [("colors.rules", colors)], () => {
    expect models("init red blue green seat") == ""
    before = file_bytes("s/pages")
    expect run_command("s rule 'one_of(red, blue, green, red)'")
      == refused_with("line 1, column 26: red is listed twice")
    expect run_command("s load colors.rules")
      == refused_with("line 3, column 26: blue is listed twice")
    expect run_command("s rule 'not blue' 'seat requires one_of(green, red, not not green)'")
      == refused_with("line 2, column 34: green is listed twice")
    expect models("count") == "16\n" and file_bytes("s/pages") == before

    // Longer items, and other lists, may mention it again.
    accepted = [
      "one_of(red, blue, green)",
      "at_most_one(red, seat)",
      "at_most_one(blue, blue and seat)",
      "one_of(seat, not seat)",
      "at_most_one(red, one_of(red, blue, seat) and green)",
    ]

    expect models("rule '{accepted.join("' '")}'") == ""
    expect models("count") == "4\n"
    expect models("choices --with seat") == "red no\nblue no\ngreen yes\nseat yes\n"
  })
}

test "an option is listed twice behind any even number of nots" with scenarios {
  with_machine(() => {
    expect models("init motor seat battery bell") == ""
    expect run_command("s rule 'one_of(seat, not (not (not (not seat))))'")
      == refused_with("line 1, column 14: seat is listed twice")
  })
}

test "a longer item that's listed twice is refused, and stays on sale" with scenarios {
  paint = "not blue\nseat requires at_most_one(red or blue, not not (red  or  blue))\n"
  with_machine(files: [("paint.rules", paint)], () => {
    expect models("init red blue seat") == ""
    before = file_bytes("s/pages")
    expect run_command("s rule 'one_of(red and seat, blue, red and seat)'")
      == refused_with("line 1, column 28: this item is listed twice")
    expect run_command("s load paint.rules")
      == refused_with("line 2, column 40: this item is listed twice")
    expect models("count --with red --with seat") == "2\n" and file_bytes("s/pages") == before

    expect models("rule 'one_of(red and seat, red and blue, not red)'") == ""
    expect models("count") == "6\n"
  })
}

test "a list of options leaves each of them on sale, whether it's accepted or refused" (
  listed: List<Letter>,
) with Fs, Disk, FileInfo, FileControl = FakeDisk.new() {
  var engine = new_store()
  items = listed.map(letter => letter.name).join(", ")
  _ = engine.add_rules("{each("one_of", "at_most_one")}({items})") catch _ {}
  choices = engine.choices(Selection {}) else panic("no rule may leave nothing to build")
  expect choices.all(((_, choice)) => choice.can_have)
}

test "listing an item twice never takes it off sale" (item: Formula)
    with Fs, Disk, FileInfo, FileControl = FakeDisk.new() {
  var engine = new_store()
  _ = engine.add_rules("at_most_one({item.text()}, not not ({item.text()}))") catch _ {}
  expect allowed_now(edit engine) == combinations
}

// No two of these mean the same, and none means the opposite of another.
table Core    | text: Str {
  a           | "a"
  b           | "b"
  notch       | "notch"
  both        | "a and b"
  other_both  | "a and notch"
  just_one    | "a and not b"
  either      | "a or b"
  requires    | "b requires a"
  iff         | "a iff b"
  one_of      | "one_of( b , notch )"
  at_most_one | "at_most_one( b , notch )"
}

// The ways to write an item around its core.
table Wording   | before: Str            | after: Str | is_negated: Bool {
  plain         | ""                     | ""         | false
  parenthesized | "(( "                  | "))"       | false
  not_not       | "not not "             | ""         | false
  nots_outside  | "not not ("            | ")"        | false
  nots_apart    | "not (not ("           | "))"       | false
  negated       | "not ("                | ")"        | true
  three_nots    | "not (not (not ("      | ")))"      | true
  four_nots     | "not (not (not (not (" | "))))"     | false
}

type Item = worded(Core, Wording, is_spaced: Bool) | list(Listing)
data Listing { is_one_of: Bool, first: Box<Item>, rest: List<Item> }

// Adds a list to the text, and to `problems` what's to be said of each item that it repeats.
fn Listing.write(self, edit text: Text, edit problems: List<Text>) {
  var seen = List<(Core, Bool)>()
  text.add(if @is_one_of { "one_of(" } else { "at_most_one( " })
  for index, item in [@first.value] + @rest {
    if index > 0 { text.add(", ") }
    match item {
      :list(inner) => {
        // This sets it apart from the other inner lists. Those that repeat are among the cores.
        text.add("b or ".repeat(index))
        text.add("a and ")
        inner.write(edit text, edit problems)
      }
      :worded(core, wording, is_spaced) => {
        if seen.has((core, wording.is_negated)) {
          is_option = options.has(core.text) and not wording.is_negated
          subject = if is_option { core.text } else { "this item" }
          problems.push("1:{text.size + 1} {subject} is listed twice")
        }

        seen.push((core, wording.is_negated))
        spaced = core.text.replace(" ", if is_spaced { " \t " } else { " " })
        text.add("{wording.before}{spaced}{wording.after}")
      }
    }
  }

  text.add(")")
}

fn Listing.expect_first_repeat(self, take text: Text) {
  var problems = List<Text>()
  @write(edit text, edit problems)
  expect problem(text) == (problems.first() else "parsed")
}

test "a rule is refused just if a list repeats an item, and the first repeat is pointed to" (
  listing: Listing,
) {
  listing.expect_first_repeat(each("", "a requires not "))
}

test "two items are refused just if they're the same, in every pair of wordings" {
  items = Core.all.flat_map(core => {
    Wording.all.map(wording => Item.worded(core, wording, wording is :parenthesized))
  })

  for first in items {
    for second in items {
      Listing { is_one_of: true, first: Box.of(first), rest: [second] }.expect_first_repeat("")
    }
  }
}
