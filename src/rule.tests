const options: Map<Text, OptionId> = Map.of_pairs([("a", 0), ("b", 1), ("notch", 2)])

fn problem(text: Str) -> Text {
  _ = parse_lines(text, options) catch e { return "{e.line}:{e.column} {e.message}" }
  "parsed"
}

test "not binds tightest, then and, then or, then the relations" {
  (a, b, notch) = (Rule.option(0), Rule.option(1), Rule.option(2))
  expect parse("not a and b or notch requires a or b", options)
    == :related(:requires, :any_of([:all_of([:negation(a), b]), notch]), :any_of([a, b]))
  expect parse("not (a iff not not b)", options) == :negation(:related(:iff, a, b))
  expect parse("one_of(a, at_most_one (b,notch)) # why", options)
    == :one_of([a, :at_most_one([b, notch])])
}

test problem {
  "# motors\n\na excludes b # by law\r\n" => "parsed"
  "a\n\nb and c"                          => "3:7 no option is named c"
  "a and"                                 => "1:6 expected an option"
  "a or or b"                             => "1:6 expected an option"
  "one_of()"                              => "1:8 expected an option"
  "(a"                                    => "1:3 expected `)`"
  "a iff b iff a"                         => "1:9 expected the end"
}

expect problem("(".repeat(100_000)).ends_with("the rule is nested too deeply")

test is_name {
  "motor.750w-b_2" => true
  ""               => false
  "and"            => false
  "-a"             => false
  "a b"            => false
}

table Ending | text: Str {
  lf         | "\n"
  cr_lf      | "\r\n"
  cr         | "\r"
}

data Line { has_rule: Bool, has_comment: Bool, ending: Ending }

test "each rule is found on its own line, whatever the comments and line ends" (lines: List<Line>) {
  var text = "", expected = List<(Int, Rule)>()
  for index, line in lines {
    // A blank line has a space, or else its LF would pair up with a CR before it.
    text.add(if line.has_rule { "not b" } else { " " })
    if line.has_comment { text.add("# a") }
    text.add(line.ending.text)
    if line.has_rule { expected.push((index + 1, :negation(:option(1)))) }
  }

  expect parse_lines(text, options) == expected
}

// No two of these mean the same, and none means the opposite of another.
table Core    | text: Str {
  a           | "a"
  b           | "b"
  notch       | "notch"
  both        | "a and b"
  other_both  | "a and notch"
  just_one    | "a and not b"
  either      | "a or b"
  requires    | "b requires a"
  iff         | "a iff b"
  one_of      | "one_of( b , notch )"
  at_most_one | "at_most_one( b , notch )"
}

// The ways to write an item around its core.
table Wording   | before: Str            | after: Str | is_negated: Bool {
  plain         | ""                     | ""         | false
  parenthesized | "(( "                  | "))"       | false
  not_not       | "not not "             | ""         | false
  nots_outside  | "not not ("            | ")"        | false
  nots_apart    | "not (not ("           | "))"       | false
  negated       | "not ("                | ")"        | true
  three_nots    | "not (not (not ("      | ")))"      | true
  four_nots     | "not (not (not (not (" | "))))"     | false
}

type Item = worded(Core, Wording, is_spaced: Bool) | list(Listing)
data Listing { is_one_of: Bool, first: Box<Item>, rest: List<Item> }

// Adds a list to the text, and to `problems` what's to be said of each item that it repeats.
fn Listing.write(self, edit text: Text, edit problems: List<Text>) {
  var seen = List<(Core, Bool)>()
  text.add(if @is_one_of { "one_of(" } else { "at_most_one( " })
  for index, item in [@first.value] + @rest {
    if index > 0 { text.add(", ") }
    match item {
      :list(inner) => {
        // This sets it apart from the other inner lists. Those that repeat are among the cores.
        text.add("b or ".repeat(index))
        text.add("a and ")
        inner.write(edit text, edit problems)
      }
      :worded(core, wording, is_spaced) => {
        if seen.has((core, wording.is_negated)) {
          is_option = options.has(core.text) and not wording.is_negated
          subject = if is_option { core.text } else { "this item" }
          problems.push("1:{text.size + 1} {subject} is listed twice")
        }

        seen.push((core, wording.is_negated))
        spaced = core.text.replace(" ", if is_spaced { " \t " } else { " " })
        text.add("{wording.before}{spaced}{wording.after}")
      }
    }
  }

  text.add(")")
}

fn Listing.expect_first_repeat(self, take text: Text) {
  var problems = List<Text>()
  @write(edit text, edit problems)
  expect problem(text) == (problems.first() else "parsed")
}

test "a rule is refused just if a list repeats an item, and the first repeat is pointed to" (
  listing: Listing,
) {
  listing.expect_first_repeat(each("", "a requires not "))
}

test "two items are refused just if they're the same, in every pair of wordings" {
  items = Core.all.flat_map(core => {
    Wording.all.map(wording => Item.worded(core, wording, wording is :parenthesized))
  })

  for first in items {
    for second in items {
      Listing { is_one_of: true, first: Box.of(first), rest: [second] }.expect_first_repeat("")
    }
  }
}
