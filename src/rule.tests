pub const options: Map<Text, OptionId> = Map.of_pairs([("a", 0), ("b", 1), ("notch", 2)])

pub fn problem(text: Str) -> Text {
  _ = parse_lines(text, options) catch e { return "{e.line}:{e.column} {e.message}" }
  "parsed"
}

test "not binds tightest, then and, then or, then the relations" {
  (a, b, notch) = (Rule.option(0), Rule.option(1), Rule.option(2))
  expect parse("not a and b or notch requires a or b", options)
    == :related(:requires, :any_of([:all_of([:negation(a), b]), notch]), :any_of([a, b]))
  expect parse("not (a iff not not b)", options) == :negation(:related(:iff, a, b))
  expect parse("one_of(a, at_most_one (b,notch)) # why", options)
    == :one_of([a, :at_most_one([b, notch])])
}

test problem {
  "# motors\n\na excludes b # by law\r\n" => "parsed"
  "a\n\nb and c"                          => "3:7 no option is named c"
  "a and"                                 => "1:6 expected an option"
  "a or or b"                             => "1:6 expected an option"
  "one_of()"                              => "1:8 expected an option"
  "(a"                                    => "1:3 expected `)`"
  "a iff b iff a"                         => "1:9 expected the end"
}

expect problem("(".repeat(100_000)).ends_with("the rule is nested too deeply")

test is_name {
  "motor.750w-b_2" => true
  ""               => false
  "and"            => false
  "-a"             => false
  "a b"            => false
}

table Ending | text: Str {
  lf         | "\n"
  cr_lf      | "\r\n"
  cr         | "\r"
}

data Line { has_rule: Bool, has_comment: Bool, ending: Ending }

test "each rule is found on its own line, whatever the comments and line ends" (lines: List<Line>) {
  var text = "", expected = List<(Int, Rule)>()
  for index, line in lines {
    // A blank line has a space, or else its LF would pair up with a CR before it.
    text.add(if line.has_rule { "not b" } else { " " })
    if line.has_comment { text.add("# a") }
    text.add(line.ending.text)
    if line.has_rule { expected.push((index + 1, :negation(:option(1)))) }
  }

  expect parse_lines(text, options) == expected
}
