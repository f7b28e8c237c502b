// The language of rules, such as `motor_750w requires battery_large and not market_eu`.
import scan { Scanner }
import ./model { Combination }
import ./node { OptionId }

pub type Rule =
  | option(OptionId)
  | negation(Rule)
  | all_of(List<Rule>)
  | any_of(List<Rule>)
  | one_of(List<Rule>)
  | at_most_one(List<Rule>)
  | related(Relation, Rule, Rule)

pub type Relation = requires | excludes | iff

// What a rule means.
pub spec fn Rule.allows(self, combination: Combination) -> Bool {
  match self {
    :option(option) => combination.has(option)
    :negation(inner) => not inner.allows(combination)
    :all_of(parts) => parts.count(each => each.allows(combination)) == parts.size
    :any_of(parts) => parts.count(each => each.allows(combination)) >= 1
    :one_of(parts) => parts.count(each => each.allows(combination)) == 1
    :at_most_one(parts) => parts.count(each => each.allows(combination)) <= 1
    :related(:requires, first, second) =>
      second.allows(combination) or not first.allows(combination)
    :related(:excludes, first, second) =>
      not first.allows(combination) or not second.allows(combination)
    :related(:iff, first, second) => first.allows(combination) == second.allows(combination)
  }
}

const name_bytes = ascii_set_where(c => c is 'a'..='z' | 'A'..='Z' | '0'..='9' | '_' | '.' | '-')

const keywords: List<Text> = [
  "and", "or", "not", "requires", "excludes", "iff", "one_of", "at_most_one",
]

const comments = scan.Comments { line: "#" }

// Whether a rule and a command line could both use this as a name.
pub fn is_name(text: Str) -> Bool {
  not text.is_empty()
    and text.bytes.all(byte => name_bytes.has(byte))
    and not text.starts_with("-")
    and not keywords.has(text)
}

// `options` has the id of each name that the rule may use.
pub fn parse(text: Str, options: Map<Text, OptionId>) -> Rule {
  var input = scan.new(text, comments)
  parsed = parse_relation(edit input, options) catch TooDeep(_) {
    fail input.error("the rule is nested too deeply")
  }

  input.expect_end()
  parsed
}

// Parses a rule on each line, apart from those that are blank or have only a comment. Returns
// each with its line's number.
pub fn parse_lines(text: Str, options: Map<Text, OptionId>) -> List<(Int, Rule)> {
  var rules = List<(Int, Rule)>()
  for index, line in text.replace("\r\n", "\n").replace("\r", "\n").lines() {
    if line.cut('#').0.is_blank() { continue }
    parsed = parse(line, options) catch e { fail scan.ParseError { ..e, line: index + 1 } }
    rules.push((index + 1, parsed))
  }

  rules
}

// Relations don't chain, since readers disagree on what `a requires b requires c` means.
fn parse_relation(edit input: Scanner, options: Map<Text, OptionId>) -> Rule {
  max_depth 500

  left = parse_any(edit input, options)
  for relation in Relation.all {
    if input.eat_keyword(relation.name, name_bytes) {
      return :related(relation, left, parse_any(edit input, options))
    }
  }

  left
}

fn parse_any(edit input: Scanner, options: Map<Text, OptionId>) -> Rule {
  var parts: List<Rule> = [parse_all(edit input, options)]
  while input.eat_keyword("or", name_bytes) { parts.push(parse_all(edit input, options)) }
  if parts.size == 1 { parts.remove(0) } else { :any_of(parts) }
}

fn parse_all(edit input: Scanner, options: Map<Text, OptionId>) -> Rule {
  var parts: List<Rule> = [parse_negation(edit input, options)]
  while input.eat_keyword("and", name_bytes) { parts.push(parse_negation(edit input, options)) }
  if parts.size == 1 { parts.remove(0) } else { :all_of(parts) }
}

fn parse_negation(edit input: Scanner, options: Map<Text, OptionId>) -> Rule {
  var is_negated = false
  while input.eat_keyword("not", name_bytes) { is_negated = not is_negated }
  term = parse_term(edit input, options)
  if is_negated { :negation(term) } else { term }
}

fn parse_term(edit input: Scanner, options: Map<Text, OptionId>) -> Rule {
  if input.eat_token("(") {
    inner = parse_relation(edit input, options)
    input.expect_token(")")
    return inner
  }

  word: Text = input.eat_word(name_bytes)
  start = input.offset() - word.size
  if word == "one_of" { return :one_of(parse_list(edit input, options)) }
  if word == "at_most_one" { return :at_most_one(parse_list(edit input, options)) }
  if not is_name(word) { fail input.error_at(start, "expected an option") }
  :option(options.get(word) else fail input.error_at(start, "no option is named {word}"))
}

// An item that was listed twice would count twice, and so could never be chosen.
fn parse_list(edit input: Scanner, options: Map<Text, OptionId>) -> List<Rule> {
  input.expect_token("(")
  var parts = List<Rule>(), listed = Set<Rule>()
  loop {
    _ = input.skip_to_token()
    start = input.offset()
    part = parse_relation(edit input, options)
    item = part.without_not_not()
    if not listed.add(item) {
      subject = if item is :option(option) { name_of(option, options) } else { "this item" }
      fail input.error_at(start, "{subject} is listed twice")
    }

    parts.push(part)
    if not input.eat_token(",") { break }
  }

  input.expect_token(")")
  parts
}

// Leaves out any pairs of `not` that are around the whole rule.
fn Rule.without_not_not(self) -> Rule {
  if self is :negation(:negation(inner)) { inner.without_not_not() } else { self }
}

fn name_of(option: OptionId, options: Map<Text, OptionId>) -> Text {
  options.keys().first_where(name => options[name] == option)
    else panic("it was parsed from a name")
}
