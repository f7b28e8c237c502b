// Helpers for the tests of the diagram and its algorithms.
import splitmix
import ./diagram { Diagram }
import ./logic
import ./node { NodeId }
import ./pager
import ./rule

pub fn new_diagram(option_count: Int) -> Diagram {
  var graph = diagram.create(pager.open("store", :creating, 64))
  for _ in 0..option_count { _ = graph.add_option() }
  graph
}

// The model has six options, and a combination is a number with a bit for each.
pub type Letter = a | b | c | d | e | f

// A level that has another below it.
pub type UpperLevel = Int where 0 <= it < 5

pub const combinations: List<Int> = List.filled_by(64, combination => combination)

pub const letter_ids: Map<Text, u32> =
  Map.of(Letter.all, letter => (Text(letter.name), u32(Int(letter))))

pub fn Letter.is_in(self, combination: Int) -> Bool { ((combination >> Int(self)) & 1) == 1 }

// A rule, as a test generates it. `listed` allows the combinations whose bits are set in a hash of
// its number, and the one with no options. That makes a dense diagram with no structure.
pub type Formula =
  | letter(Letter)
  | negation(Formula)
  | both(Formula, Formula)
  | either(Formula, Formula)
  | requires(Formula, Formula)
  | excludes(Formula, Formula)
  | iff(Formula, Formula)
  | one_of(Formula, List<Letter>)
  | at_most_one(Formula, List<Letter>)
  | listed(u16)

pub fn Formula.text(self) -> Text {
  match self {
    :letter(letter) => letter.name
    :negation(inner) => "not {inner.text()}"
    :both(left, right) => "({left.text()} and {right.text()})"
    :either(left, right) => "({left.text()} or {right.text()})"
    :requires(left, right) => "({left.text()} requires {right.text()})"
    :excludes(left, right) => "({left.text()} excludes {right.text()})"
    :iff(left, right) => "({left.text()} iff {right.text()})"
    :one_of(first, rest) => "one_of({list_text(first, rest)})"
    :at_most_one(first, rest) => "at_most_one({list_text(first, rest)})"
    :listed(_) => "({combinations.filter(each => @allows(each)).map(spelled_out).join(" or ")})"
  }
}

// A list can't have an item twice, so each repeat is written in a new way that means the same.
fn list_text(first: Formula, rest: [Letter]) -> Text {
  var text = first.text()
  var listed: Set<Text> = Set.of([text.replace("not not ", "")])
  for index, letter in rest {
    name = letter.name
    text.add(", {name}")
    if not listed.add(name) { text.add(" and {name}".repeat(index + 2)) }
  }

  text
}

fn spelled_out(combination: Int) -> Text {
  Letter.all
    .map(letter => "{if letter.is_in(combination) { "" } else { "not " }}{letter.name}")
    .join(" and ")
}

pub fn Formula.allows(self, combination: Int) -> Bool {
  match self {
    :letter(letter) => letter.is_in(combination)
    :negation(inner) => not inner.allows(combination)
    :both(left, right) => left.allows(combination) and right.allows(combination)
    :either(left, right) => left.allows(combination) or right.allows(combination)
    :requires(left, right) => if left.allows(combination) {
      right.allows(combination)
    } else {
      true
    }
    :excludes(left, right) => if left.allows(combination) {
      not right.allows(combination)
    } else {
      true
    }
    :iff(left, right) => left.allows(combination) == right.allows(combination)
    :one_of(first, rest) => how_many(first, rest, combination) == 1
    :at_most_one(first, rest) => how_many(first, rest, combination) <= 1
    :listed(seed) => combination == 0 or ((splitmix.mix(seed) >> combination) & 1) == 1
  }
}

fn how_many(first: Formula, rest: [Letter], combination: Int) -> Int {
  Int(first.allows(combination)) + rest.count(letter => letter.is_in(combination))
}

// Follows each combination's path from a root, and returns those that are allowed.
pub fn allowed_from(edit graph: Diagram, root: NodeId) -> List<Int> {
  combinations.filter(combination => {
    var id = root
    while not node.is_end(id) {
      question = graph.get(id)
      id = if Letter.all[question.option].is_in(combination) {
        question.branches.yes
      } else {
        question.branches.no
      }
    }

    id == node.allowed
  })
}

pub fn build_formula(edit graph: Diagram, formula: Formula) -> NodeId {
  logic.constrain(edit graph, node.allowed, rule.parse(formula.text(), letter_ids))
}
