import system { FakeDisk }
import ./fixtures { Formula, Letter, UpperLevel, build_formula, combinations, new_diagram }
import ./logic

with Fs, Disk, FileInfo, FileControl = FakeDisk.new()

type Picked = List<(Letter, Bool)> where it.size <= 4

test "counts and choices agree with a list of the models, in any order" (
  formula: Formula,
  picked: Picked,
  swaps: List<UpperLevel>,
) {
  var graph = new_diagram(6), picks = List<Bool?>.filled(6, none)
  root = build_formula(edit graph, formula)
  for level in swaps { graph.swap(level) }
  for (letter, answer) in picked { picks[Int(letter)] = answer }
  models = combinations.filter(model => {
    formula.allows(model)
      and Letter.all.all(
        letter => picks[Int(letter)] is none or picks[Int(letter)] == letter.is_in(model)
      )
  })

  expected = Letter.all.map(letter => Choice {
    can_have: models.any(model => letter.is_in(model)),
    can_lack: models.any(model => not letter.is_in(model)),
  })

  expect count(edit graph, root, picks) == Nat.from_u64(u64(models.size))
  expect choices(edit graph, root, picks) == if models.is_empty() { none } else { some(expected) }
}

test "a count is exact beyond 64 bits" {
  var graph = new_diagram(100)
  root = logic.constrain(edit graph, allowed, :any_of(List.filled_by(100, i => :option(u32(i)))))
  expect count(edit graph, root, List<Bool?>.filled(100, none)).decimal()
    == "1267650600228229401496703205375"
}
