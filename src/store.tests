import system { FakeDisk }
import ./fixtures { Formula, Letter, allowed_from, combinations }

with Fs, Disk, FileInfo, FileControl = FakeDisk.new()

type Season = spring | fall

type Action =
  | add_rule(Formula)
  | add_dense_rule(u16)
  | save(Season)
  | restore(Season)
  | drop(Season)
  | swap(Letter)
  | reorder

// How the run that takes an action ends.
type Ending = closed | killed_after_commit | killed_before_commit

type Runs = List<(Action, Ending)> where it.size <= 12

// The allowed combinations, as plain lists.
data Model { current: List<Int> = combinations, saved: Map<Season, List<Int>> = Map() }

fn Model.apply(edit self, action: Action) {
  match action {
    :add_rule(formula) => {
      left = @current.filter(combination => formula.allows(combination))
      if not left.is_empty() { @current = left }
    }
    :add_dense_rule(seed) => @apply(:add_rule(:listed(seed)))
    :save(season) => if not @saved.has(season) { @saved[season] = @current }
    :restore(season) => if @saved.get(season) is some(saved) { @current = saved }
    :drop(season) => _ = @saved.swap_remove(season)
    :swap(_) | :reorder => {}
  }
}

fn Store.apply(edit self, action: Action) {
  match action {
    :add_rule(formula) => @add_rules(formula.text())
    :add_dense_rule(seed) => @add_rules(Formula.listed(seed).text())
    :save(season) => @save(season.name)
    :restore(season) => @restore(season.name)
    :drop(season) => @drop(season.name)
    :swap(letter) => @swap(letter.name)
    :reorder => _ = @reorder((_, _, _) => {})
  }
}

fn run(action: Action, ending: Ending) {
  var engine = open("store", :writing, 8)
  engine.apply(action) catch Refusal(_) { return }
  if ending is not :killed_before_commit { engine.commit() }
  if ending is :closed { engine.close() }
}

test "a store agrees with plain lists, across runs" (runs: Runs) {
  var model = Model {}, created = open("store", :creating, 8)
  created.declare(Letter.all.map(letter => Text(letter.name)))
  created.commit()
  created.close()

  for (action, ending) in runs {
    run(action, ending)
    if ending is not :killed_before_commit { model.apply(action) }

    var engine = open("store", :reading, 64)
    engine.verify()
    expect allowed_from(edit engine.graph, engine.catalog.current) == model.current
    expect engine.references().size == model.saved.size
    for season, saved in model.saved {
      root = engine.reference_named(season.name).root
      expect allowed_from(edit engine.graph, root) == saved
      expect engine.count(Selection { reference: season.name }) == Nat.from_u64(u64(saved.size))
    }
  }
}
