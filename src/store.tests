import system { FakeDisk }
import ./fixtures { Formula, Letter, allowed_from, combinations }

with Fs, Disk, FileInfo, FileControl = FakeDisk.new()

const letters: List<Text> = Letter.all.map(letter => Text(letter.name))

// Returns an open store with these options, which isn't committed yet.
pub fn new_store(
  options: [Text] = letters,
  folder: Path = "store",
  cache: CachePages = 8,
) -> Store {
  var engine = open(folder, :creating, cache)
  engine.declare(options)
  engine
}

// Ends a run as a command that succeeds does.
pub fn finish(take engine: Store) {
  engine.commit()
  engine.close()
}

pub fn allowed_now(edit engine: Store) -> List<Int> {
  allowed_from(edit engine.graph, engine.catalog.current)
}

pub fn listed_names(edit engine: Store, at: Text?) -> List<Text> {
  choices =
    engine.choices(Selection { reference: at }) else panic("a store always has a valid model")
  choices.map(((name, _)) => Text(name))
}

pub fn mark_of(engine: Store) -> Size { engine.catalog.trigger.mark }

pub fn set_mark(edit engine: Store, mark: Size) { engine.catalog.trigger.mark = mark }

pub type Season = spring | fall

// A diagram of six options can pass any of these.
pub type SmallLimit = Int where 1 <= it <= 24

type Action =
  | add_rule(Formula)
  // A drawn Formula is seldom `listed`, and the other kinds mostly make few nodes or are refused.
  // With a case of its own it's drawn often, so that diagrams outgrow their limits.
  | add_dense_rule(u16)
  | save(Season)
  | restore(Season)
  | drop(Season)
  | swap(Letter)
  | reorder
  | set_limit(SmallLimit?)

// How the run that takes an action ends.
type Ending = closed | killed_after_commit | killed_before_commit

type Runs = List<(Action, Ending)> where it.size <= 12

// The allowed combinations, as plain lists.
data Model {
  current: List<Int> = combinations,
  saved: Map<Season, List<Int>> = Map(),
  limit: Int? = 2000,
  mark: Int = 0,
}

// A diagram has a node for each set of combinations that's left once the options above some level
// are answered, and that depends on that level's option.
fn Model.size(self, order: [Letter]) -> Int {
  var size = 0, sets = Set.of(@saved.values() + [@current])
  for letter in order {
    var below = Set<List<Int>>()
    for set in sets {
      no = set.filter(each => not letter.is_in(each))
      yes = set.filter(each => letter.is_in(each)).map(each => each - (1 << Int(letter)))
      if no != yes { size += 1 }
      below.extend([no, yes])
    }

    sets = below
  }

  size
}

// The orders are the store's own, before the action and after it.
fn Model.apply(edit self, action: Action, was: [Letter], order: [Letter]) {
  match action {
    :add_rule(formula) => {
      left = @current.filter(combination => formula.allows(combination))
      if left.is_empty() { return }
      @current = left
      size = @size(was)
      if @limit is some(limit) and size > limit and size > 2 * @mark {
        @mark = @size(order)
        expect @mark <= size
      } else {
        expect order == was
      }
    }
    :add_dense_rule(seed) => @apply(:add_rule(:listed(seed)), was, order)
    :save(season) => {
      if @saved.has(season) { return }
      @saved[season] = @current
    }
    :restore(season) => @current = @saved.get(season) else return
    :drop(season) => if @saved.swap_remove(season) is none { return }
    :swap(letter) => if letter == was.last() { return }
    :reorder => @mark = @size(order)
    :set_limit(limit) => {
      @limit = limit
      return
    }
  }

  @mark = min(@mark, @size(order))
}

fn Store.apply(edit self, action: Action) {
  match action {
    :add_rule(formula) => _ = @add_rules(formula.text())
    :add_dense_rule(seed) => @apply(:add_rule(:listed(seed)))
    :save(season) => @save(season.name)
    :restore(season) => @restore(season.name)
    :drop(season) => @drop(season.name)
    :swap(letter) => @swap(letter.name)
    :reorder => _ = @reorder((_, _, _) => {})
    :set_limit(limit) => @set_auto(if limit is some(fixed) { :fixed(fixed) } else { :off })
  }
}

fn run(action: Action, ending: Ending) {
  var engine = open("store", :writing, 8)
  engine.apply(action) catch Refusal(_) { return }
  if ending is not :killed_before_commit { engine.commit() }
  if ending is :closed { engine.close() }
}

test "a store agrees with plain lists, across runs" (runs: Runs) {
  finish(new_store())
  var model = Model {}, was: List<Letter> = Letter.all
  for (action, ending) in runs {
    run(action, ending)

    var engine = open("store", :reading, 64)
    engine.verify()
    order = engine.graph.shape.order.map(option => Letter.all[option])
    if ending is not :killed_before_commit { model.apply(action, was, order) }
    was = order

    expect engine.node_count() == model.size(order) and engine.catalog.trigger.mark == model.mark
    expect engine.threshold()?.limit == model.limit
    expect allowed_now(edit engine) == model.current
    expect engine.references().size == model.saved.size
    for season, saved in model.saved {
      root = engine.catalog.reference_named(season.name).root
      expect allowed_from(edit engine.graph, root) == saved
      expect engine.count(Selection { reference: season.name }) == Nat.from_u64(u64(saved.size))
    }
  }
}
