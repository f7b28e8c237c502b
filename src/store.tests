import io
import system { FakeDisk }
import ./fixtures { Formula, Letter, allowed_from, combinations }

with Fs, Disk, FileInfo, FileControl = FakeDisk.new()

type Season = spring | fall

type Action =
  | add_rule(Formula)
  | add_dense_rule(u16)
  | save(Season)
  | restore(Season)
  | drop(Season)
  | swap(Letter)
  | reorder

// How the run that takes an action ends.
type Ending = closed | killed_after_commit | killed_before_commit

type Runs = List<(Action, Ending)> where it.size <= 12

// The allowed combinations, as plain lists.
data Model { current: List<Int> = combinations, saved: Map<Season, List<Int>> = Map() }

fn Model.apply(edit self, action: Action) {
  match action {
    :add_rule(formula) => {
      left = @current.filter(combination => formula.allows(combination))
      if not left.is_empty() { @current = left }
    }
    :add_dense_rule(seed) => @apply(:add_rule(:listed(seed)))
    :save(season) => if not @saved.has(season) { @saved[season] = @current }
    :restore(season) => if @saved.get(season) is some(saved) { @current = saved }
    :drop(season) => _ = @saved.swap_remove(season)
    :swap(_) | :reorder => {}
  }
}

fn Store.apply(edit self, action: Action) {
  match action {
    :add_rule(formula) => @add_rules(formula.text())
    :add_dense_rule(seed) => @add_rules(Formula.listed(seed).text())
    :save(season) => @save(season.name)
    :restore(season) => @restore(season.name)
    :drop(season) => @drop(season.name)
    :swap(letter) => @swap(letter.name)
    :reorder => _ = @reorder((_, _, _) => {})
  }
}

fn run(action: Action, ending: Ending) {
  var engine = open("store", :writing, 8)
  engine.apply(action) catch Refusal(_) { return }
  if ending is not :killed_before_commit { engine.commit() }
  if ending is :closed { engine.close() }
}

test "a store agrees with plain lists, across runs" (runs: Runs) {
  var model = Model {}, created = open("store", :creating, 8)
  created.declare(Letter.all.map(letter => Text(letter.name)))
  created.commit()
  created.close()

  for (action, ending) in runs {
    run(action, ending)
    if ending is not :killed_before_commit { model.apply(action) }

    var engine = open("store", :reading, 64)
    engine.verify()
    expect allowed_from(edit engine.graph, engine.catalog.current) == model.current
    expect engine.references().size == model.saved.size
    for season, saved in model.saved {
      root = engine.reference_named(season.name).root
      expect allowed_from(edit engine.graph, root) == saved
      expect engine.count(Selection { reference: season.name }) == Nat.from_u64(u64(saved.size))
    }
  }
}

type Fault = power_cut | failed_call

// What a run of `reorder` reported, and the file whose failure ended it, if one did.
data Progress { swaps: List<(Text, Text)> = [], failed_file: Text? = none }

fn try_reorder(cache: CachePages) -> Progress {
  var progress = Progress {}
  {
    var engine = open("store", :writing, cache)
    _ = engine.reorder((upper, lower, _) => progress.swaps.push((upper, lower)))
  } catch io.Error(failure) {
    progress.failed_file = "{failure.path}"
  }

  progress
}

fn order_after(names: [Text], swaps: [(Text, Text)]) -> List<Text> {
  var order = copy names
  for (upper, lower) in swaps {
    order.swap(
      order.find(upper) else panic("no such option"),
      order.find(lower) else panic("no such option"),
    )
  }

  order
}

test "a fault at any write of a pass, or of its checkpoints, loses no swap that was reported" {
  set_time_limit(120s)
  (fault, cache) = (each(Fault.all), 12)
  names: List<Text> = ["a", "b", "c"]
  var created = open("store", :creating, cache)
  created.declare(names)
  created.add_rules("a iff c")
  created.save("spring")
  created.add_rules("b")
  created.commit()
  created.close()

  start = Fs.files["store/pages"]
  changes_before = Fs.changes_tried
  all_swaps = try_reorder(cache).swaps
  change_count = Fs.changes_tried - changes_before

  var interrupted_checkpoints = Set<Int>()
  Disk.garbles_torn_writes = true
  for change in 0..change_count {
    io.remove("store/log")
    io.save("store/pages", start)
    match fault {
      :power_cut => Disk.power_loss_after = change
      :failed_call => Fs.failing_changes = [change]
    }

    progress = try_reorder(cache)
    Disk.restart(change)

    // Only a checkpoint writes to this file.
    reported = progress.swaps.size
    if progress.failed_file == "store/pages" { interrupted_checkpoints.add(reported) }

    var engine = open("store", :reading, 64)
    engine.verify()
    order = engine.order().map(((name, _)) => Text(name))
    expect [reported, reported + 1].any(
      made => order == order_after(names, all_swaps.first_items(made))
    )
    expect allowed_from(edit engine.graph, engine.catalog.current) == combinations.filter(
      each => Formula.both(:iff(:letter(:a), :letter(:c)), :letter(:b)).allows(each)
    )
    expect engine.count(Selection { reference: "spring" }) == Nat.from_u64(4)
  }

  expect interrupted_checkpoints.count(reported => 0 < reported < all_swaps.size - 1) >= 3
}

test "a killed run's log isn't applied to a backup that was copied over its pages" {
  var engine = open("store", :creating, 8)
  engine.declare(["a", "b", "c"])
  engine.add_rules("a or b")
  engine.commit()
  engine.close()
  backup = io.read("store/pages")

  run(:add_rule(:letter(:c)), :closed)
  run(:save(:spring), :killed_after_commit)
  io.save("store/pages", backup)
  expect open("store", each(Access.all), 8) fails Damaged { .. }
  expect io.read("store/pages") == backup

  io.remove("store/log")
  engine = open("store", :reading, 8)
  expect engine.count(Selection {}) == Nat.from_u64(6)
}

test "a change stays with its own store when a backup takes the folder's place" {
  var engine = open("store", :creating, 8)
  engine.declare(["a", "b"])
  engine.commit()
  engine.close()
  backup = io.read("store/pages")

  engine = open("store", :writing, 8)
  io.rename("store", "moved")
  io.make_folders("store")
  io.save("store/pages", backup)
  engine.add_rules("a")
  engine.commit()
  _ = take engine

  for (folder, count) in [("moved", 2), ("store", 4)] {
    var found = open("./{folder}", :reading, 8)
    expect found.count(Selection {}) == Nat.from_u64(u64(count))
  }
}

test "a list of options leaves each of them on sale, whether it's accepted or refused" (
  listed: List<Letter>,
) {
  var engine = open("store", :creating, 8)
  engine.declare(Letter.all.map(letter => Text(letter.name)))
  items = listed.map(letter => letter.name).join(", ")
  engine.add_rules("{each("one_of", "at_most_one")}({items})") catch _ {}
  choices = engine.choices(Selection {}) else panic("no rule may leave nothing to build")
  expect choices.all(((_, choice)) => choice.can_have)
}
