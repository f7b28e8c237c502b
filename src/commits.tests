// These tests put a power cut or a disk error at each write of commits and checkpoints, and expect
// that none loses a commit.
import big { Nat }
import io
import system { FakeDisk }
import ./faults { Fault, count_changes }
import ./fixtures { Formula, combinations }
import ./pager { CachePages }
import ./selection { Selection }
import ./store { allowed_now, finish, new_store }
import ./versions { Manner, advance, create_version_1, outgrow_the_cache, stored_version }

with Fs, Disk, FileInfo, FileControl = FakeDisk.new()

// The number of changes to the disk that a run from version 1 to 3 makes.
fn changes_to_advance(manner: Manner) -> Int {
  with Fs, Disk, FileInfo, FileControl = FakeDisk.new() {
    create_version_1()
    count_changes(() => { _ = advance(1, 3, manner) })
  }
}

test "a power cut at any write keeps whole commits, and all that were acknowledged" {
  create_version_1()
  Disk.garbles_torn_writes = true
  Disk.shows_freed_blocks = true
  Fault.power_cut.schedule(each(0..=changes_to_advance(:plain)))
  saved = advance(1, 3)
  Disk.restart(each(0..6))
  expect saved <= stored_version() <= saved + 1
}

test "what recovery finds after a failed write or sync survives a power cut" {
  create_version_1()
  Fault.failed_call.schedule(each(0..=changes_to_advance(:plain)))
  saved = advance(1, 3)
  Fs.failing_changes = []
  pager.open("store", :writing, 2).close()
  found = stored_version()
  Disk.restart(each(0..3))
  expect saved <= found and stored_version() == found
}

test "a commit survives a disk that begins to fail just as its log is removed" {
  create_version_1()
  var rehearsal = outgrow_the_cache()
  change_count = count_changes(() => rehearsal.trim_log())
  rehearsal.close()
  io.remove_tree("store")

  // A checkpoint's last change syncs the folder. One more change works, and the next one fails.
  create_version_1()
  var writer = outgrow_the_cache()
  Fault.failed_call.schedule(change_count - 1)
  Fault.failed_call.schedule(1)
  expect writer.trim_log() fails io.Error { .. }
  writer.close() catch io.Error(_) {}
  expect stored_version() == 2
}

// The second fault may meet the run as it cleans up, or the next run as it recovers.
test "no disk error, and no fault that follows it, loses a commit" {
  set_time_limit(120s)
  second_fault = each(Fault.all)
  create_version_1()
  start = Fs.files["store/pages"]
  change_count = changes_to_advance(:like_a_pass)

  Disk.garbles_torn_writes = true
  for first in 0..change_count {
    for gap in 0..change_count {
      io.remove("store/log")
      io.save("store/pages", start)
      Fault.failed_call.schedule(first)
      second_fault.schedule(gap)
      saved = advance(1, 3, :like_a_pass)
      pager.open("store", :writing, 2).close() catch io.Error(_) {}
      Fs.failing_changes = []
      Disk.restart(gap)
      expect saved <= stored_version() <= saved + 1
    }
  }
}

// What a run of `reorder` reported, and the file whose failure ended it, if one did.
data Progress { swaps: List<(Text, Text)> = [], failed_file: Text? = none }

fn try_reorder(cache: CachePages) -> Progress {
  var progress = Progress {}
  {
    var engine = store.open("store", :writing, cache)
    _ = engine.reorder((upper, lower, _) => progress.swaps.push((upper, lower)))
  } catch io.Error(failure) {
    progress.failed_file = "{failure.path}"
  }

  progress
}

fn order_after(names: [Text], swaps: [(Text, Text)]) -> List<Text> {
  var order = copy names
  for (upper, lower) in swaps {
    order.swap(
      order.find(upper) else panic("no such option"),
      order.find(lower) else panic("no such option"),
    )
  }

  order
}

test "a fault at any write of a pass, or of its checkpoints, loses no swap that was reported" {
  set_time_limit(120s)
  (fault, cache) = (each(Fault.all), 12)
  names: List<Text> = ["a", "b", "c"]
  var created = new_store(names, cache: cache)
  _ = created.add_rules("a iff c")
  created.save("spring")
  _ = created.add_rules("b")
  finish(created)

  start = Fs.files["store/pages"]
  var all_swaps = List<(Text, Text)>()
  change_count = count_changes(() => { all_swaps = try_reorder(cache).swaps })

  var interrupted_checkpoints = Set<Int>()
  Disk.garbles_torn_writes = true
  for change in 0..change_count {
    io.remove("store/log")
    io.save("store/pages", start)
    fault.schedule(change)
    progress = try_reorder(cache)
    Disk.restart(change)

    // Only a checkpoint writes to this file.
    reported = progress.swaps.size
    if progress.failed_file == "store/pages" { interrupted_checkpoints.add(reported) }

    var engine = store.open("store", :reading, 64)
    engine.verify()
    order = engine.order().map(((name, _)) => Text(name))
    expect [reported, reported + 1].any(
      made => order == order_after(names, all_swaps.first_items(made))
    )
    expect allowed_now(edit engine) == combinations.filter(
      each => Formula.both(:iff(:letter(:a), :letter(:c)), :letter(:b)).allows(each)
    )
    expect engine.count(Selection { reference: "spring" }) == Nat.from_u64(4)
  }

  expect interrupted_checkpoints.count(reported => 0 < reported < all_swaps.size - 1) >= 3
}
