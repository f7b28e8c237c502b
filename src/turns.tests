// These tests run several commands or readers on one store at once.
import file_details
import io
import system { FakeDisk }
import tasks
import server/scenarios { check_concurrent }
import ./auto { with_pairs }
import ./faults { count_changes }
import ./main { Change, reads, with_saved_scooters }
import ./page_files { Access, grow }
import ./pager
import ./versions { create_version_1, pages_after_commit }

test "two commands at once act as if one ran after the other" with scenarios {
  (first, second) = each(
    (Change.swap.arguments, Change.rule.arguments),
    (Change.drop.arguments, "s check"),
    ("s --cache-pages 1 count", "s reorder"),
    ("t init a", "t init a b"),
    (Change.rename.arguments, "s rename large tiny"),
    (Change.rename.arguments, "s declare tiny"),
    (Change.rename.arguments, Change.rule.arguments),
  )
  with_saved_scooters(() => check_concurrent(first, second, reads: reads + ["t count"]))
}

test "rules that start passes take turns with other commands" with scenarios {
  second = each("s auto off", "s auto", "s order", "s rule --trace 'a1 iff b4'")
  with_pairs(8, () => check_concurrent("s load --trace pairs", second, reads: reads))
}

// Opens the store, and keeps it for a while. Returns when it got in.
fn visit(access: Access, stay: Duration) -> MonotonicTime {
  _pages = pager.open("store", access, 2)
  entered = Clock.monotonic()
  _ = tasks.sleep(stay)
  entered
}

test "readers that always overlap don't keep a change out"
    with Fs, Disk, FileInfo, FileControl = FakeDisk.new() {
  grow(:creating).close()
  _ = tasks.all(
    () => tasks.map([0ms, 150ms], delay => {
      _ = tasks.sleep(delay)
      for _ in 0..20 { _ = visit(:reading, 300ms) }
    }),
    () => {
      _ = tasks.sleep(1s)
      began = Clock.monotonic()
      expect visit(:writing, 0s) - began <= 300ms
    },
  )
}

// A quitter is a change that drops everything, as a kill would, if it has to wait for 150 ms.
type Role = reader | change | quitter
type Tenths = Int where 0 <= it <= 6
data Visitor { role: Role, arrival: Tenths, stay: Tenths }
type Visitors = List<Visitor> where it.size <= 6

// One who gave up has the time of that as both `entered` and `left`.
data Visit { is_reader: Bool, began: MonotonicTime, entered: MonotonicTime, left: MonotonicTime }

fn Visitor.make_visit(self) -> Visit {
  _ = tasks.sleep(100ms * @arrival)
  began = Clock.monotonic()
  entered = match @role {
    :reader => visit(:reading, 100ms * @stay)
    :change => visit(:writing, 100ms * @stay)
    :quitter => tasks.limit_waits(150ms, () => {
      visit(:writing, 0s) catch io.Error { reason: :busy, .. } { Clock.monotonic() }
    })
  }

  Visit { is_reader: @role is :reader, began, entered, left: Clock.monotonic() }
}

// A reader may wait for any change, and a change also for the readers that began before it.
fn Visit.may_wait_for(self, other: Visit) -> Bool {
  not other.is_reader or (not @is_reader and other.began <= @began)
}

// A run that has waited for long tries a lock only every 64 ms.
const moment = 70ms

fn expect_fair_turns(visitors: [Visitor]) {
  grow(:creating).close()
  visits = tasks.map(visitors, visitor => visitor.make_visit())
  for index, one in visits {
    var free_from = one.began
    for other_index, other in visits {
      if other_index == index { continue }
      if one.may_wait_for(other) and other.entered <= one.entered {
        free_from = max(free_from, other.left)
      }

      if one.is_reader and not other.is_reader and other.began < one.began {
        expect other.left <= one.entered
      }
    }

    expect one.entered <= free_from + moment
  }

  grow().close()
  expect io.list_names("store") == ["pages"]
}

test "no reader overtakes a change, and nobody waits for nothing" (visitors: Visitors)
    with Fs, Disk, FileInfo, FileControl = FakeDisk.new() {
  expect_fair_turns([Visitor { role: :reader, arrival: 0, stay: 6 }] + visitors)
}

test "a reader waits for every change that's ahead of it"
    with Fs, Disk, FileInfo, FileControl = FakeDisk.new() {
  roles = [Role.reader, each(Role.all), each(Role.all), :change, :reader]
  expect_fair_turns(List.filled_by(5, at => Visitor { role: roles[at], arrival: at, stay: 5 }))
}

test "changes that always overlap don't keep a reader out"
    with Fs, Disk, FileInfo, FileControl = FakeDisk.new() {
  grow(:creating).close()
  (last_changes, entered) = tasks.all(
    () => tasks.map([11ms, 13ms, 17ms], stay => {
      for _ in 0..30 {
        _ = visit(:writing, stay)
        _ = tasks.sleep(2ms)
      }

      Clock.monotonic()
    }),
    () => {
      _ = tasks.sleep(50ms)
      visit(:reading, 0s)
    },
  )

  expect last_changes.all(ended => entered < ended)
}

test "a reader needs no permission to write" with Fs, Disk, FileInfo, FileControl = FakeDisk.new() {
  _ = grow(:creating)
  for name in ["pages", "log"] { file_details.chmod("store/{name}", 0o400) }
  file_details.chmod("store", 0o500)
  expect count_changes(() => { _ = visit(:reading, 0s) }) == 0
}

test "a run that waits for the lock opens the store that's there when its turn comes"
    with Fs, Disk, FileInfo, FileControl = FakeDisk.new() {
  create_version_1()
  io.make_folders("new")
  io.copy_file("store/pages", "new/pages")
  _ = pages_after_commit(2)

  is_whole_folder = each(true, false)
  holder = io.open("store/pages")
  holder.lock(shared: true)
  (page_count, _) = tasks.all(
    () => {
      var writer = pager.open("store", :writing, 2)
      writer.page_count()
    },
    () => {
      _ = tasks.sleep(1s)
      if is_whole_folder {
        io.remove_tree("store")
        io.rename("new", "store")
      } else {
        io.rename("new/pages", "store/pages")
      }

      holder.unlock()
    },
  )

  expect page_count == 3
}
