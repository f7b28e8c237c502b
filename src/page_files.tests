import file_details
import system { FakeDisk }
import tasks
import unix
import ./faults { count_changes }
import ./pager { Pager }

with Fs, Disk, FileInfo, FileControl = FakeDisk.new()

// Commits one more page. The log is left until the result is closed.
fn grow(access: Access = :writing) -> Pager {
  var pages = pager.open("store", access, 2)
  _ = pages.allocate()
  pages.commit()
  pages
}

fn metadata(name: Str) -> unix.Metadata {
  file_details.metadata("store/{name}", follow: false) else panic("the file was made")
}

test "a private store's log is private" {
  grow(:creating).close()
  file_details.chmod("store/pages", 0o600)
  _ = grow()
  expect metadata("log").mode == 0o600
}

// The files that have something in them, and let in someone whom the pages keep out.
fn exposing_files() -> List<unix.Metadata> {
  pages = metadata("pages")
  io.list_names("store").map(name => metadata(name)).filter(file => {
    allowed = if file.group == pages.group { pages.mode } else { pages.mode & 0o707 }
    file.size > 0 and (file.mode & ~allowed) != 0
  })
}

fn make_store(was_killed: Bool, mode: Int, group: Int) {
  grow(:creating).close()
  if was_killed { _ = grow() }
  file_details.chown("store/pages", none, group)
  file_details.chmod("store/pages", mode)
}

test "at no point in a change or a recovery is a file written that's more open than the pages" {
  (mode, group) = each((0o600, 0), (0o640, 0), (0o604, 0), (0o660, 7))
  was_killed = each(false, true)
  change_count = with Fs, Disk, FileInfo, FileControl = FakeDisk.new() {
    make_store(was_killed, mode, group)
    count_changes(() => grow().close())
  }

  // A log from before the chmod may stay as it is, until it's replaced.
  make_store(was_killed, mode, group)
  earlier = exposing_files().map(file => (file.inode, file.size))
  Disk.snapshot_at = each(0..change_count)
  grow().close()
  with Fs, Disk, FileInfo, FileControl = Disk.at_snapshot() {
    expect exposing_files().all(file => earlier.has((file.inode, file.size)))
  }
}

// Opens the store, and keeps it for a while. Returns when it got in.
fn visit(access: Access, stay: Duration) -> MonotonicTime {
  _pages = pager.open("store", access, 2)
  entered = Clock.monotonic()
  _ = tasks.sleep(stay)
  entered
}

test "readers that always overlap don't keep a change out" {
  grow(:creating).close()
  _ = tasks.all(
    () => tasks.map([0ms, 150ms], delay => {
      _ = tasks.sleep(delay)
      for _ in 0..20 { _ = visit(:reading, 300ms) }
    }),
    () => {
      _ = tasks.sleep(1s)
      began = Clock.monotonic()
      expect visit(:writing, 0s) - began <= 300ms
    },
  )
}

// A quitter is a change that drops everything, as a kill would, if it has to wait for 150 ms.
type Role = reader | change | quitter
type Tenths = Int where 0 <= it <= 6
data Visitor { role: Role, arrival: Tenths, stay: Tenths }
type Visitors = List<Visitor> where it.size <= 6

// One who gave up has the time of that as both `entered` and `left`.
data Visit { is_reader: Bool, began: MonotonicTime, entered: MonotonicTime, left: MonotonicTime }

fn Visitor.make_visit(self) -> Visit {
  _ = tasks.sleep(100ms * @arrival)
  began = Clock.monotonic()
  entered = match @role {
    :reader => visit(:reading, 100ms * @stay)
    :change => visit(:writing, 100ms * @stay)
    :quitter => tasks.limit_waits(150ms, () => {
      visit(:writing, 0s) catch io.Error { reason: :busy, .. } { Clock.monotonic() }
    })
  }

  Visit { is_reader: @role is :reader, began, entered, left: Clock.monotonic() }
}

// A reader may wait for any change, and a change also for the readers that began before it.
fn Visit.may_wait_for(self, other: Visit) -> Bool {
  not other.is_reader or (not @is_reader and other.began <= @began)
}

// A run that has waited for long tries a lock only every 64 ms.
const moment = 70ms

fn expect_fair_turns(visitors: [Visitor]) {
  grow(:creating).close()
  visits = tasks.map(visitors, visitor => visitor.make_visit())
  for index, one in visits {
    var free_from = one.began
    for other_index, other in visits {
      if other_index == index { continue }
      if one.may_wait_for(other) and other.entered <= one.entered {
        free_from = max(free_from, other.left)
      }

      if one.is_reader and not other.is_reader and other.began < one.began {
        expect other.left <= one.entered
      }
    }

    expect one.entered <= free_from + moment
  }

  grow().close()
  expect io.list_names("store") == ["pages"]
}

test "no reader overtakes a change, and nobody waits for nothing" (visitors: Visitors) {
  expect_fair_turns([Visitor { role: :reader, arrival: 0, stay: 6 }] + visitors)
}

test "a reader waits for every change that's ahead of it" {
  roles = [Role.reader, each(Role.all), each(Role.all), :change, :reader]
  expect_fair_turns(List.filled_by(5, at => Visitor { role: roles[at], arrival: at, stay: 5 }))
}

test "changes that always overlap don't keep a reader out" {
  grow(:creating).close()
  (last_changes, entered) = tasks.all(
    () => tasks.map([11ms, 13ms, 17ms], stay => {
      for _ in 0..30 {
        _ = visit(:writing, stay)
        _ = tasks.sleep(2ms)
      }

      Clock.monotonic()
    }),
    () => {
      _ = tasks.sleep(50ms)
      visit(:reading, 0s)
    },
  )

  expect last_changes.all(ended => entered < ended)
}

test "a reader needs no permission to write" {
  _ = grow(:creating)
  for name in ["pages", "log"] { file_details.chmod("store/{name}", 0o400) }
  file_details.chmod("store", 0o500)
  expect count_changes(() => { _ = visit(:reading, 0s) }) == 0
}
