import file_details
import system { FakeDisk }
import tasks
import unix
import ./pager { Pager }

with Fs, Disk, FileInfo, FileControl = FakeDisk.new()

// Commits one more page. The log is left until the result is closed.
fn grow(access: Access = :writing) -> Pager {
  var pages = pager.open("store", access, 2)
  _ = pages.allocate()
  pages.commit()
  pages
}

fn metadata(name: Str) -> unix.Metadata {
  file_details.metadata("store/{name}", follow: false) else panic("the file was made")
}

test "a private store's log is private" {
  grow(:creating).close()
  file_details.chmod("store/pages", 0o600)
  _ = grow()
  expect metadata("log").mode == 0o600
}

// The files that have something in them, and let in someone whom the pages keep out.
fn exposing_files() -> List<unix.Metadata> {
  pages = metadata("pages")
  io.list_names("store").map(name => metadata(name)).filter(file => {
    allowed = if file.group == pages.group { pages.mode } else { pages.mode & 0o707 }
    file.size > 0 and (file.mode & ~allowed) != 0
  })
}

const max_changes = 60

test "at no point in a change or a recovery is a file written that's more open than the pages" {
  (mode, group) = each((0o600, 0), (0o640, 0), (0o604, 0), (0o660, 7))
  (was_killed, change) = (each(false, true), each(0..max_changes))
  grow(:creating).close()
  if was_killed { _ = grow() }
  file_details.chown("store/pages", none, group)
  file_details.chmod("store/pages", mode)

  // A log from before the chmod may stay as it is, until it's replaced.
  earlier = exposing_files().map(file => (file.inode, file.size))
  changes_before = Fs.changes_tried
  Disk.snapshot_at = change
  grow().close()
  change_count = Fs.changes_tried - changes_before
  expect change_count <= max_changes
  if change >= change_count { return }

  with Fs, Disk, FileInfo, FileControl = Disk.at_snapshot() {
    expect exposing_files().all(file => earlier.has((file.inode, file.size)))
  }
}

// Opens the store, and keeps it for a while. Returns when it got in.
fn visit(access: Access, stay: Duration) -> MonotonicTime {
  _files = open("store", access)
  entered = Clock.monotonic()
  _ = tasks.sleep(stay)
  entered
}

test "readers that always overlap don't keep a change out" {
  grow(:creating).close()
  _ = tasks.all(
    () => tasks.map([0ms, 150ms], delay => {
      _ = tasks.sleep(delay)
      for _ in 0..20 { _ = visit(:reading, 300ms) }
    }),
    () => {
      _ = tasks.sleep(1s)
      began = Clock.monotonic()
      expect visit(:writing, 0s) - began <= 300ms
    },
  )
}
