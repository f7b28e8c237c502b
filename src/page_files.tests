import file_details
import system { FakeDisk }
import unix
import ./faults { count_changes }
import ./pager { Pager }

with Fs, Disk, FileInfo, FileControl = FakeDisk.new()

// Commits one more page. The log is left until the result is closed.
pub fn grow(access: Access = :writing) -> Pager {
  var pages = pager.open("store", access, 2)
  _ = pages.allocate()
  pages.commit()
  pages
}

fn metadata(name: Str) -> unix.Metadata {
  file_details.metadata("store/{name}", follow: false) else panic("the file was made")
}

test "a private store's log is private" {
  grow(:creating).close()
  file_details.chmod("store/pages", 0o600)
  _ = grow()
  expect metadata("log").mode == 0o600
}

// The files that have something in them, and let in someone whom the pages keep out.
fn exposing_files() -> List<unix.Metadata> {
  pages = metadata("pages")
  io.list_names("store").map(name => metadata(name)).filter(file => {
    allowed = if file.group == pages.group { pages.mode } else { pages.mode & 0o707 }
    file.size > 0 and (file.mode & ~allowed) != 0
  })
}

fn make_store(was_killed: Bool, mode: Int, group: Int) {
  grow(:creating).close()
  if was_killed { _ = grow() }
  file_details.chown("store/pages", none, group)
  file_details.chmod("store/pages", mode)
}

test "at no point in a change or a recovery is a file written that's more open than the pages" {
  (mode, group) = each((0o600, 0), (0o640, 0), (0o604, 0), (0o660, 7))
  was_killed = each(false, true)
  change_count = with Fs, Disk, FileInfo, FileControl = FakeDisk.new() {
    make_store(was_killed, mode, group)
    count_changes(() => grow().close())
  }

  // A log from before the chmod may stay as it is, until it's replaced.
  make_store(was_killed, mode, group)
  earlier = exposing_files().map(file => (file.inode, file.size))
  Disk.snapshot_at = each(0..change_count)
  grow().close()
  with Fs, Disk, FileInfo, FileControl = Disk.at_snapshot() {
    expect exposing_files().all(file => earlier.has((file.inode, file.size)))
  }
}
