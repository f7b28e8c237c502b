import file_details
import system { FakeDisk }
import unix
import ./pager { Pager }

with Fs, Disk, FileInfo, FileControl = FakeDisk.new()

// Commits one more page. The log is left until the result is closed.
fn grow(access: Access = :writing) -> Pager {
  var pages = pager.open("store", access, 2)
  _ = pages.allocate()
  pages.commit()
  pages
}

fn metadata(name: Str) -> unix.Metadata {
  file_details.metadata("store/{name}", follow: false) else panic("the file was made")
}

test "a private store's log is private" {
  grow(:creating).close()
  file_details.chmod("store/pages", 0o600)
  _ = grow()
  expect metadata("log").mode == 0o600
}
