// Takes a store's lock, which is the lock on its pages. Two more kinds of lock keep the turns fair.
//
// Readers that overlap could keep a change out for good. So a change that has to wait posts a
// notice, which is an empty file that it keeps locked, and each run first waits for the notices
// that it finds. A kill unlocks a notice.
//
// A line of changes could keep a reader out in the same way, and a reader may have no permission to
// post a notice. So it shares the lock on the folder itself while it waits for the pages, and a
// waiting change lets those readers in first.
import io
import ./page

const notice_prefix = ".waiting-change-"

pub fn lock_to_read(folder: io.Folder, pages: io.File) {
  claim if succeeds { io.File.lock(self: pages) returned _ }

  wait_for(folder, list_notices(folder))
  if try_lock(pages, shared: true) { return }

  _waiting = folder.lock(shared: true)
  pages.lock(shared: true)
}

pub fn lock_to_change(folder: io.Folder, pages: io.File) {
  claim if succeeds { io.File.lock(self: pages) returned _ }

  ahead = list_notices(folder)
  if ahead.is_empty() and try_lock(pages, shared: false) { return }

  // It waits only for lower numbers than its own, so no two changes wait for each other.
  _notice = post_notice(folder, above: ahead.last() else 0)
  wait_for(folder, ahead)
  let_waiting_readers_in(folder)
  pages.lock()
}

// Getting the folder's lock shows that they're all in, and so there's no need to keep it. Readers
// that come later wait for this change's notice instead.
fn let_waiting_readers_in(folder: io.Folder) { _held = folder.lock() }

// Removes the notices of changes that no longer wait. Only the change that has the store may do
// this, since a number can be used again once it's free.
pub fn clear_notices(folder: io.Folder) {
  for number in list_notices(folder) {
    if open_notice(folder, number) is some(notice) and try_lock(notice, shared: true) {
      // Another user's may have to stay, and does no harm.
      folder.remove(notice_name(number), durable: false) catch io.Error { reason: :denied, .. } {}
    }
  }
}

fn notice_name(number: Int) -> Text { "{notice_prefix}{number}" }

fn list_notices(folder: io.Folder) -> List<Int> {
  folder.list_names().filter_map(name => (try name.strip_prefix(notice_prefix)).to_int()).sorted()
}

fn post_notice(folder: io.Folder, above: Int) -> io.File {
  var number = above
  loop {
    number += 1
    name = notice_name(number)

    // It gets the permissions of the pages, so that every reader can open it.
    notice = folder.create_new(name, page.file_name) catch io.Error { reason: :exists, .. } {
      continue
    }

    // It may be cleared away before it's locked.
    notice.lock()
    if folder.stat(name) is some(named) and named.is_same_file(notice.stat()) { return notice }
  }
}

// It's none if the notice has just been cleared away, or hasn't been given its permissions yet.
fn open_notice(folder: io.Folder, number: Int) -> io.File? {
  folder.open(notice_name(number)) catch io.Error { reason: :missing | :denied, .. } { return none }
}

fn wait_for(folder: io.Folder, numbers: [Int]) {
  for number in numbers {
    if open_notice(folder, number) is some(notice) { notice.lock(shared: true) }
  }
}

fn try_lock(file: io.File, shared: Bool) -> Bool {
  file.lock(wait: 0s, shared: shared) catch io.Error { reason: :busy, .. } { return false }
  true
}
