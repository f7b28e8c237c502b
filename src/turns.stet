// Takes a store's lock. That's the lock on its pages, where readers that overlap could keep a
// change out for good. So a change that has to wait posts a notice, which is an empty file that it
// keeps locked, and each run first waits for the notices that it finds. A kill unlocks a notice.
import io
import ./page

const notice_prefix = ".waiting-change-"

pub fn lock_to_read(folder: io.Folder, pages: io.File) {
  claim if succeeds { io.File.lock(self: pages) returned _ }

  wait_for(folder, list_notices(folder))
  if try_lock(pages, shared: true) { return }

  // A reader can't post a notice, so it locks the folder to show that it's next.
  _next = folder.lock(shared: true)
  pages.lock(shared: true)
}

pub fn lock_to_change(folder: io.Folder, pages: io.File) {
  claim if succeeds { io.File.lock(self: pages) returned _ }

  ahead = list_notices(folder)
  if ahead.is_empty() and try_lock(pages, shared: false) { return }

  // It waits only for lower numbers than its own, so no two changes wait for each other.
  _notice = post_notice(folder, above: ahead.last() else 0)
  wait_for(folder, ahead)

  // Any readers that are next began before it, and a line of changes mustn't keep them out either.
  no_reader_is_next = folder.lock()
  _ = take no_reader_is_next
  pages.lock()
}

// Removes the notices of changes that no longer wait. Only the change that has the store may do
// this, since a number can be used again once it's free.
pub fn clear_notices(folder: io.Folder) {
  for number in list_notices(folder) {
    if open_notice(folder, number) is some(notice) and try_lock(notice, shared: true) {
      // Another user's may have to stay, and does no harm.
      folder.remove(notice_name(number), durable: false) catch io.Error { reason: :denied, .. } {}
    }
  }
}

fn notice_name(number: Int) -> Text { "{notice_prefix}{number}" }

fn list_notices(folder: io.Folder) -> List<Int> {
  folder.list_names().filter_map(name => (try name.strip_prefix(notice_prefix)).to_int()).sorted()
}

fn post_notice(folder: io.Folder, above: Int) -> io.File {
  var number = above
  loop {
    number += 1
    name = notice_name(number)

    // It gets the permissions of the pages, so that every reader can open it.
    notice = folder.create_new(name, page.file_name) catch io.Error { reason: :exists, .. } {
      continue
    }

    // It may be cleared away before it's locked.
    notice.lock()
    if folder.stat(name) is some(named) and named.is_same_file(notice.stat()) { return notice }
  }
}

// It's none if the notice has just been cleared away, or hasn't been given its permissions yet.
fn open_notice(folder: io.Folder, number: Int) -> io.File? {
  folder.open(notice_name(number)) catch io.Error { reason: :missing | :denied, .. } { return none }
}

fn wait_for(folder: io.Folder, numbers: [Int]) {
  for number in numbers {
    if open_notice(folder, number) is some(notice) { notice.lock(shared: true) }
  }
}

fn try_lock(file: io.File, shared: Bool) -> Bool {
  file.lock(wait: 0s, shared: shared) catch io.Error { reason: :busy, .. } { return false }
  true
}
