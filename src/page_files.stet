// The files that hold a store. `pages` has each page at its own position, and `log` has the changes
// that haven't been copied there yet. A run that ends normally leaves no log.
//
// The folder may also hold a draft of a log (see redo_log) and the notices of waiting changes (see
// turns), which aren't part of the store.
import io
import ./page { Damaged }
import ./redo_log { RedoLog }
import ./turns

// Readers share a store, and any other run has it alone.
pub type Access = reading | writing | creating

pub type OpenError = no_store | store_exists

pub type PageFiles {
  // Both files are reached through this handle, so they stay together if the folder is moved.
  folder: io.Folder,
  // This handle holds the store's lock.
  pages: io.File,
  log: RedoLog? = none,
}

// Waits for the store's lock, and opens its files as of their last commit. A log that an earlier
// run left is only read here, so a change has to recover it before it writes (see recovery).
pub fn open(path: Path, access: Access) -> PageFiles {
  // Nobody looks at the log without the lock.
  claim before redo_log.open(_) {
    turns.lock_to_read returned _ or turns.lock_to_change returned _
  }

  var files = lock(path, access) catch io.Error { reason: :missing, .. } { fail OpenError.no_store }

  files.log = redo_log.open(files.folder)
  if files.lack_their_log() {
    fail Damaged { what: "page 0 is unfinished or unreadable. If a log was removed, put it back" }
  }

  if not files.belong_together() {
    fail Damaged { what: "its log doesn't fit its pages. If those are a backup, remove the log" }
  }

  files
}

// Starts again if the store was replaced during the wait.
fn lock(path: Path, access: Access) -> PageFiles {
  loop {
    folder = match access {
      :reading => io.Folder.open_to_read(path)
      :writing => io.Folder.open_to_edit(path)
      :creating => io.Folder.open_or_create(path)
    }

    pages = if access is :reading {
      folder.open(page.file_name)
    } else {
      folder.open_to_write(page.file_name, create: access is :creating)
    }

    if access is :reading {
      turns.lock_to_read(folder, pages)
    } else {
      turns.lock_to_change(folder, pages)
    }

    if is_same(io.stat(path), folder.stat())
        and is_same(folder.stat(page.file_name), pages.stat()) {
      if access is not :reading { turns.clear_notices(folder) }
      return PageFiles { folder, pages }
    }
  }
}

fn is_same(named: io.Stat?, opened: io.Stat?) -> Bool {
  named is some(one) and opened is some(other) and one.is_same_file(other)
}

// A checkpoint takes the first page away until it has copied all the others, so that page alone
// says whether `pages` is whole.
fn PageFiles.lack_their_log(self) -> Bool {
  @logged_pages() == 0 and @pages.size() > 0 and @stored_version() is none
}

// They don't if `pages` was replaced, or if the log has lost a commit that was being copied there.
fn PageFiles.belong_together(self) -> Bool {
  log = @log else return true
  if @pages.size() < Int(log.base_pages) * page.size { return false }
  first_page = @pages.read_exact(0, page.size) else return true
  log.fits(first_page)
}

// The version in `pages`. It's none if the first page is missing, torn or a placeholder.
fn PageFiles.stored_version(self) -> page.Version? {
  bytes = try @pages.read_exact(0, page.size)
  if page.sealed_number(bytes) != page.first { return none }
  page.checksum(bytes)
}

// Whether no commit has ever been made, so that there's no store yet.
pub fn PageFiles.is_blank(self) -> Bool { @pages.size() == 0 and @logged_pages() == 0 }

// Makes the commits in an earlier run's log durable, and lets this run add to them.
pub fn PageFiles.save_log_again(edit self) {
  if edit @log is some(log) { log.save_again(@folder) }
}

// The edition that a page has in the log. It's none if the log lacks that page.
pub fn PageFiles.logged_edition(self, number: page.Number) -> page.Edition? {
  log = try @log
  var bytes = page.blank()
  if log.read(number, edit bytes) { page.edition(bytes) } else { none }
}

pub fn PageFiles.logged_numbers(self) -> List<page.Number> {
  if @log is some(log) { log.committed_pages() } else { [] }
}

pub fn PageFiles.read(self, number: page.Number, edit bytes: [u8]) {
  if @log is some(log) and log.read(number, edit bytes) { return }
  size = @pages.read_at(Int(number) * page.size, edit bytes)
  if size < page.size or page.sealed_number(bytes) != number {
    fail Damaged { what: "page {number} is missing or fails its checksum" }
  }
}

// Seals a page, and adds it to the open transaction.
pub fn PageFiles.write(edit self, number: page.Number, edit bytes: [u8]) {
  if @log is none {
    base_pages = u32(@pages.size() / page.size)
    @log = redo_log.create(@folder, base_pages, @stored_version() else 0)
  }

  edit log = @log else panic("the log was just created")
  page.seal(edit bytes, number)
  log.write(number, bytes)
}

pub fn PageFiles.commit(edit self) {
  claim if succeeds { RedoLog.commit returned _ }

  edit log = @log else panic("every transaction writes the first page")
  log.commit()
}

// The size of the log's committed transactions.
pub fn PageFiles.logged_pages(self) -> Int {
  if @log is some(log) { log.end - 1 } else { 0 }
}

// Copies the committed pages to their own positions, and removes the log. That discards the open
// transaction. If it's cut short, the log is still there to do it again.
pub fn PageFiles.checkpoint(edit self) {
  // The log goes only once everything that was copied from it is synced.
  claim before io.Folder.remove(_, _, _) { io.File.write_at never failed and all_is_synced() }

  // No other page changes unless a placeholder is safely in the first one's place, and the first
  // page comes back only once the others are synced.
  claim before io.File.resize(_, size) { size == 0 or has_placeholder() }
  claim before io.File.write_at(_, at, _) {
    if at == 0 { all_is_synced() } else { has_placeholder() }
  }

  // Another checkpoint would cut pages off, so none may use a log that might be gone from the disk.
  claim if io.Folder.remove called { @log is none }

  edit log = @log else return
  log.roll_back()
  if log.end > 1 { copy_log(log, @pages) }

  // A removal that fails may still have happened.
  @log = none
  @folder.remove(redo_log.name)
}

spec fn all_is_synced() -> Bool {
  after io.File.write_at(_, _, _) returned _ { io.File.sync returned _ }
}

// The first page has been written and synced, and with nothing but a placeholder.
spec fn has_placeholder() -> Bool {
  io.File.write_at(at: 0) returned _
    and (after io.File.write_at(_, at, _) returned _ { at != 0 or io.File.sync returned _ })
    and every io.File.write_at(_, at, bytes) returned _ {
      at != 0 or any RedoLog.placeholder(_) returned made { bytes == made }
    }
}

// Wherever this stops, the pages are all of one version, or else have no first page.
fn copy_log(log: RedoLog, pages: io.File) {
  // A block that was added to the file before a failed sync is never saved, even if it's written
  // again, so any that an earlier try added have to be cut off. In a new store that's all of them.
  if log.base_pages == 0 { pages.resize(0) }
  pages.write_at(0, log.placeholder())
  pages.sync()

  if log.base_pages > 0 { pages.resize(Int(log.base_pages) * page.size) }
  for number in log.committed_pages() {
    if number != page.first { copy_page(log, pages, number) }
  }

  pages.sync()

  copy_page(log, pages, page.first)
  pages.sync()
}

fn copy_page(log: RedoLog, pages: io.File, number: page.Number) {
  var bytes = page.blank()
  if not log.read(number, edit bytes) {
    panic("the log has the first page, and each that it lists")
  }

  pages.write_at(Int(number) * page.size, bytes)
}
