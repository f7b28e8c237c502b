// The write-ahead log. It has a header, and then for each transaction the pages that it changed and
// a commit record. Each of those fills one slot of a page's size, so a torn write can't reach into
// an earlier transaction.
import io
import splitmix
import ./page { Damaged }

// The log's name in its store's folder, and that of a new one until it's complete.
pub const name = "log"
const draft_name = ".log-draft"

// A placeholder, the header and the commit records are sealed like pages, with numbers that no page
// has.
const placeholder_number: page.Number = 0xffff_fffd
const header_number: page.Number = 0xffff_fffe
const commit_number: page.Number = 0xffff_ffff

// Offsets in every kind of record, in a placeholder, in the header, and in a commit record.
const salt_at = 0
const end_at = 8
const base_pages_at = 8
const base_version_at = 16
const first_slot_at = 8
const digest_at = 16

pub type RedoLog {
  file: io.File,
  // Tells this log's commits from an earlier log's, whose blocks a power cut may bring back.
  salt: u64,
  // How many pages the store had when the log began. The log has every page past those.
  pub readonly base_pages: u32,
  // The store's version when the log began. It's 0 in a new store, and in a log from before stamps.
  base_version: page.Version,
  // The version that each commit made.
  versions: Set<page.Version> = Set(),
  // The slot of each page's latest committed version.
  committed: Map<page.Number, Int> = Map(),
  // The slot after the last commit record, where the open transaction begins.
  pub readonly end: Int = 1,
  pending: Map<page.Number, Written> = Map(),
}

data Written { slot: Int, checksum: u64 }

// Starts an empty log, in place of any other.
pub fn create(folder: io.Folder, base_pages: u32, base_version: page.Version) -> RedoLog {
  salt = Random.bytes(8).load_le64(0)
  var header = page.blank()
  header.store_le64(salt_at, salt)
  header.store_le32(base_pages_at, base_pages)
  header.store_le64(base_version_at, base_version)
  page.seal(edit header, header_number)
  RedoLog { file: save(folder, add => add(header)), salt, base_pages, base_version }
}

// Replaces the log all at once, and opens the new one. It holds copies of pages, so it gets their
// file's permissions and group. A plain save would give it the default ones, or the old log's.
fn save(folder: io.Folder, fill: fn(fn([u8]) fails io.Error) fails io.Error) -> io.File {
  if folder.exists(draft_name) { folder.remove(draft_name, durable: false) }

  // The rename syncs it.
  folder.stage_with(page.file_name, at: draft_name, durable: false, fill)
  folder.rename(draft_name, name)
  folder.open_to_write(name, create: false)
}

// Opens the log that an earlier run left, if it left one, to read its committed pages.
pub fn open(folder: io.Folder) -> RedoLog? {
  file = folder.open(name) catch io.Error { reason: :missing, .. } { return none }
  var bytes = page.blank()
  if file.read_at(0, edit bytes) < page.size or page.sealed_number(bytes) != header_number {
    fail Damaged { what: "the log has no header" }
  }

  slots = file.size() / page.size
  var log = RedoLog {
    file,
    salt: bytes.load_le64(salt_at),
    base_pages: bytes.load_le32(base_pages_at),
    base_version: bytes.load_le64(base_version_at),
  }

  for slot in 1..slots {
    _ = log.file.read_at(slot * page.size, edit bytes)
    log.replay(slot, bytes)
  }

  log.pending.clear()
  log
}

fn RedoLog.replay(edit self, slot: Int, bytes: [u8]) {
  // A torn page is left out, and so the digest of its transaction won't match.
  number = page.sealed_number(bytes) else return
  if number != commit_number {
    @pending[number] = Written { slot, checksum: page.checksum(bytes) }
  } else if bytes.load_le64(salt_at) == @salt {
    // A transaction begins once the one before it is synced, so no crash can tear that one.
    if bytes.load_le64(first_slot_at) != u64(@end) {
      fail Damaged { what: "a commit in the middle of the log can't be read" }
    }

    if bytes.load_le64(digest_at) == @digest() { @accept_pending() }
  }
}

// What stands in for the store's first page while this log is being copied to the others.
pub fn RedoLog.placeholder(self) -> List<u8> {
  var record = page.blank()
  record.store_le64(salt_at, @salt)
  record.store_le64(end_at, u64(@end))
  page.seal(edit record, placeholder_number)
  record
}

// Whether the log makes a whole store of the pages that begin with this one.
pub fn RedoLog.fits(self, first_page: [u8]) -> Bool {
  // A checkpoint may have torn it.
  number = page.sealed_number(first_page) else return true
  if number == placeholder_number {
    return first_page.load_le64(salt_at) == @salt and first_page.load_le64(end_at) <= u64(@end)
  }

  number != page.first or @continues(page.checksum(first_page))
}

// Whether the log starts from this version of the store, or leads through it.
fn RedoLog.continues(self, version: page.Version) -> Bool {
  version == @base_version or @versions.has(version) or @is_from_before_stamps()
}

// Until each commit stamped the header, a log didn't say which version it starts from. So such a
// log is taken on trust.
fn RedoLog.is_from_before_stamps(self) -> Bool { @base_pages > 0 and @base_version == 0 }

// Reads the latest version of a page, and returns false if the log has none.
pub fn RedoLog.read(self, number: page.Number, edit bytes: [u8]) -> Bool {
  slot = @pending.get(number)?.slot else @committed.get(number) else return false
  if @file.read_at(slot * page.size, edit bytes) < page.size
      or page.sealed_number(bytes) != number {
    fail Damaged { what: "page {number} can't be read from the log" }
  }

  true
}

// Adds a sealed page to the open transaction. A page that's written again keeps its slot, so a
// transaction is never larger than the store.
pub fn RedoLog.write(edit self, number: page.Number, bytes: [u8]) {
  slot = @pending.get(number)?.slot else @next_slot()
  @file.write_at(slot * page.size, bytes)
  @pending[number] = Written { slot, checksum: page.checksum(bytes) }
}

// Makes the open transaction durable.
pub fn RedoLog.commit(edit self) {
  claim if succeeds { io.File.sync returned _ }
  claim before io.File.sync(_) { io.File.write_at returned _ }
  claim before io.File.write_at(_, _, _) { not io.File.sync called }

  // A checkpoint copies only what has been synced.
  claim if fails { identical(@committed, old @committed) }

  var record = page.blank()
  record.store_le64(salt_at, @salt)
  record.store_le64(first_slot_at, u64(@end))
  record.store_le64(digest_at, @digest())
  page.seal(edit record, commit_number)
  @file.write_at(@next_slot() * page.size, record)
  @file.sync()
  @accept_pending()
}

pub fn RedoLog.roll_back(edit self) { @pending.clear() }

pub fn RedoLog.committed_pages(self) -> List<page.Number> { @committed.keys().sorted() }

// Saves the committed part as a new file. Syncing an earlier run's log wouldn't make it durable:
// if that run's own sync failed, its bytes still read back, but no later sync saves them.
pub fn RedoLog.save_again(edit self, folder: io.Folder) {
  @file = save(folder, add => @file.read_with(max_bytes: @end * page.size, add))
}

fn RedoLog.next_slot(self) -> Int { @end + @pending.size }

// Covers every page of the open transaction, since a power cut can keep its commit record and lose
// a page, or keep an earlier version of one.
fn RedoLog.digest(self) -> u64 {
  var digest = @salt
  for _, written in @pending { digest = splitmix.mix(digest ^ written.checksum) }
  digest
}

fn RedoLog.accept_pending(edit self) {
  for number, written in @pending { @committed[number] = written.slot }
  if @pending.get(page.first) is some(written) { @versions.add(written.checksum) }
  @end = @next_slot() + 1
  @pending.clear()
}
