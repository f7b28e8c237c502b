// A cache of a fixed number of pages over a store's files, and the allocation of those pages. A
// transaction may be larger than the cache, since an evicted page goes to the log.
import io
import ./editions { Editions }
import ./header { Header }
import ./page { Damaged }
import ./page_files { Access, OpenError, PageFiles }
import ./recovery

pub type CachePages = Int where it >= 1

pub type Pager {
  files: PageFiles,
  head: Header,
  editions: Editions,
  capacity: CachePages,
  frames: List<Frame> = [],
  // For each page, one more than the index of its frame, or 0 if it isn't cached.
  frame_of: List<u32> = [],
  // The pages that have changed since they were last written.
  dirty: Set<page.Number> = Set(),
  // The next frame that the clock algorithm considers for eviction.
  hand: Size = 0,
  // Whether each slot that has been read, of a node or a hash table, held what was last written to
  // it. The proofs about the diagram stop here: each has this as its condition.
  pub readonly reads_back: ProofOnly<Bool> = proof_only(true),
}
  claim every method except [suppose, change, overwrite] { @reads_back == old @reads_back }

data Frame { number: page.Number, bytes: List<u8>, is_dirty: Bool = false, was_used: Bool = true }

pub fn open(folder: Path, access: Access, capacity: CachePages) -> Pager {
  // A reader leaves recovery to the next change.
  claim if access is :reading {
    recovery.recover never called and io.Folder.open_to_write never called
  }

  var files = page_files.open(folder, access)
  if access is not :reading { recovery.recover(edit files, access) }

  is_blank = files.is_blank()
  if access is :creating and not is_blank { fail OpenError.store_exists }
  if access is not :creating and is_blank { fail OpenError.no_store }

  head = if is_blank { Header() } else { header.read(files) }
  Pager { editions: editions.open(head), files, head, capacity }
}

// Adds a fact about what was just read to those that the proofs take on trust. It does nothing.
pub fn Pager.suppose(edit self, fact: ProofOnly<Bool>) {
  claim @reads_back == (old @reads_back and fact)

  @reads_back = proof_only(@reads_back and fact)
}

pub fn Pager.view<T: Owned>(edit self, number: page.Number, look: fn([u8]) -> T) -> T {
  index = @find(number) else @load(number)
  look(@frames[index].bytes)
}

pub fn Pager.change(edit self, number: page.Number) -> edit [u8] fails Damaged | io.Error {
  index = @find(number) else @load(number)
  if not @frames[index].is_dirty {
    @frames[index].is_dirty = true
    @dirty.add(number)
  }

  @frames[index].bytes
}

// Like `change`, but the page starts as zeros, and isn't read.
fn Pager.overwrite(edit self, number: page.Number) -> edit [u8] fails Damaged | io.Error {
  if @find(number) is some(index) {
    @frames[index].bytes.fill(0)
  } else {
    _ = @admit(Frame { number, bytes: page.blank() })
  }

  @change(number)
}

pub fn Pager.page_count(self) -> u32 { @head.page_count }

// The pages that list the others' editions.
pub fn Pager.sheet_pages(edit self) -> List<page.Number> { @editions.sheet_pages(@files) }

// Returns a page of zeros.
pub fn Pager.allocate(edit self) -> page.Number {
  var number = @head.first_free
  if number != 0 { @head.first_free = @next_free(number) } else { number = @head.add_page() }
  _ = @overwrite(number)
  number
}

pub fn Pager.free(edit self, number: page.Number) {
  next = @head.first_free
  @overwrite(number).store_le32(0, next)
  @head.first_free = number
}

// The free pages are in a linked list, which ends with 0.
pub fn Pager.first_free(self) -> page.Number { @head.first_free }

pub fn Pager.next_free(edit self, number: page.Number) -> page.Number {
  @view(number, bytes => bytes.load_le32(0))
}

// Makes every change since the last commit durable, all at once.
pub fn Pager.commit(edit self) {
  claim if succeeds { PageFiles.commit returned _ }

  for number in @dirty.keys() { @write_out(@frame_of[number] - 1) }
  @editions.commit(edit @files, edit @head)
}

// Empties the log if it has outgrown the cache. Call this only just after a commit.
pub fn Pager.trim_log(edit self) {
  claim if succeeds { @has_short_log() }

  if @files.logged_pages() > @capacity { @files.checkpoint() }
}

pub spec fn Pager.has_short_log(self) -> Bool { @files.logged_pages() <= @capacity }

// Discards whatever wasn't committed, and empties the log.
pub fn Pager.close(take self) { @files.checkpoint() }

fn Pager.find(edit self, number: page.Number) -> Size? {
  entry = try @frame_of.get(number)
  if entry == 0 { return none }
  @frames[entry - 1].was_used = true
  Int(entry - 1)
}

fn Pager.load(edit self, number: page.Number) -> Size {
  bytes = @editions.read(@files, number)
  @admit(Frame { number, bytes })
}

fn Pager.admit(edit self, take frame: Frame) -> Size {
  number = frame.number
  index = if @frames.size < @capacity { @frames.size } else { @evict() }
  if index == @frames.size { @frames.push(frame) } else { @frames[index] = frame }
  @frame_of.grow_to(Int(number) + 1, 0)
  @frame_of[number] = u32(index + 1)
  index
}

fn Pager.evict(edit self) -> Size {
  while @frames[@hand].was_used {
    @frames[@hand].was_used = false
    @hand = (@hand + 1) % @frames.size
  }

  index = @hand
  @hand = (@hand + 1) % @frames.size
  if @frames[index].is_dirty { @write_out(index) }
  @frame_of[@frames[index].number] = 0
  index
}

fn Pager.write_out(edit self, index: Size) {
  edit frame = @frames[index]
  @editions.write(edit @files, frame.number, edit frame.bytes)
  frame.is_dirty = false
  @dirty.swap_remove(frame.number)
}
