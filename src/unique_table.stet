// The on-disk hash table that finds a node by its branches, so that identical nodes are shared.
// Each option has its own, so a swap visits only its two levels. It uses linear probing, and each
// entry has its whole key, so a lookup usually reads one page.
import bytes { Bytes }
import splitmix
import ./node { Branches, NodeId }
import ./page { Damaged }
import ./pager { Pager }

const entry_size = 12
const slots_per_page = page.payload_size / entry_size

pub type UniqueTable {
  pub readonly page_numbers: List<page.Number> = [],
  pub readonly size: Size = 0,
}

pub UniqueTable is Bytes

pub data Entry { branches: Branches, id: NodeId }

pub fn UniqueTable.new() -> UniqueTable { UniqueTable {} }

pub fn UniqueTable.find(self, edit pages: Pager, branches: Branches) -> NodeId? {
  if @size == 0 { return none }
  @probe(edit pages, branches).found
}

pub fn UniqueTable.insert(edit self, edit pages: Pager, entry: Entry) {
  if (@size + 1) * 3 > @slot_count() * 2 { @resize(edit pages, max(@page_numbers.size * 2, 1)) }
  @place(edit pages, entry)
  @size += 1
}

// Closes the gap by moving later entries back, so the table needs no tombstones.
pub fn UniqueTable.remove(edit self, edit pages: Pager, entry: Entry) {
  probe = @probe(edit pages, entry.branches)
  if probe.found != entry.id {
    fail Damaged { what: "node {entry.id} isn't in its hash table" }
  }

  var gap = probe.slot, slot = @after(gap)
  while @read(edit pages, slot) is some(later) {
    if is_passed(@home(later.branches), gap, slot) {
      @write(edit pages, gap, later)
      gap = slot
    }

    slot = @after(slot)
  }

  @write(edit pages, gap, vacant)
  @size -= 1
}

// Frees pages if the table is mostly empty. `remove` doesn't, because a swap removes entries in the
// order of their slots, and those that were left would then crowd into one end of the table.
pub fn UniqueTable.shrink(edit self, edit pages: Pager) {
  needed = (@size * 3).ceil_div(slots_per_page)
  if needed * 2 <= @page_numbers.size { @resize(edit pages, needed) }
}

// Returns the entries in one of a table's pages.
pub fn entries_in(edit pages: Pager, number: page.Number) -> List<Entry> {
  pages.view(number, bytes => {
    var entries = List<Entry>()
    for slot in 0..slots_per_page {
      if decode(bytes, slot) is some(entry) { entries.push(entry) }
    }

    entries
  })
}

// The slot that has a key, or else the empty one where it belongs.
data Probe { slot: Size, found: NodeId? }

fn UniqueTable.probe(self, edit pages: Pager, branches: Branches) -> Probe {
  var slot = @home(branches)
  for _ in 0..@slot_count() {
    entry = @read(edit pages, slot) else return Probe { slot, found: none }
    if entry.branches == branches { return Probe { slot, found: entry.id } }
    slot = @after(slot)
  }

  fail Damaged { what: "a hash table has no empty slot" }
}

// Whether a search that starts at `home` comes to `gap` before it comes to `slot`.
fn is_passed(home: Size, gap: Size, slot: Size) -> Bool {
  if home <= slot { home <= gap < slot } else { home <= gap or gap < slot }
}

fn UniqueTable.place(self, edit pages: Pager, entry: Entry) {
  probe = @probe(edit pages, entry.branches)
  if probe.found is some(other) {
    fail Damaged { what: "nodes {other} and {entry.id} are duplicates" }
  }

  @write(edit pages, probe.slot, entry)
}

fn UniqueTable.resize(edit self, edit pages: Pager, page_count: Size) {
  old_numbers = replace(edit @page_numbers, [])
  for _ in 0..page_count { @page_numbers.push(pages.allocate()) }
  for number in old_numbers {
    for entry in entries_in(edit pages, number) { @place(edit pages, entry) }
    pages.free(number)
  }
}

fn UniqueTable.slot_count(self) -> Size { @page_numbers.size * slots_per_page }

// Scaling the hash keeps entries in the same order at every size, so a resize goes through both
// tables from start to end.
fn UniqueTable.home(self, branches: Branches) -> Size {
  hash = splitmix.mix((u64(branches.no) << 32) | u64(branches.yes))
  Int(hash.mul_high(u64(@slot_count())))
}

fn UniqueTable.after(self, slot: Size) -> Size {
  if slot + 1 == @slot_count() { 0 } else { slot + 1 }
}

// An empty slot is all zeros, which is how a new page starts.
const vacant = Entry { branches: Branches { no: 0, yes: 0 }, id: 0 }

fn decode(bytes: [u8], slot: Size) -> Entry? {
  at = slot % slots_per_page * entry_size
  id = bytes.load_le32(at + 8)
  if id == vacant.id { return none }
  Entry { branches: Branches { no: bytes.load_le32(at), yes: bytes.load_le32(at + 4) }, id }
}

fn UniqueTable.read(self, edit pages: Pager, slot: Size) -> Entry? {
  pages.view(@page_numbers[slot / slots_per_page], bytes => decode(bytes, slot))
}

fn UniqueTable.write(self, edit pages: Pager, slot: Size, entry: Entry) {
  edit contents = pages.change(@page_numbers[slot / slots_per_page])
  at = slot % slots_per_page * entry_size
  contents.store_le32(at, entry.branches.no)
  contents.store_le32(at + 4, entry.branches.yes)
  contents.store_le32(at + 8, entry.id)
}
