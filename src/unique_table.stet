// The on-disk hash table that finds a node by its branches, so that identical nodes are shared.
// Each option has its own, so a swap visits only its two levels. It uses linear probing, and each
// entry has its whole key, so a lookup usually reads one page.
import bytes { Bytes }
import splitmix
import ./node { Branches, NodeId }
import ./page { Damaged }
import ./pager { Pager }

part proofs/unique_table

const entry_size = 12
const slots_per_page = page.payload_size / entry_size

pub type UniqueTable {
  pub readonly page_numbers: List<page.Number> = [],
  pub readonly size: Size = 0,
  // The Map that the table stands for.
  pub readonly ids: ProofOnly<SpecMap<Branches, NodeId>> = proof_only(SpecMap<Branches, NodeId>()),
  // What was last written to each slot.
  slots: ProofOnly<List<Entry?>> = proof_only([]),
}

pub UniqueTable is Bytes { skip ids, slots }

pub data Entry { branches: Branches, id: NodeId }

pub fn UniqueTable.new() -> UniqueTable { UniqueTable {} }

pub fn UniqueTable.find(self, edit pages: Pager, branches: Branches) -> NodeId? {
  claim if pages.reads_back { old pages.reads_back }
  claim if succeeds and pages.reads_back and @is_valid() { result == @ids.get(branches) }

  if @size == 0 { return none }
  @probe(edit pages, branches).found
}

pub fn UniqueTable.insert(edit self, edit pages: Pager, entry: Entry) {
  claim if pages.reads_back { old pages.reads_back }
  claim if succeeds and pages.reads_back and old @is_valid() and entry.id != vacant.id {
    @is_valid() and @adds(old self, entry)
  }

  if (@size + 1) * 3 > @slot_count() * 2 { @resize(edit pages, max(@page_numbers.size * 2, 1)) }
  @place(edit pages, entry)
}

// Closes the gap by moving later entries back, so the table needs no tombstones.
pub fn UniqueTable.remove(edit self, edit pages: Pager, entry: Entry) {
  claim if pages.reads_back { old pages.reads_back }
  claim if succeeds and pages.reads_back and old @is_valid() {
    @is_valid() and (old self).adds(self, entry)
  }

  probe = @probe(edit pages, entry.branches)
  if probe.found != entry.id {
    fail Damaged { what: "node {entry.id} isn't in its hash table" }
  }

  var gap = probe.slot, slot = @after(gap)
  @ids = proof_only(@ids.without(entry.branches))
  while @read(edit pages, slot) is some(later) {
    invariant if pages.reads_back and old @is_valid() {
      @slots.size == @slot_count() and is_closing(@slots, @ids, gap, slot)
    }

    if is_passed(home(later.branches, @slot_count()), gap, slot) {
      @write(edit pages, gap, later)
      gap = slot
    }

    slot = @after(slot)
  }

  @write(edit pages, gap, vacant)
  @size -= 1
}

// Frees pages if the table is mostly empty. `remove` doesn't, because a swap removes entries in the
// order of their slots, and those that were left would then crowd into one end of the table.
pub fn UniqueTable.shrink(edit self, edit pages: Pager) {
  claim if pages.reads_back { old pages.reads_back }
  claim if succeeds and pages.reads_back and old @is_valid() { @is_valid() and @ids == old @ids }

  // Each commit asks every option's table, and those of unused options have no pages.
  if @page_numbers.is_empty() { return }

  needed = (@size * 3).ceil_div(slots_per_page)
  if needed * 2 <= @page_numbers.size { @resize(edit pages, needed) }
}

// Returns the entries in the page that has this place in `page_numbers`.
pub fn UniqueTable.entries_at(self, edit pages: Pager, index: Size) -> List<Entry> {
  claim if pages.reads_back { old pages.reads_back }
  claim if succeeds and pages.reads_back and @is_valid() {
    (every entry in result { @ids.get(entry.branches) == entry.id })
      and every branches, id in @ids {
        if @page_index(branches) == index { result.has(Entry { branches, id }) }
      }
  }

  entries = entries_in(edit pages, @page_numbers[index])
  pages.suppose(proof_only(is_page_of(@slots, index, entries)))
  entries
}

// Returns the entries in one of a table's pages.
pub fn entries_in(edit pages: Pager, number: page.Number) -> List<Entry> {
  claim pages.reads_back == old pages.reads_back

  pages.view(number, bytes => {
    var entries = List<Entry>()
    for slot in 0..slots_per_page {
      if decode(bytes, slot) is some(entry) { entries.push(entry) }
    }

    entries
  })
}

// The slot that has a key, or else the empty one where it belongs.
data Probe { slot: Size, found: NodeId? }

fn UniqueTable.probe(self, edit pages: Pager, branches: Branches) -> Probe {
  claim if pages.reads_back { old pages.reads_back }
  claim if succeeds and pages.reads_back and @is_valid() {
    result.found == @ids.get(branches)
      and is_reached(@slots, branches, result.slot)
      and @slots[result.slot] == result.found.map(id => Entry { branches, id })
  }

  var slot = home(branches, @slot_count())
  for step in 0..@slot_count() {
    invariant slot < @slot_count() or @slot_count() == 0
    invariant home(branches, @slot_count()) + step == slot
      or home(branches, @slot_count()) + step == slot + @slot_count()
    invariant if pages.reads_back and @is_valid() {
      every earlier in 0..@slots.size {
        if passes(home_of(branches, @slots.size), earlier, slot) {
          @slots[earlier] is some(other) and other.branches != branches
        }
      }
    }

    entry = @read(edit pages, slot) else return Probe { slot, found: none }
    if entry.branches == branches { return Probe { slot, found: entry.id } }
    slot = @after(slot)
  }

  fail Damaged { what: "a hash table has no empty slot" }
}

// Whether a search that starts at `home` comes to `gap` before it comes to `slot`.
fn is_passed(home: Size, gap: Size, slot: Size) -> Bool {
  if home <= slot { home <= gap < slot } else { home <= gap or gap < slot }
}

fn UniqueTable.place(edit self, edit pages: Pager, entry: Entry) {
  claim if pages.reads_back { old pages.reads_back }
  claim if succeeds and pages.reads_back and old @is_valid() and entry.id != vacant.id {
    @is_valid() and @adds(old self, entry)
  }

  probe = @probe(edit pages, entry.branches)
  if probe.found is some(other) {
    fail Damaged { what: "nodes {other} and {entry.id} are duplicates" }
  }

  @write(edit pages, probe.slot, entry)
  @ids = proof_only(@ids.with_entry(entry.branches, entry.id))
  @size += 1
}

fn UniqueTable.resize(edit self, edit pages: Pager, page_count: Size) {
  claim if pages.reads_back { old pages.reads_back }
  claim if succeeds and pages.reads_back and old @is_valid() { @is_valid() and @ids == old @ids }

  was = replace(edit self, allocate(edit pages, page_count))
  for index, number in was.page_numbers {
    invariant if pages.reads_back and old @is_valid() { @is_valid() and @has_pages_of(was, index) }

    entries = was.entries_at(edit pages, index)
    spec listed_back = pages.reads_back
    for done, entry in entries {
      invariant if pages.reads_back and old @is_valid() {
        listed_back
          and @is_valid()
          and @has_pages_of(was, index)
          and every placed in entries[..done] { @ids.has(placed.branches) }
      }

      @place(edit pages, entry)
    }

    pages.free(number)
  }
}

// Returns an empty table.
fn allocate(edit pages: Pager, page_count: Size) -> UniqueTable {
  claim pages.reads_back == old pages.reads_back
  claim if succeeds { result.is_valid() and result.ids.is_empty() }

  var page_numbers = List<page.Number>()
  for _ in 0..page_count { page_numbers.push(pages.allocate()) }
  UniqueTable { page_numbers, slots: proof_only(empty_slots(page_count * slots_per_page)) }
}

fn UniqueTable.slot_count(self) -> Size { @page_numbers.size * slots_per_page }

// Scaling the hash keeps entries in the same order at every size, so a resize goes through both
// tables from start to end.
fn home(branches: Branches, slot_count: Size) -> Size {
  claim result < max(slot_count, 1)

  hash = splitmix.mix((u64(branches.no) << 32) | u64(branches.yes))
  Int(hash.mul_high(u64(slot_count)))
}

fn UniqueTable.after(self, slot: Size) -> Size {
  if slot + 1 == @slot_count() { 0 } else { slot + 1 }
}

// An empty slot is all zeros, which is how a new page starts.
const vacant = Entry { branches: Branches { no: 0, yes: 0 }, id: 0 }

fn decode(bytes: [u8], slot: Size) -> Entry? {
  at = slot % slots_per_page * entry_size
  id = bytes.load_le32(at + 8)
  if id == vacant.id { return none }
  Entry { branches: Branches { no: bytes.load_le32(at), yes: bytes.load_le32(at + 4) }, id }
}

fn encode(edit bytes: [u8], slot: Size, entry: Entry) {
  require bytes.size == page.size

  // An entry reads back as it was written, and the rest of its page is left alone.
  claim decode(bytes, slot) == if entry.id == vacant.id { none } else { some(entry) }
  claim every i in 0..bytes.size {
    if i / entry_size != slot % slots_per_page { bytes[i] == (old bytes)[i] }
  }

  at = slot % slots_per_page * entry_size
  bytes.store_le32(at, entry.branches.no)
  bytes.store_le32(at + 4, entry.branches.yes)
  bytes.store_le32(at + 8, entry.id)
}

fn UniqueTable.read(self, edit pages: Pager, slot: Size) -> Entry? {
  claim if pages.reads_back { old pages.reads_back }
  claim if succeeds and pages.reads_back and slot < @slots.size { result == @slots[slot] }

  entry = pages.view(@page_numbers[slot / slots_per_page], bytes => decode(bytes, slot))
  pages.suppose(proof_only(slot >= @slots.size or entry == @slots[slot]))
  entry
}

fn UniqueTable.write(edit self, edit pages: Pager, slot: Size, entry: Entry) {
  claim pages.reads_back == old pages.reads_back
  claim if succeeds { @slots == with_slot(old @slots, slot, entry) }

  encode(edit pages.change(@page_numbers[slot / slots_per_page]), slot, entry)
  @slots = proof_only(with_slot(@slots, slot, entry))
}
