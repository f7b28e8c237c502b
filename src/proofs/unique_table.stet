// Why a hash table's slots stand for a Map.
part of unique_table

pub spec fn UniqueTable.is_valid(self) -> Bool {
  @size == @ids.size()
    and @slots.size == @page_numbers.size * slots_per_page
    and lists(@slots, @ids)
    and has_no_gaps(@slots)
}

// Whether this table has one entry more than another, and is otherwise the same.
pub spec fn UniqueTable.adds(self, without: UniqueTable, entry: Entry) -> Bool {
  @ids.get(entry.branches) == entry.id
    and not without.ids.has(entry.branches)
    and every other: Branches {
      other == entry.branches or @ids.get(other) == without.ids.get(other)
    }
}

// Which of the table's pages has a key.
pub spec fn UniqueTable.page_index(self, branches: Branches) -> Int {
  claim if @is_valid() and @ids.has(branches) { 0 <= result < @page_numbers.size }

  slot = @slots.find_where(held => held is some(entry) and entry.branches == branches) else 0
  slot / slots_per_page
}

// Whether this table has only entries of another, and all that are in its first pages.
spec fn UniqueTable.has_pages_of(self, other: UniqueTable, page_count: Int) -> Bool {
  (every branches, id in @ids { other.ids.get(branches) == id })
    and every branches, _ in other.ids {
      if other.page_index(branches) < page_count { @ids.has(branches) }
    }
}

// Each of the Map's entries is in just one slot, and no slot has any other.
spec fn lists(slots: [Entry?], ids: SpecMap<Branches, NodeId>) -> Bool {
  (every branches, id in ids { id != vacant.id and slots.has(Entry { branches, id }) })
    and (every held in slots {
      if held is some(entry) { ids.get(entry.branches) == entry.id }
    })
    and every j in 0..slots.size {
      every i in 0..j { slots[i] is none or slots[i] != slots[j] }
    }
}

spec fn home_of(branches: Branches, slot_count: Int) -> Int {
  opaque

  claim 0 <= result < max(slot_count, 1)

  home(branches, Size.of(slot_count) else 0)
}

spec fn passes(start: Int, middle: Int, end: Int) -> Bool {
  if start <= end { start <= middle < end } else { start <= middle or middle < end }
}

// Whether a search for a key gets as far as a slot without coming to an empty one.
spec fn is_reached(slots: [Entry?], branches: Branches, slot: Int) -> Bool {
  0 <= slot < slots.size and every earlier in 0..slots.size {
    if passes(home_of(branches, slots.size), earlier, slot) { slots[earlier] is not none }
  }
}

spec fn has_no_gaps(slots: [Entry?]) -> Bool {
  every slot, held in slots {
    if held is some(entry) { is_reached(slots, entry.branches, slot) }
  }
}

// The state partway through a removal. `gap` has a stale entry, which no search for one of those
// between it and `slot` has to pass.
spec fn is_closing(slots: [Entry?], ids: SpecMap<Branches, NodeId>, gap: Int, slot: Int) -> Bool {
  0 <= gap < slots.size
    and 0 <= slot < slots.size
    and slots[gap] is not none
    and lists(slots.with_item_at(gap, none), ids)
    and has_no_gaps(slots)
    and every between in 0..slots.size {
      if between != gap and passes(gap, between, slot) {
        slots[between] is some(entry)
          and not passes(home_of(entry.branches, slots.size), gap, between)
      }
    }
}

spec fn empty_slots(count: Int) -> [Entry?] {
  claim result.size == max(count, 0) and every held in result { held is none }

  if count <= 0 { [] } else { empty_slots(count - 1) + [none] }
}

spec fn with_slot(slots: [Entry?], slot: Int, entry: Entry) -> [Entry?] {
  if not 0 <= slot < slots.size { return slots }
  slots.with_item_at(slot, if entry.id == vacant.id { none } else { some(entry) })
}

// Whether these are the entries in one page's slots.
spec fn is_page_of(slots: [Entry?], index: Int, entries: [Entry]) -> Bool {
  (every entry in entries { slots.has(entry) }) and every slot, held in slots {
    if held is some(entry) and slot / slots_per_page == index { entries.has(entry) }
  }
}
