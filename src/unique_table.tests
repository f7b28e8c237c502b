import system { FakeDisk }

with Fs, Disk, FileInfo, FileControl = FakeDisk.new()

const key_count = 1000

type Key = Int where 0 <= it <= key_count

// Each step covers a run of keys, so that a few of them make the table grow and shrink.
type Step = insert(Key, Key) | remove(Key, Key) | shrink
type Steps = List<Step> where it.size <= 8

fn entry_for(key: Int) -> Entry {
  Entry { branches: Branches { no: u32(key % 31), yes: u32(key / 31) }, id: u32(key + 2) }
}

test "a table agrees with a Set" (steps: Steps) {
  var pages = pager.open("store", :creating, 64), subject = UniqueTable(), model = Set<Int>()
  for step in steps {
    match step {
      :insert(a, b) => for key in min(a, b)..max(a, b) {
        if model.add(key) { subject.insert(edit pages, entry_for(key)) }
      }
      :remove(a, b) => for key in min(a, b)..max(a, b) {
        if model.swap_remove(key) { subject.remove(edit pages, entry_for(key)) }
      }
      :shrink => subject.shrink(edit pages)
    }

    for key in 0..key_count {
      entry = entry_for(key)
      expect subject.find(edit pages, entry.branches)
        == if model.has(key) { some(entry.id) } else { none }
    }

    listed = subject.page_numbers.flat_map(number => entries_in(edit pages, number))
    expect listed.size == model.size and subject.size == model.size
  }
}

test "a duplicate is refused, and an empty table gives up its pages" {
  var pages = pager.open("store", :creating, 1), subject = UniqueTable()
  subject.insert(edit pages, entry_for(5))
  expect subject.insert(edit pages, Entry { ..entry_for(5), id: 99 }) fails Damaged { .. }
  subject.remove(edit pages, entry_for(5))
  subject.shrink(edit pages)
  expect subject.page_numbers.is_empty() and pages.first_free() == 1
}
