import system { FakeDisk }
import ./versions { create_version_1, is_filled, stored_version }

with Fs, Disk, FileInfo, FileControl = FakeDisk.new()

test "a store exists once its first commit is made" {
  expect open("store", :reading, 1) fails page_files.OpenError.no_store
  _ = open("store", :creating, 1)
  expect open("store", :writing, 1) fails page_files.OpenError.no_store
  create_version_1()
  expect open("store", :creating, 1) fails page_files.OpenError.store_exists
  expect stored_version() == 1 and io.list_names("store") == ["pages"]
}

test "changes that overflow the cache are read back, and are lost unless they're committed" {
  create_version_1()
  var pager = open("store", :writing, 1)
  for number in [u32(1), 2] { pager.change(number).fill(9) }
  for number in [u32(1), 2] { expect is_filled(edit pager, number, 9) }
  pager.close()
  expect stored_version() == 1
}

test "freed pages are used again, as zeros" {
  create_version_1()
  var pager = open("store", :writing, each(1, 8))
  pager.free(1)
  pager.free(2)
  for expected in [u32(2), 1, 3] {
    expect pager.allocate() == expected
    expect is_filled(edit pager, expected, 0)
  }
}

test "a damaged page is reported" {
  create_version_1()
  io.open_to_write("store/pages").write_at(each(0..3) * page.size + 100, "rot")
  expect stored_version() fails Damaged { .. }
}

type Action = allocate | free(u8) | fill(u8, u8) | commit | trim | reopen
type Actions = List<Action> where it.size <= 40
type SmallCache = Int where 1 <= it <= 4

// The proofs about the diagram take this on trust.
test "a page reads back as it was last written, and is never handed out twice" (
  actions: Actions,
  cache: SmallCache,
) {
  create_version_1()
  var pager = open("store", :writing, cache)
  var filled = Map<page.Number, u8>.of_pairs([(1, 1), (2, 1)]), committed = copy filled
  for action in actions {
    numbers = filled.keys()
    match action {
      :allocate => {
        number = pager.allocate()
        expect number != page.first and not filled.has(number)
        filled[number] = 0
      }
      :free(index) => if numbers.get(Int(index) % 6) is some(number) {
        pager.free(number)
        _ = filled.swap_remove(number)
      }
      :fill(index, byte) => if numbers.get(Int(index) % 6) is some(number) {
        pager.change(number).fill(byte)
        filled[number] = byte
      }
      :commit | :trim => {
        pager.commit()
        if action is :trim { pager.trim_log() }
        committed = filled
      }
      :reopen => {
        pager.close()
        pager = open("store", :writing, cache)
        filled = committed
      }
    }

    for number, byte in filled { expect is_filled(edit pager, number, byte) }
  }
}

test "opening a store that has no log reads only its first page" {
  create_version_1()
  earlier_reads = Disk.read_at.calls.size
  _ = open("store", each(Access.reading, :writing), 2)
  reads = Disk.read_at.calls[earlier_reads..]
  expect not reads.is_empty() and reads.all(call => call.args.at == 0)
}
