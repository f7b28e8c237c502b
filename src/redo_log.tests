import system { FakeDisk }

with Fs, Disk, FileInfo, FileControl = FakeDisk.new()

fn here() -> io.Folder { io.Folder.open_to_edit(".") }

fn RedoLog.put(edit self, number: page.Number, mark: u8) {
  var bytes = page.blank()
  bytes[0] = mark
  page.seal(edit bytes, number)
  @write(number, bytes)
}

// The first byte of each committed page, as a new run finds it.
fn recovered() -> List<u8> {
  log = open(here()) else panic("the test made a log")
  log.committed_pages().map(number => {
    var bytes = page.blank()
    expect log.read(number, edit bytes)
    bytes[0]
  })
}

// Slots 1 to 3 hold the first transaction, and 4 to 6 the second.
fn two_commits() -> RedoLog {
  var log = create(here(), base_pages: 0, base_version: 0)
  log.put(0, 10)
  log.put(1, 11)
  log.commit()
  log.put(1, 21)
  log.put(2, 22)
  log.commit()
  log
}

fn overwrite_from(slot: Int, bytes: [u8]) {
  io.open_to_write("log").write_at(slot * page.size, bytes)
}

test "only committed pages are recovered" {
  expect open(here()) is none
  var log = two_commits()
  log.put(0, 30)
  expect recovered() == [10, 21, 22]
}

test "a torn last transaction is left out whole" {
  _ = two_commits()
  overwrite_from(each(4..7), "torn")
  expect recovered() == [10, 11]
}

test "damage before the last transaction is reported" {
  _ = two_commits()
  overwrite_from(each(0..4), "rot")
  expect open(here()) fails Damaged { .. }
}

test "a commit doesn't count if one of its pages is an earlier version" {
  var log = two_commits()
  log.put(0, 30)
  earlier = io.read("log")
  log.put(0, 40)
  log.commit()
  expect recovered() == [40, 21, 22]

  overwrite_from(7, earlier[7 * page.size..])
  expect recovered() == [10, 21, 22]
}

test "blocks of an older log aren't replayed" {
  _ = two_commits()
  older = io.read("log")
  _ = create(here(), base_pages: 3, base_version: 7)
  overwrite_from(1, older[page.size..])
  expect recovered().is_empty()
}

test "a log from before stamps, which has no base version, fits any pages" {
  (base_pages, base_version, fits) = each((3, 0, true), (3, 7, true), (3, 8, false), (0, 0, false))
  _ = create(here(), u32(base_pages), u64(base_version))
  log = open(here()) else panic("the test made a log")
  expect log.continues(7) == fits
}
