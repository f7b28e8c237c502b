// These tests copy a store's files while it changes, as `cp -r` would.
import clock { FakeRandom }
import io
import random { Rng }
import system { FakeDisk }
import ./faults { Remains, remains }
import ./page { Damaged }
import ./page_files
import ./pager { Pager }
import ./redo_log

with Fs, Disk, FileInfo, FileControl = FakeDisk.new(), Random = FakeRandom.new()

// A version of a store is the first byte of each page after the header.
type Marks = List<u8>

const oldest: Marks = [1, 1, 1, 1]
const starting: Marks = [2, 1, 2, 1]

// The versions that each run commits.
const runs: List<List<Marks>> = [[[3, 1, 2, 3]], [[3, 4, 4, 3], [5, 5, 4, 3, 5]], [[5, 5, 6, 3, 6]]]

fn Pager.commit_marks(edit self, marks: Marks) {
  for index, mark in marks {
    number = u32(index + 1)
    if number == @page_count() { _ = @allocate() }
    if @view(number, bytes => bytes[0]) != mark { @change(number)[0] = mark }
  }

  @commit()
}

// A page as the program wrote it before it could tell a mixture.
fn older_page(marks: Marks, number: page.Number) -> List<u8> {
  var bytes = page.blank()
  if number == page.first {
    bytes[..16].copy_from("buildable pages1")
    bytes.store_le32(16, u32(marks.size + 1))
    bytes[24] = marks[0]
  } else {
    bytes[0] = marks[number - 1]
  }

  page.seal(edit bytes, number)
  bytes
}

fn save_older_store(marks: Marks) {
  io.make_folders("store")
  numbers = List.filled_by(marks.size + 1, number => u32(number))
  io.save("store/pages", numbers.flat_map(number => older_page(marks, number)))
}

// What left the store at its starting version.
type Origin = this_program | older_program | killed_older_program

fn Origin.make_store(self) {
  match self {
    :this_program => {
      var pages = pager.open("store", :creating, 2)
      pages.commit_marks(starting)
      pages.close()
    }
    :older_program => save_older_store(starting)
    :killed_older_program => {
      save_older_store(oldest)
      base_version = page.checksum(older_page(oldest, page.first))
      var log = redo_log.create(io.Folder.open_to_edit("store"), 5, base_version)
      for number in [u32(0), 1, 3] { log.write(number, older_page(starting, number)) }
      log.commit()
    }
  }
}

// The store's files after each write that the runs make. Each is found by starting again.
fn Origin.history(self) -> List<Remains> {
  var history = List<Remains>(), is_complete = false
  while not is_complete {
    with Fs, Disk, FileInfo, FileControl = FakeDisk.new(), Random = FakeRandom.new() {
      @make_store()
      Disk.power_loss_after = history.size
      is_complete = make_runs()
      history.push(remains())
    }
  }

  history.dedup()
  history
}

fn make_runs() -> Bool {
  for versions in runs {
    {
      var pages = pager.open("store", :writing, 2)
      for version in versions { pages.commit_marks(version) }
      pages.close()
    } catch io.Error(_) {
      return false
    }
  }

  true
}

// Reads files while time passes. `now` is a position in their history.
data Copier { rng: Rng, now: Size = 0 }

fn Copier.wait(edit self, history: [Remains]) {
  @now += @rng.below(1 + @rng.below(history.size - @now))
}

// It reads half a page at a time, so it may tear one.
fn Copier.read(edit self, history: [Remains], file: fn(Remains) -> List<u8>?) -> List<u8>? {
  var opened = try file(history[@now]), is_removed = false, copied = List<u8>()
  while copied.size < opened.size {
    copied.extend(opened[copied.size..].first_items(page.size / 2))
    was = @now
    if @rng.below(6) == 0 { @wait(history) }
    for files in history[was + 1..@now + 1] {
      if not is_removed and file(files) is some(bytes) { opened = bytes } else { is_removed = true }
    }
  }

  copied
}

fn Copier.save_copy(edit self, history: [Remains]) {
  io.remove_tree("copy")
  io.make_folders("copy")
  @now = 0
  for name in if @rng.below(2) == 0 { ["pages", "log"] } else { ["log", "pages"] } {
    @wait(history)
    copied = @read(history, files => if name == "log" { files.log } else { some(files.pages) })
    if copied is some(bytes) { io.save("copy/{name}", bytes) }
  }
}

// The copy's marks, with none for each page that's refused.
fn copied_marks() -> List<u8?> {
  var pages = pager.open("copy", :reading, 2)
  List.filled_by(Int(pages.page_count()) - 1, index => {
    some(pages.view(u32(index + 1), bytes => bytes[0])) catch Damaged(_) { none }
  })
}

fn is_part_of(found: [u8?], version: Marks) -> Bool {
  if found.size != version.size { return false }
  for index, mark in found {
    if mark is some(seen) and seen != version[index] { return false }
  }

  true
}

// Returns whether all of the copy could be read.
fn expect_one_version() -> Bool {
  versions = [oldest, starting] + runs.flat_map(committed => copy committed)
  var found = copied_marks() catch Damaged(_) { return false }
  expect versions.any(version => is_part_of(found, version))

  // A mixture gets as many commits as the store did, and what was refused has to stay so.
  is_whole = not found.has(none)
  last_mark: u8 = if is_whole { 11 } else { 16 }
  for mark in u8(11)..=last_mark {
    var pages = pager.open("copy", :writing, 2)
    if found.find_where(seen => seen is not none) is some(index) {
      pages.change(u32(index + 1))[0] = mark
      found[index] = mark
    }

    pages.commit()
    pages.close()
    expect copied_marks() == found
  }

  is_whole
}

test "a refused init leaves a store from before editions in that format" {
  Origin.killed_older_program.make_store()
  before = (io.read("store/pages"), io.read("store/log"))
  expect pager.open("store", :creating, 2) fails page_files.OpenError.store_exists
  expect (io.read("store/pages"), io.read("store/log")) == before
}

test "all that can be read of a copy is of one version, even after changes to the copy" {
  set_time_limit(120s)
  history = each(Origin.all).history()
  var copier = Copier { rng: random.new(each(1..=2)) }, whole_copies = 0
  for _ in 0..300 {
    copier.save_copy(history)
    if expect_one_version() { whole_copies += 1 }
  }

  expect 30 <= whole_copies <= 270
}

test "no copy that misses the log, and pauses once between two pages, reads as a mixture" {
  set_time_limit(120s)
  var states = each(Origin.all).history().map(files => copy files.pages)
  states.dedup()
  io.make_folders("copy")
  for index, earlier in states {
    for later in states[index + 1..] {
      for cut in page.size..min(earlier.size, later.size) by page.size {
        io.save("copy/pages", concat([earlier[..cut], later[cut..]]))
        _ = expect_one_version()
      }
    }
  }
}
