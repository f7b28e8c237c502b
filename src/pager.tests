import system { FakeDisk }
import ./faults { Fault, Remains, count_changes }
import ./redo_log
import ./versions {
  advance, commit_version, create_version_1, is_filled, outgrow_the_cache, pages_after_commit,
  stored_version, try_to_recover,
}

with Fs, Disk, FileInfo, FileControl = FakeDisk.new()

test "a store exists once its first commit is made" {
  expect open("store", :reading, 1) fails page_files.OpenError.no_store
  _ = open("store", :creating, 1)
  expect open("store", :writing, 1) fails page_files.OpenError.no_store
  create_version_1()
  expect open("store", :creating, 1) fails page_files.OpenError.store_exists
  expect stored_version() == 1 and io.list_names("store") == ["pages"]
}

test "changes that overflow the cache are read back, and are lost unless they're committed" {
  create_version_1()
  var pager = open("store", :writing, 1)
  for number in [u32(1), 2] { pager.change(number).fill(9) }
  for number in [u32(1), 2] { expect is_filled(edit pager, number, 9) }
  pager.close()
  expect stored_version() == 1
}

test "freed pages are used again, as zeros" {
  create_version_1()
  var pager = open("store", :writing, each(1, 8))
  pager.free(1)
  pager.free(2)
  for expected in [u32(2), 1, 3] {
    expect pager.allocate() == expected
    expect is_filled(edit pager, expected, 0)
  }
}

test "a damaged page is reported" {
  create_version_1()
  io.open_to_write("store/pages").write_at(each(0..3) * page.size + 100, "rot")
  expect stored_version() fails Damaged { .. }
}

type Action = allocate | free(u8) | fill(u8, u8) | commit | trim | reopen
type Actions = List<Action> where it.size <= 40
type SmallCache = Int where 1 <= it <= 4

// The proofs about the diagram take this on trust.
test "a page reads back as it was last written, and is never handed out twice" (
  actions: Actions,
  cache: SmallCache,
) {
  create_version_1()
  var pager = open("store", :writing, cache)
  var filled = Map<page.Number, u8>.of_pairs([(1, 1), (2, 1)]), committed = copy filled
  for action in actions {
    numbers = filled.keys()
    match action {
      :allocate => {
        number = pager.allocate()
        expect number != page.first and not filled.has(number)
        filled[number] = 0
      }
      :free(index) => if numbers.get(Int(index) % 6) is some(number) {
        pager.free(number)
        _ = filled.swap_remove(number)
      }
      :fill(index, byte) => if numbers.get(Int(index) % 6) is some(number) {
        pager.change(number).fill(byte)
        filled[number] = byte
      }
      :commit | :trim => {
        pager.commit()
        if action is :trim { pager.trim_log() }
        committed = filled
      }
      :reopen => {
        pager.close()
        pager = open("store", :writing, cache)
        filled = committed
      }
    }

    for number, byte in filled { expect is_filled(edit pager, number, byte) }
  }
}

// Puts these files in the store's place, and recovers it.
fn recovered_pages(pages: [u8], log: [u8]) -> List<u8> {
  io.save("store/pages", pages)
  io.save("store/log", log)
  open("store", :writing, 2).close()
  io.read("store/pages")
}

// These pages as a checkpoint of this log leaves them, before it has copied any.
fn with_placeholder(pages: [u8], log: [u8]) -> List<u8> {
  io.save("log", log)
  opened = redo_log.open(io.Folder.open_to_read(".")) else panic("the log was just saved")
  concat([opened.placeholder(), pages[page.size..]])
}

test "a log is used just with pages that it starts from or leads through, wherever it's cut" {
  create_version_1()
  first = io.read("store/pages")
  rival = pages_after_commit(9)
  io.save("store/pages", first)
  _ = outgrow_the_cache()
  earlier_log = io.read("store/log")
  second = recovered_pages(first, earlier_log)

  // The log leads from version 2 to version 4. These are its sizes at each of them.
  var pager = open("store", :writing, 2), log_sizes: List<Int> = [page.size]
  for version in [u8(3), 4] {
    commit_version(edit pager, version)
    log_sizes.push(io.read("store/log").size)
  }

  _ = take pager
  log = io.read("store/log")
  third = recovered_pages(second, log[..log_sizes[1]])
  fourth = recovered_pages(second, log)
  fifth = pages_after_commit(5)

  // Each has the version that the log must reach to fit it, or none if the log can't.
  candidates: List<(List<u8>, Int?)> = [
    (second, 2),
    (third, 3),
    (fourth, 4),
    (concat([fourth[..2 * page.size], second[2 * page.size..]]), 4),  // an older checkpoint's mix
    (with_placeholder(second, log[..log_sizes[1]]), 3),
    (with_placeholder(third, log), 4),
    (with_placeholder(concat([first, second[first.size..]]), earlier_log), none),
    (first, none),
    (fifth, none),
    (rival, none),
    (copy second[..page.size], none),
    ([], none),
  ]

  for (pages, needed) in candidates {
    for cut in page.size..=log.size by page.size {
      io.save("store/pages", pages)
      io.save("store/log", log[..cut])
      reached = 1 + log_sizes.count(size => size <= cut)
      if needed is some(version) and version <= reached {
        expect Int(stored_version()) == reached
        expect recovered_pages(pages, log[..cut]) == [second, third, fourth][reached - 2]
      } else {
        for access in Access.all { expect open("store", access, 2) fails Damaged { .. } }
        expect io.read("store/pages") == pages and io.read("store/log") == log[..cut]
      }
    }
  }
}

// This is 0 if there's no store.
fn copied_version() -> u8 {
  stored_version("copy") catch page_files.OpenError(_) { 0 }
}

fn is_copy_refused() -> Bool {
  _ = open("copy", :reading, 2) catch e { return e is Damaged(_) }
  false
}

// Without their log, the pages have to be all of one version, or else be refused as they're opened.
// With it, they have to have all that was saved.
fn Remains.try_without_log(self, saved: u8) {
  io.remove_tree("copy")
  io.make_folders("copy")
  io.save("copy/pages", @pages)
  if is_copy_refused() {
    for access in Access.all { expect open("copy", access, 2) fails Damaged { .. } }
    expect io.read("copy/pages") == @pages and io.list_names("copy") == ["pages"]
  } else {
    expect copied_version() <= saved + 1
  }

  if @log is some(log) { io.save("copy/log", log) }
  expect saved <= copied_version() <= saved + 1
}

fn start_from(version: u8) {
  io.remove_tree("store")
  if version == 1 { create_version_1() }
}

test "whatever stops a change, and then its recovery, pages with no log are whole or refused" {
  set_time_limit(120s)
  (from, first_fault, second_fault) = (each(u8(0), 1), each(Fault.all), each(Fault.all))
  Disk.garbles_torn_writes = true
  Disk.shows_freed_blocks = true
  start_from(from)
  change_count = count_changes(() => { _ = advance(from, from + 1) })
  for first in 0..change_count {
    for second in 0..change_count {
      start_from(from)
      var saved = from
      var found = first_fault.strike(first, second, () => { saved = advance(from, from + 1) })
      found += second_fault.strike(second, first, try_to_recover)
      found.dedup()
      for files in found { files.try_without_log(saved) }
    }
  }
}

test "a log from before stamps, which lacks the first page, is recovered as safely" {
  fault = each(Fault.all)
  Disk.garbles_torn_writes = true
  create_version_1()
  var before = io.read("store/pages")

  // That program left zeros where the base version now is.
  var log = redo_log.create(io.Folder.open_to_edit("store"), base_pages: 3, base_version: 0)
  for number in [u32(1), 2] {
    edit bytes = before[Int(number) * page.size..][..page.size]
    log.write(number, bytes)
    bytes.fill(0)
    page.seal(edit bytes, number)
  }

  log.commit()
  old_log = io.read("store/log")

  // Recovery adds a commit, whose stamp makes the first page differ each time.
  after = copy recovered_pages(before, old_log)[page.size..]
  for change in 0..count_changes(() => { _ = recovered_pages(before, old_log) }) {
    io.save("store/pages", before)
    io.save("store/log", old_log)
    for files in fault.strike(change, change, try_to_recover) {
      io.remove("store/log")
      io.save("store/pages", files.pages)
      if files.log is some(left) { _ = recovered_pages(files.pages, left) }
      expect io.read("store/pages")[page.size..] == after and stored_version() == 1

      is_finished = files.pages[page.size..] == after
        and page.sealed_number(files.pages[..page.size]) == page.first
      if files.pages != before and not is_finished {
        io.save("store/pages", files.pages)
        expect open("store", :reading, 2) fails Damaged { .. }
      }
    }
  }
}

test "opening a store that has no log reads only its first page" {
  create_version_1()
  earlier_reads = Disk.read_at.calls.size
  _ = open("store", each(Access.reading, :writing), 2)
  reads = Disk.read_at.calls[earlier_reads..]
  expect not reads.is_empty() and reads.all(call => call.args.at == 0)
}
