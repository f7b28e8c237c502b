// These tests open a store whose log an earlier run left.
import io
import system { FakeDisk }
import ./backups { Origin }
import ./faults { Fault, count_changes }
import ./page { Damaged }
import ./page_files { Access }
import ./pager
import ./redo_log
import ./versions {
  commit_version, create_version_1, outgrow_the_cache, pages_after_commit, stored_version,
  try_to_recover,
}

with Fs, Disk, FileInfo, FileControl = FakeDisk.new()

// Puts these files in the store's place, and recovers it.
fn recovered_pages(pages: [u8], log: [u8]) -> List<u8> {
  io.save("store/pages", pages)
  io.save("store/log", log)
  pager.open("store", :writing, 2).close()
  io.read("store/pages")
}

// These pages as a checkpoint of this log leaves them, before it has copied any.
fn with_placeholder(pages: [u8], log: [u8]) -> List<u8> {
  io.save("log", log)
  opened = redo_log.open(io.Folder.open_to_read(".")) else panic("the log was just saved")
  concat([opened.placeholder(), pages[page.size..]])
}

test "a log is used just with pages that it starts from or leads through, wherever it's cut" {
  create_version_1()
  first = io.read("store/pages")
  rival = pages_after_commit(9)
  io.save("store/pages", first)
  _ = outgrow_the_cache()
  earlier_log = io.read("store/log")
  second = recovered_pages(first, earlier_log)

  // The log leads from version 2 to version 4. These are its sizes at each of them.
  var writer = pager.open("store", :writing, 2), log_sizes: List<Int> = [page.size]
  for version in [u8(3), 4] {
    commit_version(edit writer, version)
    log_sizes.push(io.read("store/log").size)
  }

  _ = take writer
  log = io.read("store/log")
  third = recovered_pages(second, log[..log_sizes[1]])
  fourth = recovered_pages(second, log)
  fifth = pages_after_commit(5)

  // Each has the version that the log must reach to fit it, or none if the log can't.
  candidates: List<(List<u8>, Int?)> = [
    (second, 2),
    (third, 3),
    (fourth, 4),
    (concat([fourth[..2 * page.size], second[2 * page.size..]]), 4),  // an older checkpoint's mix
    (with_placeholder(second, log[..log_sizes[1]]), 3),
    (with_placeholder(third, log), 4),
    (with_placeholder(concat([first, second[first.size..]]), earlier_log), none),
    (first, none),
    (fifth, none),
    (rival, none),
    (copy second[..page.size], none),
    ([], none),
  ]

  for (pages, needed) in candidates {
    for cut in page.size..=log.size by page.size {
      io.save("store/pages", pages)
      io.save("store/log", log[..cut])
      reached = 1 + log_sizes.count(size => size <= cut)
      if needed is some(version) and version <= reached {
        expect Int(stored_version()) == reached
        expect recovered_pages(pages, log[..cut]) == [second, third, fourth][reached - 2]
      } else {
        for access in Access.all { expect pager.open("store", access, 2) fails Damaged { .. } }
        expect io.read("store/pages") == pages and io.read("store/log") == log[..cut]
      }
    }
  }
}

test "a log from before stamps, which lacks the first page, is recovered as safely" {
  fault = each(Fault.all)
  Disk.garbles_torn_writes = true
  create_version_1()
  var before = io.read("store/pages")

  // That program left zeros where the base version now is.
  var log = redo_log.create(io.Folder.open_to_edit("store"), base_pages: 3, base_version: 0)
  for number in [u32(1), 2] {
    edit bytes = before[Int(number) * page.size..][..page.size]
    log.write(number, bytes)
    bytes.fill(0)
    page.seal(edit bytes, number)
  }

  log.commit()
  old_log = io.read("store/log")

  // Recovery adds a commit, whose stamp makes the first page differ each time.
  after = copy recovered_pages(before, old_log)[page.size..]
  for change in 0..count_changes(() => { _ = recovered_pages(before, old_log) }) {
    io.save("store/pages", before)
    io.save("store/log", old_log)
    for files in fault.strike(change, change, try_to_recover) {
      io.remove("store/log")
      io.save("store/pages", files.pages)
      if files.log is some(left) { _ = recovered_pages(files.pages, left) }
      expect io.read("store/pages")[page.size..] == after and stored_version() == 1

      is_finished = files.pages[page.size..] == after
        and page.sealed_number(files.pages[..page.size]) == page.first
      if files.pages != before and not is_finished {
        io.save("store/pages", files.pages)
        expect pager.open("store", :reading, 2) fails Damaged { .. }
      }
    }
  }
}

test "a refused init leaves a store from before editions in that format" {
  Origin.killed_before_editions.make_store()
  before = (io.read("store/pages"), io.read("store/log"))
  expect pager.open("store", :creating, 2) fails page_files.OpenError.store_exists
  expect (io.read("store/pages"), io.read("store/log")) == before
}
