// These tests take the log away from a store that a change has left half-updated.
import io
import sim
import system { FakeDisk }
import server/scenarios { CommandResult, read_file_bytes, run_command, write_file }
import ./faults { Fault, Remains, count_changes }
import ./main { describe_store, file_bytes, with_saved_scooters }
import ./page { Damaged }
import ./page_files { Access }
import ./pager
import ./versions { advance, create_version_1, stored_version, try_to_recover }

// Runs a change on a copy of the store, and returns its files as of this file operation. They're
// none if it makes fewer.
fn remains_at(operation: Int, change: Str) -> Remains? {
  write_file("work/pages", file_bytes("s/pages"))
  (outcome, remains) = sim.pause_at_file_operation(
    operation,
    1m,
    () => run_command("work {change}"),
    _ => Remains { pages: file_bytes("work/pages"), log: read_file_bytes("work/log") },
  )

  expect outcome.exit_code == 0
  remains
}

test "a store that loses its log just after its first page changes gives no count" with scenarios {
  with_saved_scooters(() => {
    change = each("rule 'eu iff brakes'", "swap small")
    first_page = copy file_bytes("s/pages")[..page.size]
    var operation = 1
    loop {
      remains = remains_at(operation, change) else panic("every change writes the first page")
      write_file("lost/pages", remains.pages)
      if not remains.pages.starts_with(first_page) { break }
      operation += 1
    }

    outcome = run_command("lost count")
    expect (outcome.exit_code, outcome.stdout) == (4, "")
  })
}

const every_command: List<Text> = [
  "init a", "declare horn", "rule small", "load rules", "count", "choices", "save fall",
  "restore spring", "drop spring", "references", "order", "swap eu", "reorder --trace", "check",
  "auto", "auto off", "rename eu us",
]

test "wherever a change is killed, no command uses half-updated pages that have no log"
    with scenarios {
  change = each("rule 'eu iff brakes'", "swap small", "declare bell", "drop spring")
  with_saved_scooters(() => {
    before = file_bytes("s/pages")
    var operation = 1, refusals = 0
    while remains_at(operation, change) is some(remains) {
      operation += 1
      if remains.pages == before or remains.pages == file_bytes("work/pages") { continue }

      folder = "lost{operation}"
      write_file("{folder}/pages", remains.pages)
      for command in every_command {
        outcome = run_command("{folder} {command}")
        expect (outcome.exit_code, outcome.stdout) == (4, "")
        expect outcome.stderr.starts_with("models: the store is damaged: ")
      }

      expect file_bytes("{folder}/pages") == remains.pages
      expect read_file_bytes("{folder}/log") is none

      write_file("{folder}/log", remains.log else panic("a checkpoint has a log"))
      expect describe_store(folder) == describe_store("work")
      expect run_command("{folder} save fall") == CommandResult {}

      // A backup takes the place of the half-updated pages.
      write_file("{folder}/pages", before)
      expect describe_store(folder) == describe_store("s")
      refusals += 1
    }

    expect refusals >= 2
  })
}

// This is 0 if there's no store.
fn copied_version() -> u8 {
  stored_version("copy") catch page_files.OpenError(_) { 0 }
}

fn is_copy_refused() -> Bool {
  _ = pager.open("copy", :reading, 2) catch e { return e is Damaged(_) }
  false
}

// Without their log, the pages have to be all of one version, or else be refused as they're opened.
// With it, they have to have all that was saved.
fn Remains.try_without_log(self, saved: u8) {
  io.remove_tree("copy")
  io.make_folders("copy")
  io.save("copy/pages", @pages)
  if is_copy_refused() {
    for access in Access.all { expect pager.open("copy", access, 2) fails Damaged { .. } }
    expect io.read("copy/pages") == @pages and io.list_names("copy") == ["pages"]
  } else {
    expect copied_version() <= saved + 1
  }

  if @log is some(log) { io.save("copy/log", log) }
  expect saved <= copied_version() <= saved + 1
}

fn start_from(version: u8) {
  io.remove_tree("store")
  if version == 1 { create_version_1() }
}

test "whatever stops a change, and then its recovery, pages with no log are whole or refused"
    with Fs, Disk, FileInfo, FileControl = FakeDisk.new() {
  set_time_limit(120s)
  (from, first_fault, second_fault) = (each(u8(0), 1), each(Fault.all), each(Fault.all))
  Disk.garbles_torn_writes = true
  Disk.shows_freed_blocks = true
  start_from(from)
  change_count = count_changes(() => { _ = advance(from, from + 1) })
  for first in 0..change_count {
    for second in 0..change_count {
      start_from(from)
      var saved = from
      var found = first_fault.strike(first, second, () => { saved = advance(from, from + 1) })
      found += second_fault.strike(second, first, try_to_recover)
      found.dedup()
      for files in found { files.try_without_log(saved) }
    }
  }
}
