// These tests copy a store's files while it changes, as `cp -r` would, and then put backups back.
import big { Nat }
import clock { FakeRandom }
import io
import random { Rng }
import sim
import system { FakeDisk }
import server/scenarios { CommandResult, run_command, write_file }
import ./faults { Remains, remains }
import ./main { describe_store, file_bytes, models, with_machine, with_scooters }
import ./page { Damaged }
import ./page_files { Access }
import ./pager { Pager }
import ./redo_log
import ./selection { Selection }
import ./store { finish, new_store }

const scooter_options: Str = embed "../examples/scooter.options"
const scooter_rules: Str = embed "../examples/scooter.rules"

test "a backup that's made during two changes gives no answer from a mixture" with scenarios {
  with_machine(files: [("rules", scooter_rules)], () => {
    _ = models("init {scooter_options.replace("\n", " ")}")
    _ = models("load rules")
    before = file_bytes("s/pages")
    _ = models("rule 'motor_500w excludes heated_grips'")
    _ = models("rule 'basket excludes alarm'")
    write_file("b/pages", concat([before[..3 * page.size], file_bytes("s/pages")[3 * page.size..]]))

    // These changes need only the first pages, and mustn't make the later ones look right.
    for _ in 0..4 {
      for question in ["count", "choices --with motor_750w", "check"] {
        outcome = run_command("b {question}")
        expect (outcome.exit_code, outcome.stdout) == (4, "")
      }

      expect run_command("b auto off") == CommandResult {}
    }
  })
}

// A version of a store is the first byte of each page after the header.
type Labels = List<u8>

const oldest: Labels = [1, 1, 1, 1]
const starting: Labels = [2, 1, 2, 1]

// The versions that each run commits.
const runs: List<List<Labels>> = [
  [[3, 1, 2, 3]],
  [[3, 4, 4, 3], [5, 5, 4, 3, 5]],
  [[5, 5, 6, 3, 6]],
]

fn Pager.commit_labels(edit self, labels: Labels) {
  for index, label in labels {
    number = u32(index + 1)
    if number == @page_count() { _ = @allocate() }
    if @view(number, bytes => bytes[0]) != label { @change(number)[0] = label }
  }

  @commit()
}

// A page as the program wrote it before there were editions.
fn older_page(labels: Labels, number: page.Number) -> List<u8> {
  var bytes = page.blank()
  if number == page.first {
    bytes[..16].copy_from("buildable pages1")
    bytes.store_le32(16, u32(labels.size + 1))
    bytes[24] = labels[0]
  } else {
    bytes[0] = labels[number - 1]
  }

  page.seal(edit bytes, number)
  bytes
}

fn save_older_store(labels: Labels) {
  io.make_folders("store")
  numbers = List.filled_by(labels.size + 1, number => u32(number))
  io.save("store/pages", numbers.flat_map(number => older_page(labels, number)))
}

// What left the store at its starting version.
pub type Origin = this_program | before_editions | killed_before_editions

pub fn Origin.make_store(self) {
  match self {
    :this_program => {
      var pages = pager.open("store", :creating, 2)
      pages.commit_labels(starting)
      pages.close()
    }
    :before_editions => save_older_store(starting)
    :killed_before_editions => {
      save_older_store(oldest)
      base_version = page.checksum(older_page(oldest, page.first))
      var log = redo_log.create(io.Folder.open_to_edit("store"), 5, base_version)
      for number in [u32(0), 1, 3] { log.write(number, older_page(starting, number)) }
      log.commit()
    }
  }
}

// The store's files after each write that the runs make. Each is found by starting again.
fn Origin.history(self) -> List<Remains> {
  var history = List<Remains>(), is_complete = false
  while not is_complete {
    with Fs, Disk, FileInfo, FileControl = FakeDisk.new(), Random = FakeRandom.new() {
      @make_store()
      Disk.power_loss_after = history.size
      is_complete = make_runs()
      history.push(remains())
    }
  }

  history.dedup()
  history
}

fn make_runs() -> Bool {
  for versions in runs {
    {
      var pages = pager.open("store", :writing, 2)
      for version in versions { pages.commit_labels(version) }
      pages.close()
    } catch io.Error(_) {
      return false
    }
  }

  true
}

// Reads files while time passes. `now` is a position in their history.
data Copier { rng: Rng, now: Size = 0 }

fn Copier.wait(edit self, history: [Remains]) {
  @now += @rng.below(1 + @rng.below(history.size - @now))
}

// It reads half a page at a time, so it may tear one.
fn Copier.read(edit self, history: [Remains], file: fn(Remains) -> List<u8>?) -> List<u8>? {
  var opened = try file(history[@now]), is_removed = false, copied = List<u8>()
  while copied.size < opened.size {
    copied.extend(opened[copied.size..].first_items(page.size / 2))
    was = @now
    if @rng.below(6) == 0 { @wait(history) }
    for files in history[was + 1..@now + 1] {
      if not is_removed and file(files) is some(bytes) { opened = bytes } else { is_removed = true }
    }
  }

  copied
}

fn Copier.save_copy(edit self, history: [Remains]) {
  io.remove_tree("copy")
  io.make_folders("copy")
  @now = 0
  for name in if @rng.below(2) == 0 { ["pages", "log"] } else { ["log", "pages"] } {
    @wait(history)
    copied = @read(history, files => if name == "log" { files.log } else { some(files.pages) })
    if copied is some(bytes) { io.save("copy/{name}", bytes) }
  }
}

// The copy's labels, with none for each page that's refused.
fn copied_labels() -> List<u8?> {
  var pages = pager.open("copy", :reading, 2)
  List.filled_by(Int(pages.page_count()) - 1, index => {
    some(pages.view(u32(index + 1), bytes => bytes[0])) catch Damaged(_) { none }
  })
}

fn is_part_of(found: [u8?], version: Labels) -> Bool {
  if found.size != version.size { return false }
  for index, label in found {
    if label is some(seen) and seen != version[index] { return false }
  }

  true
}

// Returns whether all of the copy could be read.
fn expect_one_version() -> Bool {
  versions = [oldest, starting] + runs.flat_map(committed => copy committed)
  var found = copied_labels() catch Damaged(_) { return false }
  expect versions.any(version => is_part_of(found, version))

  // A mixture gets as many commits as the store did, and what was refused has to stay so.
  is_whole = not found.has(none)
  last_label: u8 = if is_whole { 11 } else { 16 }
  for label in u8(11)..=last_label {
    var pages = pager.open("copy", :writing, 2)
    if found.find_where(seen => seen is not none) is some(index) {
      pages.change(u32(index + 1))[0] = label
      found[index] = label
    }

    pages.commit()
    pages.close()
    expect copied_labels() == found
  }

  is_whole
}

test "all that can be read of a copy is of one version, even after changes to the copy"
    with Fs, Disk, FileInfo, FileControl = FakeDisk.new(), Random = FakeRandom.new() {
  set_time_limit(120s)
  history = each(Origin.all).history()
  var copier = Copier { rng: random.new(each(1..=2)) }, whole_copies = 0
  for _ in 0..300 {
    copier.save_copy(history)
    if expect_one_version() { whole_copies += 1 }
  }

  expect 30 <= whole_copies <= 270
}

test "no copy that misses the log, and pauses once between two pages, reads as a mixture"
    with Fs, Disk, FileInfo, FileControl = FakeDisk.new(), Random = FakeRandom.new() {
  set_time_limit(120s)
  var states = each(Origin.all).history().map(files => copy files.pages)
  states.dedup()
  io.make_folders("copy")
  for index, earlier in states {
    for later in states[index + 1..] {
      for cut in page.size..min(earlier.size, later.size) by page.size {
        io.save("copy/pages", concat([earlier[..cut], later[cut..]]))
        _ = expect_one_version()
      }
    }
  }
}

fn rename(from: Path, to: Path) {
  outcome = scenarios.main_host().edit_disk(disk => {
    with Fs = edit disk { Fs.rename(:path(from), :path(to)) }
  })

  expect outcome is :done
}

test "whenever the folder is replaced, a change is made to just the old store or the new"
    with scenarios {
  with_scooters(() => {
    backup = file_bytes("s/pages")
    _ = models("rule 'eu or brakes'")
    current = file_bytes("s/pages")

    // What each store looks like before the change, and after it.
    change = "--cache-pages 2 rule small"
    looks = [current, backup].map(pages => {
      write_file("sample/pages", pages)
      before = describe_store("sample")
      expect run_command("sample {change}") == CommandResult {}
      (before, describe_store("sample"))
    })

    var operation = 1
    loop {
      write_file("s/pages", current)
      write_file("new/pages", backup)
      (outcome, replaced) = sim.pause_at_file_operation(
        operation,
        1m,
        () => run_command("s {change}"),
        _ => {
          rename("s", "./old{operation}")
          rename("new", "s")
        },
      )

      expect outcome == CommandResult {}
      if replaced is none { break }
      found = (describe_store("old{operation}"), describe_store("s"))
      expect found == (looks[0].1, looks[1].0) or found == (looks[0].0, looks[1].1)
      operation += 1
    }

    expect operation > 20
  })
}

test "a killed run's log isn't applied to a backup that was copied over its pages"
    with Fs, Disk, FileInfo, FileControl = FakeDisk.new() {
  var engine = new_store(["a", "b", "c"])
  _ = engine.add_rules("a or b")
  finish(engine)
  backup = io.read("store/pages")

  engine = store.open("store", :writing, 8)
  _ = engine.add_rules("c")
  finish(engine)

  // This run is killed just after its commit.
  engine = store.open("store", :writing, 8)
  engine.save("spring")
  engine.commit()
  _ = take engine

  io.save("store/pages", backup)
  expect store.open("store", each(Access.all), 8) fails Damaged { .. }
  expect io.read("store/pages") == backup

  io.remove("store/log")
  engine = store.open("store", :reading, 8)
  expect engine.count(Selection {}) == Nat.from_u64(6)
}

test "a change stays with its own store when a backup takes the folder's place"
    with Fs, Disk, FileInfo, FileControl = FakeDisk.new() {
  finish(new_store(["a", "b"]))
  backup = io.read("store/pages")

  var engine = store.open("store", :writing, 8)
  io.rename("store", "moved")
  io.make_folders("store")
  io.save("store/pages", backup)
  _ = engine.add_rules("a")
  engine.commit()
  _ = take engine

  for (folder, count) in [("moved", 2), ("store", 4)] {
    var found = store.open("./{folder}", :reading, 8)
    expect found.count(Selection {}) == Nat.from_u64(u64(count))
  }
}
