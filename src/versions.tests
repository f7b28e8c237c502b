// Helpers for the tests of pages, logs and recovery. Their store has no diagram, but numbered
// versions that can be told apart by any page.
import io
import ./page
import ./pager { Pager }

// Commits a version of a store: each has two more pages than the last, all filled with its number.
pub fn commit_version(edit writer: Pager, version: u8) {
  for _ in 0..2 { _ = writer.allocate() }
  for number in 1..writer.page_count() { writer.change(number).fill(version) }
  writer.commit()
}

pub fn is_filled(edit pages: Pager, number: page.Number, byte: u8) -> Bool {
  pages.view(number, bytes => bytes[..page.payload_size] == List.filled(page.payload_size, byte))
}

// Reads the store, and expects it to be all of one version.
pub fn stored_version(folder: Path = "store") -> u8 {
  var reader = pager.open(folder, :reading, 2)
  version = u8(reader.page_count() / 2)
  for number in 1..reader.page_count() {
    is_current = is_filled(edit reader, number, version)
    expect is_current
  }

  version
}

pub fn create_version_1() {
  var writer = pager.open("store", :creating, 2)
  commit_version(edit writer, 1)
  writer.close()
}

// A plain run stops dead if the disk fails. One that's like a pass empties its log between commits,
// and closes the store after any failure.
pub type Manner = plain | like_a_pass

// Commits the versions after one, which is 0 if there's no store yet, unless the disk fails.
// Returns the last that's known to be saved.
pub fn advance(from: u8, to: u8, manner: Manner = :plain) -> u8 {
  var saved = from
  {
    var writer = pager.open("store", if from == 0 { :creating } else { :writing }, 2)
    for version in from + 1..=to {
      {
        commit_version(edit writer, version)
        saved = version
        if manner is :like_a_pass { writer.trim_log() }
      } catch io.Error(_) {
        if manner is :plain { return saved }
        break
      }
    }

    writer.close()
  } catch io.Error(_) {}

  saved
}

pub fn pages_after_commit(version: u8) -> List<u8> {
  var writer = pager.open("store", :writing, 2)
  commit_version(edit writer, version)
  writer.close()
  io.read("store/pages")
}

// Goes as far as the checkpoint that a pass makes between two swaps.
pub fn outgrow_the_cache() -> Pager {
  var writer = pager.open("store", :writing, 2)
  commit_version(edit writer, 2)
  writer
}

pub fn try_to_recover() {
  pager.open("store", :writing, 2).close() catch _ {}
}
