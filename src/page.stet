// The unit of storage. Both of a store's files are arrays of pages, and each page ends with its own
// number, its edition and a checksum, so that a misplaced, stale or torn one is noticed.
import xxh

// The name, in a store's folder, of the file that has each page at its own position.
pub const file_name = "pages"

pub const size = 4096
pub const payload_size = 4080

const number_at = payload_size
const edition_at = number_at + 4
const checksum_at = size - 8

pub type Number = u32

// Which of its store's commits last wrote a page. They're counted from 1, and wrap around.
pub type Edition = u32

// Every commit changes the first page, so its checksum stands for one version of one store.
pub const first: Number = 0
pub type Version = u64

// The files hold something that this program can't have left there.
pub data Damaged { what: Text }

// Fills in the end of a page, just before it's written.
pub fn seal(edit bytes: [u8], number: Number) {
  require bytes.size == size

  bytes.store_le32(number_at, number)
  bytes.store_le64(checksum_at, xxh.xxh64(bytes[..checksum_at]))
}

// Returns the number that a page was sealed with, or none if it has changed since.
pub fn sealed_number(bytes: [u8]) -> Number? {
  require bytes.size == size

  if xxh.xxh64(bytes[..checksum_at]) != checksum(bytes) { return none }
  bytes.load_le32(number_at)
}

pub fn checksum(bytes: [u8]) -> u64 {
  require bytes.size == size

  bytes.load_le64(checksum_at)
}

pub fn edition(bytes: [u8]) -> Edition { bytes.load_le32(edition_at) }

pub fn set_edition(edit bytes: [u8], to: Edition) { bytes.store_le32(edition_at, to) }

pub fn blank() -> List<u8> { List.filled(size, u8(0)) }

test "a change to any byte breaks the seal" (number: Number, position: u16, flipped: u8) {
  var bytes = blank()
  expect sealed_number(bytes) is none
  seal(edit bytes, number)
  bytes[Int(position) % size] ^= flipped
  expect sealed_number(bytes) == if flipped == 0 { some(number) } else { none }
}
