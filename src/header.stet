// The layout of a store's first page.
import ./page

// The last character of a mark is the version of the format. A commit replaces the older one, to
// keep out programs that wouldn't keep the links up to date.
pub const mark = "buildable pages2"
const older_mark = "buildable pages1"

pub const page_count_at = 16
pub const first_free_at = 20
pub const stamp_at = 24
pub const links_at = 32

// Nodes have 32-bit ids, which reach 64 GiB of pages.
pub const max_pages = 1 << 24

pub data StoreFull {}

pub fn is_known(bytes: [u8]) -> Bool { bytes.starts_with(mark) or bytes.starts_with(older_mark) }

// Counts one more page, at the end of the store, and returns its number.
pub fn add_page(edit bytes: [u8]) -> page.Number {
  number = bytes.load_le32(page_count_at)
  if number >= max_pages { fail StoreFull {} }
  bytes.store_le32(page_count_at, number + 1)
  number
}
