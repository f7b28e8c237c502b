// The contents of a store's first page. A run reads them once, keeps them here and not in the page
// cache, and writes them as the last page of each commit.
import ./page { Damaged, Edition }
import ./page_files { PageFiles }

// The last character of a tag is the version of the format. A commit always writes the later tag,
// to keep out programs that wouldn't keep the editions up to date.
const tag = "buildable pages2"
const tag_before_editions = "buildable pages1"

const page_count_at = 16
const first_free_at = 20
const stamp_at = 24
const links_at = 32
pub const links_size = page.payload_size - links_at

// Nodes have 32-bit ids, which reach 64 GiB of pages.
pub const max_pages = 1 << 24

pub data StoreFull {}

pub type Header {
  pub readonly page_count: u32,
  // The start of the pager's list of free pages.
  pub first_free: page.Number,
  // The last commit's edition, and the top of its tree of links (see editions). Both are zeros in a
  // store from before editions.
  pub readonly edition: Edition,
  pub readonly links: List<u8>,
}

// The header of a store that has no other page, and no commit yet.
pub fn Header.new() -> Header {
  Header { page_count: 1, first_free: 0, edition: 0, links: List.filled(links_size, u8(0)) }
}

// This page says which version the store is, so there's no edition to compare it with.
pub fn read(files: PageFiles) -> Header {
  var bytes = page.blank()
  files.read(page.first, edit bytes)
  if not bytes.starts_with(tag) and not bytes.starts_with(tag_before_editions) {
    fail Damaged { what: "its format isn't one that this version knows" }
  }

  Header {
    page_count: bytes.load_le32(page_count_at),
    first_free: bytes.load_le32(first_free_at),
    edition: page.edition(bytes),
    links: copy bytes[links_at..page.payload_size],
  }
}

// Adds the first page to the open transaction, with that transaction's edition and links.
pub fn Header.write(edit self, edit files: PageFiles, edition: Edition, links: [u8]) {
  @edition = edition
  @links.copy_from(links)

  var bytes = page.blank()
  bytes[..tag.size].copy_from(tag)
  bytes.store_le32(page_count_at, @page_count)
  bytes.store_le32(first_free_at, @first_free)

  // The stamp is random, since a counter would match in two copies that went different ways.
  bytes.store_le64(stamp_at, Random.bytes(8).load_le64(0))
  bytes[links_at..page.payload_size].copy_from(@links)
  page.set_edition(edit bytes, @edition)
  files.write(page.first, edit bytes)
}

// Counts one more page, at the end of the store, and returns its number.
pub fn Header.add_page(edit self) -> page.Number {
  if @page_count >= max_pages { fail StoreFull {} }
  @page_count += 1
  @page_count - 1
}
