// Bytes of any length, in a chain of pages. Each page has the next one's number, or 0, and then the
// size of its piece.
import ./page { Damaged }
import ./pager { Pager }

const next_at = 0
const size_at = 4
const piece_at = 8
const max_piece_size = page.payload_size - piece_at

pub fn page_numbers(edit pages: Pager, first: page.Number) -> List<page.Number> {
  var numbers = List<page.Number>(), number = first
  while number != 0 {
    if numbers.size >= pages.page_count() { fail Damaged { what: "a chain of pages has no end" } }
    numbers.push(number)
    number = pages.view(number, bytes => bytes.load_le32(next_at))
  }

  numbers
}

pub fn load(edit pages: Pager, first: page.Number) -> List<u8> {
  var contents = List<u8>()
  for number in page_numbers(edit pages, first) {
    size = pages.view(number, bytes => bytes.load_le32(size_at))
    if size > max_piece_size { fail Damaged { what: "page {number} is overfull" } }
    pages.view(number, bytes => contents.extend(bytes[piece_at..piece_at + size]))
  }

  contents
}

// Leaves alone each page that already has the right piece, to keep it out of the commit.
pub fn save(edit pages: Pager, first: page.Number, contents: [u8]) {
  var numbers = page_numbers(edit pages, first)
  needed = max(contents.size.ceil_div(max_piece_size), 1)
  while numbers.size < needed { numbers.push(pages.allocate()) }
  for spare in numbers.split_off(needed) { pages.free(spare) }

  for index, number in numbers {
    piece = contents[index * max_piece_size..].first_items(max_piece_size)
    var image = List<u8>()
    image.put_le32(numbers.get(index + 1) else 0)
    image.put_le32(u32(piece.size))
    image.extend(piece)
    if not pages.view(number, bytes => bytes.starts_with(image)) {
      pages.change(number)[..image.size].copy_from(image)
    }
  }
}
