// Tells whether a page belongs with the header. Each commit gives the pages that it writes a new
// edition, and the header leads to a list of every page's. So no page of another version is ever
// used, as in a copy that was made during a change, and finding that out takes two reads at most.
//
// The list is a tree of links. The header has those of the first pages, and the rest are in two
// levels of sheets, which are pages of links. A link that was never set stands for edition 0, which
// is what older programs wrote.
import ./header
import ./page { Damaged, Edition }
import ./page_files { PageFiles }

data Link { number: page.Number, edition: Edition }

const link_size = 8
const per_sheet = page.payload_size / link_size
const upper_sheets = header.max_pages.ceil_div(per_sheet * per_sheet)
const direct_pages = (page.payload_size - header.links_at) / link_size - upper_sheets

pub type Editions {
  // The edition of the open transaction, and the pages that it has written.
  current: Edition,
  written: Set<page.Number> = Set(),
  // The sheets that have been read so far. The header's links are here too, under its number.
  sheets: Map<page.Number, List<u8>>,
}

pub fn open(files: PageFiles) -> Editions {
  bytes = read_linked(files, Link { number: page.first, edition: 0 })
  links = copy bytes[header.links_at..page.payload_size]
  Editions { current: page.edition(bytes) +% 1, sheets: Map.of_pairs([(page.first, links)]) }
}

pub fn Editions.read(edit self, files: PageFiles, number: page.Number) -> List<u8> {
  if number >= header.max_pages { fail Damaged { what: "there can't be a page {number}" } }
  edition = if @written.has(number) { @current } else { @committed_edition(files, number) }
  read_linked(files, Link { number, edition })
}

// Makes a page part of the open transaction, just before it's written.
pub fn Editions.enter(edit self, number: page.Number, edit bytes: [u8]) {
  if number == page.first { return }
  page.set_edition(edit bytes, @current)
  @written.add(number)
}

// Ends the transaction's list, once only its header is still to be written.
pub fn Editions.finish(edit self, edit files: PageFiles, edit first_page: [u8]) {
  var changed = Set<page.Number>()
  for number in replace(edit @written, Set()) {
    route = route_to(number)
    var holder = page.first
    for index in route.through {
      link = @link(holder, index)
      sheet = if link.is_unset() { header.add_page(edit first_page) } else { link.number }
      if link.is_unset() { @sheets[sheet] = page.blank() } else { @load_sheet(files, link) }
      @renew_link(holder, index, sheet)
      changed.add(sheet)
      holder = sheet
    }

    @renew_link(holder, route.index, number)
  }

  for sheet in changed {
    page.set_edition(edit @sheets[sheet], @current)
    files.write(sheet, edit @sheets[sheet])
  }

  first_page[header.links_at..page.payload_size].copy_from(@sheets[page.first])
  page.set_edition(edit first_page, @current)
  @current +%= 1
}

// Returns the number of every sheet.
pub fn Editions.page_numbers(edit self, files: PageFiles) -> List<page.Number> {
  upper = @sheets_below(files, page.first, direct_pages, direct_pages + upper_sheets)
  upper + upper.flat_map(sheet => @sheets_below(files, sheet, 0, per_sheet))
}

// The header says which version the store is, so any edition of that page will do.
fn read_linked(files: PageFiles, link: Link) -> List<u8> {
  var bytes = page.blank()
  files.read(link.number, edit bytes)
  if link.number != page.first and page.edition(bytes) != link.edition {
    fail Damaged {
      what: "page {link.number} is of another version, as in a copy that was made during a change",
    }
  }

  bytes
}

// The links to follow from the header to the sheet that has a page's own link, and its index there.
data Route { through: List<Int>, index: Int }

fn route_to(number: page.Number) -> Route {
  if number < direct_pages { return Route { through: [], index: number } }
  rest = Int(number) - direct_pages
  sheet = rest / per_sheet
  Route { through: [direct_pages + sheet / per_sheet, sheet % per_sheet], index: rest % per_sheet }
}

fn Editions.committed_edition(edit self, files: PageFiles, number: page.Number) -> Edition {
  route = route_to(number)
  var holder = page.first
  for index in route.through {
    link = @link(holder, index)
    if link.is_unset() { return 0 }
    @load_sheet(files, link)
    holder = link.number
  }

  @link(holder, route.index).edition
}

fn Editions.sheets_below(
  edit self,
  files: PageFiles,
  holder: page.Number,
  from: Int,
  to: Int,
) -> List<page.Number> {
  var numbers = List<page.Number>()
  for index in from..to {
    link = @link(holder, index)
    if link.is_unset() { continue }
    @load_sheet(files, link)
    numbers.push(link.number)
  }

  numbers
}

fn Editions.load_sheet(edit self, files: PageFiles, link: Link) {
  if not @sheets.has(link.number) { @sheets[link.number] = read_linked(files, link) }
}

fn Link.is_unset(self) -> Bool { @number == 0 }

fn Editions.link(self, holder: page.Number, index: Int) -> Link {
  bytes = @sheets[holder][index * link_size..]
  Link { number: bytes.load_le32(0), edition: bytes.load_le32(4) }
}

fn Editions.renew_link(edit self, holder: page.Number, index: Int, number: page.Number) {
  edit bytes = @sheets[holder][index * link_size..]
  bytes.store_le32(0, number)
  bytes.store_le32(4, @current)
}
