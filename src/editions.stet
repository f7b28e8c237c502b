// Tells whether a page belongs with the header. Each commit gives the pages that it writes a new
// edition, and the header leads to a list of every page's. So no page of another version is ever
// used, as in a copy that was made during a change, and finding that out takes two reads at most.
//
// The list is a tree of links. The header has those of the first pages, and the rest are in two
// levels of sheets, which are pages of links. A link that was never set stands for edition 0, which
// is what every page had before there were editions.
import ./header { Header }
import ./page { Damaged, Edition }
import ./page_files { PageFiles }

data Link { number: page.Number, edition: Edition }

const link_size = 8
const per_sheet = page.payload_size / link_size
const upper_sheets = header.max_pages.ceil_div(per_sheet * per_sheet)
const direct_pages = header.links_size / link_size - upper_sheets

pub type Editions {
  // The edition of the open transaction, and the pages that it has written.
  current: Edition,
  written: Set<page.Number> = Set(),
  // The sheets that have been read so far, as the open transaction has them. The header's links are
  // here too, under its number.
  sheets: Map<page.Number, List<u8>>,
}

pub fn open(head: Header) -> Editions {
  Editions { current: head.edition +% 1, sheets: Map.of_pairs([(page.first, head.links)]) }
}

// Inlining this keeps `Pager.load` too large to be inlined into every read of a node, which would
// make those a tenth slower.
pub inline fn Editions.read(edit self, files: PageFiles, number: page.Number) -> List<u8> {
  if number >= header.max_pages { fail Damaged { what: "there can't be a page {number}" } }
  edition = if @written.has(number) { @current } else { @committed_edition(files, number) }
  read_linked(files, Link { number, edition })
}

// Adds a page to the open transaction.
pub fn Editions.write(edit self, edit files: PageFiles, number: page.Number, edit bytes: [u8]) {
  page.set_edition(edit bytes, @current)
  @written.add(number)
  files.write(number, edit bytes)
}

// Commits the pages that have been written, with the sheets and the header that lead to them.
pub fn Editions.commit(edit self, edit files: PageFiles, edit head: Header) {
  claim if succeeds { PageFiles.commit returned _ }

  for sheet in @link_written_pages(files, edit head) { @write_sheet(edit files, sheet) }
  head.write(edit files, @current, @sheets[page.first])
  @current +%= 1
  files.commit()
}

// Renews each link on the way to a page that has been written. Returns the sheets that changed.
fn Editions.link_written_pages(edit self, files: PageFiles, edit head: Header) -> Set<page.Number> {
  var changed = Set<page.Number>()
  for number in replace(edit @written, Set()) {
    route = route_to(number)
    var holder = page.first
    for index in route.through {
      sheet = @load_or_add_sheet(files, edit head, @link(holder, index))
      @renew_link(holder, index, sheet)
      changed.add(sheet)
      holder = sheet
    }

    @renew_link(holder, route.index, number)
  }

  changed
}

// Returns the number of every sheet.
pub fn Editions.sheet_pages(edit self, files: PageFiles) -> List<page.Number> {
  upper = @sheets_below(files, page.first, direct_pages, direct_pages + upper_sheets)
  upper + upper.flat_map(sheet => @sheets_below(files, sheet, 0, per_sheet))
}

fn read_linked(files: PageFiles, link: Link) -> List<u8> {
  var bytes = page.blank()
  files.read(link.number, edit bytes)
  if page.edition(bytes) != link.edition {
    fail Damaged {
      what: "page {link.number} is of another version, as in a copy that was made during a change",
    }
  }

  bytes
}

// The links to follow from the header to the sheet that has a page's own link, and its index there.
data Route { through: List<Int>, index: Int }

fn route_to(number: page.Number) -> Route {
  if number < direct_pages { return Route { through: [], index: number } }
  rest = Int(number) - direct_pages
  sheet = rest / per_sheet
  Route { through: [direct_pages + sheet / per_sheet, sheet % per_sheet], index: rest % per_sheet }
}

fn Editions.committed_edition(edit self, files: PageFiles, number: page.Number) -> Edition {
  route = route_to(number)
  var holder = page.first
  for index in route.through {
    link = @link(holder, index)
    if link.is_unset() { return 0 }
    @load_sheet(files, link)
    holder = link.number
  }

  @link(holder, route.index).edition
}

fn Editions.sheets_below(
  edit self,
  files: PageFiles,
  holder: page.Number,
  from: Int,
  to: Int,
) -> List<page.Number> {
  var numbers = List<page.Number>()
  for index in from..to {
    link = @link(holder, index)
    if link.is_unset() { continue }
    @load_sheet(files, link)
    numbers.push(link.number)
  }

  numbers
}

fn Editions.load_sheet(edit self, files: PageFiles, link: Link) {
  if not @sheets.has(link.number) { @sheets[link.number] = read_linked(files, link) }
}

// Returns the sheet that a link leads to, or a new one at the end of the store if it's unset.
fn Editions.load_or_add_sheet(
  edit self,
  files: PageFiles,
  edit head: Header,
  link: Link,
) -> page.Number {
  if not link.is_unset() {
    @load_sheet(files, link)
    return link.number
  }

  sheet = head.add_page()
  @sheets[sheet] = page.blank()
  sheet
}

fn Editions.write_sheet(edit self, edit files: PageFiles, sheet: page.Number) {
  page.set_edition(edit @sheets[sheet], @current)
  files.write(sheet, edit @sheets[sheet])
}

fn Link.is_unset(self) -> Bool { @number == 0 }

fn Editions.link(self, holder: page.Number, index: Int) -> Link {
  bytes = @sheets[holder][index * link_size..]
  Link { number: bytes.load_le32(0), edition: bytes.load_le32(4) }
}

fn Editions.renew_link(edit self, holder: page.Number, index: Int, number: page.Number) {
  edit bytes = @sheets[holder][index * link_size..]
  bytes.store_le32(0, number)
  bytes.store_le32(4, @current)
}
