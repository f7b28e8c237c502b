// A node of the diagram, and where it's kept. Its id is its position in the file, so a node never
// moves.
import ./page { Damaged }
import ./pager { Pager }

pub type NodeId = u32

// Options are numbered in the order that they were declared, which reordering doesn't change.
pub type OptionId = u32

// The two ends of every path. They aren't stored.
pub const forbidden: NodeId = 0
pub const allowed: NodeId = 1

pub fn is_end(id: NodeId) -> Bool { id <= allowed }

// Where each answer to a question leads.
pub data Branches { no: NodeId, yes: NodeId }

// `references` counts the branches that lead here, and the roots that start here.
pub data Node { option: OptionId, branches: Branches, references: u32 }

// The free slots are in a linked list, which ends with 0.
pub type Slot = used(Node) | free(next: NodeId)

const slot_size = 16
const ids_per_page = page.size / slot_size
pub const slots_per_page = page.payload_size / slot_size
const free_mark: OptionId = 0xffff_ffff

pub fn first_id(number: page.Number) -> NodeId { number * ids_per_page }

fn page_of(id: NodeId) -> page.Number { id / ids_per_page }

fn offset_of(id: NodeId) -> Size { Int(id % ids_per_page) * slot_size }

fn decode(bytes: [u8], at: Size) -> Slot {
  require at + slot_size <= bytes.size

  option = bytes.load_le32(at)
  if option == free_mark { return :free(bytes.load_le32(at + 4)) }
  branches = Branches { no: bytes.load_le32(at + 4), yes: bytes.load_le32(at + 8) }
  :used(Node { option, branches, references: bytes.load_le32(at + 12) })
}

fn encode(edit bytes: [u8], at: Size, slot: Slot) {
  require at + slot_size <= bytes.size
  require if slot is :used(node) { node.option != free_mark }

  // A slot reads back as it was written, and the rest of its page is left alone.
  claim decode(bytes, at) == slot
  claim every i in 0..bytes.size {
    if i < at or i >= at + slot_size { bytes[i] == (old bytes)[i] }
  }

  match slot {
    :used(node) => {
      bytes.store_le32(at, node.option)
      bytes.store_le32(at + 4, node.branches.no)
      bytes.store_le32(at + 8, node.branches.yes)
      bytes.store_le32(at + 12, node.references)
    }
    :free(next) => {
      bytes.store_le32(at, free_mark)
      bytes.store_le32(at + 4, next)
    }
  }
}

pub fn read_slot(edit pages: Pager, id: NodeId) -> Slot {
  pages.view(page_of(id), bytes => decode(bytes, offset_of(id)))
}

pub fn write_slot(edit pages: Pager, id: NodeId, slot: Slot) {
  encode(edit pages.change(page_of(id)), offset_of(id), slot)
}

pub fn get(edit pages: Pager, id: NodeId) -> Node {
  require not is_end(id)

  :used(node) = read_slot(edit pages, id)
    else fail Damaged { what: "node {id} is free, but in use" }
  node
}

// Stores a node in the first free slot, and adds a page of those if there's none.
pub fn allocate(edit pages: Pager, edit first_free: NodeId, node: Node) -> NodeId {
  if first_free == 0 {
    first = first_id(pages.allocate())
    for id in reverse first..first + slots_per_page { free(edit pages, edit first_free, id) }
  }

  id = first_free
  :free(next) = read_slot(edit pages, id) else fail Damaged { what: "node {id} is listed as free" }
  first_free = next
  write_slot(edit pages, id, :used(node))
  id
}

pub fn free(edit pages: Pager, edit first_free: NodeId, id: NodeId) {
  write_slot(edit pages, id, :free(first_free))
  first_free = id
}
