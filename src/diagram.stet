// A reduced, ordered binary decision diagram in pages. A node is freed as soon as nothing refers to
// it, so the number of nodes depends only on the roots and on the order of the options.
import bytes { Bytes }
import ./blob
import ./node { Branches, Node, NodeId, OptionId }
import ./page { Damaged }
import ./pager { Pager }
import ./unique_table { Entry, UniqueTable }

part swap

// The first page after the header begins the blob that holds the Shape.
pub const shape_page: page.Number = 1

pub data Shape {
  // The option that's asked at each level, from the top.
  order: List<OptionId> = [],
  // The table of each option's nodes.
  tables: List<UniqueTable> = [],
  first_free_slot: NodeId = 0,
}

Shape is Bytes { is_saved = true }

pub type Diagram {
  pub pages: Pager,
  pub readonly shape: Shape,
  // The level of each option.
  pub readonly levels: List<Size>,
}

// Starts an empty diagram in a new store.
pub fn create(take pages: Pager) -> Diagram {
  if pages.allocate() != shape_page { panic("a new store has only its header") }
  Diagram { pages, shape: Shape {}, levels: [] }
}

pub fn open(take pages: Pager) -> Diagram {
  saved = blob.load(edit pages, shape_page)
  shape = bytes.try_decode<Shape>(saved) else fail Damaged { what: "its levels can't be read" }
  if shape.order.sorted() != List.filled_by(shape.tables.size, option => u32(option)) {
    fail Damaged { what: "its levels don't have each option once" }
  }

  var levels = List<Size>.filled(shape.order.size, 0)
  for level, option in shape.order { levels[option] = level }
  Diagram { pages, shape, levels }
}

pub fn Diagram.commit(edit self) {
  for edit unique in @shape.tables { unique.shrink(edit @pages) }
  blob.save(edit @pages, shape_page, bytes.encode(@shape))
  @pages.commit()
}

pub fn Diagram.close(take self) { @pages.close() }

pub fn Diagram.option_count(self) -> Size { @shape.order.size }

pub fn Diagram.node_count(self) -> Int { @shape.tables.sum(unique => unique.size) }

// Adds an option below all the others.
pub fn Diagram.add_option(edit self) -> OptionId {
  option = u32(@option_count())
  @levels.push(option)
  @shape.order.push(option)
  @shape.tables.push(UniqueTable())
  option
}

pub fn Diagram.get(edit self, id: NodeId) -> Node { node.get(edit @pages, id) }

// The two ends are one level below the last option.
pub fn Diagram.level_of(edit self, id: NodeId) -> Size {
  if node.is_end(id) { return @option_count() }
  option = @get(id).option
  @levels[option]
}

// Where each answer about an option leads, from a node that's at its level or below.
pub fn Diagram.split(edit self, id: NodeId, option: OptionId) -> Branches {
  if not node.is_end(id) {
    found = @get(id)
    if found.option == option { return found.branches }
  }

  Branches { no: id, yes: id }
}

// Returns the node that asks this question, and makes it if there's none. A new node has no
// references yet, so the caller has to retain it, or make it a branch of another.
pub fn Diagram.find_or_make(edit self, option: OptionId, branches: Branches) -> NodeId {
  if branches.no == branches.yes { return branches.no }
  if @shape.tables[option].find(edit @pages, branches) is some(id) { return id }

  made = Node { option, branches, references: 0 }
  id = node.allocate(edit @pages, edit @shape.first_free_slot, made)
  @shape.tables[option].insert(edit @pages, Entry { branches, id })
  @retain(branches.no)
  @retain(branches.yes)
  id
}

pub fn Diagram.retain(edit self, id: NodeId) {
  if node.is_end(id) { return }
  held = @get(id)
  @put(id, Node { ..held, references: held.references + 1 })
}

// Gives up a reference, and frees every node that only it kept.
pub fn Diagram.release(edit self, root: NodeId) {
  var next: NodeId? = root, waiting = List<NodeId>()
  while next is some(id) {
    if @drop_reference(id) is some(freed) { waiting.extend([freed.no, freed.yes]) }
    next = waiting.pop()
  }
}

// If that was the node's last reference, this frees it and returns its branches.
fn Diagram.drop_reference(edit self, id: NodeId) -> Branches? {
  if node.is_end(id) { return none }
  held = @get(id)
  if held.references > 1 {
    @put(id, Node { ..held, references: held.references - 1 })
    return none
  }

  @shape.tables[held.option].remove(edit @pages, Entry { branches: held.branches, id })
  node.free(edit @pages, edit @shape.first_free_slot, id)
  held.branches
}

fn Diagram.put(edit self, id: NodeId, changed: Node) {
  node.write_slot(edit @pages, id, :used(changed))
}
