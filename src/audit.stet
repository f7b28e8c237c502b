// Reads every page of a store, and fails with the first thing in it that's wrong.
import bitset { BitSet }
import ./blob
import ./diagram { Diagram }
import ./node { Node, NodeId }
import ./page { Damaged }
import ./unique_table

// `roots` are the references that the diagram's owner holds, and `owner_pages` are its own pages.
pub fn verify(edit graph: Diagram, roots: [NodeId], owner_pages: [page.Number]) {
  var used = BitSet(), free = BitSet()
  for number in node_pages(edit graph, owner_pages) {
    first = node.first_id(number)
    for id in first..first + node.slots_per_page {
      if node.read_slot(edit graph.pages, id) is :used(_) { used.add(id) } else { free.add(id) }
    }
  }

  verify_free_slots(edit graph, free)
  verify_references(edit graph, used, roots)
  for id in used.iter() { verify_node(edit graph, u32(id)) }
  verify_table_sizes(edit graph, used.count())
}

// Returns the pages that nothing else owns. One that has leaked shows up as a page of bad nodes.
fn node_pages(edit graph: Diagram, owner_pages: [page.Number]) -> List<page.Number> {
  var left = BitSet()
  _ = left.add_range(page.first + 1, graph.pages.page_count())
  for number in blob.page_numbers(edit graph.pages, diagram.shape_page) + owner_pages {
    cross_off(edit left, number)
  }

  for number in graph.pages.sheet_pages() { cross_off(edit left, number) }
  for unique in graph.shape.tables {
    for number in unique.page_numbers { cross_off(edit left, number) }
  }

  var free = graph.pages.first_free()
  while free != 0 {
    cross_off(edit left, free)
    free = graph.pages.next_free(free)
  }

  left.list().map(number => u32(number))
}

fn cross_off(edit left: BitSet, number: page.Number) {
  if not left.remove(number) {
    fail Damaged { what: "page {number} has two uses, or doesn't exist" }
  }
}

fn verify_free_slots(edit graph: Diagram, take free: BitSet) {
  var id = graph.shape.first_free_slot
  while free.remove(id) {
    :free(next) =
      node.read_slot(edit graph.pages, id) else panic("the slot was just seen to be free")
    id = next
  }

  if id != 0 or not free.is_empty() { fail Damaged { what: "the list of free slots is wrong" } }
}

fn verify_references(edit graph: Diagram, used: BitSet, roots: [NodeId]) {
  var counts = List.filled((used.last() else 0) + 1, u32(0))
  for root in roots { count_reference(edit counts, used, root) }
  for id in used.iter() {
    branches = graph.get(u32(id)).branches
    count_reference(edit counts, used, branches.no)
    count_reference(edit counts, used, branches.yes)
  }

  for id in used.iter() {
    stored = graph.get(u32(id)).references
    if counts[id] == 0 { fail Damaged { what: "nothing refers to node {id}" } }
    if counts[id] != stored {
      fail Damaged { what: "node {id} has a reference count of {stored}, not {counts[id]}" }
    }
  }
}

fn count_reference(edit counts: [u32], used: BitSet, id: NodeId) {
  if node.is_end(id) { return }
  if not used.has(id) {
    fail Damaged { what: "node {id} is referred to, but doesn't exist" }
  }

  counts[id] += 1
}

fn verify_node(edit graph: Diagram, id: NodeId) {
  found = graph.get(id)
  branches = found.branches
  level = checked_level(graph, found)
  if branches.no == branches.yes { fail Damaged { what: "node {id} asks a needless question" } }
  for branch in [branches.no, branches.yes] {
    if node.is_end(branch) { continue }
    below = graph.get(branch)
    if checked_level(graph, below) <= level { fail Damaged { what: "node {id} is out of order" } }
  }

  // A lookup has one answer, so it can't find both of two duplicates.
  if graph.shape.tables[found.option].find(edit graph.pages, branches) != id {
    fail Damaged { what: "node {id} is a duplicate, or isn't in its hash table" }
  }
}

fn checked_level(graph: Diagram, found: Node) -> Size {
  graph.levels.get(found.option) else fail Damaged { what: "a node asks about an unknown option" }
}

fn verify_table_sizes(edit graph: Diagram, node_count: Int) {
  for unique in graph.shape.tables {
    var entries = 0
    for number in unique.page_numbers {
      entries += unique_table.entries_in(edit graph.pages, number).size
    }

    if entries != unique.size { fail Damaged { what: "a hash table's size is wrong" } }
  }

  listed = graph.shape.tables.sum(unique => unique.size)
  if listed != node_count or graph.node_count() != node_count {
    fail Damaged { what: "a hash table has an entry with no node" }
  }
}
