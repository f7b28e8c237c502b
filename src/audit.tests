import system { FakeDisk }
import ./fixtures { build_formula, new_diagram }
import ./node { Branches }
import ./unique_table { Entry }

with Fs, Disk, FileInfo, FileControl = FakeDisk.new()

table Fault         | report: Str {
  extra_reference   | "has a reference count of 2, not 1"
  uncounted_branch  | "has a reference count of 1, not 2"
  unused_node       | "nothing refers to"
  duplicate         | "is a duplicate"
  needless_question | "needless question"
  out_of_order      | "out of order"
  upward_branch     | "out of order"
  unknown_option    | "unknown option"
  dangling_branch   | "doesn't exist"
  lost_slot         | "free slots"
  endless_free_list | "free slots"
  leaked_page       | "nothing refers to"
  page_used_twice   | "two uses"
  missing_entry     | "isn't in its hash table"
  stale_entry       | "an entry with no node"
  uncounted_entry   | "size is wrong"
  overcounted_table | "size is wrong"
}

fn overwrite(edit graph: Diagram, id: NodeId, option: u32, no: NodeId, yes: NodeId) {
  changed = Node { option, branches: Branches { no, yes }, references: 1 }
  node.write_slot(edit graph.pages, id, :used(changed))
}

fn last_slot_in_page(id: NodeId) -> NodeId { (id | 0xff) - 1 }

// Makes a node and frees its slot, but leaves its entry in the hash table.
fn add_stale_entry(edit graph: Diagram) -> Entry {
  branches = Branches { no: 0, yes: 1 }
  id = graph.find_or_make(0, branches)
  node.write_slot(edit graph.pages, id, :free(0))
  node.write_slot(edit graph.pages, last_slot_in_page(id), :free(id))
  Entry { branches, id }
}

test "each kind of fault is found" {
  var graph = new_diagram(2)
  no = graph.find_or_make(1, Branches { no: 0, yes: 1 })
  yes = graph.find_or_make(1, Branches { no: 1, yes: 0 })
  root = graph.find_or_make(0, Branches { no, yes })
  graph.retain(root)
  verify(edit graph, [root], [])

  // A change through this copy reaches the table's page, but not the size that the diagram keeps.
  var top_table = copy graph.shape.tables[0]
  fault = each(Fault.all)
  match fault {
    :extra_reference => graph.retain(no)
    :uncounted_branch => overwrite(edit graph, yes, 1, no, 0)
    :unused_node => _ = graph.find_or_make(0, Branches { no: 0, yes: 1 })
    :duplicate => overwrite(edit graph, yes, 1, 0, 1)
    :needless_question => overwrite(edit graph, yes, 1, 1, 1)
    :out_of_order => overwrite(edit graph, root, 1, no, yes)
    :upward_branch => {
      graph.retain(root)
      overwrite(edit graph, no, 1, root, 1)
    }
    :unknown_option => overwrite(edit graph, yes, 2, 1, 0)
    :dangling_branch => overwrite(edit graph, yes, 1, root + 1, 0)
    :lost_slot => node.write_slot(edit graph.pages, root + 1, :free(root + 3))
    :endless_free_list =>
      node.write_slot(edit graph.pages, last_slot_in_page(root), :free(root + 1))
    :leaked_page => _ = graph.pages.allocate()
    :page_used_twice => graph.pages.free(graph.shape.tables[0].page_numbers[0])
    :missing_entry =>
      top_table.remove(edit graph.pages, Entry { branches: Branches { no, yes }, id: root })
    :stale_entry => _ = add_stale_entry(edit graph)
    :uncounted_entry =>
      top_table.insert(edit graph.pages, Entry { branches: Branches { no: 0, yes: 1 }, id: root })
    :overcounted_table => {
      entry = add_stale_entry(edit graph)
      top_table.remove(edit graph.pages, entry)
    }
  }

  var report = ""
  verify(edit graph, [root], []) catch Damaged(damage) { report = damage.what }
  expect report.contains(fault.report)
}

test "a root that doesn't exist is found" {
  var graph = new_diagram(1)
  root = build_formula(edit graph, :letter(:a))
  expect verify(edit graph, [root, root + 1], []) fails Damaged { .. }
}

// The crash tests trust `verify`, so this tries damage that nobody chose.
test "a change to any number in a node or a hash table entry is found" {
  var graph = new_diagram(6)
  roots = [u16(1), 2].map(seed => build_formula(edit graph, :listed(seed)))
  verify(edit graph, roots, [])

  // Each is a page, and the offset of a 32-bit number in it.
  var places = List<(page.Number, Int)>()
  for number in copy graph.shape.tables.flat_map(unique => copy unique.page_numbers) {
    for entry in unique_table.entries_in(edit graph.pages, number) {
      for field in 0..4 {
        places.push((entry.id / 256, Int(entry.id % 256) * 16 + field * 4))
      }
    }

    for at in 0..page.payload_size by 12 {
      if graph.pages.view(number, bytes => bytes.load_le32(at + 8)) == 0 { continue }
      for field in 0..3 { places.push((number, at + field * 4)) }
    }
  }

  expect places.size == graph.node_count() * 7 and graph.node_count() > 30
  for (number, at) in places {
    was = graph.pages.view(number, bytes => bytes.load_le32(at))
    for wrong in [was +% 1, was -% 1] {
      graph.pages.change(number).store_le32(at, wrong)
      expect verify(edit graph, roots, []) fails Damaged { .. }
    }

    graph.pages.change(number).store_le32(at, was)
  }

  verify(edit graph, roots, [])
}
