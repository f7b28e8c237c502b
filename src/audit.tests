import system { FakeDisk }
import ./fixtures { new_diagram }

with Fs, Disk, FileInfo, FileControl = FakeDisk.new()

table Fault         | report: Str {
  extra_reference   | "has a reference count of 2, not 1"
  unused_node       | "nothing refers to"
  duplicate         | "is a duplicate"
  needless_question | "needless question"
  out_of_order      | "out of order"
  unknown_option    | "unknown option"
  dangling_branch   | "doesn't exist"
  lost_slot         | "free slots"
  leaked_page       | "nothing refers to"
  page_used_twice   | "two uses"
}

fn overwrite(edit graph: Diagram, id: NodeId, option: u32, no: NodeId, yes: NodeId) {
  changed = Node { option, branches: node.Branches { no, yes }, references: 1 }
  node.write_slot(edit graph.pages, id, :used(changed))
}

test "each kind of fault is found" {
  var graph = new_diagram(2)
  no = graph.find_or_make(1, node.Branches { no: 0, yes: 1 })
  yes = graph.find_or_make(1, node.Branches { no: 1, yes: 0 })
  root = graph.find_or_make(0, node.Branches { no, yes })
  graph.retain(root)
  verify(edit graph, [root], [])

  fault = each(Fault.all)
  match fault {
    :extra_reference => graph.retain(no)
    :unused_node => _ = graph.find_or_make(0, node.Branches { no: 0, yes: 1 })
    :duplicate => overwrite(edit graph, yes, 1, 0, 1)
    :needless_question => overwrite(edit graph, yes, 1, 1, 1)
    :out_of_order => overwrite(edit graph, root, 1, no, yes)
    :unknown_option => overwrite(edit graph, yes, 2, 1, 0)
    :dangling_branch => overwrite(edit graph, yes, 1, root + 1, 0)
    :lost_slot => node.write_slot(edit graph.pages, root + 1, :free(root + 3))
    :leaked_page => _ = graph.pages.allocate()
    :page_used_twice => graph.pages.free(graph.shape.tables[0].page_numbers[0])
  }

  var report = ""
  verify(edit graph, [root], []) catch Damaged(damage) { report = damage.what }
  expect report.contains(fault.report)
}
