import system { FakeDisk }

test "nodes fill several pages, and a freed slot is used again"
    with Fs, Disk, FileInfo, FileControl = FakeDisk.new() {
  var pages = pager.open("store", :creating, 2), first_free: NodeId = 0
  nodes = List.filled_by(600, i => Node {
    option: u32(i),
    branches: Branches { no: 0, yes: 1 },
    references: 7,
  })

  ids = nodes.map(node => allocate(edit pages, edit first_free, node))
  expect ids.map(id => get(edit pages, id)) == nodes and pages.page_count() == 4

  free(edit pages, edit first_free, ids[300])
  expect get(edit pages, ids[300]) fails Damaged { .. }
  expect allocate(edit pages, edit first_free, nodes[0]) == ids[300]
}
