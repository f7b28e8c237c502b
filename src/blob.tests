import system { FakeDisk }

with Fs, Disk, FileInfo, FileControl = FakeDisk.new()

const sizes = [0, 1, max_piece_size, max_piece_size + 1, 3 * max_piece_size]

test "a blob reads back after it grows or shrinks" {
  var pages = pager.open("store", :creating, 2)
  first = pages.allocate()
  for size in [each(sizes), each(sizes), each(sizes)] {
    contents = List.filled_by(size, i => u8(i % 251))
    save(edit pages, first, contents)
    expect load(edit pages, first) == contents and pages.page_count() <= 4
  }
}
