import io
import system { FakeDisk }
import ./pager

with Fs, Disk, FileInfo, FileControl = FakeDisk.new()

test route_to {
  440        => Route { through: [], index: 440 }
  441        => Route { through: [441, 0], index: 0 }
  951        => Route { through: [441, 1], index: 0 }
  260_540    => Route { through: [441, 509], index: 509 }
  260_541    => Route { through: [442, 0], index: 0 }
  16_777_215 => Route { through: [505, 255], index: 324 }
}

// These are on both sides of the end of the header's links, and of the first sheet's.
const probes: List<page.Number> = [1, 440, 441, 950, 951, 960]

fn pages_after_marking(mark: u8) -> List<u8> {
  var pages = pager.open("store", :writing, 2)
  for number in probes { pages.change(number)[0] = mark }
  pages.commit()
  pages.close()
  io.read("store/pages")
}

fn marks_in(contents: [u8]) -> List<u8> {
  io.save("store/pages", contents)
  var pages = pager.open("store", :reading, 2)
  probes.map(number => pages.view(number, bytes => bytes[0]))
}

test "any one page or sheet of an earlier or a later version is refused" {
  var created = pager.open("store", :creating, 2)
  for _ in 0..960 { _ = created.allocate() }
  created.commit()
  expect created.sheet_pages() == [961, 962, 963]
  created.close()

  (earlier, later) = (pages_after_marking(1), pages_after_marking(2))
  expect marks_in(earlier) == [1; 6] and marks_in(later) == [2; 6]
  for number in probes + [0, 961, 962, 963] {
    at = Int(number) * page.size
    for (most, other) in [(earlier, later), (later, earlier)] {
      mixed = concat([most[..at], other[at..at + page.size], most[at + page.size..]])
      expect marks_in(mixed) fails Damaged { .. }
    }
  }
}
