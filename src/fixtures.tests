// Helpers for the tests of the diagram and its algorithms.
import ./diagram { Diagram }
import ./pager

pub fn new_diagram(option_count: Int) -> Diagram {
  var graph = diagram.create(pager.open("store", :creating, 64))
  for _ in 0..option_count { _ = graph.add_option() }
  graph
}
