// Rudell's swap of two adjacent levels. A node that asks about both is rewritten where it is, so
// its id means the same afterward, and nothing that refers to it has to change.
part of diagram

// Exchanges the options at `level` and at the level below it.
pub fn Diagram.swap(edit self, level: Size) {
  require level + 1 < @option_count()

  upper = @shape.order[level]
  lower = @shape.order[level + 1]

  // The upper option's other nodes skip the lower one, so they move down as they are.
  crossing = @nodes_asking_both(upper, lower)
  for entry in crossing { @shape.tables[upper].remove(edit @pages, entry) }
  for entry in crossing { @rewrite(entry, upper, lower) }

  @shape.order.swap(level, level + 1)
  @levels.swap(upper, lower)
}

fn Diagram.nodes_asking_both(edit self, upper: OptionId, lower: OptionId) -> List<Entry> {
  lower_level = @levels[lower]
  var found = List<Entry>()
  for number in copy @shape.tables[upper].page_numbers {
    for entry in unique_table.entries_in(edit @pages, number) {
      if @level_of(entry.branches.no) == lower_level
          or @level_of(entry.branches.yes) == lower_level {
        found.push(entry)
      }
    }
  }

  found
}

// Makes a node ask about the lower option first.
fn Diagram.rewrite(edit self, entry: Entry, upper: OptionId, lower: OptionId) {
  was = TwoAnswers { no: @split(entry.branches.no, lower), yes: @split(entry.branches.yes, lower) }
  now = was.swapped()
  branches = Branches { no: @find_or_make(upper, now.no), yes: @find_or_make(upper, now.yes) }
  references = @get(entry.id).references
  @put(entry.id, Node { option: lower, branches, references })
  @shape.tables[lower].insert(edit @pages, Entry { branches, id: entry.id })

  // The new branches are retained first, since the old ones may be all that holds them.
  @retain(branches.no)
  @retain(branches.yes)
  @release(entry.branches.no)
  @release(entry.branches.yes)
}

// Where two questions lead: for each answer to the first, the branches of the second.
data TwoAnswers { no: Branches, yes: Branches }

spec fn destination(both: TwoAnswers, first: Bool, second: Bool) -> NodeId {
  branches = if first { both.yes } else { both.no }
  if second { branches.yes } else { branches.no }
}

fn TwoAnswers.swapped(self) -> TwoAnswers {
  // The same two answers lead to the same place, whichever is asked for first.
  claim every upper: Bool {
    every lower: Bool {
      destination(result, lower, upper) == destination(self, upper, lower)
    }
  }

  // If the second question mattered, it still does, so the node isn't left needless.
  claim (result.no != result.yes) == (@no.no != @no.yes or @yes.no != @yes.yes)

  TwoAnswers {
    no: Branches { no: @no.no, yes: @yes.no },
    yes: Branches { no: @no.yes, yes: @yes.yes },
  }
}
