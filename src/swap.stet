// Rudell's swap of two adjacent levels. A node that asks about both is rewritten where it is, so
// its id means the same afterward, and nothing that refers to it has to change.
part of diagram

// Exchanges the options at `level` and at the level below it.
pub fn Diagram.swap(edit self, level: Size) {
  spec was = old @model
  require level + 1 < @option_count()
  claim if @pages.reads_back { old @pages.reads_back }

  claim if succeeds {
    was_order = old @shape.order
    @shape.order == was_order
      .with_item_at(level, was_order[level + 1])
      .with_item_at(level + 1, was_order[level])
  }

  // The diagram is still sound, and each root has the same references and the same combinations.
  claim if succeeds and @pages.reads_back and old @is_sound() {
    @is_sound() and @model.holds_the_same(was)
  }

  upper = @shape.order[level]
  lower = @shape.order[level + 1]

  // The upper option's other nodes skip the lower one, so they move down as they are.
  crossing = @nodes_asking_both(upper, lower)
  @detach(crossing, upper)
  @shape.order.swap(level, level + 1)
  @levels.swap(upper, lower)
  proof if @pages.reads_back and old @is_sound() {
    prove model.are_distinct(old @levels)
    model.exchanging_levels(was, @model, old @levels, @levels, upper, lower)
    prove @is_swapping(upper, lower)
  }

  for done, entry in crossing {
    invariant if @pages.reads_back and old @is_sound() {
      @is_swapping(upper, lower)
        and @model.holds_the_same(was)
        and @model.has_detached(crossing, done, crossing.size)
    }

    spec before = @model
    @rewrite(entry, upper, lower)
    proof if @pages.reads_back and old @is_sound() {
      model.attaching_the_next(before, @model, crossing, done)
    }
  }
}

spec fn Diagram.is_swapping(self, upper: OptionId, lower: OptionId) -> Bool {
  @is_intact() and @model.has_no_garbage() and @model.is_swapping(@levels, upper, lower)
}

fn Diagram.nodes_asking_both(edit self, upper: OptionId, lower: OptionId) -> List<Entry> {
  spec listed = old @shape.tables[upper]
  claim if @pages.reads_back { old @pages.reads_back }
  claim if succeeds and @pages.reads_back and old @is_well_formed() {
    (every entry in result {
      listed.ids.get(entry.branches) == entry.id and @model.leads_to(entry.branches, lower)
    })
      and every branches, id in listed.ids {
        if @model.leads_to(branches, lower) { result.has(Entry { branches, id }) }
      }
  }

  lower_level = @levels[lower]
  var found = List<Entry>()
  for index in 0..@shape.tables[upper].page_numbers.size {
    invariant if @pages.reads_back and old @is_well_formed() {
      (every entry in found {
        listed.ids.get(entry.branches) == entry.id and @model.leads_to(entry.branches, lower)
      })
        and every branches, id in listed.ids {
          if listed.page_index(branches) < index and @model.leads_to(branches, lower) {
            found.has(Entry { branches, id })
          }
        }
    }

    entries = @shape.tables[upper].entries_at(edit @pages, index)
    spec listed_back = @pages.reads_back
    spec earlier = found
    for done, entry in entries {
      invariant if @pages.reads_back and old @is_well_formed() {
        listed_back
          and found
            == earlier + entries[..done].filter(each => @model.leads_to(each.branches, lower))
      }

      if @level_of(entry.branches.no) == lower_level
          or @level_of(entry.branches.yes) == lower_level {
        found.push(entry)
      }
    }
  }

  found
}

// Takes some of an option's nodes out of its hash table.
fn Diagram.detach(edit self, entries: [Entry], option: OptionId) {
  spec was = old @model
  claim if @pages.reads_back { old @pages.reads_back }
  claim identical(@model, Model { ..was, detached: @model.detached })
  claim if succeeds and @pages.reads_back and old @is_sound() {
    @is_well_formed() and @model.has_detached(entries, 0, entries.size)
  }

  for done, entry in entries {
    invariant if @pages.reads_back and old @is_sound() {
      @is_well_formed() and @model.has_detached(entries, 0, done)
    }

    spec tables = @shape.tables
    @remove_entry(option, entry)
    proof if @pages.reads_back and old @is_sound() {
      model.detaching_a_node(@model, @levels, tables, @shape.tables, option, entry)
    }

    @model = proof_only(@model.with_detached(entry))
  }
}

// Makes a node ask about the lower option first.
fn Diagram.rewrite(edit self, entry: Entry, upper: OptionId, lower: OptionId) {
  spec was = old @model
  spec is_ready = old @is_swapping(upper, lower) and was.detached.get(entry.id) == entry.branches
  claim if @pages.reads_back { old @pages.reads_back }
  claim if succeeds and @pages.reads_back and is_ready {
    @is_swapping(upper, lower)
      and @model.holds_the_same(was)
      and identical(@model.detached, was.detached.without(entry.id))
  }

  branches = @regroup(entry, upper, lower)
  @replace_question(entry, upper, lower, branches)
  spec replaced = @model

  // The new branches are retained first, since the old ones may be all that holds them.
  @retain(branches.no)
  @retain(branches.yes)
  spec retained = @model
  proof if @pages.reads_back and is_ready {
    prove @is_intact() and @model.has_no_garbage() and replaced.includes(@model)
    prove every id: NodeId {
      @model.held(id) == was.held(id) + share(id, entry.branches.no) + share(id, entry.branches.yes)
    }
  }

  @release(entry.branches.no)
  @release(entry.branches.yes)
  proof if @pages.reads_back and is_ready {
    prove @is_intact() and @model.has_no_garbage() and retained.includes(@model)
    model.swapping_with_fewer_nodes(replaced, @model, @levels, @shape.tables, upper, lower)
    prove every id: NodeId { @model.held(id) == was.held(id) }
    prove @model.keeps_roots(was)
  }
}

// Returns a node's new branches, which ask about the upper option where that matters.
fn Diagram.regroup(edit self, entry: Entry, upper: OptionId, lower: OptionId) -> Branches {
  spec before = old @model
  spec is_ready = old @is_swapping(upper, lower) and before.detached.get(entry.id) == entry.branches
  claim if @pages.reads_back { old @pages.reads_back }
  claim if succeeds and @pages.reads_back and is_ready {
    @is_intact()
      and @model.is_swapping(@levels, upper, lower)
      and @model.includes(before)
      and @model.regroups(@levels, upper, lower, entry.branches, result)
      and (every id: NodeId { @model.held(id) == before.held(id) })
      and every id: NodeId {
        if @model.is_unused(id) { id == result.no or id == result.yes }
      }
  }

  proof if is_ready {
    prove before.can_rewrite(@levels, upper, lower, entry) and @levels[lower] + 1 == @levels[upper]
    prove before.has(entry.branches.no) and before.has(entry.branches.yes)
  }

  was = TwoAnswers { no: @split(entry.branches.no, lower), yes: @split(entry.branches.yes, lower) }
  now = was.swapped()
  no = @find_or_make(upper, now.no)
  proof if @pages.reads_back and is_ready {
    prove @model.includes(before) and @model.is_below(@levels, upper, now.yes) and @is_intact()
    prove not @model.detached.has(no)
  }

  yes = @find_or_make(upper, now.yes)
  proof if @pages.reads_back and is_ready {
    prove @model.includes(before) and @is_intact()
    model.swapping_with_more_nodes(before, @model, @levels, upper, lower)
    prove @model.split(entry.branches.no, lower) == was.no
      and @model.split(entry.branches.yes, lower) == was.yes
    prove @model.regroups(@levels, upper, lower, entry.branches, Branches { no, yes })
  }

  Branches { no, yes }
}

// Overwrites a detached node, and puts it in the lower option's table. No count changes yet.
fn Diagram.replace_question(
  edit self,
  entry: Entry,
  upper: OptionId,
  lower: OptionId,
  branches: Branches,
) {
  spec was = old @model
  spec is_ready = old @is_well_formed()
    and was.is_swapping(old @levels, upper, lower)
    and was.detached.get(entry.id) == entry.branches
    and was.regroups(old @levels, upper, lower, entry.branches, branches)
  claim if @pages.reads_back { old @pages.reads_back }
  claim if succeeds and @pages.reads_back and is_ready {
    @is_well_formed()
      and @model.is_swapping(@levels, upper, lower)
      and identical(@model.detached, was.detached.without(entry.id))
      and identical(@model.meanings, was.meanings)
      and every id: NodeId {
        @model.nodes.has(id) == was.nodes.has(id)
          and @model.references(id) == was.references(id)
          and @model.held(id)
            == was.held(id)
              + share(id, entry.branches.no)
              + share(id, entry.branches.yes)
              - share(id, branches.no)
              - share(id, branches.yes)
      }
  }

  prove if is_ready {
    was.nodes.get(entry.id) is some(found)
      and found.branches == entry.branches
      and not node.is_end(entry.id)
  }

  changed = Node { option: lower, branches, references: @get(entry.id).references }
  @put(entry.id, changed)
  @insert_entry(lower, Entry { branches, id: entry.id })
  @model = proof_only(@model.with_attached(entry.id))
  proof if @pages.reads_back and is_ready {
    model.rewriting_a_node(was, @levels, old @shape.tables, @shape.tables, upper, entry, changed)
  }
}

// Where two questions lead: for each answer to the first, the branches of the second.
data TwoAnswers { no: Branches, yes: Branches }

spec fn destination(both: TwoAnswers, first: Bool, second: Bool) -> NodeId {
  branches = if first { both.yes } else { both.no }
  if second { branches.yes } else { branches.no }
}

fn TwoAnswers.swapped(self) -> TwoAnswers {
  // The same two answers lead to the same place, whichever is asked for first.
  claim every upper: Bool {
    every lower: Bool {
      destination(result, lower, upper) == destination(self, upper, lower)
    }
  }

  // If the second question mattered, it still does, so the node isn't left needless.
  claim (result.no != result.yes) == (@no.no != @no.yes or @yes.no != @yes.yes)

  TwoAnswers {
    no: Branches { no: @no.no, yes: @yes.no },
    yes: Branches { no: @no.yes, yes: @yes.yes },
  }
}
