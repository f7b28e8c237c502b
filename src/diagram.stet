// A reduced, ordered binary decision diagram in pages. A node is freed as soon as nothing refers to
// it, so the number of nodes depends only on the roots and on the order of the options.
import bytes { Bytes }
import ./blob
import ./model { Combination, Model, share }
import ./node { Branches, Node, NodeId, OptionId }
import ./page { Damaged }
import ./pager { Pager }
import ./unique_table { Entry, UniqueTable }

part swap

// The first page after the header begins the blob that holds the Shape.
pub const shape_page: page.Number = 1

pub data Shape {
  // The option that's asked at each level, from the top.
  order: List<OptionId> = [],
  // The table of each option's nodes.
  tables: List<UniqueTable> = [],
  first_free_slot: NodeId = 0,
}

Shape is Bytes { is_saved = true }

pub type Diagram {
  pub pages: Pager,
  pub readonly shape: Shape,
  // The level of each option.
  pub readonly levels: List<Size>,
  // The number of nodes. Adding up the tables would take longer than a small rule or swap does.
  size: Size = 0,
  // The number of options that have a node, which is kept for the same reason.
  pub readonly used_options: Size = 0,
  // A proof can't see what an earlier run left in the files. But nothing that runs depends on this,
  // and each claim is proved for every value of it, so also for the one that describes them.
  pub readonly model: ProofOnly<Model> = proof_only(Model {}),
}

// No node is a duplicate, out of order or without a reference, and no count misses a branch.
pub spec fn Diagram.is_sound(self) -> Bool {
  @is_intact() and @model.detached.is_empty() and @model.has_no_garbage()
}

// Whether this is as sound as an earlier diagram, with the same references and meaning at each
// root.
pub spec fn Diagram.preserves(self, was: Diagram) -> Bool {
  if @pages.reads_back {
    was.pages.reads_back and if was.is_sound() { @is_sound() and @model.holds_the_same(was.model) }
  }
}

// What still holds partway through a rule or a swap.
pub spec fn Diagram.is_intact(self) -> Bool { @is_well_formed() and @model.is_counted() }

pub spec fn Diagram.is_well_formed(self) -> Bool {
  is_inverse(@shape.order, @levels)
    and @shape.tables.size == @levels.size
    and @size == @model.nodes.size()
    and @used_options == @shape.tables.count(unique => unique.size > 0)
    and (every unique in @shape.tables { unique.is_valid() })
    and @model.is_well_formed(@levels, @shape.tables)
}

pub spec fn is_inverse(order: [OptionId], levels: [Size]) -> Bool {
  order.size == levels.size
    and (every level, option in order { levels.get(option) == level })
    and every option, level in levels { level < order.size and order[level] == option }
}

// Two nodes of a sound diagram never ask the same question with the same branches.
pub proof fn has_no_duplicates(graph: Diagram) {
  require graph.is_sound()

  claim every first, one in graph.model.nodes {
    every second, other in graph.model.nodes {
      first == second or one.option != other.option or one.branches != other.branches
    }
  }
}

// A node's meaning is no mere label: each path through the stored nodes ends where it says.
pub proof fn paths_give_the_meaning(graph: Diagram, id: NodeId, combination: Combination) {
  require graph.is_sound(), graph.model.has(id)

  claim graph.model.walk(id, combination, graph.levels.size)
    == if graph.model.allows(id, combination) { node.allowed } else { node.forbidden }

  model.walking(graph.model, graph.levels, id, combination, graph.levels.size)
}

// Starts an empty diagram in a new store.
pub fn create(take pages: Pager) -> Diagram {
  claim if succeeds {
    result.is_sound() and every id: NodeId { result.model.held(id) == 0 }
  }

  if pages.allocate() != shape_page { panic("a new store has only its header") }
  Diagram { pages, shape: Shape {}, levels: [] }
}

pub fn open(take pages: Pager) -> Diagram {
  saved = blob.load(edit pages, shape_page)
  shape = bytes.try_decode<Shape>(saved) else fail Damaged { what: "its levels can't be read" }
  if shape.order.sorted() != List.filled_by(shape.tables.size, option => u32(option)) {
    fail Damaged { what: "its levels don't have each option once" }
  }

  var levels = List<Size>.filled(shape.order.size, 0)
  for level, option in shape.order { levels[option] = level }
  size = shape.tables.sum(unique => unique.size)
  used_options = shape.tables.count(unique => unique.size > 0)
  Diagram { pages, shape, levels, size, used_options }
}

pub fn Diagram.commit(edit self) {
  claim if succeeds { Pager.commit returned _ }
  claim if @pages.reads_back { old @pages.reads_back }
  claim if succeeds and @pages.reads_back and old @is_sound() { @is_sound() }

  for option in 0..@shape.tables.size { @shrink_table(u32(option)) }

  blob.save(edit @pages, shape_page, bytes.encode(@shape))
  @pages.commit()
}

// Frees the pages that an option's hash table no longer needs.
pub fn Diagram.shrink_table(edit self, option: OptionId) {
  claim if @pages.reads_back { old @pages.reads_back }
  claim if succeeds and @pages.reads_back and old @is_sound() { @is_sound() }

  @shape.tables[option].shrink(edit @pages)
}

pub fn Diagram.close(take self) { @pages.close() }

pub fn Diagram.option_count(self) -> Size { @shape.order.size }

pub fn Diagram.node_count(self) -> Size { @size }

// Adds an option below all the others.
pub fn Diagram.add_option(edit self) -> OptionId {
  claim if old @is_sound() { @is_sound() }

  option = u32(@option_count())
  @levels.push(option)
  @shape.order.push(option)
  @shape.tables.push(UniqueTable())
  option
}

pub fn Diagram.get(edit self, id: NodeId) -> Node {
  claim if @pages.reads_back { old @pages.reads_back }
  claim if succeeds and @pages.reads_back and @model.nodes.has(id) { result == @model.nodes[id] }

  found = node.get(edit @pages, id)
  @pages.suppose(proof_only(not @model.nodes.has(id) or found == @model.nodes[id]))
  found
}

// The two ends are one level below the last option.
pub fn Diagram.level_of(edit self, id: NodeId) -> Size {
  claim if @pages.reads_back { old @pages.reads_back }
  claim if succeeds and @pages.reads_back and old @is_well_formed() and @model.has(id) {
    result == @model.level(@levels, id)
  }

  if node.is_end(id) { return @option_count() }
  option = @get(id).option
  @levels[option]
}

// Where each answer about an option leads, from a node that's at its level or below.
pub fn Diagram.split(edit self, id: NodeId, option: OptionId) -> Branches {
  claim if @pages.reads_back { old @pages.reads_back }
  claim if succeeds and @pages.reads_back and old @is_well_formed() and @model.has(id) {
    result == @model.split(id, option)
  }

  if not node.is_end(id) {
    found = @get(id)
    if found.option == option { return found.branches }
  }

  Branches { no: id, yes: id }
}

// Returns the node that asks this question, and makes it if there's none. A new node has no
// references yet, so the caller has to retain it, or make it a branch of another.
pub fn Diagram.find_or_make(edit self, option: OptionId, branches: Branches) -> NodeId {
  spec was = old @model
  require option < @shape.tables.size
  claim if @pages.reads_back { old @pages.reads_back }
  claim if succeeds
      and @pages.reads_back
      and old @is_intact()
      and was.is_below(@levels, option, branches) {
    @is_intact()
      and @model.includes(was)
      and (every id: NodeId { @model.held(id) == was.held(id) })
      and @model.has(result)
      and @model.split(result, option) == branches
      and @model.level(@levels, result) >= @levels[option]
      and (every id, _ in @model.nodes { id == result or was.has(id) })
      and (not was.detached.has(result) or result == branches.no)
      and every id: NodeId {
        if @model.is_unused(id) and id != result {
          was.is_unused(id) and id != branches.no and id != branches.yes
        }
      }
  }

  if branches.no == branches.yes { return branches.no }
  proof model.branches_are_counted(@model.nodes, branches.no)
  proof model.branches_are_counted(@model.nodes, branches.yes)
  if @shape.tables[option].find(edit @pages, branches) is some(id) { return id }

  id = @add_node(option, branches)
  @retain(branches.no)
  @retain(branches.yes)
  id
}

// Stores a node, but doesn't count its branches.
fn Diagram.add_node(edit self, option: OptionId, branches: Branches) -> NodeId {
  spec was = old @model
  claim if @pages.reads_back { old @pages.reads_back }
  claim if succeeds
      and @pages.reads_back
      and old @is_well_formed()
      and was.is_below(@levels, option, branches)
      and branches.no != branches.yes {
    @is_well_formed()
      and @model.includes(was)
      and not was.has(result)
      and not was.detached.has(result)
      and identical(@model.nodes, was.nodes.with_entry(result, Node {
        option,
        branches,
        references: 0,
      }))
      and every id: NodeId {
        @model.held(id) == was.held(id) - share(id, branches.no) - share(id, branches.yes)
      }
  }

  made = Node { option, branches, references: 0 }
  id = node.allocate(edit @pages, edit @shape.first_free_slot, made)
  @pages.suppose(proof_only(not @model.has(id)))
  @size += 1
  @model = proof_only(@model.with_new_node(id, made))
  @insert_entry(option, Entry { branches, id })
  proof if @pages.reads_back
      and old @is_well_formed()
      and was.is_below(@levels, option, branches)
      and branches.no != branches.yes {
    model.adding_a_node(was, @levels, old @shape.tables, @shape.tables, id, made)
  }

  id
}

pub fn Diagram.retain(edit self, id: NodeId) {
  spec was = old @model
  claim if @pages.reads_back { old @pages.reads_back }
  claim if succeeds and @pages.reads_back and old @is_well_formed() and was.has(id) {
    @is_well_formed() and @model.includes(was) and was.includes(@model) and every other: NodeId {
      @model.references(other) == was.references(other) + share(other, id)
        and @model.held(other) == was.held(other) + share(other, id)
    }
  }

  if node.is_end(id) { return }
  held = @get(id)
  @set_count(id, held, held.references + 1)
}

// Gives up a reference, and frees every node that only it kept.
pub fn Diagram.release(edit self, root: NodeId) {
  spec was = old @model
  claim if @pages.reads_back { old @pages.reads_back }
  claim if succeeds and @pages.reads_back and old @is_intact() and was.is_held(root) {
    @is_intact()
      and was.includes(@model)
      and identical(@model.meanings, was.meanings)
      and (every id: NodeId { @model.held(id) == was.held(id) - share(id, root) })
      and every id: NodeId {
        if @model.is_unused(id) { was.is_unused(id) }
      }
  }

  var next: NodeId? = root, waiting = List<NodeId>()
  while next is some(id) {
    invariant next is not none or waiting.is_empty()
    invariant if @pages.reads_back and old @is_intact() and was.is_held(root) {
      @is_well_formed()
        and was.includes(@model)
        and identical(@model.meanings, was.meanings)
        and (every each: NodeId {
          node.is_end(each)
            or @model.held(each)
              == was.held(each) - share(each, root) + Int(next == each) + waiting.count_of(each)
        })
        and every each: NodeId {
          if @model.is_unused(each) { was.is_unused(each) }
        }
    }

    if @drop_reference(id) is some(freed) { waiting.extend([freed.no, freed.yes]) }
    next = waiting.pop()
  }
}

// If that was the node's last reference, this frees it and returns its branches.
fn Diagram.drop_reference(edit self, id: NodeId) -> Branches? {
  spec was = old @model
  claim if @pages.reads_back { old @pages.reads_back }
  claim if succeeds and @pages.reads_back and old @is_intact() and was.is_held(id) {
    @is_well_formed()
      and was.includes(@model)
      and identical(@model.meanings, was.meanings)
      and (every other: NodeId {
        @model.held(other)
          == was.held(other)
            - share(other, id)
            + if result is some(freed) {
              share(other, freed.no) + share(other, freed.yes)
            } else {
              0
            }
      })
      and every other: NodeId {
        if @model.is_unused(other) { was.is_unused(other) }
      }
  }

  if node.is_end(id) { return none }
  held = @get(id)
  if held.references > 1 {
    @set_count(id, held, held.references - 1)
    return none
  }

  @remove_entry(held.option, Entry { branches: held.branches, id })
  node.free(edit @pages, edit @shape.first_free_slot, id)
  @size -= 1
  @model = proof_only(@model.without_node(id))
  proof if @pages.reads_back and old @is_intact() and was.is_held(id) {
    model.removing_a_node(was, @levels, old @shape.tables, @shape.tables, id)
  }

  held.branches
}

fn Diagram.insert_entry(edit self, option: OptionId, entry: Entry) {
  if @shape.tables[option].size == 0 { @used_options += 1 }
  @shape.tables[option].insert(edit @pages, entry)
}

fn Diagram.remove_entry(edit self, option: OptionId, entry: Entry) {
  @shape.tables[option].remove(edit @pages, entry)
  if @shape.tables[option].size == 0 { @used_options -= 1 }
}

fn Diagram.set_count(edit self, id: NodeId, held: Node, references: u32) {
  spec was = old @model
  claim @pages.reads_back == old @pages.reads_back
  claim if succeeds and old @is_well_formed() and was.nodes.get(id) == held {
    @is_well_formed()
      and @model.includes(was)
      and was.includes(@model)
      and identical(@model.meanings, was.meanings)
      and every other: NodeId {
        @model.references(other) == (if other == id { references } else { was.references(other) })
          and model.incoming(@model.nodes, other) == model.incoming(was.nodes, other)
      }
  }

  changed = Node { ..held, references }
  proof if @is_well_formed() and was.nodes.get(id) == held {
    model.changing_a_count(was, @levels, @shape.tables, id, changed)
  }

  @put(id, changed)
}

fn Diagram.put(edit self, id: NodeId, changed: Node) {
  claim @pages.reads_back == old @pages.reads_back
  claim if succeeds { identical(@model, (old @model).with_node(id, changed)) }

  node.write_slot(edit @pages, id, :used(changed))
  @model = proof_only(@model.with_node(id, changed))
}
