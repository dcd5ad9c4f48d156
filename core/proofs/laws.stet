// Laws that hold for every Hierarchy, beyond what its methods claim.
part of hierarchy

// Since no two nodes lie below each other, a pair can't have two joins or two meets.
pub proof fn is_partial_order(h: Hierarchy, a: Node, b: Node, c: Node) {
  claim h.lies_below(a, a) == h.has(a)
  claim if h.lies_below(a, b) and h.lies_below(b, a) { a == b }
  claim if h.lies_below(a, b) and h.lies_below(b, c) { h.lies_below(a, c) }

  lattice.is_partial_order(h.lattice)
}

// The direct edges lose nothing: from any node, one leads on toward each node that's above it.
pub proof fn edges_lead_everywhere(h: Hierarchy, lower: Node, upper: Node) {
  require h.lies_below(lower, upper), lower != upper
  claim any parent: Node { h.is_direct(lower, parent) and h.lies_below(parent, upper) }

  direct.direct_steps_exist(h.lattice, lower.index, upper.index)
  prove every index in 0..h.size() {
    if direct.is_direct(h.lattice, lower.index, index)
        and h.lattice.lies_below(index, upper.index) {
      any parent: Node { h.is_direct(lower, parent) and h.lies_below(parent, upper) }
    }
  } by {
    is_step_toward(h, lower, h.node_at(index), upper)
  }
}

proof fn is_step_toward(h: Hierarchy, lower: Node, step: Node, upper: Node) {
  require h.is_direct(lower, step), h.lies_below(step, upper)
  claim any parent: Node { h.is_direct(lower, parent) and h.lies_below(parent, upper) }
}

// Each node is the meet of the originals above it, and the join of those below it. Any completion
// needs a separate node for each such meet, so none can have fewer nodes than this one.
pub proof fn every_node_is_needed(h: Hierarchy, node: Size, other: Size) {
  require node < h.size(), other < h.size()
  claim h.lattice.lies_below(other, node) == every n in 0..h.names.size {
    if h.lattice.lies_below(node, n) { h.lattice.lies_below(other, n) }
  }

  claim h.lattice.lies_below(node, other) == every n in 0..h.names.size {
    if h.lattice.lies_below(n, node) { h.lattice.lies_below(n, other) }
  }

  lattice.originals_decide(h.lattice, other, node)
  lattice.originals_decide(h.lattice, node, other)
}

// The nearest originals above an added node are enough to tell it from every other added node.
pub proof fn descriptions_differ(h: Hierarchy, a: Node, b: Node) {
  require h.has(a), h.has(b), not h.is_original(a), not h.is_original(b)
  claim if h.describe(a).above == h.describe(b).above { a == b }

  if h.describe(a).above == h.describe(b).above {
    added_needs_no_name(h, a.index)
    added_needs_no_name(h, b.index)
    nearest_decide(h, a.index, b.index)
    nearest_decide(h, b.index, a.index)
    lattice.is_partial_order(h.lattice)
  }
}

proof fn nearest_decide(h: Hierarchy, node: Size, other: Size) {
  require node < h.size(), h.is_meet_of_higher(node), other < h.size()
  require every n in 0..h.names.size {
    if h.is_nearest_above(node, n) { h.lattice.lies_below(other, n) }
  }

  claim h.lattice.lies_below(other, node)

  prove every n in 0..h.names.size {
    if h.is_strictly_below(node, n) { h.lattice.lies_below(other, n) }
  } by {
    nearest_is_below(h, node, n)
  }

  lattice.is_partial_order(h.lattice)
  prove every higher in 0..h.size() {
    if h.is_strictly_below(node, higher) { h.lattice.lies_below(other, higher) }
  } by {
    every_node_is_needed(h, higher, other)
  }
}

proof fn nearest_is_below(h: Hierarchy, node: Size, upper: Size) {
  require upper < h.names.size, h.is_strictly_below(node, upper)
  claim any n in 0..h.names.size {
    h.is_nearest_above(node, n) and h.lattice.lies_below(n, upper)
  }

  decreases h.names.size - h.lattice.depth(upper)

  prove every middle in 0..h.names.size {
    if h.is_strictly_below(node, middle) and h.is_strictly_below(middle, upper) {
      any n in 0..h.names.size {
        h.is_nearest_above(node, n) and h.lattice.lies_below(n, upper)
      }
    }
  } by {
    lattice.lower_is_deeper(h.lattice, middle, upper)
    nearest_is_below(h, node, middle)
  }
}

// If every pair of originals has a join and a meet among the originals, there are no other nodes.
pub proof fn nothing_is_added_needlessly(h: Hierarchy) {
  require h.lattice.order.is_lattice()
  claim h.size() == h.names.size

  if h.names.size > 0 and h.size() > h.names.size {
    lattice.node_is_original(h.lattice, h.names.size)
  }
}

// A hierarchy that was completed from two saved lists has those same lists.
proof fn saves_what_it_was_given(h: Hierarchy, edges: [(Text, Text)], lone: [Text]) {
  require edges.all_distinct(edge => edge),
    edges.is_sorted(),
    lone.all_distinct(name => name),
    lone.is_sorted()
  require every edge: (Text, Text) { h.states(edge.0, edge.1) == edges.has(edge) }
  require every name: Text {
    lone.has(name) == (h.names.has(name) and not is_given(edges, [], name))
  }

  claim h.stated_edges() == edges and h.lone_originals() == lone

  saved = h.stated_edges()
  same_members_sorted(saved, edges, (a, b) => a < b)
  same_members_sorted(h.lone_originals(), lone, (a, b) => a < b)
}
