// Which nodes would be there without a name: all the added ones, and any with neither one parent
// nor one child.
part of hierarchy

proof fn added_needs_no_name(h: Hierarchy, node: Size) {
  require h.names.size <= node < h.size()
  claim h.would_be_added(node)

  prove every other in 0..h.size() {
    h.lattice.lies_below(other, node) or any higher in 0..h.size() {
      h.is_strictly_below(node, higher) and not h.lattice.lies_below(other, higher)
    }
  } by {
    every_node_is_needed(h, node, other)
  }

  prove every other in 0..h.size() {
    h.lattice.lies_below(node, other) or any lower in 0..h.size() {
      h.is_strictly_below(lower, node) and not h.lattice.lies_below(lower, other)
    }
  } by {
    every_node_is_needed(h, node, other)
  }
}

proof fn parents_decide(h: Hierarchy, node: Size) {
  require node < h.size()
  claim h.is_meet_of_higher(node) == (h.parents_of[node].size != 1)

  parents = h.parents_of[node]
  lattice.is_partial_order(h.lattice)
  prove every parent: Size {
    parents.has(parent) == direct.is_direct(h.lattice, node, parent)
  }

  prove every higher in 0..h.size() {
    if h.is_strictly_below(node, higher) {
      any parent in parents { h.lattice.lies_below(parent, higher) }
    }
  } by {
    direct.direct_steps_exist(h.lattice, node, higher)
  }

  if parents.size == 1 {
    // The parent is below all that's higher, but isn't below the node.
    prove parents.has(parents[0]) and h.is_strictly_below(node, parents[0])
  } else {
    prove every other in 0..h.size() {
      if (every parent in parents { h.lattice.lies_below(other, parent) }) {
        h.lattice.lies_below(other, node)
      }
    } by {
      lattice.join_exists(h.lattice, node, other)
      prove every join in 0..h.size() {
        if h.lattice.is_join(join, node, other) { h.lattice.lies_below(other, node) }
      } by {
        below_all_parents(h, node, other, join)
      }
    }

    prove every parent in parents { parent < h.size() and h.is_strictly_below(node, parent) }
  }
}

// The join lies between the node and each parent, and can't be two parents at once.
proof fn below_all_parents(h: Hierarchy, node: Size, other: Size, join: Size) {
  require node < h.size(), other < h.size(), h.lattice.is_join(join, node, other)
  require h.parents_of[node].size != 1,
    every parent in h.parents_of[node] { h.lattice.lies_below(other, parent) }
  claim h.lattice.lies_below(other, node)

  parents = h.parents_of[node]
  if join != node {
    direct.direct_steps_exist(h.lattice, node, join)
    prove parents.size > 1
    prove every parent in parents { direct.is_direct(h.lattice, node, parent) and parent == join }
    prove parents[0] == parents[1]
  }
}

proof fn children_decide(h: Hierarchy, node: Size) {
  require node < h.size()
  claim h.is_join_of_lower(node) == (h.children_of[node].size != 1)

  children = h.children_of[node]
  lattice.is_partial_order(h.lattice)

  prove every lower in 0..h.size() {
    if h.is_strictly_below(lower, node) {
      any child in children { h.lattice.lies_below(lower, child) }
    }
  } by {
    direct.direct_steps_exist(h.lattice, lower, node)
  }

  if children.size == 1 {
    prove children.has(children[0]) and h.is_strictly_below(children[0], node)
  } else {
    prove every other in 0..h.size() {
      if (every child in children { h.lattice.lies_below(child, other) }) {
        h.lattice.lies_below(node, other)
      }
    } by {
      lattice.meet_exists(h.lattice, node, other)
      prove every meet in 0..h.size() {
        if h.lattice.is_meet(meet, node, other) { h.lattice.lies_below(node, other) }
      } by {
        above_all_children(h, node, other, meet)
      }
    }

    prove every child in children { child < h.size() and h.is_strictly_below(child, node) }
  }
}

proof fn above_all_children(h: Hierarchy, node: Size, other: Size, meet: Size) {
  require node < h.size(), other < h.size(), h.lattice.is_meet(meet, node, other)
  require h.children_of[node].size != 1,
    every child in h.children_of[node] { h.lattice.lies_below(child, other) }
  claim h.lattice.lies_below(node, other)

  children = h.children_of[node]
  if meet != node {
    direct.direct_steps_exist(h.lattice, meet, node)
    prove every child in children { direct.is_direct(h.lattice, child, node) and child == meet }
    prove children[0] == children[1]
  }
}
