// Why ranking the nodes that have names finds the nearest of them.
part of naming

pub spec fn are_children(lattice: Lattice, children_of: [List<Size>]) -> Bool {
  children_of.size == lattice.cuts.size and every node, children in children_of {
    every child: Size {
      children.has(child) == direct.is_direct(lattice, child, node)
    }
  }
}

spec fn are_parents(lattice: Lattice, parents_of: [List<Size>]) -> Bool {
  parents_of.size == lattice.cuts.size and every node, parents in parents_of {
    every parent: Size {
      parents.has(parent) == direct.is_direct(lattice, node, parent)
    }
  }
}

spec fn has_every_node(lattice: Lattice, nodes: [Size]) -> Bool {
  every node: Size { nodes.has(node) == (node < lattice.cuts.size) }
}

// Whether each node comes before all that are above it.
spec fn is_upward(lattice: Lattice, nodes: [Size]) -> Bool {
  every j in 0..nodes.size {
    every i in 0..j {
      nodes[i] != nodes[j] and not lattice.lies_below(nodes[j], nodes[i])
    }
  }
}

spec fn is_ranking(lattice: Lattice, named: Set<Size>, ranked: Set<Size>) -> Bool {
  is_upward(lattice, ranked.keys()) and every node: Size {
    ranked.has(node) == (node < lattice.cuts.size and has_name(lattice, named, node))
  }
}

// Whether the set has just the ranks that are at or above the node.
spec fn is_above(lattice: Lattice, ranked: Set<Size>, node: Size, ranks: NumberSet) -> Bool {
  opaque
  every rank: Int {
    ranks.has(rank) == (0 <= rank < ranked.size and lattice.lies_below(node, ranked.key_at(rank)))
  }
}

proof fn has_no_circle(lattice: Lattice, children_of: [List<Size>], nodes: [Size]) {
  require are_children(lattice, children_of)
  claim not search.is_circle(children_of, nodes)

  if search.is_circle(children_of, nodes) {
    is_partial_order(lattice)
    descends(lattice, children_of, nodes, nodes.size - 1)
  }
}

proof fn descends(lattice: Lattice, children_of: [List<Size>], nodes: [Size], at: Int) {
  require are_children(lattice, children_of),
    search.is_circle(children_of, nodes),
    0 <= at < nodes.size
  claim lattice.lies_below(nodes[at], nodes[0])
  decreases at

  is_partial_order(lattice)
  if at > 0 { descends(lattice, children_of, nodes, at - 1) }
}

proof fn rises(lattice: Lattice, children_of: [List<Size>], nodes: [Size]) {
  require are_children(lattice, children_of), search.has_children_first(children_of, nodes)
  claim is_upward(lattice, nodes)

  prove every j in 0..nodes.size {
    every i in 0..j { not lattice.lies_below(nodes[j], nodes[i]) }
  } by {
    is_not_below_earlier(lattice, children_of, nodes, i, j)
  }
}

proof fn is_not_below_earlier(
  lattice: Lattice,
  children_of: [List<Size>],
  nodes: [Size],
  i: Int,
  j: Int,
) {
  require are_children(lattice, children_of), search.has_children_first(children_of, nodes)
  require 0 <= i < j < nodes.size
  claim not lattice.lies_below(nodes[j], nodes[i])
  decreases i

  if lattice.lies_below(nodes[j], nodes[i]) {
    direct.direct_steps_exist(lattice, nodes[j], nodes[i])
    prove every earlier in 0..i { not lattice.lies_below(nodes[j], nodes[earlier]) } by {
      is_not_below_earlier(lattice, children_of, nodes, earlier, j)
    }
  }
}

proof fn gathers_above(
  lattice: Lattice,
  parents_of: [List<Size>],
  ranked: Set<Size>,
  above: [NumberSet],
  node: Size,
  found: NumberSet,
) {
  require are_parents(lattice, parents_of),
    node < lattice.cuts.size,
    above.size == lattice.cuts.size
  require every parent in parents_of[node] {
    parent < above.size and is_above(lattice, ranked, parent, above[parent])
  }

  require every rank: Int {
    found.has(rank)
      == (ranked.position(node) == rank
        or any parent in parents_of[node] { above[parent].has(rank) })
  }

  claim is_above(lattice, ranked, node, found)

  is_partial_order(lattice)
  prove every rank in 0..ranked.size {
    if lattice.lies_below(node, ranked.key_at(rank)) and ranked.key_at(rank) != node {
      any parent in parents_of[node] { lattice.lies_below(parent, ranked.key_at(rank)) }
    }
  } by {
    direct.direct_steps_exist(lattice, node, ranked.key_at(rank))
  }

  prove every parent in parents_of[node] { lattice.lies_below(node, parent) }
}

proof fn finds_nearest(
  lattice: Lattice,
  named: Set<Size>,
  ranked: Set<Size>,
  above: [NumberSet],
  rank: Size,
  nearest: [Size],
) {
  require is_ranking(lattice, named, ranked), rank < ranked.size, above.size == ranked.size
  require every other, ranks in above { is_above(lattice, ranked, ranked.key_at(other), ranks) }
  require every other in nearest { other != rank and above[rank].has(other) }
  require every other: Int {
    if other != rank and above[rank].has(other) { extremes.covers(above, nearest, other) }
  }

  require extremes.are_in_turn(above, nearest, :up)
  claim every other in nearest { other < ranked.size }
  claim every other in 0..ranked.size {
    nearest.has(other) == are_nearest(lattice, named, ranked.key_at(rank), ranked.key_at(other))
  }

  prove every a in 0..ranked.size {
    every b: Int {
      above[a].has(b)
        == (0 <= b < ranked.size and lattice.lies_below(ranked.key_at(a), ranked.key_at(b)))
    }
  }

  prove every a in 0..ranked.size {
    every b in 0..ranked.size {
      if above[a].has(b) { a <= b }
    }
  }

  prove every a in nearest {
    every b in nearest {
      if above[a].has(b) { a == b }
    }
  }

  is_partial_order(lattice)
  prove every other in nearest {
    every middle in 0..ranked.size {
      if above[rank].has(middle) and above[middle].has(other) { middle == rank or middle == other }
    }
  }

  // A node with a name has a rank, so none of those lies between either.
  prove every other in nearest {
    every middle in 0..lattice.cuts.size {
      if has_name(lattice, named, middle)
          and lattice.lies_below(ranked.key_at(rank), middle)
          and lattice.lies_below(middle, ranked.key_at(other)) {
        ranked.position(middle) is some(at) and above[rank].has(at) and above[at].has(other)
      }
    }
  }

  prove every other in nearest {
    are_nearest(lattice, named, ranked.key_at(rank), ranked.key_at(other))
  }
}
