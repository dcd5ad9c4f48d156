// Lemmas about cuts, and how they're ordered.
part of lattice

// Whether the set can be a cut's lower half: each node outside it escapes one of its upper bounds.
spec fn is_closed(order: Order, below: NumberSet) -> Bool {
  (every n: Int {
    if below.has(n) { 0 <= n < order.size }
  })
    and every n in 0..order.size {
      below.has(n) or any bound in 0..order.size {
        order.is_upper_bound(bound, below) and not order.is_below(n, bound)
      }
    }
}

// Whether this is the earlier lattice with nothing changed but more cuts, within the limit.
spec fn Lattice.extends(self, earlier: Lattice, max_nodes: Int) -> Bool {
  @order == earlier.order
    and earlier.cuts.size <= @cuts.size <= max_nodes
    and every node, cut in earlier.cuts { @cuts[node] == cut }
}

proof fn original_is_cut(order: Order, node: Size) {
  require node < order.size
  claim is_cut(order, Cut { below: order.below[node], above: order.above[node] })
}

proof fn shared_below_is_closed(order: Order, a: Cut, b: Cut, shared: NumberSet) {
  require is_cut(order, a), is_cut(order, b)
  require every n: Int { shared.has(n) == (a.below.has(n) and b.below.has(n)) }
  claim is_closed(order, shared)

  prove every n: Int {
    if a.above.has(n) or b.above.has(n) { order.is_upper_bound(n, shared) }
  }
}

proof fn above_decides(order: Order, a: Cut, b: Cut) {
  require is_cut(order, a), is_cut(order, b)
  claim if a.above == b.above { a.below == b.below }

  if a.above == b.above { number_set.same_members(a.below, b.below) }
}

// A node that has fewer originals above it has more below it.
proof fn compare_below(lattice: Lattice, lower: Size, upper: Size) {
  require lower < lattice.cuts.size, upper < lattice.cuts.size
  claim lattice.lies_below(lower, upper) == every n: Int {
    if lattice.cuts[lower].below.has(n) { lattice.cuts[upper].below.has(n) }
  }
}

proof fn shared_below_is_meet(lattice: Lattice, meet: Size, a: Size, b: Size) {
  require meet < lattice.cuts.size, a < lattice.cuts.size, b < lattice.cuts.size
  require every n: Int {
    lattice.cuts[meet].below.has(n)
      == (lattice.cuts[a].below.has(n) and lattice.cuts[b].below.has(n))
  }

  claim lattice.is_meet(meet, a, b)

  prove every c in 0..lattice.cuts.size {
    lattice.lies_below(c, meet) == (lattice.lies_below(c, a) and lattice.lies_below(c, b))
  } by {
    compare_below(lattice, c, meet)
  }
}

// No two nodes are each below the other, so a pair can't have two joins or two meets.
proof fn nodes_are_distinct(lattice: Lattice, a: Size, b: Size) {
  require lattice.lies_below(a, b), lattice.lies_below(b, a)
  claim a == b

  number_set.same_members(lattice.cuts[a].above, lattice.cuts[b].above)
}

// A cut's halves are the original nodes that lie above and below its node.
pub proof fn cut_describes(lattice: Lattice, node: Size, original: Size) {
  require node < lattice.cuts.size, original < lattice.order.size <= lattice.cuts.size
  claim lattice.lies_below(node, original) == lattice.cuts[node].above.has(original)
  claim lattice.lies_below(original, node) == lattice.cuts[node].below.has(original)
}

pub proof fn originals_keep_order(lattice: Lattice) {
  require lattice.order.size <= lattice.cuts.size
  claim every a in 0..lattice.order.size {
    every b in 0..lattice.order.size { lattice.lies_below(a, b) == lattice.order.is_below(a, b) }
  }
}

proof fn some_rival_is_above(lattice: Lattice, lower: Size, node: Size, rivals: [Size]) {
  require lattice.lies_below(lower, node), lower != node, lattice.order.size <= lattice.cuts.size
  require every rival in rivals { rival < lattice.order.size }
  require every other in 0..lattice.order.size {
    lattice.cuts[node].above.has(other) or any rival in rivals {
      lattice.order.accounts_for(rival, other, lattice.cuts[node].below)
    }
  }

  claim any rival in rivals { lattice.lies_below(lower, rival) }

  if lattice.lies_below(node, lower) { nodes_are_distinct(lattice, lower, node) }
  compare_below(lattice, lower, node)
  prove is_cut(lattice.order, lattice.cuts[lower])
  prove every rival in rivals {
    lattice.lies_below(lower, rival) == lattice.cuts[lower].above.has(rival)
  } by {
    cut_describes(lattice, lower, rival)
  }
}

pub proof fn is_partial_order(lattice: Lattice) {
  claim every a in 0..lattice.cuts.size { lattice.lies_below(a, a) }
  claim every a in 0..lattice.cuts.size {
    every b in 0..lattice.cuts.size {
      if lattice.lies_below(a, b) and lattice.lies_below(b, a) { a == b }
    }
  } by {
    nodes_are_distinct(lattice, a, b)
  }

  claim every a in 0..lattice.cuts.size {
    every b in 0..lattice.cuts.size {
      every c in 0..lattice.cuts.size {
        if lattice.lies_below(a, b) and lattice.lies_below(b, c) { lattice.lies_below(a, c) }
      }
    }
  }
}

// The originals above two nodes are enough to compare them, and so are those below.
pub proof fn originals_decide(lattice: Lattice, lower: Size, upper: Size) {
  require lower < lattice.cuts.size,
    upper < lattice.cuts.size,
    lattice.order.size <= lattice.cuts.size
  claim lattice.lies_below(lower, upper) == every n in 0..lattice.order.size {
    if lattice.lies_below(upper, n) { lattice.lies_below(lower, n) }
  }

  claim lattice.lies_below(lower, upper) == every n in 0..lattice.order.size {
    if lattice.lies_below(n, lower) { lattice.lies_below(n, upper) }
  }

  compare_below(lattice, lower, upper)
  prove every n in 0..lattice.order.size {
    lattice.lies_below(lower, n) == lattice.cuts[lower].above.has(n)
      and lattice.lies_below(upper, n) == lattice.cuts[upper].above.has(n)
      and lattice.lies_below(n, lower) == lattice.cuts[lower].below.has(n)
      and lattice.lies_below(n, upper) == lattice.cuts[upper].below.has(n)
  }
}

// In an order that's already a lattice, a cut's upper half has a lowest member, whose cut it is.
pub proof fn node_is_original(lattice: Lattice, node: Size) {
  require lattice.order.is_lattice(),
    0 < lattice.order.size <= lattice.cuts.size,
    node < lattice.cuts.size
  claim node < lattice.order.size

  order = lattice.order
  cut = lattice.cuts[node]
  prove is_cut(order, cut)
  prove every n in 0..order.size { order.is_below(n, order.size - 1) } by {
    prove order.has_join(n, order.size - 1)
  }

  prove cut.above.has(order.size - 1)
  if range_list(0, order.size).find_where(n => cut.above.has(n)) is some(lowest) {
    prove every n in 0..lowest { not cut.above.has(n) } by {
      prove range_list(0, order.size)[n] == n
    }

    prove every n in 0..order.size {
      if cut.above.has(n) { order.is_below(lowest, n) }
    } by {
      prove order.has_meet(lowest, n)
    }

    number_set.same_members(cut.above, order.above[lowest])
  } else {
    prove range_list(0, order.size)[order.size - 1] == order.size - 1
  }
}
