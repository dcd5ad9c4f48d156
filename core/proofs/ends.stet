// Why there's a top and a bottom, and why steps up toward the top come to an end.
part of lattice

proof fn top_is_found(lattice: Lattice, all: NumberSet) {
  require lattice.is_complete(), every n: Int { all.has(n) == (0 <= n < lattice.order.size) }
  claim lattice.cuts.size == 0 or lattice.by_below.has(all)
  claim if lattice.by_below.get(all) is some(top) {
    every node in 0..lattice.cuts.size { lattice.lies_below(node, top) }
  }

  prove every cut in lattice.cuts {
    if (every n in 0..lattice.order.size { cut.below.has(n) }) { cut.below == all }
  } by {
    number_set.same_members(cut.below, all)
  }

  if lattice.by_below.get(all) is some(top) {
    prove every node in 0..lattice.cuts.size { lattice.lies_below(node, top) } by {
      compare_below(lattice, node, top)
    }
  }
}

proof fn bottom_is_found(lattice: Lattice, all: NumberSet) {
  require lattice.is_complete(), every n: Int { all.has(n) == (0 <= n < lattice.order.size) }
  claim lattice.cuts.size == 0 or lattice.by_above.has(all)
  claim if lattice.by_above.get(all) is some(bottom) {
    every node in 0..lattice.cuts.size { lattice.lies_below(bottom, node) }
  }

  order = lattice.order
  bounds = members(all, order.size)
  if lattice.cuts.size > 0 { cut_exists(lattice, bounds) }
  prove every cut in lattice.cuts {
    if is_cut_under(order, cut, bounds) { cut.above == all }
  } by {
    number_set.same_members(cut.above, all)
  }
}

// How many originals are above a node. It falls with each step up, so the steps can't go on
// forever.
pub spec fn Lattice.depth(self, node: Int) -> Int {
  claim 0 <= result <= @order.size

  if @cuts.get(node) is some(cut) { count_under(cut.above, @order.size) } else { 0 }
}

pub proof fn lower_is_deeper(lattice: Lattice, lower: Size, upper: Size) {
  require lattice.lies_below(lower, upper), lower != upper
  claim lattice.depth(lower) > lattice.depth(upper)

  if lattice.lies_below(upper, lower) { nodes_are_distinct(lattice, lower, upper) }

  // What's above the upper node is above the lower one too, and the two sets differ.
  subset_is_smaller(lattice.cuts[upper].above, lattice.cuts[lower].above, lattice.order.size)
}
