// Why there's a top and a bottom, and why steps up toward the top come to an end.
part of lattice

pub proof fn has_ends(lattice: Lattice) {
  require lattice.is_complete()
  claim lattice.cuts.size == 0 or any top in 0..lattice.cuts.size {
    every node in 0..lattice.cuts.size { lattice.lies_below(node, top) }
  }

  claim lattice.cuts.size == 0 or any bottom in 0..lattice.cuts.size {
    every node in 0..lattice.cuts.size { lattice.lies_below(bottom, node) }
  }

  order = lattice.order
  prove every top, cut in lattice.cuts {
    every node in 0..lattice.cuts.size {
      if (every n in 0..order.size { cut.below.has(n) }) { lattice.lies_below(node, top) }
    }
  } by {
    prove is_cut(order, lattice.cuts[node])
    compare_below(lattice, node, top)
  }

  all = range_list(0, order.size)
  if lattice.cuts.size > 0 { cut_exists(lattice, all) }
  prove every bottom, cut in lattice.cuts {
    every node in 0..lattice.cuts.size {
      if is_cut_under(order, cut, all) { lattice.lies_below(bottom, node) }
    }
  } by {
    prove is_cut(order, lattice.cuts[node])
    prove every n in 0..order.size { all[n] == n }
    compare_below(lattice, bottom, node)
  }
}

// How many originals are above a node. It falls with each step up, so the steps can't go on
// forever.
pub spec fn Lattice.depth(self, node: Int) -> Int {
  claim 0 <= result <= @order.size

  if @cuts.get(node) is some(cut) { count_under(cut.above, @order.size) } else { 0 }
}

pub proof fn lower_is_deeper(lattice: Lattice, lower: Size, upper: Size) {
  require lattice.lies_below(lower, upper), lower != upper
  claim lattice.depth(lower) > lattice.depth(upper)

  if lattice.lies_below(upper, lower) { nodes_are_distinct(lattice, lower, upper) }

  // What's above the upper node is above the lower one too, and the two sets differ.
  subset_is_smaller(lattice.cuts[upper].above, lattice.cuts[lower].above, lattice.order.size)
}
