// Why stepping down from the top finds every cut. From a cut that's higher than the one that's
// wanted, some step leads to a lower cut that isn't too low, and that can't go on forever.
part of lattice

spec fn has_top(order: Order, cuts: [Cut]) -> Bool {
  any top in cuts {
    every n in 0..order.size { top.below.has(n) }
  }
}

// Whether `lower` is the meet of a cut and an original node.
spec fn is_step(order: Order, cut: Cut, rival: Int, lower: Cut) -> Bool {
  opaque
  every n: Int {
    lower.below.has(n) == (cut.below.has(n) and order.is_below(n, rival))
  }
}

// For each original node that isn't above the cut, a step down keeps all that's below them both.
spec fn has_steps_down(order: Order, cuts: [Cut], cut: Cut) -> Bool {
  opaque
  every other in 0..order.size {
    cut.above.has(other) or any rival in 0..order.size {
      not cut.above.has(rival)
        and order.accounts_for(rival, other, cut.below)
        and any lower in cuts { is_step(order, cut, rival, lower) }
    }
  }
}

spec fn count_under(set: NumberSet, end: Int) -> Int {
  claim 0 <= result <= max(end, 0)

  if end <= 0 { 0 } else { count_under(set, end - 1) + Int(set.has(end - 1)) }
}

proof fn subset_is_smaller(subset: NumberSet, set: NumberSet, end: Int) {
  require every n in 0..end {
    if subset.has(n) { set.has(n) }
  }

  claim count_under(subset, end) <= count_under(set, end)
  claim every n in 0..end {
    if set.has(n) and not subset.has(n) { count_under(subset, end) < count_under(set, end) }
  }

  if end > 0 { subset_is_smaller(subset, set, end - 1) }
}

spec fn is_below_all(order: Order, node: Int, bounds: [Int]) -> Bool {
  0 <= node < order.size and every bound in bounds { order.is_below(node, bound) }
}

// Whether what's below the cut is exactly what's below all the bounds.
spec fn is_cut_under(order: Order, cut: Cut, bounds: [Int]) -> Bool {
  opaque
  every n: Int { cut.below.has(n) == is_below_all(order, n, bounds) }
}

proof fn descend(lattice: Lattice, from: Cut, bounds: [Int]) {
  require lattice.is_complete(), lattice.cuts.has(from)
  require every bound in bounds { 0 <= bound < lattice.order.size }
  require every n in 0..lattice.order.size {
    if is_below_all(lattice.order, n, bounds) { from.below.has(n) }
  }

  claim any cut in lattice.cuts { is_cut_under(lattice.order, cut, bounds) }
  decreases count_under(from.below, lattice.order.size)

  order = lattice.order
  prove is_cut(order, from) and has_steps_down(order, lattice.cuts, from)
  if bounds.first_where(bound => not from.above.has(bound)) is some(other) {
    prove every rival in 0..order.size {
      every lower in lattice.cuts {
        if not from.above.has(rival)
            and order.accounts_for(rival, other, from.below)
            and is_step(order, from, rival, lower) {
          any cut in lattice.cuts { is_cut_under(order, cut, bounds) }
        }
      }
    } by {
      subset_is_smaller(lower.below, from.below, order.size)
      prove any n in 0..order.size { from.below.has(n) and not lower.below.has(n) }
      descend(lattice, lower, bounds)
    }
  }
}

proof fn cut_exists(lattice: Lattice, bounds: [Int]) {
  require lattice.is_complete(), lattice.cuts.size > 0
  require every bound in bounds { 0 <= bound < lattice.order.size }
  claim any cut in lattice.cuts { is_cut_under(lattice.order, cut, bounds) }

  prove every top in lattice.cuts {
    if (every n in 0..lattice.order.size { top.below.has(n) }) {
      any cut in lattice.cuts { is_cut_under(lattice.order, cut, bounds) }
    }
  } by {
    descend(lattice, top, bounds)
  }
}

spec fn members(set: NumberSet, end: Int) -> [Int] {
  claim every n in result { 0 <= n < end and set.has(n) }
  claim every n in 0..end {
    if set.has(n) { result.has(n) }
  }

  if end <= 0 {
    []
  } else if set.has(end - 1) {
    members(set, end - 1) + [end - 1]
  } else {
    members(set, end - 1)
  }
}

// Whether what's above the cut is just what's above both of the others.
spec fn is_shared_above(cut: Cut, a: Cut, b: Cut) -> Bool {
  every n: Int { cut.above.has(n) == (a.above.has(n) and b.above.has(n)) }
}

// Whether what's below the cut is just what's below both of the others.
spec fn is_shared_below(cut: Cut, a: Cut, b: Cut) -> Bool {
  every n: Int { cut.below.has(n) == (a.below.has(n) and b.below.has(n)) }
}

pub proof fn join_exists(lattice: Lattice, a: Size, b: Size) {
  require lattice.is_complete(), a < lattice.cuts.size, b < lattice.cuts.size
  claim any join in 0..lattice.cuts.size { lattice.is_join(join, a, b) }
  claim any cut in lattice.cuts { is_shared_above(cut, lattice.cuts[a], lattice.cuts[b]) }

  order = lattice.order
  bounds = members(lattice.cuts[a].above, order.size).filter(n => lattice.cuts[b].above.has(n))
  cut_exists(lattice, bounds)
  prove is_cut(order, lattice.cuts[a]) and is_cut(order, lattice.cuts[b])
  prove every n in 0..order.size {
    bounds.has(n) == (lattice.cuts[a].above.has(n) and lattice.cuts[b].above.has(n))
  }

  prove every join, cut in lattice.cuts {
    if is_cut_under(order, cut, bounds) {
      lattice.is_join(join, a, b) and is_shared_above(cut, lattice.cuts[a], lattice.cuts[b])
    }
  } by {
    prove is_cut(order, cut)
    prove every n: Int {
      if lattice.cuts[a].below.has(n) or lattice.cuts[b].below.has(n) { cut.below.has(n) }
    }

    prove is_shared_above(cut, lattice.cuts[a], lattice.cuts[b])
  }
}

proof fn join_is_found(lattice: Lattice, a: Size, b: Size, shared: NumberSet) {
  require lattice.is_complete(), a < lattice.cuts.size, b < lattice.cuts.size
  require every n: Int {
    shared.has(n) == (lattice.cuts[a].above.has(n) and lattice.cuts[b].above.has(n))
  }

  claim lattice.by_above.has(shared)

  join_exists(lattice, a, b)
  prove every cut in lattice.cuts {
    if is_shared_above(cut, lattice.cuts[a], lattice.cuts[b]) { cut.above == shared }
  } by {
    number_set.same_members(cut.above, shared)
  }
}

pub proof fn meet_exists(lattice: Lattice, a: Size, b: Size) {
  require lattice.is_complete(), a < lattice.cuts.size, b < lattice.cuts.size
  claim any meet in 0..lattice.cuts.size { lattice.is_meet(meet, a, b) }
  claim any cut in lattice.cuts { is_shared_below(cut, lattice.cuts[a], lattice.cuts[b]) }

  order = lattice.order
  bounds = members(lattice.cuts[a].above, order.size) + members(lattice.cuts[b].above, order.size)
  cut_exists(lattice, bounds)
  prove is_cut(order, lattice.cuts[a]) and is_cut(order, lattice.cuts[b])

  prove every n in 0..order.size {
    if lattice.cuts[a].above.has(n) or lattice.cuts[b].above.has(n) { bounds.has(n) }
  }

  prove every n: Int {
    is_below_all(order, n, bounds)
      == (lattice.cuts[a].below.has(n) and lattice.cuts[b].below.has(n))
  }

  prove every meet, cut in lattice.cuts {
    if is_cut_under(order, cut, bounds) {
      is_shared_below(cut, lattice.cuts[a], lattice.cuts[b]) and lattice.is_meet(meet, a, b)
    }
  } by {
    shared_below_is_meet(lattice, meet, a, b)
  }
}

proof fn meet_is_found(lattice: Lattice, a: Size, b: Size, shared: NumberSet) {
  require lattice.is_complete(), a < lattice.cuts.size, b < lattice.cuts.size
  require every n: Int {
    shared.has(n) == (lattice.cuts[a].below.has(n) and lattice.cuts[b].below.has(n))
  }

  claim lattice.by_below.has(shared)

  meet_exists(lattice, a, b)
  prove every cut in lattice.cuts {
    if is_shared_below(cut, lattice.cuts[a], lattice.cuts[b]) { cut.below == shared }
  } by {
    number_set.same_members(cut.below, shared)
  }
}
