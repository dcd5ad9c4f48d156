// Any finite order at all, so that claims can compare a result with every other way to complete a
// hierarchy. Only claims use it.

// The nodes are numbered from 0, and each one has a list of all those that it lies below.
pub spec data Poset { above: List<List<Int>> }

pub spec fn Poset.size(self) -> Int { @above.size }

pub spec fn Poset.lies_below(self, lower: Int, upper: Int) -> Bool {
  0 <= lower < @size() and 0 <= upper < @size() and @above[lower].has(upper)
}

// Whether it's a partial order, in which every pair has a join and a meet.
pub spec fn Poset.is_lattice(self) -> Bool {
  @is_partial_order() and every a in 0..@size() {
    every b in 0..@size() { @has_join(a, b) and @has_meet(a, b) }
  }
}

pub spec fn Poset.is_partial_order(self) -> Bool {
  every a in 0..@size() {
    @lies_below(a, a) and every b in 0..@size() {
      (if @lies_below(a, b) and @lies_below(b, a) { a == b }) and every c in 0..@size() {
        if @lies_below(a, b) and @lies_below(b, c) { @lies_below(a, c) }
      }
    }
  }
}

pub spec fn Poset.has_join(self, a: Int, b: Int) -> Bool {
  opaque
  any join in 0..@size() {
    every c in 0..@size() {
      @lies_below(join, c) == (@lies_below(a, c) and @lies_below(b, c))
    }
  }
}

pub spec fn Poset.has_meet(self, a: Int, b: Int) -> Bool {
  opaque
  any meet in 0..@size() {
    every c in 0..@size() {
      @lies_below(c, meet) == (@lies_below(c, a) and @lies_below(c, b))
    }
  }
}

pub spec fn Poset.is_meet_of_all(self, meet: Int, nodes: [Int]) -> Bool {
  opaque
  every c in 0..@size() {
    @lies_below(c, meet) == every node in nodes { @lies_below(c, node) }
  }
}

// In a lattice, any number of nodes have a meet. If there are none, it's the top.
pub proof fn all_have_a_meet(poset: Poset, nodes: [Int]) {
  require poset.is_lattice(), poset.size() > 0, every node in nodes { 0 <= node < poset.size() }
  claim any meet in 0..poset.size() { poset.is_meet_of_all(meet, nodes) }
  decreases nodes.size

  if nodes.last() is some(last) {
    others = nodes[..nodes.size - 1]
    all_have_a_meet(poset, others)
    prove every earlier in 0..poset.size() {
      if poset.is_meet_of_all(earlier, others) {
        any meet in 0..poset.size() { poset.is_meet_of_all(meet, nodes) }
      }
    } by {
      prove poset.has_meet(earlier, last)
    }
  } else {
    first_have_a_bound(poset, poset.size())
  }
}

proof fn first_have_a_bound(poset: Poset, count: Int) {
  require poset.is_lattice(), 0 < count <= poset.size()
  claim any bound in 0..poset.size() {
    every node in 0..count { poset.lies_below(node, bound) }
  }

  decreases count

  if count > 1 {
    first_have_a_bound(poset, count - 1)
    prove every earlier in 0..poset.size() {
      if (every node in 0..count - 1 { poset.lies_below(node, earlier) }) {
        any bound in 0..poset.size() {
          every node in 0..count { poset.lies_below(node, bound) }
        }
      }
    } by {
      prove poset.has_join(earlier, count - 1)
    }
  }
}
