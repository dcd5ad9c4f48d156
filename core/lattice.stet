// The Dedekind-MacNeille completion of an Order. It has one node for each of the order's cuts.
part proofs/cuts, proofs/completeness, proofs/ends, proofs/fewest

import ./number_set { NumberSet }
import ./order { Order }
import ./poset { Poset }
import ./rival_guide { Guide }
import ./rivals { rivals_of }

// Two sets of original nodes. `above` has all those that are above the whole of `below`, and
// `below` has all those that are below the whole of `above`. A node has to stand between the two.
pub data Cut { below: NumberSet, above: NumberSet }

spec fn is_cut(order: Order, cut: Cut) -> Bool {
  opaque
  (every n: Int { cut.above.has(n) == order.is_upper_bound(n, cut.below) })
    and every n: Int { cut.below.has(n) == order.is_lower_bound(n, cut.above) }
}

// A node is a position in `cuts`. The original nodes keep their numbers, and the added ones follow.
pub type Lattice {
  pub readonly order: Order,
  pub readonly cuts: List<Cut>,
  by_below: Map<NumberSet, Size>,
  by_above: Map<NumberSet, Size>,
  guide: Guide,
}
  claim @guide.is_for(@order)
  claim every cut in @cuts { is_cut(@order, cut) }
  claim @by_below.size == @cuts.size
  claim every node, cut in @cuts {
    @by_below.get(cut.below) == node and @by_above.get(cut.above) == node
  }
  claim every below, node in @by_below { node < @cuts.size and @cuts[node].below == below }
  claim every above, node in @by_above { node < @cuts.size and @cuts[node].above == above }
  claim every node, cut in @cuts {
    node >= @order.size or cut == Cut { below: @order.below[node], above: @order.above[node] }
  }

pub spec fn Lattice.lies_below(self, lower: Int, upper: Int) -> Bool {
  opaque
  0 <= lower < @cuts.size and 0 <= upper < @cuts.size and every n: Int {
    if @cuts[upper].above.has(n) { @cuts[lower].above.has(n) }
  }
}

// Whether the nodes above `join` are exactly those that are above both of the others.
pub spec fn Lattice.is_join(self, join: Int, a: Int, b: Int) -> Bool {
  0 <= join < @cuts.size and every c in 0..@cuts.size {
    @lies_below(join, c) == (@lies_below(a, c) and @lies_below(b, c))
  }
}

// Whether the nodes below `meet` are exactly those that are below both of the others.
pub spec fn Lattice.is_meet(self, meet: Int, a: Int, b: Int) -> Bool {
  0 <= meet < @cuts.size and every c in 0..@cuts.size {
    @lies_below(c, meet) == (@lies_below(c, a) and @lies_below(c, b))
  }
}

// Whether the search ran to its end, which means that no cut is missing.
pub spec fn Lattice.is_complete(self) -> Bool {
  opaque
  @order.size <= @cuts.size
    and (@cuts.size == 0 or has_top(@order, @cuts))
    and every cut in @cuts { has_steps_down(@order, @cuts, cut) }
}

// The completed hierarchy would have more than `max_nodes` nodes.
pub data TooLarge { max_nodes: Size }

TooLarge is Shown {
  fn text(self) -> Text {
    claim never panics

    "the completed hierarchy would have more nodes than max_nodes, which is {@max_nodes}"
  }
}

// Whether the error gives the caller's limit, and no lattice that keeps the order is within it.
spec fn is_justified(error: TooLarge, order: Order, max_nodes: Int) -> Bool {
  error.max_nodes == max_nodes and needs(order, max_nodes + 1)
}

// Finds every cut, by stepping down from the top. It stops as soon as there are too many.
pub fn Lattice.new(order: Order, max_nodes: Size) -> Lattice fails TooLarge {
  claim never panics
  claim terminates
  claim if succeeds {
    result.order == order and order.size <= result.cuts.size <= max_nodes
  }

  claim if succeeds { result.is_complete() }
  claim if succeeds { needs(order, result.cuts.size) }
  claim if fails TooLarge(error) { is_justified(error, order, max_nodes) }
  claim if succeeds and order.size == 0 { result.cuts.size == 0 }

  var lattice = Lattice { order, cuts: [], by_below: Map(), by_above: Map(), guide: Guide(order) }
  for node in 0..order.size {
    invariant lattice.order == order and lattice.cuts.size == node and node <= max_nodes

    lattice.add(Cut { below: order.below[node], above: order.above[node] }, max_nodes)
  }

  if order.size == 0 { return lattice }
  lattice.include(order.everything(), max_nodes)

  var node = 0
  while node < lattice.cuts.size {
    invariant has_top(order, lattice.cuts) and 0 <= node <= lattice.cuts.size

    // Once this is true of every cut, none is missing.
    invariant every done in 0..node { has_steps_down(order, lattice.cuts, lattice.cuts[done]) }
    decreases max_nodes - node

    lattice.step_down(node, max_nodes)
    node += 1
  }

  proof cuts_are_needed(order, lattice.cuts)
  lattice
}

// Adds the node's meet with each of its rivals.
fn Lattice.step_down(edit self, node: Size, max_nodes: Size) fails TooLarge {
  proved require node < @cuts.size, 0 < @order.size <= @cuts.size <= max_nodes
  claim @extends(old self, max_nodes)
  claim if fails TooLarge(error) { is_justified(error, @order, max_nodes) }
  claim if succeeds { has_steps_down(@order, @cuts, @cuts[node]) }

  cut = @cuts[node]
  rivals = rivals_of(@order, @guide, cut.below, cut.above)
  for at, rival in rivals {
    invariant every i in 0..at {
      any lower in @cuts { is_step(@order, cut, rivals[i], lower) }
    }

    below = cut.below.intersection(@order.below[rival])
    proof original_is_cut(@order, rival)
    proof shared_below_is_closed(
      @order,
      cut,
      Cut { below: @order.below[rival], above: @order.above[rival] },
      below,
    )
    @include(below, max_nodes)
  }
}

// Adds the cut that has these nodes below it, unless it's there already.
fn Lattice.include(edit self, below: NumberSet, max_nodes: Size) fails TooLarge {
  proved require is_closed(@order, below), 0 < @order.size <= @cuts.size <= max_nodes
  claim @extends(old self, max_nodes)
  claim if fails TooLarge(error) { is_justified(error, @order, max_nodes) }
  claim if succeeds {
    any cut in @cuts { cut.below == below }
  }

  if @by_below.has(below) { return }
  cut = Cut { below, above: @order.upper_bounds(below) }
  prove every other in @cuts { other.above != cut.above } by { above_decides(@order, cut, other) }
  @add(cut, max_nodes)
}

fn Lattice.add(edit self, cut: Cut, max_nodes: Size) fails TooLarge {
  proved require 0 < @order.size, @cuts.size <= max_nodes
  proved require is_cut(@order, cut),
    every other in @cuts { other.below != cut.below and other.above != cut.above }
  proved require @cuts.size >= @order.size
    or cut == Cut { below: @order.below[@cuts.size], above: @order.above[@cuts.size] }
  claim @order == old @order
  claim fails == (old @cuts.size >= max_nodes)
  claim if fails TooLarge(error) { is_justified(error, @order, max_nodes) }
  claim @cuts == if succeeds { old @cuts + [cut] } else { old @cuts }

  proof cuts_are_needed(@order, @cuts + [cut])
  if @cuts.size >= max_nodes { fail TooLarge { max_nodes } }
  @by_below[cut.below] = @cuts.size
  @by_above[cut.above] = @cuts.size
  @cuts.push(cut)
}

// Returns some original nodes that aren't above this node. Whatever is lower than the node is also
// below one of these, so its meets with them are all the steps down that need to be tried.
pub fn Lattice.rivals(self, node: Size) -> List<Size> {
  proved require node < @cuts.size, @order.size <= @cuts.size
  claim every rival in result { rival < @order.size and not @lies_below(node, rival) }
  claim every lower in 0..@cuts.size {
    if @lies_below(lower, node) and lower != node {
      any rival in result { @lies_below(lower, rival) }
    }
  }

  rivals = rivals_of(@order, @guide, @cuts[node].below, @cuts[node].above)

  prove every lower in 0..@cuts.size {
    if @lies_below(lower, node) and lower != node {
      any rival in rivals { @lies_below(lower, rival) }
    }
  } by {
    some_rival_is_above(self, lower, node, rivals)
  }

  rivals
}

// Returns true if `lower` is below `upper`, or is the same node.
pub fn Lattice.is_below(self, lower: Size, upper: Size) -> Bool {
  proved require lower < @cuts.size, upper < @cuts.size
  claim result == @lies_below(lower, upper)

  // An intersection only walks the shorter set, and either one may be huge.
  shared = @cuts[upper].above.intersection(@cuts[lower].above)
  prove if @lies_below(lower, upper) { shared == @cuts[upper].above } by {
    number_set.same_members(shared, @cuts[upper].above)
  }

  shared == @cuts[upper].above
}

pub fn Lattice.join(self, a: Size, b: Size) -> Size {
  proved require @is_complete(), a < @cuts.size, b < @cuts.size
  claim @is_join(result, a, b)

  shared = @cuts[a].above.intersection(@cuts[b].above)
  prove @by_above.has(shared) by { join_is_found(self, a, b, shared) }
  @by_above[shared]
}

pub fn Lattice.meet(self, a: Size, b: Size) -> Size {
  proved require @is_complete(), a < @cuts.size, b < @cuts.size
  claim @is_meet(result, a, b)

  shared = @cuts[a].below.intersection(@cuts[b].below)
  prove @by_below.has(shared) by { meet_is_found(self, a, b, shared) }
  proof shared_below_is_meet(self, @by_below[shared], a, b)
  @by_below[shared]
}

// The top has every original node below it.
pub fn Lattice.top(self) -> Size? {
  proved require @is_complete()
  claim (result is none) == (@cuts.size == 0)
  claim if result is some(top) {
    top < @cuts.size and every node in 0..@cuts.size { @lies_below(node, top) }
  }

  all = @order.everything()
  proof top_is_found(self, all)
  @by_below.get(all)
}

// The bottom has every original node above it.
pub fn Lattice.bottom(self) -> Size? {
  proved require @is_complete()
  claim (result is none) == (@cuts.size == 0)
  claim if result is some(bottom) {
    bottom < @cuts.size and every node in 0..@cuts.size { @lies_below(bottom, node) }
  }

  all = @order.everything()
  proof bottom_is_found(self, all)
  @by_above.get(all)
}

// Returns the original nodes above a node, leaving out the node itself.
pub fn Lattice.originals_above(self, node: Size) -> NumberSet {
  proved require node < @cuts.size, @order.size <= @cuts.size
  claim every n: Int {
    result.has(n) == (n < @order.size and n != node and @lies_below(node, n))
  }

  prove is_cut(@order, @cuts[node])
  @cuts[node].above.without(NumberSet.only(node))
}

// Returns the original nodes below a node, leaving out the node itself.
pub fn Lattice.originals_below(self, node: Size) -> NumberSet {
  proved require node < @cuts.size, @order.size <= @cuts.size
  claim every n: Int {
    result.has(n) == (n < @order.size and n != node and @lies_below(n, node))
  }

  @cuts[node].below.without(NumberSet.only(node))
}
