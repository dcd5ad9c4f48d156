// The Dedekind-MacNeille completion of an Order. It has one node for each of the order's cuts.
import ./number_set { NumberSet }
import ./order { Order }

// Two sets of original nodes. `above` has all those that are above the whole of `below`, and
// `below` has all those that are below the whole of `above`. A node has to stand between the two.
pub data Cut { below: NumberSet, above: NumberSet }

// A node is a position in `cuts`. The original nodes keep their numbers, and the added ones follow.
pub type Lattice {
  pub readonly order: Order,
  pub readonly cuts: List<Cut>,
  by_below: Map<NumberSet, Size>,
  by_above: Map<NumberSet, Size>,
}

// The completed hierarchy would have more than `max_nodes` nodes.
pub data TooLarge { max_nodes: Size }

TooLarge is Shown {
  fn text(self) -> Text {
    "the completed hierarchy would have more nodes than max_nodes, which is {@max_nodes}"
  }
}

// Finds every cut, by stepping down from the top. It stops as soon as there are too many.
pub fn Lattice.new(take order: Order, max_nodes: Size) -> Lattice fails TooLarge {
  var lattice = Lattice { order, cuts: [], by_below: Map(), by_above: Map() }
  for node in 0..order.size {
    lattice.add(Cut { below: order.below[node], above: order.above[node] }, max_nodes)
  }

  if order.size == 0 { return lattice }
  lattice.include(order.everything(), max_nodes)

  var node = 0
  while node < lattice.cuts.size {
    for rival in lattice.rivals(node) {
      lattice.include(lattice.cuts[node].below.intersection(order.below[rival]), max_nodes)
    }

    node += 1
  }

  lattice
}

// Adds the cut that has these nodes below it, unless it's there already.
fn Lattice.include(edit self, below: NumberSet, max_nodes: Size) fails TooLarge {
  if not @by_below.has(below) {
    @add(Cut { below, above: @order.upper_bounds(below) }, max_nodes)
  }
}

fn Lattice.add(edit self, take cut: Cut, max_nodes: Size) fails TooLarge {
  if @cuts.size >= max_nodes { fail TooLarge { max_nodes } }
  @by_below[cut.below] = @cuts.size
  @by_above[cut.above] = @cuts.size
  @cuts.push(cut)
}

// Returns some original nodes that aren't above this node. Whatever is lower than the node is also
// below one of these, so its meets with them are all the steps down that need to be tried.
pub fn Lattice.rivals(self, node: Size) -> List<Size> {
  @order.rivals(@cuts[node].below, @cuts[node].above)
}

// Returns true if `lower` is below `upper`, or is the same node.
pub fn Lattice.is_below(self, lower: Size, upper: Size) -> Bool {
  @cuts[upper].above.without(@cuts[lower].above).least() is none
}

pub fn Lattice.join(self, a: Size, b: Size) -> Size {
  shared = @cuts[a].above.intersection(@cuts[b].above)
  @by_above.get(shared) else panic("every cut has a node")
}

pub fn Lattice.meet(self, a: Size, b: Size) -> Size {
  shared = @cuts[a].below.intersection(@cuts[b].below)
  @by_below.get(shared) else panic("every cut has a node")
}

// Returns the original nodes above a node, and those below it, leaving out the node itself.
pub fn Lattice.originals_around(self, node: Size) -> (NumberSet, NumberSet) {
  itself = NumberSet.only(node)
  (@cuts[node].above.without(itself), @cuts[node].below.without(itself))
}
