// Suggests which rivals to choose first. All of this is only for speed, since rivals.stet is right
// for any choice from the set that it offers. A good choice misses little of the cut's lower side,
// and what it does miss has few ancestors.
import ./number_set { NumberSet }
import ./order { Order }

// Each search for a node that's above some others reads all their sets. So they're added one at a
// time for only this many searches, and then all at once.
const most_searches = 32

// How many nodes are at or above a node, and how many are at or below it.
data Counts { ancestors: Size, descendants: Size }

pub type Guide { counts: List<Counts> }

pub spec fn Guide.size(self) -> Int { @counts.size }

pub spec fn Guide.is_for(self, order: Order) -> Bool { @size() == order.size }

pub fn Guide.new(order: Order) -> Guide {
  claim result.is_for(order)

  counts = List.filled_by(order.size, node => Counts {
    ancestors: order.above[node].count(),
    descendants: order.below[node].count(),
  })

  Guide { counts }
}

// The nodes that a choice should be above. `tops` has the highest of them, with the most
// descendants first.
pub type Target { nodes: NumberSet, tops: List<Size> }

pub spec fn Target.is_in(self, order: Order) -> Bool {
  order.has_all(@nodes) and every top in @tops { top < order.size }
}

pub fn Guide.target(self, order: Order, take nodes: NumberSet) -> Target {
  proved require @is_for(order), order.has_all(nodes)
  claim result.is_in(order)

  tops = order.highest(nodes).sorted_by(top => (-@counts[top].descendants, -@counts[top].ancestors))
  Target { nodes, tops }
}

// Returns a member of `within` that's above as much of the target as it can be.
pub fn first_choice(order: Order, target: Target, within: NumberSet) -> Size? {
  proved require target.is_in(order)
  claim if result is some(found) { within.has(found) }

  above_most(order, target.tops, within)
}

// What the first choice missed may have far more ancestors than the whole cut has members, as null
// has in a hierarchy of nullable types. Only then does it pay to choose a second node, which is
// above the missed node that has the most. `upper` is the cut's upper side.
pub fn Guide.second_choice(
  self,
  order: Order,
  target: Target,
  missed: [Size],
  upper: NumberSet,
  within: NumberSet,
) -> Size? {
  proved require @is_for(order), target.is_in(order), every node in missed { node < order.size }
  claim if result is some(found) { within.has(found) }

  widest = try missed.max_by(node => @counts[node].ancestors)
  if @counts[widest].ancestors <= upper.count() + target.nodes.count() { return none }
  top = try target.tops.first_where(top => order.above[widest].contains(top))

  // If it can be, it's also above the other low nodes that have many ancestors, as one role may be
  // above both an admin and an auditor.
  low = (missed + order.lowest(target.nodes)).sorted_by(node => -@counts[node].ancestors)
  above_most(order, [top] + low, within)
}

// Returns the most ancestors that any one of the nodes has.
pub fn Guide.most_ancestors(self, nodes: [Size]) -> Size {
  proved require every node in nodes { node < @size() }

  nodes.map(node => @counts[node].ancestors).max() else 0
}

// Returns a member of `within` that's above as many of `nodes` as it can be, taking them in order.
fn above_most(order: Order, nodes: [Size], within: NumberSet) -> Size? {
  proved require every node in nodes { node < order.size }
  claim if result is some(found) { within.has(found) }

  var found: Size? = none, sets: List<NumberSet> = [within]
  for at, node in nodes {
    if found is some(bound) and order.above[node].contains(bound) { continue }
    if sets.size > most_searches {
      return NumberSet.greatest_in_all(sets + nodes[at..].map(rest => order.above[rest])) else found
    }

    sets.push(order.above[node])
    found = NumberSet.greatest_in_all(sets) else break
  }

  found
}
