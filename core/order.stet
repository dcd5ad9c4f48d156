// The partial order that the caller's edges describe, on the original nodes alone.
import ./number_set { NumberSet }

// A node counts as being above and below itself.
pub type Order {
  pub readonly size: Size,
  pub readonly above: List<NumberSet>,
  pub readonly below: List<NumberSet>,
}

// Follows the edges. Each node has to have a lower number than its parents.
pub fn Order.new(parents: [List<Size>]) -> Order {
  require every node in 0..parents.size {
    parents[node].all(parent => node < parent < parents.size)
  }

  Order {
    size: parents.size,
    above: ancestors(parents),
    below: descendants(turned_around(parents)),
  }
}

fn ancestors(parents: [List<Size>]) -> List<NumberSet> {
  var above = List.filled_by(parents.size, node => NumberSet.only(node))
  for node in reverse 0..parents.size { above[node] = gathered(above, node, parents[node]) }
  above
}

fn descendants(children: [List<Size>]) -> List<NumberSet> {
  var below = List.filled_by(children.size, node => NumberSet.only(node))
  for node in 0..children.size { below[node] = gathered(below, node, children[node]) }
  below
}

// Returns the union of a node's set and those of its neighbors.
fn gathered(sets: [NumberSet], node: Size, neighbors: [Size]) -> NumberSet {
  var parts: List<NumberSet> = [sets[node]]
  for neighbor in neighbors { parts.push(sets[neighbor]) }
  NumberSet.union(parts)
}

// Turns every edge around, which gives each node's children from its parents, or the opposite.
pub fn turned_around(targets: [List<Size>]) -> List<List<Size>> {
  var sources = List.filled(targets.size, List<Size>())
  for source in 0..targets.size {
    for target in targets[source] { sources[target].push(source) }
  }

  sources
}

pub fn Order.everything(self) -> NumberSet { NumberSet.range(0, @size) }

// Returns the members of `nodes` that are below no other member.
pub fn Order.highest(self, nodes: NumberSet) -> List<Size> {
  var found = List<Size>(), rest = nodes
  while rest.greatest() is some(node) {
    found.push(node)
    rest = rest.without(@below[node])
  }

  found
}

// Returns the members of `nodes` that are above no other member.
pub fn Order.lowest(self, nodes: NumberSet) -> List<Size> {
  var found = List<Size>(), rest = nodes
  while rest.least() is some(node) {
    found.push(node)
    rest = rest.without(@above[node])
  }

  found
}

// Returns the nodes that are above all of `nodes`.
pub fn Order.upper_bounds(self, nodes: NumberSet) -> NumberSet {
  var bounds = @everything()
  for node in @highest(nodes) { bounds = bounds.intersection(@above[node]) }
  bounds
}

// Returns some of the nodes that aren't in `upper`. For any node that isn't, the part of `lower`
// that's below it is all below one of these.
//
// The highest nodes outside `upper` would do, but those are all the siblings of all the ancestors,
// which makes a wide hierarchy take quadratic time. So one node is chosen to account for much of
// `lower`, usually its tallest child, and only the ancestors of what's left are considered.
pub fn Order.rivals(self, lower: NumberSet, upper: NumberSet) -> List<Size> {
  first =
    lower.without(upper).greatest() else @everything().without(upper).greatest() else return []
  rest = @lowest(lower.without(@below[first]))
  others = NumberSet.union(rest.map(node => @above[node]))
  [first] + @highest(others.without(upper))
}
