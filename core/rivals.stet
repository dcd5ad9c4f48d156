// Finds a cut's rivals: a few originals that aren't above it, whose meets with it include all the
// steps down from it. The answers depend on each step here, but not on what a Guide suggests.
import ./number_set { NumberSet }
import ./order { Order }
import ./rival_guide { Guide }

// Returns some of the nodes that aren't in `upper`. For any node that isn't, the part of `lower`
// that's below it is all below one of these.
//
// The highest nodes outside `upper` would do, but those are all the siblings of all the ancestors,
// which makes a wide hierarchy take quadratic time. So one or two nodes are chosen first. Each one
// accounts for every node that's above nothing that it misses, so only the rest are considered.
pub fn rivals_of(order: Order, guide: Guide, lower: NumberSet, upper: NumberSet) -> List<Size> {
  proved require guide.is_for(order), order.has_all(lower)
  claim every rival in result { rival < order.size and not upper.has(rival) }
  claim every other in 0..order.size {
    upper.has(other) or any rival in result { order.accounts_for(rival, other, lower) }
  }

  outside = order.everything().without(upper)
  target = guide.target(order, lower.without(upper))
  first = rival_guide.first_choice(order, target, outside) else outside.greatest() else return []
  first_misses = missed_by(order, first, lower)

  var chosen: List<Size> = [first]
  others = if guide.second_choice(order, target, first_misses, upper, outside) is some(second) {
    chosen.push(second)
    above_both(order, guide, outside, first_misses, missed_by(order, second, lower))
  } else {
    above_any(order, outside, first_misses)
  }

  prove every other in 0..order.size {
    upper.has(other)
      or others.has(other)
      or any rival in chosen { order.accounts_for(rival, other, lower) }
  }

  found = chosen + order.highest(others)
  prove every other in 0..order.size {
    if others.has(other) {
      any rival in found { order.is_below(other, rival) }
    }
  }

  found
}

// Returns the lowest members of `nodes` that aren't below `rival`.
fn missed_by(order: Order, rival: Size, nodes: NumberSet) -> List<Size> {
  proved require rival < order.size, order.has_all(nodes)
  claim every node in result { node < order.size }
  claim every other in 0..order.size {
    order.accounts_for(rival, other, nodes) or any node in result { order.is_below(node, other) }
  }

  order.lowest(nodes.without(order.below[rival]))
}

// Returns the members of `within` that are above any of `nodes`.
fn above_any(order: Order, within: NumberSet, nodes: [Size]) -> NumberSet {
  proved require every node in nodes { node < order.size }
  claim every n: Int {
    result.has(n) == (within.has(n) and any node in nodes { order.is_below(node, n) })
  }

  lineages = nodes.map(node => order.above[node].intersection(within))
  NumberSet.union(lineages)
}

// Returns the members of `within` that are above a node of each list.
fn above_both(order: Order, guide: Guide, within: NumberSet, a: [Size], b: [Size]) -> NumberSet {
  proved require guide.is_for(order)
  proved require every node in a { node < order.size }, every node in b { node < order.size }
  claim every n: Int {
    result.has(n)
      == (within.has(n)
        and (any node in a { order.is_below(node, n) })
        and any node in b { order.is_below(node, n) })
  }

  // It's quicker to start with the list that has fewer ancestors.
  if guide.most_ancestors(a) < guide.most_ancestors(b) {
    above_any(order, above_any(order, within, a), b)
  } else {
    above_any(order, above_any(order, within, b), a)
  }
}
