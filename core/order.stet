// The partial order that the caller's edges describe, on the original nodes alone.
part proofs/paths

import ./extremes { Direction }
import ./number_set { NumberSet }

// Copying this many runs costs about as much as finding out whether they're needed.
const runs_worth_copying = 8

// A node counts as being above and below itself.
pub type Order {
  pub readonly size: Size,
  pub readonly above: List<NumberSet>,
  pub readonly below: List<NumberSet>,
}
  claim @above.size == @size and @below.size == @size and @size <= number_set.capacity
  claim every a in 0..@size { @above[a].has(a) }
  claim every a in 0..@size {
    every b: Int {
      if @above[a].has(b) { a <= b < @size and @below[b].has(a) }
    }
  }
  claim every b in 0..@size {
    every a: Int {
      if @below[b].has(a) { 0 <= a <= b and @above[a].has(b) }
    }
  }
  claim every a in 0..@size {
    every b in 0..@size {
      every c in 0..@size {
        if @above[a].has(b) and @above[b].has(c) { @above[a].has(c) }
      }
    }
  }

pub spec fn Order.is_below(self, lower: Int, upper: Int) -> Bool {
  0 <= lower < @size and 0 <= upper < @size and @above[lower].has(upper)
}

pub spec fn Order.has_all(self, nodes: NumberSet) -> Bool {
  every n: Int {
    if nodes.has(n) { 0 <= n < @size }
  }
}

// Whether every pair already has a nearest common ancestor and a nearest common descendant.
pub spec fn Order.is_lattice(self) -> Bool {
  every a in 0..@size {
    every b in 0..@size { @has_join(a, b) and @has_meet(a, b) }
  }
}

pub spec fn Order.has_join(self, a: Int, b: Int) -> Bool {
  opaque
  any join in 0..@size {
    @is_below(a, join) and @is_below(b, join) and every c in 0..@size {
      if @is_below(a, c) and @is_below(b, c) { @is_below(join, c) }
    }
  }
}

pub spec fn Order.has_meet(self, a: Int, b: Int) -> Bool {
  opaque
  any meet in 0..@size {
    @is_below(meet, a) and @is_below(meet, b) and every c in 0..@size {
      if @is_below(c, a) and @is_below(c, b) { @is_below(c, meet) }
    }
  }
}

// Whether zero or more edges lead up from one node to another.
pub spec fn has_path(parents: [List<Size>], from: Int, to: Int) -> Bool {
  decreases parents.size - from

  from == to
    or (0 <= from < parents.size and any parent in parents[from] {
      from < parent < parents.size and has_path(parents, parent, to)
    })
}

pub spec fn is_numbered(parents: [List<Size>]) -> Bool {
  every node in 0..parents.size {
    every parent in parents[node] { node < parent < parents.size }
  }
}

// Whether the two graphs have the same edges, in opposite directions.
pub spec fn are_opposite(targets: [List<Size>], sources: [List<Size>]) -> Bool {
  sources.size == targets.size
    and (every b in 0..sources.size {
      every a in sources[b] { a < targets.size and targets[a].has(b) }
    })
    and (every a in 0..targets.size {
      every b in targets[a] { b < sources.size and sources[b].has(a) }
    })
}

// Whether no edge is listed twice.
pub spec fn has_no_repeats(targets: [List<Size>]) -> Bool {
  every listed in targets { listed.all_distinct(target => target) }
}

// Follows the edges. Each node has to have a lower number than its parents.
pub fn Order.new(parents: [List<Size>]) -> Order {
  proved require is_numbered(parents), parents.size <= number_set.capacity
  claim never panics
  claim terminates
  claim result.size == parents.size
  claim every a in 0..parents.size {
    every b in 0..parents.size { result.is_below(a, b) == has_path(parents, a, b) }
  }

  prove every a in 0..parents.size {
    every b: Int {
      if has_path(parents, a, b) { a <= b < parents.size }
    }
  }

  proof paths_join(parents)
  above = ancestors(parents)
  below = descendants(parents)
  Order { size: parents.size, above, below }
}

fn ancestors(parents: [List<Size>]) -> List<NumberSet> {
  proved require is_numbered(parents), parents.size <= number_set.capacity
  claim result.size == parents.size
  claim every a in 0..parents.size {
    every b: Int { result[a].has(b) == has_path(parents, a, b) }
  }

  proof paths_join(parents)
  var above = List.filled(parents.size, NumberSet.range(0, 0))
  for node in reverse 0..parents.size { above[node] = gathered(above, node, parents[node], :up) }

  above
}

fn descendants(parents: [List<Size>]) -> List<NumberSet> {
  proved require is_numbered(parents), parents.size <= number_set.capacity
  claim result.size == parents.size
  claim every b in 0..parents.size {
    every a: Int {
      result[b].has(a) == (0 <= a < parents.size and has_path(parents, a, b))
    }
  }

  proof paths_join(parents)
  children = turned_around(parents)
  var below = List.filled(parents.size, NumberSet.range(0, 0))
  for node in 0..parents.size {
    proof paths_into(parents, children, node)
    prove every child in children[node] { child < node }
    below[node] = gathered(below, node, children[node], :down)
  }

  below
}

// Returns a node, together with all that's in its neighbors' sets.
fn gathered(sets: [NumberSet], node: Size, neighbors: [Size], direction: Direction) -> NumberSet {
  proved require node < sets.size <= number_set.capacity
  proved require every neighbor in neighbors {
    neighbor < sets.size and sets[neighbor].has(neighbor)
  }

  proved require every a in neighbors {
    every b in neighbors {
      every n: Int {
        if sets[a].has(b) and sets[b].has(n) { sets[a].has(n) }
      }
    }
  }

  claim every n: Int {
    result.has(n) == (n == node or any neighbor in neighbors { sets[neighbor].has(n) })
  }

  // A neighbor that's in another's set is there by an implied edge, and adds nothing.
  needed: List<Size> = if neighbors.all(
    neighbor => sets[neighbor].run_count() <= runs_worth_copying
  ) {
    copy neighbors
  } else {
    extremes.find(NumberSet.of(neighbors), sets, direction)
  }

  parts = needed.map(neighbor => sets[neighbor]) + [NumberSet.only(node)]
  NumberSet.union(parts)
}

// Turns every edge around, which gives each node's children from its parents, or the opposite.
pub fn turned_around(targets: [List<Size>]) -> List<List<Size>> {
  proved require every listed in targets {
    every target in listed { target < targets.size }
  }

  claim are_opposite(targets, result)
  claim if has_no_repeats(targets) { has_no_repeats(result) }

  var sources = List.filled(targets.size, List<Size>())
  for source in 0..targets.size {
    invariant if has_no_repeats(targets) { has_no_repeats(sources) }

    for at, target in targets[source] {
      invariant every node, listed in sources {
        every earlier in listed {
          earlier < source or (earlier == source and targets[source][..at].has(node))
        }
      }

      sources[target].push(source)
    }
  }

  sources
}

pub fn Order.everything(self) -> NumberSet {
  claim every n: Int { result.has(n) == (0 <= n < @size) }

  NumberSet.range(0, @size)
}

// Returns the members of `nodes` that are below no other member.
pub fn Order.highest(self, nodes: NumberSet) -> List<Size> {
  proved require @has_all(nodes)
  claim result.all_distinct(top => top)
  claim every top in result { nodes.has(top) }
  claim every top in result {
    every n: Int {
      if nodes.has(n) and @is_below(top, n) { n == top }
    }
  }

  claim every n: Int {
    if nodes.has(n) {
      any top in result { @is_below(n, top) }
    }
  }

  extremes.find(nodes, @below, :down)
}

// Returns the members of `nodes` that are above no other member.
pub fn Order.lowest(self, nodes: NumberSet) -> List<Size> {
  proved require @has_all(nodes)
  claim result.all_distinct(low => low)
  claim every low in result { nodes.has(low) }
  claim every low in result {
    every n: Int {
      if nodes.has(n) and @is_below(n, low) { n == low }
    }
  }

  claim every n: Int {
    if nodes.has(n) {
      any low in result { @is_below(low, n) }
    }
  }

  extremes.find(nodes, @above, :up)
}

// Whether a node is above all of `nodes`.
pub spec fn Order.is_upper_bound(self, bound: Int, nodes: NumberSet) -> Bool {
  0 <= bound < @size and every n: Int {
    if nodes.has(n) { @is_below(n, bound) }
  }
}

// Whether a node is below all of `nodes`.
pub spec fn Order.is_lower_bound(self, bound: Int, nodes: NumberSet) -> Bool {
  0 <= bound < @size and every n: Int {
    if nodes.has(n) { @is_below(bound, n) }
  }
}

// Returns the nodes that are above all of `nodes`.
pub fn Order.upper_bounds(self, nodes: NumberSet) -> NumberSet {
  proved require @has_all(nodes)
  claim every n: Int { result.has(n) == @is_upper_bound(n, nodes) }

  tops = @highest(nodes)
  var bounds = @everything()
  for at, top in tops {
    invariant every n: Int {
      bounds.has(n) == (0 <= n < @size and every i in 0..at { @is_below(tops[i], n) })
    }

    bounds = bounds.intersection(@above[top])
  }

  bounds
}

// Whether `upper` is above each member of `nodes` that `other` is above.
pub spec fn Order.accounts_for(self, upper: Int, other: Int, nodes: NumberSet) -> Bool {
  every n: Int {
    if nodes.has(n) and @is_below(n, other) { @is_below(n, upper) }
  }
}
