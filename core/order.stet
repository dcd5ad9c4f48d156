// The partial order that the caller's edges describe, on the original nodes alone.
part proofs/paths

import ./extremes { Direction }
import ./number_set { NumberSet }

// Copying this many runs costs about as much as finding out whether they're needed.
const few_runs = 8

// Each search for a node that's above some others reads all their sets. So they're added one at a
// time for only this many searches, and then all at once.
const most_searches = 32

// A node counts as being above and below itself.
pub type Order {
  pub readonly size: Size,
  pub readonly above: List<NumberSet>,
  pub readonly below: List<NumberSet>,
  // These only guide the choice of rivals, so no claim needs their values.
  ancestor_counts: List<Size>,
  descendant_counts: List<Size>,
}
  claim @above.size == @size and @below.size == @size and @size <= number_set.capacity
  claim @ancestor_counts.size == @size and @descendant_counts.size == @size
  claim every a in 0..@size { @above[a].has(a) }
  claim every a in 0..@size {
    every b: Int {
      if @above[a].has(b) { a <= b < @size and @below[b].has(a) }
    }
  }
  claim every b in 0..@size {
    every a: Int {
      if @below[b].has(a) { 0 <= a <= b and @above[a].has(b) }
    }
  }
  claim every a in 0..@size {
    every b in 0..@size {
      every c in 0..@size {
        if @above[a].has(b) and @above[b].has(c) { @above[a].has(c) }
      }
    }
  }

pub spec fn Order.is_below(self, lower: Int, upper: Int) -> Bool {
  0 <= lower < @size and 0 <= upper < @size and @above[lower].has(upper)
}

pub spec fn Order.has_all(self, nodes: NumberSet) -> Bool {
  every n: Int {
    if nodes.has(n) { 0 <= n < @size }
  }
}

// Whether every pair already has a nearest common ancestor and a nearest common descendant.
pub spec fn Order.is_lattice(self) -> Bool {
  every a in 0..@size {
    every b in 0..@size { @has_join(a, b) and @has_meet(a, b) }
  }
}

pub spec fn Order.has_join(self, a: Int, b: Int) -> Bool {
  opaque
  any join in 0..@size {
    @is_below(a, join) and @is_below(b, join) and every c in 0..@size {
      if @is_below(a, c) and @is_below(b, c) { @is_below(join, c) }
    }
  }
}

pub spec fn Order.has_meet(self, a: Int, b: Int) -> Bool {
  opaque
  any meet in 0..@size {
    @is_below(meet, a) and @is_below(meet, b) and every c in 0..@size {
      if @is_below(c, a) and @is_below(c, b) { @is_below(c, meet) }
    }
  }
}

// Whether zero or more edges lead up from one node to another.
pub spec fn has_path(parents: [List<Size>], from: Int, to: Int) -> Bool {
  decreases parents.size - from

  from == to
    or (0 <= from < parents.size and any parent in parents[from] {
      from < parent < parents.size and has_path(parents, parent, to)
    })
}

pub spec fn is_numbered(parents: [List<Size>]) -> Bool {
  every node in 0..parents.size {
    every parent in parents[node] { node < parent < parents.size }
  }
}

// Whether the two graphs have the same edges, in opposite directions.
pub spec fn are_opposite(targets: [List<Size>], sources: [List<Size>]) -> Bool {
  sources.size == targets.size
    and (every b in 0..sources.size {
      every a in sources[b] { a < targets.size and targets[a].has(b) }
    })
    and (every a in 0..targets.size {
      every b in targets[a] { b < sources.size and sources[b].has(a) }
    })
}

// Whether no edge is listed twice.
pub spec fn has_no_repeats(targets: [List<Size>]) -> Bool {
  every listed in targets { listed.all_distinct(target => target) }
}

// Follows the edges. Each node has to have a lower number than its parents.
pub fn Order.new(parents: [List<Size>]) -> Order {
  proved require is_numbered(parents), parents.size <= number_set.capacity
  claim never panics
  claim terminates
  claim result.size == parents.size
  claim every a in 0..parents.size {
    every b in 0..parents.size { result.is_below(a, b) == has_path(parents, a, b) }
  }

  prove every a in 0..parents.size {
    every b: Int {
      if has_path(parents, a, b) { a <= b < parents.size }
    }
  }

  proof paths_join(parents)
  above = ancestors(parents)
  below = descendants(parents)
  ancestor_counts = above.map(set => set.count())
  descendant_counts = below.map(set => set.count())
  Order { size: parents.size, above, below, ancestor_counts, descendant_counts }
}

fn ancestors(parents: [List<Size>]) -> List<NumberSet> {
  proved require is_numbered(parents), parents.size <= number_set.capacity
  claim result.size == parents.size
  claim every a in 0..parents.size {
    every b: Int { result[a].has(b) == has_path(parents, a, b) }
  }

  proof paths_join(parents)
  var above = List.filled(parents.size, NumberSet.range(0, 0))
  for node in reverse 0..parents.size { above[node] = gathered(above, node, parents[node], :up) }

  above
}

fn descendants(parents: [List<Size>]) -> List<NumberSet> {
  proved require is_numbered(parents), parents.size <= number_set.capacity
  claim result.size == parents.size
  claim every b in 0..parents.size {
    every a: Int {
      result[b].has(a) == (0 <= a < parents.size and has_path(parents, a, b))
    }
  }

  proof paths_join(parents)
  children = turned_around(parents)
  var below = List.filled(parents.size, NumberSet.range(0, 0))
  for node in 0..parents.size {
    proof paths_into(parents, children, node)
    prove every child in children[node] { child < node }
    below[node] = gathered(below, node, children[node], :down)
  }

  below
}

// Returns a node, together with all that's in its neighbors' sets.
fn gathered(sets: [NumberSet], node: Size, neighbors: [Size], direction: Direction) -> NumberSet {
  proved require node < sets.size <= number_set.capacity
  proved require every neighbor in neighbors {
    neighbor < sets.size and sets[neighbor].has(neighbor)
  }

  proved require every a in neighbors {
    every b in neighbors {
      every n: Int {
        if sets[a].has(b) and sets[b].has(n) { sets[a].has(n) }
      }
    }
  }

  claim every n: Int {
    result.has(n) == (n == node or any neighbor in neighbors { sets[neighbor].has(n) })
  }

  // A neighbor that's in another's set is there by an implied edge, and adds nothing.
  needed: List<Size> = if neighbors.all(neighbor => sets[neighbor].run_count() <= few_runs) {
    copy neighbors
  } else {
    extremes.find(NumberSet.of(neighbors), sets, direction)
  }

  parts = needed.map(neighbor => sets[neighbor]) + [NumberSet.only(node)]
  NumberSet.union(parts)
}

// Turns every edge around, which gives each node's children from its parents, or the opposite.
pub fn turned_around(targets: [List<Size>]) -> List<List<Size>> {
  proved require every listed in targets {
    every target in listed { target < targets.size }
  }

  claim are_opposite(targets, result)
  claim if has_no_repeats(targets) { has_no_repeats(result) }

  var sources = List.filled(targets.size, List<Size>())
  for source in 0..targets.size {
    invariant if has_no_repeats(targets) { has_no_repeats(sources) }

    for at, target in targets[source] {
      invariant every node, listed in sources {
        every earlier in listed {
          earlier < source or (earlier == source and targets[source][..at].has(node))
        }
      }

      sources[target].push(source)
    }
  }

  sources
}

pub fn Order.everything(self) -> NumberSet {
  claim every n: Int { result.has(n) == (0 <= n < @size) }

  NumberSet.range(0, @size)
}

// Returns the members of `nodes` that are below no other member.
pub fn Order.highest(self, nodes: NumberSet) -> List<Size> {
  proved require @has_all(nodes)
  claim result.all_distinct(top => top)
  claim every top in result { nodes.has(top) }
  claim every top in result {
    every n: Int {
      if nodes.has(n) and @is_below(top, n) { n == top }
    }
  }

  claim every n: Int {
    if nodes.has(n) {
      any top in result { @is_below(n, top) }
    }
  }

  extremes.find(nodes, @below, :down)
}

// Returns the members of `nodes` that are above no other member.
pub fn Order.lowest(self, nodes: NumberSet) -> List<Size> {
  proved require @has_all(nodes)
  claim result.all_distinct(low => low)
  claim every low in result { nodes.has(low) }
  claim every low in result {
    every n: Int {
      if nodes.has(n) and @is_below(n, low) { n == low }
    }
  }

  claim every n: Int {
    if nodes.has(n) {
      any low in result { @is_below(low, n) }
    }
  }

  extremes.find(nodes, @above, :up)
}

// Whether a node is above all of `nodes`.
pub spec fn Order.is_upper_bound(self, bound: Int, nodes: NumberSet) -> Bool {
  0 <= bound < @size and every n: Int {
    if nodes.has(n) { @is_below(n, bound) }
  }
}

// Whether a node is below all of `nodes`.
pub spec fn Order.is_lower_bound(self, bound: Int, nodes: NumberSet) -> Bool {
  0 <= bound < @size and every n: Int {
    if nodes.has(n) { @is_below(bound, n) }
  }
}

// Returns the nodes that are above all of `nodes`.
pub fn Order.upper_bounds(self, nodes: NumberSet) -> NumberSet {
  proved require @has_all(nodes)
  claim every n: Int { result.has(n) == @is_upper_bound(n, nodes) }

  tops = @highest(nodes)
  var bounds = @everything()
  for at, top in tops {
    invariant every n: Int {
      bounds.has(n) == (0 <= n < @size and every i in 0..at { @is_below(tops[i], n) })
    }

    bounds = bounds.intersection(@above[top])
  }

  bounds
}

// Whether `upper` is above each member of `nodes` that `other` is above.
pub spec fn Order.accounts_for(self, upper: Int, other: Int, nodes: NumberSet) -> Bool {
  every n: Int {
    if nodes.has(n) and @is_below(n, other) { @is_below(n, upper) }
  }
}

// Returns some of the nodes that aren't in `upper`. For any node that isn't, the part of `lower`
// that's below it is all below one of these.
//
// The highest nodes outside `upper` would do, but those are all the siblings of all the ancestors,
// which makes a wide hierarchy take quadratic time. So one node is chosen to account for much of
// `lower`, and only the ancestors of what it misses are then considered.
pub fn Order.rivals(self, lower: NumberSet, upper: NumberSet) -> List<Size> {
  proved require @has_all(lower)
  claim every rival in result { rival < @size and not upper.has(rival) }
  claim every other in 0..@size {
    upper.has(other) or any rival in result { @accounts_for(rival, other, lower) }
  }

  beneath = lower.without(upper)
  tops = @highest(beneath).sorted_by(top => (-@descendant_counts[top], -@ancestor_counts[top]))
  var others = @everything().without(upper)
  first = @above_most(tops, others) else others.greatest() else return []
  var chosen: List<Size> = [first], missed = @missed_by(first, lower)

  // What it misses may have far more ancestors than `lower` has members, as null has in a hierarchy
  // of nullable types. Then it pays to choose a second node, and to consider only the ancestors of
  // both what that misses and what the first does, starting with whichever are fewer.
  if @most_ancestors(missed) > upper.count() + beneath.count()
      and @above_widest(tops, missed, beneath, others) is some(second) {
    chosen.push(second)
    var fewer = @missed_by(second, lower)
    if @most_ancestors(missed) < @most_ancestors(fewer) { swap(edit missed, edit fewer) }
    others = @ancestors_in(others, fewer)
  }

  others = @ancestors_in(others, missed)
  prove every other in 0..@size {
    upper.has(other)
      or others.has(other)
      or any rival in chosen { @accounts_for(rival, other, lower) }
  }

  found = chosen + @highest(others)
  prove every other in 0..@size {
    if others.has(other) {
      any rival in found { @is_below(other, rival) }
    }
  }

  found
}

// Returns a member of `within` that's above one of `tops`, and the missed node that has the most
// ancestors. If it can be, it's above the other low nodes that have many, as one role may be above
// both an admin and an auditor.
fn Order.above_widest(
  self,
  tops: [Size],
  missed: [Size],
  beneath: NumberSet,
  within: NumberSet,
) -> Size? {
  proved require @has_all(beneath), every node in tops + missed { node < @size }
  claim if result is some(found) { within.has(found) }

  widest = try missed.max_by(node => @ancestor_counts[node])
  top = try tops.first_where(top => @above[widest].contains(top))
  low = (missed + @lowest(beneath)).sorted_by(node => -@ancestor_counts[node])
  @above_most([top] + low, within)
}

// Returns a member of `within` that's above as many of `nodes` as it can be, taking them in order.
fn Order.above_most(self, nodes: [Size], within: NumberSet) -> Size? {
  proved require every node in nodes { node < @size }
  claim if result is some(found) { within.has(found) }

  var found: Size? = none, sets: List<NumberSet> = [within]
  for at, node in nodes {
    if found is some(bound) and @above[node].contains(bound) { continue }
    if sets.size > most_searches {
      return NumberSet.greatest_in_all(sets + nodes[at..].map(rest => @above[rest])) else found
    }

    sets.push(@above[node])
    found = NumberSet.greatest_in_all(sets) else break
  }

  found
}

// Returns the lowest members of `nodes` that aren't below `rival`.
fn Order.missed_by(self, rival: Size, nodes: NumberSet) -> List<Size> {
  proved require rival < @size, @has_all(nodes)
  claim every node in result { node < @size }
  claim every other in 0..@size {
    @accounts_for(rival, other, nodes) or any node in result { @is_below(node, other) }
  }

  @lowest(nodes.without(@below[rival]))
}

// Returns the members of `within` that are above any of `nodes`.
fn Order.ancestors_in(self, within: NumberSet, nodes: [Size]) -> NumberSet {
  proved require every node in nodes { node < @size }
  claim every n: Int {
    result.has(n) == (within.has(n) and any node in nodes { @is_below(node, n) })
  }

  lineages = nodes.map(node => @above[node].intersection(within))
  NumberSet.union(lineages)
}

fn Order.most_ancestors(self, nodes: [Size]) -> Size {
  proved require every node in nodes { node < @size }

  nodes.map(node => @ancestor_counts[node]).max() else 0
}
