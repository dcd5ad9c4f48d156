// Chooses among ways to list a graph's nodes with children first. Any such list gives the right
// answers, but the time and memory depend on how many runs of it lie above and below each node.
import ./order
import ./search { is_graph }

// This many nodes stand in for the rest, with one bit of a word each.
const sample_size = 64

// A list is good enough if the nodes above and below a node make this many runs, on average.
const few_runs = 8

// Returns `searched`, or another list of the same nodes that makes fewer runs. `searched` came from
// a depth-first search that took `starts`, and each node's children, in the order given.
pub fn improved(children: [List<Size>], starts: [Size], searched: [Size]) -> List<Size> {
  proved require is_graph(children), are_nodes(children, starts), are_nodes(children, searched)
  claim never panics
  claim terminates
  claim are_nodes(children, result)

  sample = Sample(children, searched)
  if sample.runs_in(searched) <= few_runs * sample_size { return searched }

  candidates: List<List<Size>> = [searched, from_the_top(children, starts)]
  candidates.min_by(candidate => sample.runs_in(candidate)) else searched
}

// Lists the nodes from the last to the first, and puts each next to whichever parent is the last to
// be placed. That's where a depth-first search puts it too, unless the search gets there early by
// an implied edge. Those make no difference here, since a direct parent is always placed after
// them.
fn from_the_top(children: [List<Size>], starts: [Size]) -> List<Size> {
  proved require is_graph(children), are_nodes(children, starts)
  claim are_nodes(children, result)

  var parents_left = order.turned_around(children).map(parents => parents.size)
  var ready = starts.filter(node => parents_left[node] == 0), placed = List<Size>()
  for _ in 0..children.size {
    node = ready.pop() else break
    placed.push(node)
    for child in children[node] {
      if parents_left[child] > 1 { parents_left[child] -= 1 } else { ready.push(child) }
    }
  }

  placed.reversed()
}

// For each node, the sampled nodes that are at or above it, and those at or below it.
type Sample { above: List<u64>, below: List<u64> }

// The sampled nodes are evenly spaced in `upward`, so no large part of the graph is missed.
fn Sample.new(children: [List<Size>], upward: [Size]) -> Sample {
  proved require is_graph(children), are_nodes(children, upward)
  claim result.above.size == result.below.size == children.size

  var above = List.filled(children.size, u64(0))
  for bit in 0..sample_size {
    node = upward.get(upward.size * (2 * bit + 1) / (2 * sample_size)) else break
    above[node] |= u64(1) << bit
  }

  var below = copy above
  for node in upward {
    for child in children[node] { below[node] |= below[child] }
  }

  for node in reverse upward {
    for child in children[node] { above[child] |= above[node] }
  }

  Sample { above, below }
}

// Counts the runs of the list that lie above or below a sampled node.
fn Sample.runs_in(self, nodes: [Size]) -> Int {
  proved require every node in nodes { node < @above.size and node < @below.size }

  var runs = 0, above = u64(0), below = u64(0)
  for node in nodes {
    runs += (@above[node] & ~above).count_ones() + (@below[node] & ~below).count_ones()
    (above, below) = (@above[node], @below[node])
  }

  runs
}

pub spec fn are_nodes(children: [List<Size>], nodes: [Size]) -> Bool {
  every node in nodes { node < children.size }
}
