// Chooses among ways to list a graph's nodes with children first. Any such list gives the right
// answers, but the time and memory depend on how many runs of it lie above and below each node.
import ./order
import ./search { is_graph }

// This many nodes stand in for the rest, with one bit of a word each.
const sample_size = 64

// A list is good enough if the nodes above and below a node make this many runs, on average.
const few_runs = 8

// Returns `searched`, or another list of the same nodes that makes fewer runs. `starts` has the
// tallest nodes first, each node's children have the tallest last, and `searched` came from a
// depth-first search of them in that order. No one way suits every graph, so they're compared.
pub fn improved(
  children: [List<Size>],
  heights: [Size],
  starts: [Size],
  searched: [Size],
) -> List<Size> {
  proved require is_graph(children), heights.size == children.size
  proved require are_nodes(children, starts), are_nodes(children, searched)
  claim never panics
  claim terminates
  claim are_nodes(children, result)

  sample = Sample(children, searched)
  if sample.runs_in(searched) <= few_runs * sample_size { return searched }

  var best = copy searched
  for placed in placings(children, heights, starts) {
    if sample.runs_in(placed) < sample.runs_in(best) { best = placed }
  }

  best
}

// Which nodes wait until all else that can be is placed, instead of going next to a parent.
type Waiting =
  // This is what a depth-first search would give, if it had no implied edges to take as shortcuts.
  | nothing
  // A line that had to stop for another parent waits, and can then go further without stopping.
  // That keeps versions together, though each has a feature above it.
  | stopped_lines
  // A new line waits too, so that the features' own children don't come between the features.
  | all_lines

// Returns a list for each way of waiting. No implied edge makes a difference to any of them.
fn placings(children: [List<Size>], heights: [Size], starts: [Size]) -> List<List<Size>> {
  proved require is_graph(children), heights.size == children.size, are_nodes(children, starts)
  claim every nodes in result { are_nodes(children, nodes) }

  // The siblings that lead into one line are kept together, and a line's next node still comes
  // last.
  places = places_in_lines(children, heights, starts)
  grouped_starts = starts.sorted_by(node => places[node].leads_into)
  var grouped = List<List<Size>>()
  for node, listed in children {
    grouped.push(
      listed.sorted_by(child => (places[child].follows == node, -places[child].leads_into))
    )
  }

  [
    from_the_top(children, starts, places, :nothing),
    from_the_top(grouped, grouped_starts, places, :stopped_lines),
    from_the_top(grouped, grouped_starts, places, :all_lines),
  ]
}

// Places the nodes from the last to the first. Unless it waits, each goes next to whichever parent
// is placed last, which is always a direct one.
fn from_the_top(
  children: [List<Size>],
  starts: [Size],
  places: [Place],
  waiting: Waiting,
) -> List<Size> {
  proved require is_graph(children), places.size == children.size, are_nodes(children, starts)
  claim never panics
  claim are_nodes(children, result)

  var parents_left = order.turned_around(children).map(parents => parents.size)
  var ready = List<Size>(), later = List<Size>(), placed = List<Size>()
  for node in starts {
    if parents_left[node] == 0 { ready.push(node) }
  }

  for _ in 0..children.size {
    invariant parents_left.size == children.size
    invariant are_nodes(children, ready) and are_nodes(children, later)

    if ready.is_empty() { ready = replace(edit later, []).reversed() }
    node = ready.pop() else break
    placed.push(node)
    for child in children[node] {
      if parents_left[child] > 1 {
        parents_left[child] -= 1
      } else if places[child].waits(node, waiting) {
        later.push(child)
      } else {
        ready.push(child)
      }
    }
  }

  placed.reversed()
}

// Where a node is. The lines are numbered from 1, and a node that's in none yet has 0.
data Place {
  line: Size = 0,
  // The parent that's just above it in its line.
  follows: Size? = none,
  // The line that has the tallest child of this line's lowest node, or else this line.
  leads_into: Size = 0,
}

fn Place.waits(self, last_parent: Size, waiting: Waiting) -> Bool {
  match waiting {
    :nothing => false
    :stopped_lines => @follows is some(parent) and parent != last_parent
    :all_lines => @follows != last_parent
  }
}

// Splits the nodes into lines, the tallest first. Each goes down a longest path, until only earlier
// lines' nodes could continue it. A longest path has no implied edge.
fn places_in_lines(children: [List<Size>], heights: [Size], starts: [Size]) -> List<Place> {
  proved require is_graph(children), heights.size == children.size, are_nodes(children, starts)
  claim result.size == children.size

  var places = List.filled(children.size, Place {})
  for at, start in starts {
    if places[start].line > 0 { continue }
    var nodes: List<Size> = [start], lowest = start
    for height in reverse 0..heights[start] {
      next = children[lowest].last_where(child => {
        heights[child] == height and places[child].line == 0
      }) else break

      places[next].follows = lowest
      nodes.push(next)
      lowest = next
    }

    line = at + 1
    leads_into = if children[lowest].last() is some(tallest) { places[tallest].line } else { line }
    for node in nodes { places[node] = Place { ..places[node], line, leads_into } }
  }

  places
}

// For each node, the sampled nodes that are at or above it, and those at or below it.
type Sample { above: List<u64>, below: List<u64> }

// The sampled nodes are evenly spaced in `upward`, so no large part of the graph is missed.
fn Sample.new(children: [List<Size>], upward: [Size]) -> Sample {
  proved require is_graph(children), are_nodes(children, upward)
  claim result.above.size == result.below.size == children.size

  var above = List.filled(children.size, u64(0))
  for bit in 0..sample_size {
    node = upward.get(upward.size * (2 * bit + 1) / (2 * sample_size)) else break
    above[node] |= u64(1) << bit
  }

  var below = copy above
  for node in upward {
    for child in children[node] { below[node] |= below[child] }
  }

  for node in reverse upward {
    for child in children[node] { above[child] |= above[node] }
  }

  Sample { above, below }
}

// Counts the runs of the list that lie above or below a sampled node.
fn Sample.runs_in(self, nodes: [Size]) -> Int {
  proved require every node in nodes { node < @above.size and node < @below.size }

  var runs = 0, above = u64(0), below = u64(0)
  for node in nodes {
    runs += (@above[node] & ~above).count_ones() + (@below[node] & ~below).count_ones()
    (above, below) = (@above[node], @below[node])
  }

  runs
}

pub spec fn are_nodes(children: [List<Size>], nodes: [Size]) -> Bool {
  every node in nodes { node < children.size }
}
