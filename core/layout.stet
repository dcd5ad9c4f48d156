// Chooses among ways to list a graph's nodes with children first. Any such list gives the right
// answers, but the time and memory depend on how many runs of it lie above and below each node.
import ./order
import ./search { Circle, is_graph }

// This many nodes stand in for the rest, with one bit of a word each.
const sample_size = 64

// A list is good enough if the nodes above and below a node make this many runs, on average.
const good_enough_runs = 8

// Lists the nodes with children first. It's in depth-first order unless a sample shows that to make
// too many runs. No one way suits every graph, so it's then the best of that and three others.
pub fn bottom_up(children: [List<Size>]) -> List<Size> fails Circle {
  proved require is_graph(children)
  claim never panics
  claim terminates
  claim if fails Circle(circle) { search.is_circle(children, circle.nodes) }
  claim if succeeds {
    search.has_children_first(children, result)
      and every node in 0..children.size { result.has(node) }
  }

  proposed = Layout(children).best_list()

  // This keeps a list that has every node and children first, so the layout needn't prove either.
  search.postorder(children, proposed + all_nodes(children))
}

fn all_nodes(children: [List<Size>]) -> List<Size> {
  List.filled_by(children.size, node => Size(node))
}

// A graph that has no circle, sorted by height. Each way of listing its nodes starts from this.
type Layout {
  // Each node's children, with the tallest last.
  children: List<List<Size>>,
  heights: List<Size>,
  // All the nodes, with the tallest first, so that each search starts at one that has no parent.
  starts: List<Size>,
  // The order in which a depth-first search finishes the nodes. In a tree, a subtree is one run of
  // it, and so is a long line of ancestors, because the tallest child comes last, next to its
  // parent.
  depth_first: List<Size>,
}
  claim is_graph(@children) and @heights.size == @children.size
  claim are_nodes(@children, @starts) and are_nodes(@children, @depth_first)

fn Layout.new(children: [List<Size>]) -> Layout fails Circle {
  proved require is_graph(children)
  claim never panics
  claim if fails Circle(circle) { search.is_circle(children, circle.nodes) }
  claim if succeeds { result.children.size == children.size }

  nodes = all_nodes(children)
  heights = heights_of(children, search.postorder(children, nodes))
  starts = nodes.sorted_by(node => -heights[node])
  tallest_last = children.map(listed => listed.sorted_by(child => heights[child]))
  depth_first = search.postorder(tallest_last, starts)
  Layout { children: tallest_last, heights, starts, depth_first }
}

// Returns how many edges are in the longest path down from each node.
fn heights_of(children: [List<Size>], children_first: [Size]) -> List<Size> {
  proved require is_graph(children), search.has_children_first(children, children_first)
  claim never panics
  claim result.size == children.size

  var heights = List.filled(children.size, Size(0))
  for at, node in children_first {
    invariant every height in heights { height <= at }

    var height = 0
    for child in children[node] { height = max(height, heights[child] + 1) }

    heights[node] = height
  }

  heights
}

// Returns the depth-first list, or another of the same nodes that makes fewer runs.
fn Layout.best_list(self) -> List<Size> {
  claim never panics
  claim terminates
  claim are_nodes(@children, result)

  sample = Sample(@children, @depth_first)
  if sample.runs_in(@depth_first) <= good_enough_runs * sample_size { return @depth_first }

  var best = copy @depth_first
  for placed in @placings() {
    if sample.runs_in(placed) < sample.runs_in(best) { best = placed }
  }

  best
}

// Which nodes wait until all else that can be is placed, instead of going next to a parent.
type Waiting =
  // This is what a depth-first search would give, if it had no implied edges to take as shortcuts.
  | nothing
  // A line that had to stop for another parent waits, and can then go further without stopping.
  // That keeps versions together, though each has a feature above it.
  | stopped_lines
  // A new line waits too, so that the features' own children don't come between the features.
  | all_lines

// Returns a list for each way of waiting. No implied edge makes a difference to any of them.
fn Layout.placings(self) -> List<List<Size>> {
  claim every nodes in result { are_nodes(@children, nodes) }

  // The siblings that lead into one line are kept together, and a line's next node still comes
  // last.
  places = @places_in_lines()
  grouped_starts = @starts.sorted_by(node => places[node].leads_into)
  var grouped = List<List<Size>>()
  for node, listed in @children {
    grouped.push(
      listed.sorted_by(child => (places[child].follows == node, -places[child].leads_into))
    )
  }

  [
    from_the_top(@children, @starts, places, :nothing),
    from_the_top(grouped, grouped_starts, places, :stopped_lines),
    from_the_top(grouped, grouped_starts, places, :all_lines),
  ]
}

// Places the nodes from the last to the first. Unless it waits, each goes next to whichever parent
// is placed last, which is always a direct one.
fn from_the_top(
  children: [List<Size>],
  starts: [Size],
  places: [Place],
  waiting: Waiting,
) -> List<Size> {
  proved require is_graph(children), places.size == children.size, are_nodes(children, starts)
  claim never panics
  claim are_nodes(children, result)

  var parents_left = order.turned_around(children).map(parents => parents.size)
  var ready = List<Size>(), later = List<Size>(), placed = List<Size>()
  for node in starts {
    if parents_left[node] == 0 { ready.push(node) }
  }

  for _ in 0..children.size {
    invariant parents_left.size == children.size
    invariant are_nodes(children, ready) and are_nodes(children, later)

    if ready.is_empty() { ready = replace(edit later, []).reversed() }
    node = ready.pop() else break
    placed.push(node)
    for child in children[node] {
      if parents_left[child] > 1 {
        parents_left[child] -= 1
      } else if places[child].waits(node, waiting) {
        later.push(child)
      } else {
        ready.push(child)
      }
    }
  }

  placed.reversed()
}

// Where a node is. The lines are numbered from 1, and a node that's in none yet has 0.
data Place {
  line: Size = 0,
  // The parent that's just above it in its line.
  follows: Size? = none,
  // The line that has the tallest child of this line's lowest node, or else this line.
  leads_into: Size = 0,
}

fn Place.waits(self, last_parent: Size, waiting: Waiting) -> Bool {
  match waiting {
    :nothing => false
    :stopped_lines => @follows is some(parent) and parent != last_parent
    :all_lines => @follows != last_parent
  }
}

// Splits the nodes into lines, the tallest first. Each goes down a longest path, until only earlier
// lines' nodes could continue it. A longest path has no implied edge.
fn Layout.places_in_lines(self) -> List<Place> {
  claim result.size == @children.size

  var places = List.filled(@children.size, Place {})
  for at, start in @starts {
    if places[start].line > 0 { continue }
    var nodes: List<Size> = [start], lowest = start
    for height in reverse 0..@heights[start] {
      next = @children[lowest].last_where(child => {
        @heights[child] == height and places[child].line == 0
      }) else break

      places[next].follows = lowest
      nodes.push(next)
      lowest = next
    }

    line = at + 1
    leads_into = if @children[lowest].last() is some(tallest) { places[tallest].line } else { line }
    for node in nodes { places[node] = Place { ..places[node], line, leads_into } }
  }

  places
}

// For each node, the sampled nodes that are at or above it, and those at or below it.
type Sample { above: List<u64>, below: List<u64> }

// The sampled nodes are evenly spaced in `upward`, so no large part of the graph is missed.
fn Sample.new(children: [List<Size>], upward: [Size]) -> Sample {
  proved require is_graph(children), are_nodes(children, upward)
  claim result.above.size == result.below.size == children.size

  var above = List.filled(children.size, u64(0))
  for bit in 0..sample_size {
    node = upward.get(upward.size * (2 * bit + 1) / (2 * sample_size)) else break
    above[node] |= u64(1) << bit
  }

  var below = copy above
  for node in upward {
    for child in children[node] { below[node] |= below[child] }
  }

  for node in reverse upward {
    for child in children[node] { above[child] |= above[node] }
  }

  Sample { above, below }
}

// Counts the runs of the list that lie above or below a sampled node.
fn Sample.runs_in(self, nodes: [Size]) -> Int {
  proved require every node in nodes { node < @above.size and node < @below.size }

  var runs = 0, above = u64(0), below = u64(0)
  for node in nodes {
    runs += (@above[node] & ~above).count_ones() + (@below[node] & ~below).count_ones()
    (above, below) = (@above[node], @below[node])
  }

  runs
}

spec fn are_nodes(children: [List<Size>], nodes: [Size]) -> Bool {
  every node in nodes { node < children.size }
}
