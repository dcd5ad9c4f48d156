// Gives the caller's nodes numbers, so that each has a lower one than its parents.
import ./search { Circle }

pub data Numbering {
  // A name's position is its number.
  names: Set<Text>,
  parents: List<List<Size>>,
}

// The edges lead around in a circle. Each name has an edge to the next, and the last to the first.
pub data Cycle { names: List<Text> }

Cycle is Shown {
  fn text(self) -> Text {
    "the is-a edges form a cycle: {(@names + @names.first_items(1)).join(" -> ")}"
  }
}

// Each edge is a child and its parent. `nodes` may name more nodes, or the same ones.
pub fn Numbering.new(edges: [(Text, Text)], nodes: [Text]) -> Numbering fails Cycle {
  claim if succeeds { result.parents.size == result.names.size }
  claim if succeeds { stand_for(result.names, result.parents, edges) }

  // At first, a name is known by when it was first seen.
  var seen = Set.of(nodes)
  for (child, parent) in edges {
    seen.add(child)
    seen.add(parent)
  }

  var children = List.filled(seen.size, List<Size>())
  for (child, parent) in edges {
    children[number_in(seen, parent)].push(number_in(seen, child))
  }

  order = depth_first(children) catch circle {
    fail Cycle { names: circle.nodes.reversed().map(node => seen.key_at(node)) }
  }

  names = Set<Text>.of(order.map(node => copy seen.key_at(node)))
  Numbering { names, parents: numbered(names, edges) }
}

// Returns each node's parents.
fn numbered(names: Set<Text>, edges: [(Text, Text)]) -> List<List<Size>> {
  claim result.size == names.size and stand_for(names, result, edges)

  var parents = List.filled(names.size, List<Size>())
  for (child, parent) in edges {
    parents[number_in(names, child)].push(number_in(names, parent))
  }

  parents
}

// Whether the lists of parents hold just these edges.
pub spec fn stand_for(names: Set<Text>, parents: [List<Size>], edges: [(Text, Text)]) -> Bool {
  (every edge in edges { is_listed(names, parents, edge) }) and every a, listed in parents {
    every b in listed {
      any edge in edges { links(names, edge, a, b) }
    }
  }
}

spec fn is_listed(names: Set<Text>, parents: [List<Size>], edge: (Text, Text)) -> Bool {
  names.position(edge.0) is some(child)
    and names.position(edge.1) is some(parent)
    and child < parents.size
    and parents[child].has(parent)
}

spec fn links(names: Set<Text>, edge: (Text, Text), child: Int, parent: Int) -> Bool {
  names.position(edge.0) is some(a)
    and names.position(edge.1) is some(b)
    and a == child
    and b == parent
}

fn number_in(names: Set<Text>, name: Str) -> Size {
  names.position(name) else panic("every name in an edge was added")
}

// Lists the nodes with children first. Any such order would give the right answers, but this one
// keeps a NumberSet's runs few. A subtree is one run, and so is a long line of ancestors, because
// the tallest child comes last, next to its parent.
fn depth_first(children: [List<Size>]) -> List<Size> fails Circle {
  proved require search.is_graph(children)

  nodes = List.filled_by(children.size, node => Size(node))
  var heights = List.filled(children.size, 0)
  for node in search.postorder(children, nodes) {
    for child in children[node] { heights[node] = max(heights[node], heights[child] + 1) }
  }

  // Starting from the tallest means that each search starts at a node with no parent.
  starts = nodes.sorted_by(node => -heights[node])
  shortest_first = children.map(listed => listed.sorted_by(child => heights[child]))
  search.postorder(shortest_first, starts)
}
