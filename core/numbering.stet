// Gives the caller's nodes numbers, so that each has a lower one than its parents.
part proofs/walks

import ./given { Walk, has_edge, is_cycle, is_given, is_walk, is_walk_between, leads_up }
import ./layout
import ./order { has_no_repeats, has_path, is_numbered }
import ./search { Circle }

pub data Numbering {
  // A name's position is its number.
  names: Set<Text>,
  parents: List<List<Size>>,
}

// The edges lead around in a circle. Each name has an edge to the next, and the last to the first.
pub data Cycle { names: List<Text> }

Cycle is Shown {
  fn text(self) -> Text {
    "the is-a edges form a cycle: {(@names + @names.first_items(1)).join(" -> ")}"
  }
}

// Each edge is a child and its parent. `nodes` may name more nodes, or the same ones.
pub fn Numbering.new(edges: [(Text, Text)], nodes: [Text]) -> Numbering fails Cycle {
  claim never panics
  claim terminates
  claim if fails Cycle(cycle) {
    is_cycle(edges, cycle.names) and cycle.names.all_distinct(name => name)
  }

  claim if succeeds {
    result.parents.size == result.names.size and is_numbered(result.parents)
  }

  claim if succeeds { stand_for(result.names, result.parents, edges) }

  // Each edge that's listed costs a copy of a whole set later on, so a repeat mustn't get that far.
  claim if succeeds { has_no_repeats(result.parents) }
  claim if succeeds {
    every name: Text { result.names.has(name) == is_given(edges, nodes, name) }
  }

  // At first, a name is known by when it was first seen.
  seen = all_names(edges, nodes)
  children = children_of(seen, edges)
  sorted = bottom_up(children) catch circle {
    prove every parent, listed in children {
      every child in listed { has_edge(edges, seen.key_at(child), seen.key_at(parent)) }
    }

    upward = circle.nodes.reversed()
    prove every i in 1..upward.size { children[upward[i]].has(upward[i - 1]) }
    prove children[upward[0]].has(upward[upward.size - 1])
    fail Cycle { names: names_at(seen, upward) }
  }

  names = reordered(seen, sorted)
  prove every edge in edges {
    names.position(edge.0) is some(child)
      and names.position(edge.1) is some(parent)
      and child < parent
  }

  Numbering { names, parents: numbered(names, edges) }
}

fn all_names(edges: [(Text, Text)], nodes: [Text]) -> Set<Text> {
  claim every name: Text { result.has(name) == is_given(edges, nodes, name) }

  var names = Set.of(nodes)
  for (child, parent) in edges {
    names.add(child)
    names.add(parent)
  }

  names
}

fn names_at(names: Set<Text>, numbers: [Size]) -> List<Text> {
  proved require every number in numbers { number < names.size }
  claim result.size == numbers.size
  claim every at, number in numbers {
    result[at] == names.key_at(number) and names.position(result[at]) == number
  }

  numbers.map(number => copy names.key_at(number))
}

fn reordered(names: Set<Text>, numbers: [Size]) -> Set<Text> {
  proved require numbers.all_distinct(number => number),
    every number in numbers { number < names.size }
  proved require every number in 0..names.size { numbers.has(number) }
  claim every name: Text { result.has(name) == names.has(name) }
  claim result.size == numbers.size
  claim every at, number in numbers { result.key_at(at) == names.key_at(number) }

  var found = Set<Text>()
  for at, number in numbers {
    invariant found.size == at and every i in 0..at { found.key_at(i) == names.key_at(numbers[i]) }

    found.add(names.key_at(number))
  }

  prove every name: Text {
    if names.position(name) is some(number) { numbers.has(number) and found.has(name) }
  }

  found
}

// Returns each node's children.
fn children_of(names: Set<Text>, edges: [(Text, Text)]) -> List<List<Size>> {
  proved require every edge in edges { names.has(edge.0) and names.has(edge.1) }
  claim result.size == names.size and search.is_graph(result)
  claim every edge in edges {
    names.position(edge.0) is some(child)
      and names.position(edge.1) is some(parent)
      and result[parent].has(child)
  }

  claim every parent, listed in result {
    every child in listed {
      any edge in edges { links(names, edge, child, parent) }
    }
  }

  var children = List.filled(names.size, List<Size>())
  for (child, parent) in edges {
    children[number_in(names, parent)].push(number_in(names, child))
  }

  children
}

// Returns each node's parents, once each.
fn numbered(names: Set<Text>, edges: [(Text, Text)]) -> List<List<Size>> {
  proved require every edge in edges { names.has(edge.0) and names.has(edge.1) }
  claim result.size == names.size and stand_for(names, result, edges) and has_no_repeats(result)

  var parents = List.filled(names.size, List<Size>())
  for (child, parent) in edges {
    parents[number_in(names, child)].push(number_in(names, parent))
  }

  parents.map(listed => Set.of(listed).keys())
}

// Whether the lists of parents hold just these edges.
pub spec fn stand_for(names: Set<Text>, parents: [List<Size>], edges: [(Text, Text)]) -> Bool {
  (every edge in edges { is_listed(names, parents, edge) }) and every a, listed in parents {
    every b in listed {
      any edge in edges { links(names, edge, a, b) }
    }
  }
}

spec fn is_listed(names: Set<Text>, parents: [List<Size>], edge: (Text, Text)) -> Bool {
  names.position(edge.0) is some(child)
    and names.position(edge.1) is some(parent)
    and child < parents.size
    and parents[child].has(parent)
}

spec fn links(names: Set<Text>, edge: (Text, Text), child: Int, parent: Int) -> Bool {
  names.position(edge.0) is some(a)
    and names.position(edge.1) is some(b)
    and a == child
    and b == parent
}

fn number_in(names: Set<Text>, name: Str) -> Size {
  proved require names.has(name)

  names.position(name) else panic("every name in an edge was added")
}

// Lists the nodes with children first. Any such order would give the right answers, but this one
// keeps a NumberSet's runs few. In a tree, a subtree is one run, and so is a long line of
// ancestors, because the tallest child comes last, next to its parent.
pub fn bottom_up(children: [List<Size>]) -> List<Size> fails Circle {
  proved require search.is_graph(children)
  claim never panics
  claim if fails Circle(circle) { search.is_circle(children, circle.nodes) }
  claim if succeeds {
    search.has_children_first(children, result)
      and every node in 0..children.size { result.has(node) }
  }

  nodes = List.filled_by(children.size, node => Size(node))
  heights = heights_of(children, search.postorder(children, nodes))

  // Starting from the tallest means that each search starts at a node with no parent.
  starts = nodes.sorted_by(node => -heights[node])
  shortest_first = children.map(listed => listed.sorted_by(child => heights[child]))
  searched = search.postorder(shortest_first, starts)
  proposed = layout.improved(shortest_first, heights, starts, searched)

  // This keeps a list that has every node and children first, so the layout needn't prove either.
  search.postorder(children, proposed + nodes)
}

// Returns how many edges are in the longest path down from each node.
fn heights_of(children: [List<Size>], children_first: [Size]) -> List<Size> {
  proved require search.is_graph(children), search.has_children_first(children, children_first)
  claim never panics
  claim result.size == children.size

  var heights = List.filled(children.size, Size(0))
  for at, node in children_first {
    invariant every height in heights { height <= at }

    var height = 0
    for child in children[node] { height = max(height, heights[child] + 1) }

    heights[node] = height
  }

  heights
}
