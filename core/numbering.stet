// Gives the caller's nodes numbers, so that each has a lower one than its parents.
part proofs/walks

import ./given { Walk, has_edge, is_cycle, is_given, is_walk, is_walk_between, leads_up }
import ./layout
import ./order { has_no_repeats, has_path, is_numbered }
import ./search { Circle }

pub data Numbering {
  // A name's position is its number.
  names: Set<Text>,
  parents: List<List<Size>>,
}

// The edges lead around in a circle. Each name has an edge to the next, and the last to the first.
pub data Cycle { names: List<Text> }

Cycle is Shown {
  fn text(self) -> Text {
    claim never panics

    "the is-a edges form a cycle: {(@names + @names.first_items(1)).join(" -> ")}"
  }
}

// Each edge is a child and its parent. `nodes` may name more nodes, or the same ones.
pub fn Numbering.new(edges: [(Text, Text)], nodes: [Text]) -> Numbering fails Cycle {
  claim never panics
  claim terminates
  claim if fails Cycle(cycle) {
    is_cycle(edges, cycle.names) and cycle.names.all_distinct(name => name)
  }

  claim if succeeds {
    result.parents.size == result.names.size and is_numbered(result.parents)
  }

  claim if succeeds { stand_for(result.names, result.parents, edges) }

  // A hierarchy keeps these lists as its stated edges, which it has to give once each.
  claim if succeeds { has_no_repeats(result.parents) }
  claim if succeeds {
    every name: Text { result.names.has(name) == is_given(edges, nodes, name) }
  }

  // At first, a name is known by when it was first seen.
  seen = all_names(edges, nodes)
  children = children_of(seen, edges)
  sorted = layout.bottom_up(children) catch circle {
    prove every parent, listed in children {
      every child in listed { has_edge(edges, seen.key_at(child), seen.key_at(parent)) }
    }

    upward = circle.nodes.reversed()
    prove every i in 1..upward.size { children[upward[i]].has(upward[i - 1]) }
    prove children[upward[0]].has(upward[upward.size - 1])
    fail Cycle { names: names_at(seen, upward) }
  }

  names = reordered(seen, sorted)
  prove every edge in edges {
    names.position(edge.0) is some(child)
      and names.position(edge.1) is some(parent)
      and child < parent
  }

  Numbering { names, parents: numbered(names, edges) }
}

fn all_names(edges: [(Text, Text)], nodes: [Text]) -> Set<Text> {
  claim every name: Text { result.has(name) == is_given(edges, nodes, name) }

  var names = Set.of(nodes)
  for (child, parent) in edges {
    names.add(child)
    names.add(parent)
  }

  names
}

fn names_at(names: Set<Text>, numbers: [Size]) -> List<Text> {
  proved require every number in numbers { number < names.size }
  claim result.size == numbers.size
  claim every at, number in numbers {
    result[at] == names.key_at(number) and names.position(result[at]) == number
  }

  numbers.map(number => copy names.key_at(number))
}

fn reordered(names: Set<Text>, numbers: [Size]) -> Set<Text> {
  proved require numbers.all_distinct(number => number),
    every number in numbers { number < names.size }
  proved require every number in 0..names.size { numbers.has(number) }
  claim every name: Text { result.has(name) == names.has(name) }
  claim result.size == numbers.size
  claim every at, number in numbers { result.key_at(at) == names.key_at(number) }

  var found = Set<Text>()
  for at, number in numbers {
    invariant found.size == at and every i in 0..at { found.key_at(i) == names.key_at(numbers[i]) }

    found.add(names.key_at(number))
  }

  prove every name: Text {
    if names.position(name) is some(number) { numbers.has(number) and found.has(name) }
  }

  found
}

// Returns each node's children.
fn children_of(names: Set<Text>, edges: [(Text, Text)]) -> List<List<Size>> {
  proved require every edge in edges { names.has(edge.0) and names.has(edge.1) }
  claim result.size == names.size and search.is_graph(result)
  claim every edge in edges {
    names.position(edge.0) is some(child)
      and names.position(edge.1) is some(parent)
      and result[parent].has(child)
  }

  claim every parent, listed in result {
    every child in listed {
      any edge in edges { links(names, edge, child, parent) }
    }
  }

  var children = List.filled(names.size, List<Size>())
  for (child, parent) in edges {
    children[number_in(names, parent)].push(number_in(names, child))
  }

  children
}

// Returns each node's parents, once each.
fn numbered(names: Set<Text>, edges: [(Text, Text)]) -> List<List<Size>> {
  proved require every edge in edges { names.has(edge.0) and names.has(edge.1) }
  claim result.size == names.size and stand_for(names, result, edges) and has_no_repeats(result)

  var parents = List.filled(names.size, List<Size>())
  for (child, parent) in edges {
    parents[number_in(names, child)].push(number_in(names, parent))
  }

  parents.map(listed => Set.of(listed).keys())
}

// Whether the lists of parents hold just these edges.
pub spec fn stand_for(names: Set<Text>, parents: [List<Size>], edges: [(Text, Text)]) -> Bool {
  (every edge in edges { is_listed(names, parents, edge) }) and every a, listed in parents {
    every b in listed {
      any edge in edges { links(names, edge, a, b) }
    }
  }
}

spec fn is_listed(names: Set<Text>, parents: [List<Size>], edge: (Text, Text)) -> Bool {
  names.position(edge.0) is some(child)
    and names.position(edge.1) is some(parent)
    and child < parents.size
    and parents[child].has(parent)
}

spec fn links(names: Set<Text>, edge: (Text, Text), child: Int, parent: Int) -> Bool {
  names.position(edge.0) is some(a)
    and names.position(edge.1) is some(b)
    and a == child
    and b == parent
}

fn number_in(names: Set<Text>, name: Str) -> Size {
  proved require names.has(name)

  names.position(name) else panic("every name in an edge was added")
}
