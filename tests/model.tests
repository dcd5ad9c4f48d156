// Checks the package against the spec's own words, by brute force, using only its public calls.
import hierarchy { Cycle, Description, Edge, Hierarchy, Node, TooLarge }
import random
import ./counting
import ./designs { Design }
import ./edges { named }

// `is_below[a][b]` says whether node a is below or equal to node b.
type Relation = List<List<Bool>>

fn reachability(size: Size, edges: [(Int, Int)]) -> Relation {
  var is_below = List.filled_by(size, a => List.filled_by(size, b => a == b))
  for (child, parent) in edges { is_below[child][parent] = true }
  for middle in 0..size {
    for a in 0..size {
      for b in 0..size {
        if is_below[a][middle] and is_below[middle][b] { is_below[a][b] = true }
      }
    }
  }

  is_below
}

// Any completion needs a separate node for each different set of lower bounds that some of the
// original nodes have, so this is the least size that one can be.
fn fewest_nodes(is_below: Relation) -> Size {
  if is_below.is_empty() { return 0 }
  all = List.filled_by(is_below.size, node => node)
  var bounds = Set<List<Int>>()
  for subset in 0..1 << is_below.size {
    chosen = all.filter(node => ((subset >> node) & 1) == 1)
    bounds.add(all.filter(a => chosen.all(b => is_below[a][b])))
  }

  bounds.size
}

fn check_joins_and_meets(h: Hierarchy, is_below: Relation) {
  nodes = h.nodes()
  for a, first in nodes {
    for b, second in nodes {
      expect (is_below[a][b] and is_below[b][a]) == (a == b)
      join = h.join(first, second).index
      meet = h.meet(first, second).index
      for c in 0..nodes.size {
        expect is_below[join][c] == (is_below[a][c] and is_below[b][c])
        expect is_below[c][meet] == (is_below[c][a] and is_below[c][b])
      }
    }
  }
}

fn sorted(nodes: [Node]) -> List<Node> { nodes.sorted_by(node => node.index) }

fn check_edges(h: Hierarchy, is_below: Relation) {
  nodes = h.nodes()
  var direct = List<Edge>()
  for a, child in nodes {
    for b, parent in nodes {
      // Only the two ends lie between the ends of a direct edge.
      between = nodes.count(c => is_below[a][c.index] and is_below[c.index][b])
      if between == 2 { direct.push(Edge { child, parent }) }
    }
  }

  expect h.edges().sorted_by(edge => (edge.child.index, edge.parent.index)) == direct
  for node in nodes {
    expect sorted(h.parents(node)) == direct.filter(e => e.child == node).map(e => e.parent)
    expect sorted(h.children(node)) == direct.filter(e => e.parent == node).map(e => e.child)
  }

  expect h.top() == nodes.first_where(top => is_below.all(row => row[top.index]))
  expect h.bottom() == nodes.first_where(bottom => not is_below[bottom.index].has(false))
}

fn names_of(h: Hierarchy, nodes: [Node]) -> List<Text> { nodes.map(node => h.label(node)).sorted() }

fn check_descriptions(h: Hierarchy, originals: [Node], is_below: Relation) {
  for node in h.nodes() {
    above = originals.filter(other => other != node and is_below[node.index][other.index])
    below = originals.filter(other => other != node and is_below[other.index][node.index])
    expect h.describe_fully(node)
      == Description { above: names_of(h, above), below: names_of(h, below) }

    lowest = above.filter(a => above.all(b => a == b or not is_below[b.index][a.index]))
    highest = below.filter(a => below.all(b => a == b or not is_below[a.index][b.index]))
    expect h.describe(node)
      == Description { above: names_of(h, lowest), below: names_of(h, highest) }
  }

  added = h.added()
  for node in added {
    expect h.label(node)
      == if h.top() == node {
        "(top)"
      } else if h.bottom() == node {
        "(bottom)"
      } else {
        "({h.describe(node).above.join(" & ")})"
      }
  }

  expect added.all(a => added.all(b => a == b or h.describe(a) != h.describe(b)))
  expect Set.of(names_of(h, h.nodes())).size == h.size()
}

// The originals come first, each before its ancestors, and then the added nodes.
fn check_listing(h: Hierarchy, names: [Text]) {
  nodes = h.nodes()
  expect nodes.map(node => node.index) == List.filled_by(h.size(), index => index)
  expect names_of(h, nodes[..names.size]) == names.sorted()
  expect h.added() == nodes[names.size..]
  expect h.added() == nodes.filter(node => h.name(node) is none)
  for at, original in nodes[..names.size] {
    expect not nodes[..at].any(earlier => h.is_a(original, earlier))
  }
}

// Completes a graph that has no cycle, and checks every rule on the result. Most callers only list
// the nodes that have no edges, but they may list any, and more than once.
fn check(size: Size, edges: [(Int, Int)]) {
  all = List.filled_by(size, node => node)
  edgeless = all.filter(node => not edges.any(((child, parent)) => node == child or node == parent))
  check_call(size, edges, edgeless)
  check_call(size, edges, all + edgeless)
}

fn check_call(size: Size, edges: [(Int, Int)], listed: [Int]) {
  names: List<Text> = List.filled_by(size, node => "{node}")
  listed_names = listed.map(node => names[node])
  before = reachability(size, edges)
  fewest = counting.fewest_nodes(size, edges)
  if size <= 12 { expect fewest == fewest_nodes(before) }
  if fewest > 0 {
    expect hierarchy.complete(named(edges), listed_names, max_nodes: fewest - 1) fails TooLarge {
      ..,
    }
  }

  h = hierarchy.complete(named(edges), listed_names, max_nodes: fewest)
  nodes = h.nodes()
  expect h.size() == fewest and nodes.size == fewest
  expect h.find("{size}") is none
  check_listing(h, names)
  expect h.stated_edges() == Set.of(named(edges)).keys().sorted()
  expect h.lone_originals()
    == names.filter(name => not named(edges).any(edge => name == edge.0 or name == edge.1)).sorted()

  originals = names.map(name => h.find(name) else panic("{name} was lost"))
  after = nodes.map(a => nodes.map(b => h.is_a(a, b)))
  for a, first in originals {
    expect h.name(first) == names[a]
    for b, second in originals { expect after[first.index][second.index] == before[a][b] }
  }

  check_joins_and_meets(h, after)
  check_edges(h, after)
  check_descriptions(h, originals, after)

  // The result is complete, so completing it again changes nothing.
  again = hierarchy.complete(h.edges().map(edge => ("{edge.child.index}", "{edge.parent.index}")))
  expect again.added().is_empty() and again.edges().size == h.edges().size
}

test "every graph of up to five nodes" {
  set_time_limit(120s)
  for size in 0..=5 {
    var pairs = List<(Int, Int)>()
    for parent in 0..size {
      for child in 0..parent { pairs.push((child, parent)) }
    }

    for subset in 0..1 << pairs.size {
      var edges = List<(Int, Int)>()
      for at, pair in pairs {
        if ((subset >> at) & 1) == 1 { edges.push(pair) }
      }

      check(size, edges)
    }
  }
}

type Small = Int where 0 <= it < 9

test "graphs with repeated edges, in any order" (pairs: List<(Small, Small)>) {
  set_time_limit(120s)
  check(9, pairs.filter(((a, b)) => a != b).map(((a, b)) => (max(a, b), min(a, b))))
}

// Two layers with many edges between them need the most new nodes.
test "five items of five kinds, with or without a top and a bottom" (
  seed: u32,
  has_top: Bool,
  has_bottom: Bool,
) {
  set_time_limit(120s)
  var rng = random.new(seed), edges = List<(Int, Int)>(), size = 10
  for item in 0..5 {
    for kind in 5..10 {
      if rng.below(3) > 0 { edges.push((item, kind)) }
    }
  }

  if has_top {
    for node in 0..size { edges.push((node, size)) }
    size += 1
  }

  if has_bottom {
    for node in 0..size { edges.push((size, node)) }
    size += 1
  }

  check(size, edges)
}

type Medium = Int where 13 <= it <= 40
type ParentCount = Int where 2 <= it <= 4

test "tangled graphs of up to forty nodes" (seed: u32, size: Medium, most_parents: ParentCount) {
  set_time_limit(120s)
  var rng = random.new(seed), edges = List<(Int, Int)>()
  for node in 1..size {
    for _ in 0..rng.below(most_parents + 1) { edges.push((node, rng.below(node))) }
  }

  rng.shuffle(edit edges)
  check(size, edges)
}

type Few = Int where 1 <= it <= 12

test "small designs" (seed: u32, classes: Few) {
  set_time_limit(120s)
  var rng = random.new(seed)
  graph = Design.draw(edit rng).graph(classes, edit rng)
  check(graph.size, graph.edges)
}

// Checks edges that may have a cycle. If they do, it's reported even though nothing fits the limit.
fn check_any(size: Size, edges: [(Int, Int)]) {
  is_below = reachability(size, edges)
  if not edges.any(((child, parent)) => is_below[parent][child]) { return check(size, edges) }

  given = named(edges)
  for max_nodes in [0, hierarchy.default_max_nodes] {
    _ = hierarchy.complete(given, max_nodes: max_nodes) catch Cycle(cycle) {
      expect 0 < cycle.names.size == Set.of(cycle.names).size
      for at, name in cycle.names {
        expect given.has((name, cycle.names[(at + 1) % cycle.names.size]))
      }

      continue
    }

    panic("a cycle was accepted")
  }
}

test "every graph of three nodes, with or without a cycle" {
  pairs = List.filled_by(9, n => (n / 3, n % 3))
  for subset in 0..1 << 9 {
    check_any(3, pairs.filter(((a, b)) => ((subset >> (3 * a + b)) & 1) == 1))
  }
}

test "graphs whose edges go in any direction" (pairs: List<(Small, Small)>) {
  set_time_limit(120s)
  edges = pairs.map(((a, b)) => (Int(a), Int(b)))
  check_any(9, edges)
  check_any(9, edges.filter(((a, b)) => a != b))
}
