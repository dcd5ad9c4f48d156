// Completes hierarchies of many shapes, near the default limit, and prints how long each took. Name
// some shapes as arguments to run only those.
import hierarchy { Hierarchy, TooLarge }
import random
import /tests/edges { named }
import /tests/shapes { Shape, edges_of, expected_size }
import /tests/timing { is_wanted, timed }

// Tries random pairs. A join is above both, and no step down from it still is. A meet is the
// reverse.
fn check_queries(h: Hierarchy) {
  nodes = h.nodes()
  var rng = random.new(3)
  for _ in 0..200 {
    a = nodes[rng.below(nodes.size)]
    b = nodes[rng.below(nodes.size)]
    join = h.join(a, b)
    meet = h.meet(a, b)
    if not (h.is_a(a, join) and h.is_a(b, join))
        or h.children(join).any(c => h.is_a(a, c) and h.is_a(b, c)) {
      panic("a join is wrong")
    }

    if not (h.is_a(meet, a) and h.is_a(meet, b))
        or h.parents(meet).any(p => h.is_a(p, a) and h.is_a(p, b)) {
      panic("a meet is wrong")
    }
  }
}

// Each edge still leads upward, to a node that's listed later.
fn check_edges_kept(h: Hierarchy, edges: [(Text, Text)]) {
  for (child, parent) in edges {
    lower = h.find(child) else panic("a child was lost")
    upper = h.find(parent) else panic("a parent was lost")
    if not h.is_a(lower, upper) or lower.index >= upper.index { panic("an edge was lost") }
  }
}

fn run(shape: Shape) {
  edges = named(edges_of(shape))
  (h, completing) = timed(() => hierarchy.complete(edges))
  (mentions, describing) = timed(() => {
    h.added().map(node => h.describe(node)).sum(found => found.above.size + found.below.size)
  })

  if h.size() != expected_size(shape) { panic("the size is wrong") }
  check_edges_kept(h, edges)
  check_queries(h)
  Console.print(
    "{shape.name}: {h.size()} nodes ({h.added().size} added) in {completing}, described by {mentions} names in {describing}"
  )
}

// This shape has exactly as many nodes as the default limit allows, once its bottom is added.
fn check_default_limit() {
  edges = named(edges_of(:flat))
  _ = hierarchy.complete(edges + [("one more", "0")]) catch TooLarge { max_nodes: 100_000 } {
    return
  }

  panic("100,001 nodes were accepted")
}

fn main() {
  check_default_limit()
  for shape in Shape.all {
    if is_wanted(shape.name) { run(shape) }
  }
}
