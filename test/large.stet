// Completes hierarchies of many shapes, near the default limit, and prints how long each took. Name
// some shapes as arguments to run only those.
import hierarchy { Hierarchy }
import random

type Shape = chain | flat | pairs | nulls | tree | comb | grid | crown | taxonomy | classes

// Each edge is a child's number and its parent's.
fn edges_of(shape: Shape) -> List<(Int, Int)> {
  match shape {
    :chain => List.filled_by(99_999, n => (n + 1, n))
    :flat => List.filled_by(99_998, n => (n + 1, 0))
    :pairs => List.filled_by(49_999, n => (2 * n, 2 * n + 1))
    // Two nodes are below all the rest.
    :nulls => List.filled_by(2 * 99_995, n => (n % 2, 2 + n / 2))
    :tree => List.filled_by(99_998, n => (n + 1, n / 10))
    :comb => List.filled_by(99_998, n => (n + 1, n / 2 * 2))
    :grid => grid(316)
    :crown => crown(16)
    :taxonomy => taxonomy(50_000)
    :classes => classes(30_000)
  }
}

// The sizes that follow from a shape's structure. The random shapes have none.
table expected_size(shape: Shape) -> Int? {
  :chain or :flat or :pairs or :nulls or :tree or :comb => 100_000
  :grid                 => 316 * 316
  :crown                => 1 << 16
  :taxonomy or :classes => none
}

fn grid(side: Int) -> List<(Int, Int)> {
  var edges = List<(Int, Int)>()
  for cell in 0..side * side {
    if cell % side > 0 { edges.push((cell, cell - 1)) }
    if cell >= side { edges.push((cell, cell - side)) }
  }

  edges
}

// Each item is below all but one of the kinds.
fn crown(size: Int) -> List<(Int, Int)> {
  var edges = List<(Int, Int)>()
  for item in 0..size {
    for kind in 0..size {
      if item != kind { edges.push((item, size + kind)) }
    }
  }

  edges
}

// A random tree in which one node in twenty has a second parent, from anywhere.
fn taxonomy(size: Int) -> List<(Int, Int)> {
  var rng = random.new(1), edges = List<(Int, Int)>()
  for node in 1..size {
    edges.push((node, rng.below(node)))
    if rng.below(20) == 0 { edges.push((node, rng.below(node))) }
  }

  edges
}

// Each class has a superclass, and half have one of 200 interfaces too. As in Scala, a null type is
// below all the classes, and another type is below that and the one type that isn't a class.
fn classes(size: Int) -> List<(Int, Int)> {
  (null, number, nothing) = (size, size + 1, size + 2)
  var rng = random.new(2), edges = List.filled_by(200, n => (n + 1, 0))
  for class in 201..size {
    edges.push(
      (class, if class == 201 or rng.below(2) == 0 { 0 } else { 201 + rng.below(class - 201) })
    )
    if rng.below(2) == 0 { edges.push((class, 1 + rng.below(200))) }
    edges.push((null, class))
  }

  edges + [(number, 0), (nothing, number), (nothing, null)]
}

// Tries random pairs. A join is above both, and no step down from it still is. A meet is the
// reverse.
fn check_queries(h: Hierarchy) {
  nodes = h.nodes()
  var rng = random.new(3)
  for _ in 0..200 {
    a = nodes[rng.below(nodes.size)]
    b = nodes[rng.below(nodes.size)]
    join = h.join(a, b)
    meet = h.meet(a, b)
    if not (h.is_a(a, join) and h.is_a(b, join))
        or h.children(join).any(c => h.is_a(a, c) and h.is_a(b, c)) {
      panic("a join is wrong")
    }

    if not (h.is_a(meet, a) and h.is_a(meet, b))
        or h.parents(meet).any(p => h.is_a(p, a) and h.is_a(p, b)) {
      panic("a meet is wrong")
    }
  }
}

fn run(shape: Shape) {
  edges: List<(Text, Text)> = edges_of(shape).map(((child, parent)) => ("{child}", "{parent}"))
  start = Clock.monotonic()
  h = hierarchy.complete(edges)
  built = Clock.monotonic()
  mentions =
    h.added().map(node => h.describe(node)).sum(found => found.above.size + found.below.size)
  described = Clock.monotonic()

  if expected_size(shape) is some(size) and h.size() != size { panic("the size is wrong") }
  check_queries(h)
  Console.print(
    "{shape.name}: {h.size()} nodes ({h.added().size} added) in {built - start}, described by {mentions} names in {described - built}"
  )
}

fn main() {
  wanted = Env.args()
  for shape in Shape.all {
    if wanted.is_empty() or wanted.any(name => name == shape.name) { run(shape) }
  }
}
