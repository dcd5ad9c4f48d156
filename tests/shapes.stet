// Ten fixed hierarchies near the default limit, and the size that each one completes to.
import random
import ./edges { NumberedEdges }
import ./families { crown, grid }

pub type Shape = chain | flat | pairs | nulls | tree | comb | grid | crown | taxonomy | classes

pub fn edges_of(shape: Shape) -> NumberedEdges {
  match shape {
    :chain => List.filled_by(99_999, n => (n + 1, n))
    :flat => List.filled_by(99_998, n => (n + 1, 0))
    :pairs => List.filled_by(49_999, n => (2 * n, 2 * n + 1))
    // Two nodes are below all the rest.
    :nulls => List.filled_by(2 * 99_995, n => (n % 2, 2 + n / 2))
    :tree => List.filled_by(99_998, n => (n + 1, n / 10))
    :comb => List.filled_by(99_998, n => (n + 1, n / 2 * 2))
    :grid => grid(316, 316)
    :crown => crown(16)
    :taxonomy => taxonomy(50_000)
    :classes => classes(30_000)
  }
}

// Most sizes follow from a shape's structure. slow/recount.stet works out the two random ones.
pub table expected_size(shape: Shape) -> Int {
  :chain or :flat or :pairs or :nulls or :tree or :comb => 100_000
  :grid     => 316 * 316
  :crown    => 1 << 16
  :taxonomy => 63_199
  :classes  => 31_290
}

// A random tree in which one node in twenty has a second parent, from anywhere.
fn taxonomy(size: Int) -> NumberedEdges {
  var rng = random.new(1), edges = NumberedEdges()
  for node in 1..size {
    edges.push((node, rng.below(node)))
    if rng.below(20) == 0 { edges.push((node, rng.below(node))) }
  }

  edges
}

// Each class has a superclass, and half have one of 200 interfaces too. As in Scala, a null type is
// below all the classes, and another type is below that and the one type that isn't a class.
fn classes(size: Int) -> NumberedEdges {
  (null, number, nothing) = (size, size + 1, size + 2)
  var rng = random.new(2), edges = List.filled_by(200, n => (n + 1, 0))
  for class in 201..size {
    edges.push(
      (class, if class == 201 or rng.below(2) == 0 { 0 } else { 201 + rng.below(class - 201) })
    )
    if rng.below(2) == 0 { edges.push((class, 1 + rng.below(200))) }
    edges.push((null, class))
  }

  edges + [(number, 0), (nothing, number), (nothing, null)]
}
