// Checks that everyday hierarchies take time and memory in proportion to their size. Each is large
// enough that work which grew with the square of its size would go over a limit.
import hierarchy { Hierarchy }
import random
import tasks
import /tests/designs { Design }
import /tests/edges { Edges, named }

// None of these needs more than a few seconds, or 100 MB.
const limits = tasks.Limits { cpu: :total(20s), memory: 500 << 20 }

// Makes every call that a caller might make for each node. describe_fully is left out, since its
// answers really can add up to the square of the size.
fn ask_about_each_node(h: Hierarchy) {
  nodes = h.nodes()
  for node in nodes {
    _ = (h.size(), h.label(node), h.describe(node), h.parents(node), h.children(node))
    if h.name(node) is some(name) { _ = h.find(name) }
    for other in nodes.first_items(3) {
      _ = (h.is_a(node, other), h.join(node, other) == h.top(), h.meet(node, other) == h.bottom())
    }
  }
}

// Completes the hierarchy and asks about each node. Returns false if that goes over a limit.
fn is_quick(title: Str, edges: Edges) -> Bool {
  start = Clock.monotonic()
  size = tasks.isolated(limits, () => {
    h = hierarchy.complete(edges)
    ask_about_each_node(h)
    h.size()
  }) catch e {
    Console.print("{title}: FAILED: {e}")
    return false
  }

  Console.print("{title}: {size} nodes in {Clock.monotonic() - start}")
  true
}

// Each family has two classes, and one of them has an interface, as with Java's Serializable.
fn common_interface(families: Int) -> Edges {
  var edges: Edges = [("interface", "root")]
  for family in 0..families {
    edges.push(("family {family}", "root"))
    edges.push(("plain {family}", "family {family}"))
    edges.push(("marked {family}", "family {family}"))
    edges.push(("marked {family}", "interface"))
  }

  edges
}

// Each row of a table gives a product's edges, and repeats those of its brand and its color.
fn catalog(rows: Int) -> Edges {
  var edges: Edges = []
  for row in 0..rows {
    (brand, color) = ("brand {row / 4}", "color {row % 4}")
    edges.extend([("{row}", brand), (brand, "branded"), ("{row}", color), (color, "colored")])
  }

  edges
}

// As in Kotlin, each class has a nullable version, which is above both it and the type of null.
fn nullable_classes(classes: Int) -> Edges {
  var edges: Edges = []
  for class in 1..classes { edges.extend([("{class}?", "0?"), ("{class}", "0")]) }
  for class in 0..classes {
    edges.extend([("{class}", "{class}?"), ("null", "{class}?")])
  }

  edges
}

// A function that takes a more general class is a more special type, so the tree is upside down.
// Each type is also at one of several levels. A node's child with the most ancestors is then often
// not the one with the most descendants.
fn function_types(classes: Int, levels: Int) -> Edges {
  var rng = random.new(1), edges: Edges = []
  for class in 0..classes {
    superclass = if class > 0 { rng.below(class) } else { 0 }
    for level in 0..levels {
      if class > 0 {
        edges.push(("{superclass} at {level}", "{class} at {level}"))
      }

      if level > 0 { edges.push(("{class} at {level - 1}", "{class} at {level}")) }
    }
  }

  edges
}

// Only an added node can be the top or the bottom of these.
fn unrelated_pairs(count: Int) -> Edges { List.filled_by(count, n => ("child {n}", "parent {n}")) }

fn main() -> u8 {
  var results: List<Bool> = [
    is_quick("a common interface", common_interface(30_000)),
    is_quick("a catalog", catalog(40_000)),
    is_quick("nullable classes", nullable_classes(10_000)),
    is_quick("function types", function_types(12_000, 8)),
    is_quick("unrelated pairs", unrelated_pairs(49_999)),
  ]
  for seed in 0..16 {
    var rng = random.new(seed)
    design = Design.draw(edit rng)

    // A tangled design's completion grows faster than the design does, and soon passes max_nodes.
    classes = if design.is_tangled { 1_000 } else if design.is_nullable { 15_000 } else { 40_000 }
    results.push(is_quick("{design}", named(design.graph(classes, edit rng).edges)))
  }

  if results.has(false) { 1 } else { 0 }
}
