// Checks that everyday hierarchies take time and memory in proportion to their size. Each is large
// enough that work which grew with the square of its size would go over a limit.
import hierarchy { Hierarchy }
import random
import tasks
import /tests/designs { Design }
import /tests/edges { Edges, named }
import /tests/families { catalog, common_interface, function_types, nullable }
import /tests/shapes { edges_of }
import /tests/timing { exit_code, passes_within }

// None of these needs more than a few seconds, or 100 MB.
const limits = tasks.Limits { cpu: :total(20s), memory: 500 << 20 }

// Makes every call that a caller might make for each node. describe_fully is left out, since its
// answers really can add up to the square of the size.
fn ask_about_each_node(h: Hierarchy) {
  nodes = h.nodes()
  for node in nodes {
    _ = (h.size(), h.label(node), h.describe(node), h.parents(node), h.children(node))
    if h.name(node) is some(name) { _ = h.find(name) }
    for other in nodes.first_items(3) {
      _ = (h.is_a(node, other), h.join(node, other) == h.top(), h.meet(node, other) == h.bottom())
    }
  }
}

// Completes the hierarchy and asks about each node. Returns false if that goes over a limit.
fn is_quick(title: Str, edges: Edges) -> Bool {
  passes_within(limits, title, () => ask_about_each_node(hierarchy.complete(edges)))
}

fn main() -> u8 {
  var results: List<Bool> = [
    is_quick("a common interface", common_interface(30_000)),
    is_quick("a catalog", catalog(40_000)),
    is_quick("nullable classes", nullable(10_000, ["null"])),
    is_quick("function types", function_types(12_000, 8)),
    is_quick("unrelated pairs", named(edges_of(:pairs))),
  ]
  for seed in 0..16 {
    var rng = random.new(seed)
    design = Design.draw(edit rng)

    // A tangled design's completion grows faster than the design does, and soon passes max_nodes.
    classes = if design.is_tangled { 1_000 } else if design.is_nullable { 15_000 } else { 40_000 }
    results.push(is_quick("{design}", named(design.graph(classes, edit rng).edges)))
  }

  exit_code(results)
}
