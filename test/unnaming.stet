// Unnames thousands of nodes of large hierarchies, and compares the time with that of removing
// them.
import hierarchy { Change, Hierarchy }
import /tests/edges { Edges, named }
import /tests/families { grid }
import /tests/large_revisions {
  check_about_as_quick, check_only_names_changed, large_graphs, sample,
}
import /tests/timing { timed }

// Compares unnaming these originals with removing them.
fn try_unnaming(title: Str, before: Hierarchy, names: [Text]) {
  unnamings = names.map(name => Change.unname(before.find(name) else panic("{name} is missing")))
  removals = names.map(name => Change.remove(name))
  (revision, unnaming) = timed(() => before.revise(unnamings))
  (removed, removing) = timed(() => before.revise(removals).hierarchy)

  Console.print(
    "{title}, unnaming: {names.size} changes in {unnaming}, against {removing} to remove"
  )
  check_only_names_changed(before, revision)
  if revision.hierarchy.stated_edges() != removed.stated_edges() { panic("the edges differ") }
  check_about_as_quick(unnaming, removing)
}

// Names some of the added nodes, and then takes those names back.
fn try_taking_names_back(title: Str, edges: Edges) {
  before = hierarchy.complete(edges)
  nodes = sample(before.added())
  revision = before.revise(nodes.map(node => Change.name(node, "named {node.index}")))
  try_unnaming(title, revision.hierarchy, nodes.map(node => "named {node.index}"))
}

// Unnames all but the border of a grid, so that each counterpart depends on a long line of others.
fn try_unnaming_a_grid(width: Size, height: Size) {
  var inside = List<Text>()
  for y in 1..height - 1 {
    for x in 1..width - 1 { inside.push("{y * width + x}") }
  }

  before = hierarchy.complete(named(grid(width, height)))
  try_unnaming("a grid of {width} by {height}", before, inside)
}

// The diamonds stand on each other, and every hub where two of them touch is unnamed.
fn try_unnaming_diamonds(count: Size) {
  var edges: Edges = []
  for n in 0..count {
    for side in ["left", "right"] {
      edges.extend([("hub {n}", "{side} {n}"), ("{side} {n}", "hub {n + 1}")])
    }
  }

  hubs = List<Text>.filled_by(count + 1, n => "hub {n}")
  try_unnaming("a line of diamonds", hierarchy.complete(edges), hubs)
}

// Each node that's unnamed has a parent of its own, and two that they all share. The originals
// below those two are numbered far apart, since half of them are also under a taller root.
fn try_unnaming_under_shared_parents(count: Size) {
  var edges = named(List.filled_by(6, n => (n + 1, n)))
  edges.extend([("one", "both"), ("other", "both"), ("one's", "one"), ("other's", "other")])
  for n in 0..count {
    edges.extend([("a{n}", "node {n}"), ("b{n}", "node {n}"), ("c{n}", "own {n}")])
    edges.extend([("node {n}", "own {n}"), ("node {n}", "one"), ("node {n}", "other")])
    edges.extend([("a{n}", "branch {n}"), ("branch {n}", "0")])
  }

  nodes = List<Text>.filled_by(count, n => "node {n}")
  try_unnaming("two shared parents", hierarchy.complete(edges), nodes)
}

fn main() {
  try_unnaming_a_grid(120, 120)
  try_unnaming_a_grid(3, 1_000)
  try_unnaming_diamonds(33_333)
  try_unnaming_under_shared_parents(16_000)
  for (title, edges) in large_graphs() { try_taking_names_back(title, edges) }
}
