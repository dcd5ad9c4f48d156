// Makes thousands of changes to large hierarchies, and compares the time that each revision takes
// with the time to complete its result. Name any of tests/shapes.stet's shapes as arguments to run
// those instead. The grid and the crown take minutes.
import hierarchy { Change, Hierarchy, Revision }
import random
import /tests/edges { Edges, named }
import /tests/families { kinds }
import /tests/large_revisions {
  check_about_as_quick, check_only_names_changed, large_graphs, sample,
}
import /tests/shapes { Shape, edges_of }
import /tests/timing { is_wanted, timed }

// Some changes add nodes to a shape that's already at the default limit.
const max_nodes = 200_000

fn revise_quickly(title: Str, before: Hierarchy, changes: [Change]) -> Revision {
  ((revision, fresh), revising) = timed(() => {
    made = before.revise(changes, max_nodes)
    added = made.fresh()
    (made, added)
  })

  (edges, lone) = (revision.hierarchy.stated_edges(), revision.hierarchy.lone_originals())
  (again, completing) = timed(() => hierarchy.complete(edges, lone, max_nodes))

  Console.print(
    "{title}: {changes.size} changes in {revising}, against {completing} to complete its {again.size()} nodes ({fresh.size} fresh)"
  )
  if again.edges() != revision.hierarchy.edges() { panic("the saved lists give other edges") }
  check_about_as_quick(revising, completing)
  revision
}

fn try_naming(title: Str, before: Hierarchy) {
  changes = sample(before.added()).map(node => Change.name(node, "named {node.index}"))
  revision = revise_quickly("{title}, naming", before, changes)
  check_only_names_changed(before, revision)
}

// Makes every other kind of change in turn. The edges that are unlinked are linked again.
fn try_editing(title: Str, before: Hierarchy) {
  var changes = List<Change>(), gone = Set<Text>()
  for at, (child, parent) in sample(before.stated_edges()) {
    if gone.has(child) or gone.has(parent) { continue }
    changes.extend([:unlink(child, parent), :link(child, parent)])
    changes.extend([:add("new {at}"), :link("new {at}", parent)])
    changes.extend([:rename(parent, "spare"), :rename("spare", parent)])
    if at % 2 == 0 and gone.add(child) { changes.push(:remove(child)) }
  }

  _ = revise_quickly("{title}, editing", before, changes)
}

fn try_all(title: Str, edges: Edges) {
  before = hierarchy.complete(edges)
  try_naming(title, before)
  try_editing(title, before)
}

// Each node of a long line has a leaf, or else another parent. The line is removed from either end.
fn try_removing_a_line(length: Size) {
  line = List.filled_by(length, n => (n, n + 1))
  leaves = List.filled_by(length, n => (length + 1 + n, n + 1))
  roots = leaves.map(((leaf, node)) => (node, leaf))
  with_leaves = hierarchy.complete(named(line + leaves))
  with_roots = hierarchy.complete(named(line + roots))
  upward = List.filled_by(length - 1, n => Change.remove("{n + 1}"))
  unlinks = leaves.map(((leaf, _)) => Change.unlink("{leaf}", "{length}"))
  for (way, changes) in [("upward", upward), ("downward", upward.reversed())] {
    _ = revise_quickly("a line with roots, removing {way}", with_roots, changes)
    _ = revise_quickly("a line with leaves, removing {way}", with_leaves, changes)
    _ = revise_quickly("the same, and then unlinking", with_leaves, changes + copy unlinks)
  }
}

// Removing the hub links every leaf to every kind, until the kinds are removed too.
fn try_removing_a_hub(width: Size) {
  changes = [Change.remove("hub")] + List.filled_by(width, n => Change.remove("kind{n}"))
  before = hierarchy.complete(kinds(width, 1))
  _ = revise_quickly("a hub and its parents, removing", before, changes)
}

// Removes all that lies between some leaves and the roots that they end up under. That's a line of
// layers, each of one node or many, and the highest layer's nodes each have all the roots as
// parents.
fn try_removing_layers(seed: Int) {
  var rng = random.new(seed)
  roots = [2, 33, 100, 400][rng.below(4)]
  (leaves, width) = (200_000 / max(roots, 20), [200, 3_000][rng.below(2)])
  var edges: Edges = [], changes = List<Change>()
  var lower = List<Text>.filled_by(leaves, n => "leaf {n}")
  layers = List.filled_by(rng.below(4), _ => [1, width][rng.below(2)])
  for at, size in layers + [1, width] {
    upper = List<Text>.filled_by(size, n => "{n} of layer {at}")
    for n in 0..max(lower.size, size) { edges.push((lower[n % lower.size], upper[n % size])) }
    for name in upper { changes.push(:remove(name)) }
    lower = upper
  }

  for name in lower {
    for root in 0..roots { edges.push((name, "root {root}")) }
  }

  if rng.chance(0.5) { rng.shuffle(edit changes) }
  title = "layers of {layers + [1, width]} under {roots} roots, removing"
  revised = revise_quickly(title, hierarchy.complete(edges), changes).hierarchy
  if revised.stated_edges().size != leaves * roots { panic("a leaf lost a root") }
}

// Each node of a line has a leaf, and states its edges to the same roots. The line is removed.
fn try_removing_a_line_under_roots(length: Size, roots: Size) {
  var edges: Edges = []
  for n in 0..length {
    edges.extend([("leaf {n}", "{n}"), ("{n}", "{n + 1}")])
    for root in 0..roots { edges.push(("{n}", "root {root}")) }
  }

  changes = List.filled_by(length, n => Change.remove("{n}"))
  _ = revise_quickly("a line under {roots} roots, removing", hierarchy.complete(edges), changes)
}

// One node loses all its parents, by removals and unlinks in turn.
fn try_losing_parents(width: Size) {
  edges = named(List.filled_by(width, n => (0, n + 1)))
  changes = List<Change>.filled_by(width, n => if n % 2 == 0 {
    :remove("{n + 1}")
  } else {
    :unlink("0", "{n + 1}")
  })

  _ = revise_quickly("a node with many parents, losing them", hierarchy.complete(edges), changes)
}

fn try_shape(shape: Shape) { try_all(shape.name, named(edges_of(shape))) }

fn main() {
  if not Env.args().is_empty() {
    for shape in Shape.all {
      if is_wanted(shape.name) { try_shape(shape) }
    }

    return
  }

  try_removing_a_line(40_000)
  try_removing_a_hub(20_000)
  for seed in 0..8 { try_removing_layers(seed) }
  try_removing_a_line_under_roots(5_000, 40)
  try_losing_parents(90_000)
  for (title, edges) in large_graphs() { try_all(title, edges) }
}
