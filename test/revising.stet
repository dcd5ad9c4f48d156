// Makes thousands of changes to large hierarchies, and compares the time that each revision takes
// with the time to complete its result, or for unnamings, with that of removals. Name any of
// tests/shapes.stet's shapes as arguments to run those instead. The grid and the crown take
// minutes.
import hierarchy { Change, Hierarchy, Revision }
import random
import /tests/designs { Design }
import /tests/shapes { Shape, edges_of }

type Edges = List<(Text, Text)>

// Some changes add nodes to a shape that's already at the default limit.
const max_nodes = 200_000

fn named(edges: [(Int, Int)]) -> Edges { edges.map(((child, parent)) => ("{child}", "{parent}")) }

// Returns up to 5,000 of the items, in a random order.
fn sample<T: Copy>(items: [T]) -> List<T> {
  var rng = random.new(4), shuffled = copy items
  rng.shuffle(edit shuffled)
  shuffled.truncate(5_000)
  shuffled
}

fn revise_quickly(title: Str, before: Hierarchy, changes: [Change]) -> Revision {
  start = Clock.monotonic()
  revision = before.revise(changes, max_nodes)
  fresh = revision.fresh()
  revising = Clock.monotonic() - start

  (edges, lone) = (revision.hierarchy.stated_edges(), revision.hierarchy.lone_originals())
  restart = Clock.monotonic()
  again = hierarchy.complete(edges, lone, max_nodes)
  completing = Clock.monotonic() - restart

  Console.print(
    "{title}: {changes.size} changes in {revising}, against {completing} to complete its {again.size()} nodes ({fresh.size} fresh)"
  )
  if again.edges() != revision.hierarchy.edges() { panic("the saved lists give other edges") }

  // This allows for a busy machine. A revision usually takes less than twice as long.
  if revising > completing * 4 + 2s { panic("that was too slow") }
  revision
}

fn check_only_names_changed(before: Hierarchy, revision: Revision) {
  after = before.nodes().map(node => revision.counterpart(node) else panic("a node vanished"))
  h = revision.hierarchy
  if Set.of(after).size != before.size() or h.size() != before.size() { panic("the nodes changed") }

  edges = before.edges().map(edge => (after[edge.child.index], after[edge.parent.index]))
  if Set.of(edges) != Set.of(h.edges().map(edge => (edge.child, edge.parent))) {
    panic("the order changed")
  }
}

// Names some of the added nodes, and then takes those names back.
fn try_naming(title: Str, before: Hierarchy) {
  nodes = sample(before.added())
  changes = nodes.map(node => Change.name(node, "named {node.index}"))
  revision = revise_quickly("{title}, naming", before, changes)
  check_only_names_changed(before, revision)
  try_unnaming(title, revision.hierarchy, nodes.map(node => "named {node.index}"))
}

// Compares unnaming these originals with removing them.
fn try_unnaming(title: Str, before: Hierarchy, names: [Text]) {
  unnamings = names.map(name => Change.unname(before.find(name) else panic("{name} is missing")))
  removals = names.map(name => Change.remove(name))
  start = Clock.monotonic()
  revision = before.revise(unnamings)
  unnaming = Clock.monotonic() - start

  restart = Clock.monotonic()
  removed = before.revise(removals).hierarchy
  removing = Clock.monotonic() - restart

  Console.print(
    "{title}, unnaming: {names.size} changes in {unnaming}, against {removing} to remove"
  )
  check_only_names_changed(before, revision)
  if revision.hierarchy.stated_edges() != removed.stated_edges() { panic("the edges differ") }
  if unnaming > removing * 4 + 2s { panic("that was too slow") }
}

// Makes every other kind of change in turn. The edges that are unlinked are linked again.
fn try_editing(title: Str, before: Hierarchy) {
  var changes = List<Change>(), gone = Set<Text>()
  for at, (child, parent) in sample(before.stated_edges()) {
    if gone.has(child) or gone.has(parent) { continue }
    changes.extend([:unlink(child, parent), :link(child, parent)])
    changes.extend([:add("new {at}"), :link("new {at}", parent)])
    changes.extend([:rename(parent, "spare"), :rename("spare", parent)])
    if at % 2 == 0 and gone.add(child) { changes.push(:remove(child)) }
  }

  _ = revise_quickly("{title}, editing", before, changes)
}

fn try_all(title: Str, edges: Edges) {
  before = hierarchy.complete(edges)
  try_naming(title, before)
  try_editing(title, before)
}

// Each node of a long line has a leaf, or else another parent. The line is removed from either end.
fn try_removing_a_line(length: Size) {
  line = List.filled_by(length, n => (n, n + 1))
  leaves = List.filled_by(length, n => (length + 1 + n, n + 1))
  roots = leaves.map(((leaf, node)) => (node, leaf))
  with_leaves = hierarchy.complete(named(line + leaves))
  with_roots = hierarchy.complete(named(line + roots))
  upward = List.filled_by(length - 1, n => Change.remove("{n + 1}"))
  unlinks = leaves.map(((leaf, _)) => Change.unlink("{leaf}", "{length}"))
  for (way, changes) in [("upward", upward), ("downward", upward.reversed())] {
    _ = revise_quickly("a line with roots, removing {way}", with_roots, changes)
    _ = revise_quickly("a line with leaves, removing {way}", with_leaves, changes)
    _ = revise_quickly("the same, and then unlinking", with_leaves, changes + copy unlinks)
  }
}

// Removing the hub links every leaf to every kind, until the kinds are removed too.
fn try_removing_a_hub(width: Size) {
  var edges: Edges = [], changes: List<Change> = [:remove("hub")]
  for n in 0..width {
    edges.extend([("leaf {n}", "hub"), ("hub", "kind {n}"), ("kind {n}", "root")])
    changes.push(:remove("kind {n}"))
  }

  _ = revise_quickly("a hub and its parents, removing", hierarchy.complete(edges), changes)
}

// One node loses all its parents, by removals and unlinks in turn.
fn try_losing_parents(width: Size) {
  edges = named(List.filled_by(width, n => (0, n + 1)))
  changes = List<Change>.filled_by(width, n => if n % 2 == 0 {
    :remove("{n + 1}")
  } else {
    :unlink("0", "{n + 1}")
  })

  _ = revise_quickly("a node with many parents, losing them", hierarchy.complete(edges), changes)
}

// Unnames all but the border of a grid, so that each counterpart depends on a long line of others.
fn try_unnaming_a_grid(width: Size, height: Size) {
  var edges = List<(Int, Int)>(), inside = List<Text>()
  for cell in 0..width * height {
    (x, y) = (cell % width, cell / width)
    if x > 0 { edges.push((cell, cell - 1)) }
    if y > 0 { edges.push((cell, cell - width)) }
    if 0 < x < width - 1 and 0 < y < height - 1 { inside.push("{cell}") }
  }

  try_unnaming("a grid of {width} by {height}", hierarchy.complete(named(edges)), inside)
}

// The diamonds stand on each other, and every hub where two of them touch is unnamed.
fn try_unnaming_diamonds(count: Size) {
  var edges: Edges = []
  for n in 0..count {
    for side in ["left", "right"] {
      edges.extend([("hub {n}", "{side} {n}"), ("{side} {n}", "hub {n + 1}")])
    }
  }

  hubs = List<Text>.filled_by(count + 1, n => "hub {n}")
  try_unnaming("a line of diamonds", hierarchy.complete(edges), hubs)
}

// Each node that's unnamed has a parent of its own, and two that they all share. The originals
// below those two are numbered far apart, since half of them are also under a taller root.
fn try_unnaming_under_shared_parents(count: Size) {
  var edges = named(List.filled_by(6, n => (n + 1, n)))
  edges.extend([("one", "both"), ("other", "both"), ("one's", "one"), ("other's", "other")])
  for n in 0..count {
    edges.extend([("a{n}", "node {n}"), ("b{n}", "node {n}"), ("c{n}", "own {n}")])
    edges.extend([("node {n}", "own {n}"), ("node {n}", "one"), ("node {n}", "other")])
    edges.extend([("a{n}", "branch {n}"), ("branch {n}", "0")])
  }

  nodes = List<Text>.filled_by(count, n => "node {n}")
  try_unnaming("two shared parents", hierarchy.complete(edges), nodes)
}

// A square grid with only its border named, so that nearly all its nodes are added.
fn hollow_grid(side: Size) -> Edges {
  var edges: Edges = []
  for n in 0..side {
    for (low, high) in [("a", "A"), ("b", "B")] {
      edges.extend([
        ("{low}{n}", "{low}{n + 1}"),
        ("{high}{n}", "{high}{n + 1}"),
        ("{low}{n}", "{high}{n}"),
      ])
    }
  }

  edges + [("a{side}", "B0"), ("b{side}", "A0")]
}

fn try_shape(shape: Shape) { try_all(shape.name, named(edges_of(shape))) }

fn main() {
  wanted = Env.args()
  if not wanted.is_empty() {
    for shape in Shape.all {
      if wanted.any(name => name == shape.name) { try_shape(shape) }
    }

    return
  }

  try_removing_a_line(40_000)
  try_removing_a_hub(20_000)
  try_losing_parents(90_000)
  try_unnaming_a_grid(120, 120)
  try_unnaming_a_grid(3, 1_000)
  try_unnaming_diamonds(33_333)
  try_unnaming_under_shared_parents(16_000)
  try_all("a hollow grid", hollow_grid(120))
  for seed in 0..3 {
    var rng = random.new(seed)
    design = Design.draw(edit rng)
    classes = if design.is_tangled { 1_000 } else if design.is_nullable { 15_000 } else { 40_000 }
    try_all("{design}", named(design.graph(classes, edit rng).edges))
  }

  for shape in [Shape.chain, :nulls, :taxonomy, :classes] { try_shape(shape) }
}
