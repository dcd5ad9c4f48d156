// Checks revisions against the rules in README.md and NOTES.md, by a model that makes each change
// on plain lists of names.
import hierarchy { Change, Cycle, Hierarchy, Node, Reason, Refused, Revision, TooLarge }
import random { Rng }
import ./edges { Edges }

type Model {
  originals: List<Text> = [],
  edges: Edges = [],
  // The old nodes that were originals or have been named, and what each is called now.
  known: List<(Node, Text)> = [],
}

fn Model.link(edit self, child: Text, parent: Text) {
  @originals.push_unique(child)
  @originals.push_unique(parent)
  @edges.push_unique((child, parent))
}

fn Model.name_nodes(edit self, before: Hierarchy, changes: [Change]) {
  for position, change in changes {
    :name(node, name) = change else continue
    if @known.first_where(pair => pair.0 == node) is some((_, earlier)) {
      refuse(position, :already_named, [earlier, name])
    }

    if @originals.has(name) { refuse(position, :name_taken, [name]) }
    @originals.push(name)
    @known.push((node, name))
  }

  known = @known
  for (lower, child) in known {
    for (upper, parent) in known {
      // Only the two ends lie between the ends of an edge to a nearest original.
      between = known.count(((node, _)) => before.is_a(lower, node) and before.is_a(node, upper))
      is_new = before.name(lower) is none or before.name(upper) is none
      if between == 2 and is_new { @link(child, parent) }
    }
  }
}

fn Model.unname_nodes(edit self, before: Hierarchy, changes: [Change]) {
  for position, change in changes {
    :unname(node) = change else continue
    (_, name) = copy @known.first_where(pair => pair.0 == node)
      else fail Refused { position, reason: :not_named, names: [] }

    @apply(position, :remove(name))
    has_vanished = hierarchy.complete(@edges, @originals).size() < before.size()
    if has_vanished { refuse(position, :name_needed, [name]) }
  }
}

fn renamed(name: Text, from: Text, to: Text) -> Text {
  if name == from { to } else { name }
}

fn Model.apply(edit self, position: Size, change: Change) {
  match change {
    :name(_, _) | :unname(_) => {}
    :add(name) => @originals.push_unique(name)
    :link(child, parent) => @link(child, parent)
    :unlink(child, parent) => {
      if not @edges.has((child, parent)) { refuse(position, :not_stated, [child, parent]) }
      @edges.retain(edge => edge != (child, parent))
    }
    :rename(from, to) => {
      if not @originals.has(from) { refuse(position, :unknown_name, [from, to]) }
      if from != to and @originals.has(to) { refuse(position, :name_taken, [from, to]) }
      @known = @known.map(((node, name)) => (node, renamed(name, from, to)))
      @originals = @originals.map(name => renamed(name, from, to))
      @edges =
        @edges.map(((child, parent)) => (renamed(child, from, to), renamed(parent, from, to)))
    }
    :remove(name) => {
      if not @originals.has(name) { refuse(position, :unknown_name, [name]) }
      children = @edges.filter(edge => edge.1 == name).map(edge => edge.0)
      parents = @edges.filter(edge => edge.0 == name).map(edge => edge.1)
      for child in children {
        for parent in parents { @edges.push_unique((child, parent)) }
      }

      @edges.retain(edge => edge.0 != name and edge.1 != name)
      @originals.retain(other => other != name)
      @known.retain(pair => pair.1 != name)
    }
  }
}

fn refuse(position: Size, reason: Reason, names: List<Text>) {
  fail Refused { position, reason, names }
}

fn Model.lone(self) -> List<Text> {
  @originals.filter(name => not @edges.any(edge => edge.0 == name or edge.1 == name)).sorted()
}

fn Model.original(self, node: Node, after: Hierarchy) -> Node? {
  after.find((try @known.first_where(pair => pair.0 == node)).1)
}

fn Model.counterpart(
  self,
  node: Node,
  before: Hierarchy,
  changes: [Change],
  after: Hierarchy,
) -> Node? {
  is_named = changes.any(change => change is :name(n, _) and n == node)
  if (before.name(node) is not none or is_named) and not changes.has(:unname(node)) {
    return @original(node, after)
  }

  var bounds = List<Node>()
  for name in before.describe(node).above {
    above = before.find(name) else panic("it's in a description")
    bounds.push(try @counterpart(above, before, changes, after))
  }

  below = after.nodes().filter(lower => bounds.all(bound => after.is_a(lower, bound)))
  below.first_where(highest => below.all(lower => after.is_a(lower, highest)))
}

fn model_after(before: Hierarchy, changes: [Change]) -> Model {
  known = before.nodes().filter_map(node => (node, copy try before.name(node)))
  var model = Model { originals: known.map(pair => pair.1), edges: before.stated_edges(), known }
  model.name_nodes(before, changes)
  model.unname_nodes(before, changes)
  for position, change in changes { model.apply(position, change) }
  model
}

type Failure = refused(Refused) | cycle(Cycle) | too_large(TooLarge)

fn failure_of(run: fn() fails Refused | Cycle | TooLarge) -> Failure? {
  run() catch e {
    return match e {
      Refused(refused) => :refused(refused)
      Cycle(cycle) => :cycle(cycle)
      TooLarge(error) => :too_large(error)
    }
  }

  none
}

// Revises the hierarchy and checks the outcome. Returns the new hierarchy, if there is one.
fn check(before: Hierarchy, changes: [Change], max_nodes: Size?) -> Hierarchy? {
  limit = max_nodes else before.max_nodes
  failure = failure_of(() => { _ = before.revise(changes, max_nodes) })
  expect failure == failure_of(() => {
    ended = model_after(before, changes)
    _ = hierarchy.complete(ended.edges.sorted(), ended.lone(), limit)
  })

  if failure is not none { return none }

  model = model_after(before, changes)
  revision = before.revise(changes, max_nodes)
  h = revision.hierarchy
  expect h.stated_edges() == model.edges.sorted() and h.lone_originals() == model.lone()
  expect h.max_nodes == limit

  counterparts = before.nodes().map(node => model.counterpart(node, before, changes, h))
  expect before.nodes().map(node => revision.counterpart(node)) == counterparts
  expect revision.fresh() == h.added().filter(node => not counterparts.has(node))

  saved = hierarchy.complete(h.stated_edges(), h.lone_originals())
  expect saved.nodes() == h.nodes() and saved.edges() == h.edges()
  for node in h.nodes() {
    expect saved.name(node) == h.name(node) and saved.describe(node) == h.describe(node)
  }

  h
}

// There are few names, so that changes often meet. A hierarchy starts with only some of them.
const name_count = 12

fn draw_name(edit rng: Rng) -> Text { "n{rng.below(name_count)}" }

fn draw_hierarchy(edit rng: Rng) -> Hierarchy {
  size = rng.below(name_count - 1)
  var edges: Edges = []
  for parent in 0..size {
    for child in 0..parent {
      // Many edges from the lower half to the upper one make for many added nodes.
      is_across = child < size / 2 <= parent
      if rng.chance(if is_across { 0.6 } else { 0.1 }) { edges.push(("n{child}", "n{parent}")) }
    }
  }

  rng.shuffle(edit edges)
  hierarchy.complete(edges, List<Text>.filled_by(size, node => "n{node}"))
}

fn draw_change(before: Hierarchy, edit rng: Rng) -> Change {
  (first, second) = (draw_name(edit rng), draw_name(edit rng))
  if rng.chance(0.25) and rng.choice(before.nodes()) is some(node) {
    return :name(node, if rng.chance(0.5) { first } else { "named {rng.below(name_count)}" })
  }

  if rng.chance(0.25) and rng.choice(before.nodes()) is some(node) { return :unname(node) }

  match rng.below(8) {
    0 => :add(first)
    1 | 2 => :link(first, second)
    3 => :rename(first, second)
    4 => :remove(first)
    else => :unlink(first, second)
  }
}

// Most changes that would be refused are left out, or few lists would get far.
fn draw_changes(before: Hierarchy, edit rng: Rng) -> List<Change> {
  var changes = List<Change>()
  for _ in 0..rng.below(25) {
    var longer = copy changes
    longer.insert(rng.below(changes.size + 1), draw_change(before, edit rng))
    if rng.chance(0.03) or failure_of(() => { _ = model_after(before, longer) }) is none {
      changes = longer
    }
  }

  changes
}

test "each of a series of revisions agrees with the model" (seed: u32) {
  set_time_limit(120s)
  var rng = random.new(seed)
  var h = draw_hierarchy(edit rng)
  for _ in 0..6 {
    max_nodes: Size? = if rng.chance(0.2) { rng.below(30) } else { none }
    if check(h, draw_changes(h, edit rng), max_nodes) is some(next) { h = next }
  }
}

// Removed nodes are only dealt with when they have to be, and differently if they have many
// parents. So this piles up removals, among edges that go any way, and then unlinks whatever leads
// down.
test "long runs of links, removals and unlinks agree with the model" (seed: u32, is_dense: Bool) {
  set_time_limit(120s)
  var rng = random.new(seed), model = Model {}
  size = if is_dense { 45 } else { 15 }
  for parent in 0..size {
    for child in 0..parent {
      if rng.chance(if is_dense and child < 8 { 0.9 } else { 0.15 }) {
        model.link("n{child}", "n{parent}")
      }
    }
  }

  before = hierarchy.complete(model.edges)
  var changes = List<Change>()
  for _ in 0..40 {
    edge = rng.choice(model.edges) else break
    change: Change = match rng.below(4) {
      0 => :remove(edge.0)
      1 => :unlink(edge.0, edge.1)
      else => :link("n{rng.below(size)}", "n{rng.below(size)}")
    }

    model.apply(changes.size, change)
    changes.push(change)
  }

  for (child, parent) in model.edges {
    if child[1..].to_int() is some(a) and parent[1..].to_int() is some(b) and a >= b {
      changes.push(:unlink(child, parent))
    }
  }

  expect check(before, changes, none) is not none
}

// Revises the hierarchy, and checks that the counterparts are all the new nodes, in the old order.
fn change_only_names(before: Hierarchy, changes: [Change]) -> Revision {
  expect check(before, changes, before.size()) is not none

  revision = before.revise(changes)
  h = revision.hierarchy
  after = before.nodes().map(node => revision.counterpart(node) else panic("a node vanished"))
  expect after.sorted_by(node => node.index) == h.nodes() and revision.fresh().is_empty()
  for a in before.nodes() {
    for b in before.nodes() {
      (new_a, new_b) = (after[a.index], after[b.index])
      expect h.is_a(new_a, new_b) == before.is_a(a, b)
      expect h.join(new_a, new_b) == after[before.join(a, b).index]
      expect h.meet(new_a, new_b) == after[before.meet(a, b).index]
    }
  }

  revision
}

fn draw_namings(before: Hierarchy, is_all: Bool, edit rng: Rng) -> List<Change> {
  var changes = before.added()
    .filter(_ => is_all or rng.chance(0.5))
    .map(node => Change.name(node, "named {node.index}"))
  rng.shuffle(edit changes)
  changes
}

test "naming any of the added nodes changes only names" (seed: u32, is_all: Bool) {
  set_time_limit(120s)
  var rng = random.new(seed)
  before = draw_hierarchy(edit rng)
  changes = draw_namings(before, is_all, edit rng)
  h = change_only_names(before, changes).hierarchy
  expect h.added().size == before.added().size - changes.size
}

test "all the nodes that can be unnamed one by one can be unnamed at once" (seed: u32) {
  set_time_limit(120s)
  var rng = random.new(seed)
  drawn = draw_hierarchy(edit rng)
  before = drawn.revise(draw_namings(drawn, false, edit rng)).hierarchy
  var changes = before.nodes()
    .map(node => Change.unname(node))
    .filter(change => check(before, [change], none) is not none)
  rng.shuffle(edit changes)
  h = change_only_names(before, changes).hierarchy
  expect h.added().size == before.added().size + changes.size
}

test "unnaming the nodes that were named gives back what there was" (seed: u32, is_all: Bool) {
  set_time_limit(120s)
  var rng = random.new(seed)
  before = draw_hierarchy(edit rng)
  naming = before.revise(draw_namings(before, is_all, edit rng))
  between = before.nodes().map(node => naming.counterpart(node) else panic("a node vanished"))
  var changes = before.added()
    .map(node => between[node.index])
    .filter(node => naming.hierarchy.name(node) is not none)
    .map(node => Change.unname(node))
  rng.shuffle(edit changes)

  unnaming = change_only_names(naming.hierarchy, changes)
  h = unnaming.hierarchy
  after = between.map(node => unnaming.counterpart(node) else panic("a node vanished"))
  expect h.size() == before.size()
  for a in before.nodes() {
    expect h.label(after[a.index]) == before.label(a)
    expect h.describe(after[a.index]) == before.describe(a)
    expect h.describe_fully(after[a.index]) == before.describe_fully(a)
    for b in before.nodes() {
      expect h.is_a(after[a.index], after[b.index]) == before.is_a(a, b)
    }
  }
}
