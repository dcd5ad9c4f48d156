// Draws large hierarchies, and checks that a small edit doesn't make one take much longer.
import hierarchy { Hierarchy }
import random { Rng }
import tasks
import /tests/designs { Design, History }
import /tests/edges { Edges, named }
import /tests/families { grid }
import /tests/timing { exit_code, passes_within, timed }

// A hierarchy before it's edited, and how long it took to complete.
data Plain { title: Text, edges: Edges, hierarchy: Hierarchy, time: Duration }

fn Plain.new(take title: Text, take edges: Edges) -> Plain {
  limits = tasks.Limits { cpu: :total(20s) }
  (completed, time) = timed(() => tasks.isolated(limits, () => hierarchy.complete(edges)))
  Console.print("{title}: {time}")
  Plain { title, edges, hierarchy: completed, time }
}

// An edit may take about as long as completing the plain hierarchy did. This allows for a busy
// machine, and for reading more edges.
fn Plain.limits(self) -> tasks.Limits {
  tasks.Limits { cpu: :total(@time * 2 + 2s), memory: 500 << 20 }
}

fn Plain.is_about_as_quick(self, edit_title: Str, edges: Edges) -> Bool {
  passes_within(@limits(), "{@title}, {edit_title}", () => { _ = hierarchy.complete(edges) })
}

// Returns implied edges from about half of the originals. Each leads up a random path, and
// `stop_chance` is how likely it is to end at each step.
fn implied_edges(plain: Plain, stop_chance: F64, edit rng: Rng) -> Edges {
  var parents = Map<Text, List<Text>>(), ends = Map<Text, Text>(), implied: Edges = []
  for (child, parent) in plain.edges { parents.get_or_insert(child, []).push(parent) }
  for node in reverse plain.hierarchy.nodes() {
    name = plain.hierarchy.name(node) else continue
    parent = rng.choice(parents.get(name) else continue) else continue
    end = copy (ends.get(parent) else parent)
    if rng.chance(0.5) { implied.push((name, end)) }
    ends[name] = if rng.chance(stop_chance) { parent } else { end }
  }

  implied
}

fn try_implied_edges(plain: Plain, stop_chances: [F64], edit rng: Rng) -> Bool {
  var edges: Edges = []
  for chance in stop_chances { edges.extend(implied_edges(plain, chance, edit rng)) }
  edges = if rng.chance(0.5) { edges + plain.edges } else { plain.edges + edges }
  plain.is_about_as_quick("with implied edges", edges)
}

// Adds nodes that have the same parents as a given one. The first few may lack some of them.
fn try_lookalikes(plain: Plain, name: Str, edit rng: Rng) -> Bool {
  parents = plain.edges.filter(edge => edge.0 == name).map(edge => edge.1)
  (count, share) = ([1, 2, 29][rng.below(3)], [1.0, 0.9, 0.5][rng.below(3)])
  var edges = copy plain.edges
  for n in 0..count {
    for parent in parents {
      if n >= 2 or rng.chance(share) { edges.push(("lookalike {n}", parent)) }
    }
  }

  plain.is_about_as_quick("with {count} more like {name}", edges)
}

// Permissions in groups, each with up to two users of its own. An admin has most or all of them.
fn permissions(count: Size, edit rng: Rng) -> Plain {
  (groups, share) = ([1, 10, count][rng.below(3)], [1.0, 0.7][rng.below(2)])
  var edges: Edges = []
  for n in 0..count {
    edges.push(("p{n}", "group {n % groups}"))
    for user in 0..rng.below(3) { edges.push(("user {user} of {n}", "p{n}")) }
    if rng.chance(share) { edges.push(("admin", "p{n}")) }
  }

  if rng.chance(0.5) { rng.shuffle(edit edges) }
  Plain("permissions in {groups} groups", edges)
}

// Adds a root above all the originals that have no parent, and perhaps a node below the leaves.
fn try_a_root(plain: Plain, has_bottom: Bool) -> Bool {
  children = Set.of(plain.edges.map(edge => edge.0))
  parents = Set.of(plain.edges.map(edge => edge.1))
  var edges = copy plain.edges
  for highest in parents.difference(children) { edges.push((highest, "root")) }
  if has_bottom {
    for leaf in children.difference(parents) { edges.push(("nothing", leaf)) }
  }

  plain.is_about_as_quick("with a root", edges)
}

fn try_naming_one(plain: Plain, edit rng: Rng) -> Bool {
  node = copy (rng.choice(plain.hierarchy.added()) else return true)
  passes_within(plain.limits(), "{plain.title}, naming one node", () => {
    _ = plain.hierarchy.revise([:name(node, "named")])
  })
}

fn try_all(plain: Plain, edit rng: Rng) -> List<Bool> {
  [
    try_implied_edges(plain, [0.0], edit rng),
    try_implied_edges(plain, [0.5, 0.1, 0.001], edit rng),
    try_a_root(plain, has_bottom: rng.chance(0.5)),
    try_naming_one(plain, edit rng),
  ]
}

fn main() -> u8 {
  var results = List<Bool>()
  for seed in 0..12 {
    var rng = random.new(seed)
    history = History.draw(edit rng)
    plain = Plain("{history}", named(history.graph(3_000, edit rng).edges))
    results.extend(try_all(plain, edit rng))
  }

  for seed in 0..6 {
    var rng = random.new(seed)
    design = Design.draw(edit rng)
    classes = if design.is_tangled { 1_000 } else { 4_000 }
    plain = Plain("{design}", named(design.graph(classes, edit rng).edges))
    results.extend(try_all(plain, edit rng))
  }

  for seed in 0..10 {
    var rng = random.new(seed)
    results.push(try_lookalikes(permissions(10_000, edit rng), "admin", edit rng))
  }

  for seed in 0..6 {
    var rng = random.new(seed)
    design = Design { ..Design.draw(edit rng), is_tangled: false, is_nullable: true }
    graph = design.graph(5_000, edit rng)
    null = graph.size - if design.has_bottom { 2 } else { 1 }
    results.push(try_lookalikes(Plain("{design}", named(graph.edges)), "{null}", edit rng))
  }

  // What's above or below a node here is dozens of runs, however the nodes are numbered.
  var rng = random.new(0)
  square = Plain("a grid", named(grid(140, 140)))
  results.push(try_implied_edges(square, List.filled(50, 0.05), edit rng))
  exit_code(results)
}
