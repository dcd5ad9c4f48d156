// Random hierarchies of the kinds that people design: a tree of classes, with any mix of the
// features that type systems and catalogs add to one, or a history of versions.
import random { Rng }
import ./edges { NumberedEdges }
import ./families { with_nullable_types }

pub data Design {
  // Each class's superclass is the root, or has nine other subclasses, or is any earlier class.
  tree: Tree,
  // For each count, half of the classes have one out of that many interfaces.
  interface_counts: List<Int>,
  // Unless it's tangled, a class that has subclasses has no interface.
  is_tangled: Bool,
  // Each type T has a T?, which is above both it and the type of null.
  is_nullable: Bool,
  has_bottom: Bool,
  is_shuffled: Bool,
}

pub type Tree = flat | bushy | uneven

pub fn Design.draw(edit rng: Rng) -> Design {
  Design {
    tree: Tree.all[rng.below(Tree.all.size)],
    interface_counts: [1, 5, 40].filter(_ => rng.chance(0.5)),
    is_tangled: rng.chance(0.25),
    is_nullable: rng.chance(0.5),
    has_bottom: rng.chance(0.5),
    is_shuffled: rng.chance(0.5),
  }
}

// The nodes are numbered from 0.
pub data Graph { size: Size, edges: NumberedEdges }

pub fn Design.graph(self, classes: Size, edit rng: Rng) -> Graph {
  var graph = Graph { size: classes, edges: [] }
  for class in 1..classes {
    superclass = match @tree {
      :flat => 0
      :bushy => (class - 1) / 10
      :uneven => rng.below(class)
    }

    graph.edges.push((class, superclass))
  }

  superclasses = Set.of(graph.edges.map(edge => edge.1))
  implementers = List
    .filled_by(classes, class => class)
    .filter(class => class > 0 and (@is_tangled or not superclasses.has(class)))
  for count in @interface_counts { graph.add_interfaces(count, implementers, edit rng) }
  if @is_nullable { graph.add_nullable_types() }
  if @has_bottom { graph.add_bottom() }
  if @is_shuffled { rng.shuffle(edit graph.edges) }
  graph
}

fn Graph.add_node(edit self) -> Int {
  @size += 1
  @size - 1
}

fn Graph.add_interfaces(edit self, count: Int, classes: [Int], edit rng: Rng) {
  interfaces = List.filled_by(count, _ => @add_node())
  for interface in interfaces { @edges.push((interface, 0)) }
  for class in classes {
    if rng.chance(0.5) { @edges.push((class, interfaces[rng.below(count)])) }
  }
}

fn Graph.add_nullable_types(edit self) {
  types = List.filled_by(@size, node => node)
  @size *= 2
  null = @add_node()
  @edges = with_nullable_types(types, @edges, [null], node => types.size + node)
}

fn Graph.add_bottom(edit self) {
  bottom = @add_node()
  for node in 0..bottom { @edges.push((bottom, node)) }
}

// Lines of versions, in which each version extends the last.
pub data History {
  lines: Int,
  // Each version has this many parents of its own, and this many children.
  features: Int,
  apps: Int,
  // Each feature is a chain of this many nodes.
  feature_height: Int,
  is_upside_down: Bool,
  is_shuffled: Bool,
  // Each feature has a manual, which is another child of it.
  has_manuals: Bool,
}

pub fn History.draw(edit rng: Rng) -> History {
  History {
    lines: [1, 2, 30][rng.below(3)],
    features: rng.below(3),
    apps: 1 + rng.below(2),
    feature_height: 1 + rng.below(2),
    is_upside_down: rng.chance(0.25),
    is_shuffled: rng.chance(0.5),
    has_manuals: rng.chance(0.25),
  }
}

// The versions are dealt out to the lines in turn.
pub fn History.graph(self, versions: Size, edit rng: Rng) -> Graph {
  var graph = Graph { size: versions, edges: [] }
  for version in 0..versions {
    if version >= @lines { graph.edges.push((version, version - @lines)) }
    for _ in 0..@apps { graph.edges.push((graph.add_node(), version)) }
    for _ in 0..@features {
      var child = version
      for _ in 0..@feature_height {
        parent = graph.add_node()
        graph.edges.push((child, parent))
        child = parent
      }

      if @has_manuals { graph.edges.push((graph.add_node(), child)) }
    }
  }

  if @is_upside_down {
    graph.edges = graph.edges.map(((child, parent)) => (parent, child))
  }

  if @is_shuffled { rng.shuffle(edit graph.edges) }
  graph
}
