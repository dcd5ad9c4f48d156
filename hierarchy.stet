// Adds the fewest nodes to an is-a hierarchy so that every pair has one nearest common ancestor and
// one nearest common descendant. That's its Dedekind-MacNeille completion.

pub module

// `revise` panics if it's given another hierarchy's node, so this can't be `must not panic`.
// Instead, each public call claims that it never panics.
must only panic explicitly
must terminate

part revision
part core/proofs/drawing
part core/proofs/laws
part core/proofs/needed_names
part core/proofs/round_trip
part core/proofs/same_shape
part core/proofs/smallest

import fnv
import ./core/draft { Draft }
import ./core/edges as direct
import ./core/given { Completion, Walk, is_cycle, is_given, leads_up }
import ./core/lattice { Embedding, Lattice }
import ./core/naming
import ./core/numbering { Numbering }
import ./core/order { Order }
import ./core/poset { Poset }
import ./core/stated

// The edges lead around in a circle, whose nodes are in `names`.
pub type Cycle = numbering.Cycle

// The result would have more than `max_nodes` nodes.
pub type TooLarge = lattice.TooLarge

// A completion can be exponentially larger than its input, so there has to be some limit.
pub const default_max_nodes = 100_000

// An original or added node. It only has a meaning in the Hierarchy that it came from, and any
// other panics if it's given one. Indexes count from 0 with no gaps, so one can be a position in a
// list of your own.
pub type Node { pub readonly index: Size, fingerprint: u64 }

Node is Equal

// The child is directly below the parent, with no node between them.
pub data Edge { child: Node, parent: Node }

// Where a node stands among the original nodes. Both lists of names are sorted.
pub data Description { above: List<Text>, below: List<Text> }

// A completed hierarchy. It never changes once it's built.
pub type Hierarchy {
  // The limit that it was completed with, which its revisions inherit.
  pub readonly max_nodes: Size,
  names: Set<Text>,
  // Each original's parents in the edges that were given, implied ones included.
  stated_parents: List<List<Size>>,
  lattice: Lattice,
  children_of: List<List<Size>>,
  parents_of: List<List<Size>>,
  fingerprint: u64,
}
  claim @lattice.is_complete() and @names.size == @lattice.order.size <= @lattice.cuts.size
  claim @stated_parents.size == @names.size and order.is_numbered(@stated_parents)
  claim order.has_no_repeats(@stated_parents) and has_order_of(@lattice, @stated_parents)
  claim @names.size > 0 or @lattice.cuts.size == 0
  claim @children_of.size == @lattice.cuts.size and order.are_opposite(@children_of, @parents_of)
  claim order.has_no_repeats(@children_of) and order.has_no_repeats(@parents_of)
  claim every node, children in @children_of {
    every child: Size {
      children.has(child) == direct.is_direct(@lattice, child, node)
    }
  }

// Completes the hierarchy that the edges describe. An edge is `(child, parent)`, as in
// `("cat", "mammal")`, and may be repeated or implied by others. List any node that has no edges in
// `nodes`. `max_nodes` limits the original and added nodes together.
pub fn complete(
  edges: [(Text, Text)],
  nodes: [Text] = [],
  max_nodes: Size = default_max_nodes,
) -> Hierarchy fails Cycle | TooLarge {
  claim never panics
  claim terminates
  claim if succeeds { result.size() <= max_nodes == result.max_nodes }

  // The result is a completion, and no other has fewer nodes.
  claim if succeeds { result.completion().completes(edges, nodes) }
  claim every other: Completion {
    if succeeds and other.completes(edges, nodes) { result.size() <= other.size() }
  }

  // It only fails with TooLarge if no completion fits the limit.
  claim if fails TooLarge(error) {
    error.max_nodes == max_nodes and every other: Completion {
      if other.completes(edges, nodes) { other.size() > max_nodes }
    }
  }

  // It fails with a Cycle exactly if the edges have one, and the one that it names is real.
  claim every walk: Walk {
    if is_cycle(edges, walk.names) { fails Cycle }
  }

  claim if fails Cycle(cycle) {
    is_cycle(edges, cycle.names) and cycle.names.all_distinct(name => name)
  }

  // The originals are exactly the names that were given.
  claim if succeeds {
    every name: Text {
      (result.find(name) is not none) == is_given(edges, nodes, name)
    }
  }

  // The stated edges are exactly those that were given.
  claim if succeeds {
    every edge: (Text, Text) { result.states(edge.0, edge.1) == edges.has(edge) }
  }

  // One original lies below another exactly if the edges lead from the first up to the second.
  claim if succeeds {
    every lower: Text {
      every upper: Text {
        if result.find(lower) is some(a) and result.find(upper) is some(b) {
          result.lies_below(a, b) == leads_up(edges, lower, upper)
        }
      }
    }
  }

  numbered = Numbering(edges, nodes)
  Numbering { names, parents } = numbered
  prove every walk: Walk { not is_cycle(edges, walk.names) } by {
    numbering.has_no_cycle(numbered, edges, walk.names)
  }

  prove every a in 0..names.size {
    every b in 0..names.size {
      order.has_path(parents, a, b) == leads_up(edges, names.key_at(a), names.key_at(b))
    }
  } by {
    numbering.paths_are_walks(numbered, edges, a, b)
  }

  // This spares the work of following the edges.
  proof names_are_needed(edges, nodes, names)
  if names.size > max_nodes { fail TooLarge { max_nodes } }

  ordered = Order(parents)
  proof bound_carries_over(edges, nodes, names, ordered, max_nodes + 1)
  completed = Lattice(ordered, max_nodes)
  proof bound_carries_over(edges, nodes, names, ordered, completed.cuts.size)
  prove every a in 0..names.size {
    every b in 0..names.size { completed.lies_below(a, b) == order.has_path(parents, a, b) }
  }

  children_of = direct.all_children(completed)
  parents_of = order.turned_around(children_of)
  fingerprint = fingerprint_of(names, parents_of)
  hierarchy = Hierarchy {
    max_nodes,
    names,
    stated_parents: parents,
    lattice: completed,
    children_of,
    parents_of,
    fingerprint,
  }

  proof is_a_lattice(hierarchy)
  hierarchy
}

// Hashes what each index means, so that a Node from a different hierarchy can be told apart. It
// catches mistakes, and isn't meant to stand up to chosen input.
fn fingerprint_of(names: Set<Text>, parents_of: [List<Size>]) -> u64 {
  var hash = fnv.hash_64(u64(names.size).le_bytes())
  for name in names { hash = fnv.hash_64(name, hashed(name.size, hash)) }
  for parents in parents_of {
    hash = hashed(parents.size, hash)
    for parent in parents { hash = hashed(parent, hash) }
  }

  hash
}

fn hashed(number: Size, earlier: u64) -> u64 { fnv.hash_64(u64(number).le_bytes(), earlier) }

fn Hierarchy.node_at(self, index: Size) -> Node { Node { index, fingerprint: @fingerprint } }

// Returns true if the node is one of this hierarchy's, as every call that takes a node requires.
pub fn Hierarchy.has(self, node: Node) -> Bool {
  claim never panics

  node.fingerprint == @fingerprint and node.index < @lattice.cuts.size
}

// Returns how many nodes there are, both original and added.
pub fn Hierarchy.size(self) -> Size {
  claim never panics
  claim every node: Node {
    @has(node) == (node == @node_at(node.index) and node.index < result)
  }

  @lattice.cuts.size
}

// Returns the original nodes, each before its ancestors, and then the added ones.
pub fn Hierarchy.nodes(self) -> List<Node> {
  claim never panics
  claim result.size == @size() and every at, node in result { node.index == at and @has(node) }
  claim every at, later in result {
    every earlier in result[..at] {
      if @is_original(later) { @is_original(earlier) and not @lies_below(later, earlier) }
    }
  }

  List.filled_by(@size(), index => @node_at(index))
}

// Returns the nodes that have no name, because the completion added them.
pub fn Hierarchy.added(self) -> List<Node> {
  claim never panics
  claim every node: Node { result.has(node) == (@has(node) and not @is_original(node)) }
  claim result.all_distinct(node => node)

  List.filled_by(@size() - @names.size, offset => @node_at(@names.size + offset))
}

// Returns the original node that has this name.
pub fn Hierarchy.find(self, name: Str) -> Node? {
  claim never panics
  claim result?.index == @names.position(name)
  claim if result is some(node) { @has(node) }

  @node_at(try @names.position(name))
}

// Returns an original node's name, or none for an added node.
pub fn Hierarchy.name(self, node: Node) -> Str? {
  require @has(node)
  claim never panics
  claim (result is not none) == @is_original(node)
  claim if result is some(name) { @names.position(name) == node.index }

  if node.index < @names.size { @names.key_at(node.index) } else { none }
}

// Returns true if `lower` lies below `upper`, or is the same node.
pub fn Hierarchy.is_a(self, lower: Node, upper: Node) -> Bool {
  require @has(lower), @has(upper)
  claim never panics
  claim result == @lies_below(lower, upper)

  @lattice.is_below(lower.index, upper.index)
}

// Returns the nearest common ancestor. If one of the two lies above the other, it's that one.
pub fn Hierarchy.join(self, a: Node, b: Node) -> Node {
  require @has(a), @has(b)
  claim never panics
  claim terminates
  claim @has(result)
  claim every node: Node {
    @lies_below(result, node) == (@lies_below(a, node) and @lies_below(b, node))
  }

  @node_at(@lattice.join(a.index, b.index))
}

// Returns the nearest common descendant. If one of the two lies below the other, it's that one.
pub fn Hierarchy.meet(self, a: Node, b: Node) -> Node {
  require @has(a), @has(b)
  claim never panics
  claim terminates
  claim @has(result)
  claim every node: Node {
    @lies_below(node, result) == (@lies_below(node, a) and @lies_below(node, b))
  }

  @node_at(@lattice.meet(a.index, b.index))
}

// Returns the node that's above all the others, or none if the hierarchy is empty.
pub fn Hierarchy.top(self) -> Node? {
  claim never panics
  claim (result is none) == (@size() == 0)
  claim if result is some(top) {
    @has(top) and every node: Node { @lies_below(node, top) == @has(node) }
  }

  @node_at(try @lattice.top())
}

// Returns the node that's below all the others, or none if the hierarchy is empty.
pub fn Hierarchy.bottom(self) -> Node? {
  claim never panics
  claim (result is none) == (@size() == 0)
  claim if result is some(bottom) {
    @has(bottom) and every node: Node { @lies_below(bottom, node) == @has(node) }
  }

  @node_at(try @lattice.bottom())
}

// Returns the nodes that are directly above this one.
pub fn Hierarchy.parents(self, node: Node) -> List<Node> {
  require @has(node)
  claim never panics
  claim every parent: Node { result.has(parent) == @is_direct(node, parent) }
  claim result.all_distinct(parent => parent)

  @parents_of[node.index].map(index => @node_at(index))
}

// Returns the nodes that are directly below this one.
pub fn Hierarchy.children(self, node: Node) -> List<Node> {
  require @has(node)
  claim never panics
  claim every child: Node { result.has(child) == @is_direct(child, node) }
  claim result.all_distinct(child => child)

  @children_of[node.index].map(index => @node_at(index))
}

// Returns each direct edge once. One of the original edges is left out if a longer path implies it.
pub fn Hierarchy.edges(self) -> List<Edge> {
  claim never panics
  claim every edge: Edge { result.has(edge) == @is_direct(edge.child, edge.parent) }
  claim result.all_distinct(edge => edge)

  var found = List<Edge>()
  for index in 0..@size() {
    child = @node_at(index)
    parents = @parents(child)
    for at, parent in parents {
      invariant every edge: Edge {
        found.has(edge)
          == if edge.child == child {
            parents[..at].has(edge.parent)
          } else {
            edge.child.index < index and @is_direct(edge.child, edge.parent)
          }
      }

      found.push(Edge { child, parent })
    }
  }

  found
}

// Returns the edges that the hierarchy was given, implied ones included. Each is `(child, parent)`,
// and is listed once, in order of the child's name and then the parent's.
pub fn Hierarchy.stated_edges(self) -> List<(Text, Text)> {
  claim never panics
  claim every edge: (Text, Text) { result.has(edge) == @states(edge.0, edge.1) }
  claim result.all_distinct(edge => edge) and result.is_sorted()

  stated.sorted_edges(@names, @stated_parents)
}

// Returns the sorted names of the originals that are in no stated edge. To save a hierarchy, save
// these and its stated edges, which are what `complete` takes.
pub fn Hierarchy.lone_originals(self) -> List<Text> {
  claim never panics
  claim every name: Text {
    result.has(name) == (@names.has(name) and not is_given(@stated_edges(), [], name))
  }

  claim result.all_distinct(name => name) and result.is_sorted()

  stated.lone_names(@names.keys(), @stated_edges())
}

// Returns the nearest original nodes above and below a node. An added node is the meet of those
// above it and the join of those below it, so no two added nodes have the same description.
pub fn Hierarchy.describe(self, node: Node) -> Description {
  require @has(node)
  claim never panics
  claim @are_names(result.above) and @are_names(result.below)
  claim are_sorted_and_different(result.above) and are_sorted_and_different(result.below)
  claim every other in 0..@names.size {
    result.above.has(@names.key_at(other)) == @is_nearest_above(node.index, other)
  }

  claim every other in 0..@names.size {
    result.below.has(@names.key_at(other)) == @is_nearest_below(node.index, other)
  }

  Description {
    above: @sorted_names(@nearest_above(node.index)),
    below: @sorted_names(@nearest_below(node.index)),
  }
}

fn Hierarchy.nearest_above(self, node: Size) -> List<Size> {
  proved require node < @size()
  claim result.all_distinct(other => other)
  claim every other: Size {
    result.has(other) == (other < @names.size and @is_nearest_above(node, other))
  }

  proof lattice.originals_keep_order(@lattice)
  @lattice.order.lowest(@lattice.originals_above(node))
}

fn Hierarchy.nearest_below(self, node: Size) -> List<Size> {
  proved require node < @size()
  claim result.all_distinct(other => other)
  claim every other: Size {
    result.has(other) == (other < @names.size and @is_nearest_below(node, other))
  }

  proof lattice.originals_keep_order(@lattice)
  @lattice.order.highest(@lattice.originals_below(node))
}

// Returns all the original nodes above and below a node, however far away they are.
pub fn Hierarchy.describe_fully(self, node: Node) -> Description {
  require @has(node)
  claim never panics
  claim @are_names(result.above) and @are_names(result.below)
  claim are_sorted_and_different(result.above) and are_sorted_and_different(result.below)
  claim every other in 0..@names.size {
    result.above.has(@names.key_at(other)) == @is_strictly_below(node.index, other)
  }

  claim every other in 0..@names.size {
    result.below.has(@names.key_at(other)) == @is_strictly_below(other, node.index)
  }

  Description {
    above: @sorted_names(@lattice.originals_above(node.index).list()),
    below: @sorted_names(@lattice.originals_below(node.index).list()),
  }
}

fn Hierarchy.sorted_names(self, originals: [Size]) -> List<Text> {
  proved require every original in originals { original < @names.size }
  proved require originals.all_distinct(original => original)
  claim @are_names(result) and are_sorted_and_different(result)
  claim every other in 0..@names.size { result.has(@names.key_at(other)) == originals.has(other) }

  names = originals.map(original => copy @names.key_at(original))
  names.sorted()
}

// Returns text to show for a node: an original's name, or else `(top)`, `(bottom)`, or the nearest
// originals above it, as in `(mammal & pet)`. Your own names could look like these, so identify a
// node by its Node and not by its label.
pub fn Hierarchy.label(self, node: Node) -> Text {
  require @has(node)
  claim never panics
  claim if @name(node) is some(name) { result == name }

  if @name(node) is some(name) { return name }
  if @top() == node { return "(top)" }
  if @bottom() == node { return "(bottom)" }
  "({@describe(node).above.join(" & ")})"
}

// The claims above are written in these terms.

pub spec fn Hierarchy.is_original(self, node: Node) -> Bool {
  @has(node) and node.index < @names.size
}

// This is false unless both nodes are in the hierarchy.
pub spec fn Hierarchy.lies_below(self, lower: Node, upper: Node) -> Bool {
  @has(lower) and @has(upper) and @lattice.lies_below(lower.index, upper.index)
}

pub spec fn Hierarchy.states(self, child: Text, parent: Text) -> Bool {
  stated.is_stated(@names, @stated_parents, child, parent)
}

// Whether one original lies below another exactly if the edges lead there.
spec fn has_order_of(completed: Lattice, parents: [List<Size>]) -> Bool {
  opaque
  every a in 0..parents.size {
    every b in 0..parents.size { completed.lies_below(a, b) == order.has_path(parents, a, b) }
  }
}

// The same names, nodes and order, in the form that any other completion takes.
spec fn Hierarchy.completion(self) -> Completion {
  all = range_list(0, @lattice.cuts.size)
  above = all.map(lower => all.filter(upper => @lattice.lies_below(lower, upper)))
  Completion { names: @names, poset: Poset { above } }
}

// Whether the child is below the parent, with no node between them.
pub spec fn Hierarchy.is_direct(self, child: Node, parent: Node) -> Bool {
  @has(child) and @has(parent) and direct.is_direct(@lattice, child.index, parent.index)
}

pub spec fn Hierarchy.are_names(self, names: [Text]) -> Bool {
  every name in names { @names.has(name) }
}

pub spec fn are_sorted_and_different(names: [Text]) -> Bool {
  names.all_distinct(name => name) and every i in 1..names.size { names[i - 1] <= names[i] }
}

pub spec fn Hierarchy.is_strictly_below(self, lower: Int, upper: Int) -> Bool {
  lower != upper and @lattice.lies_below(lower, upper)
}

// Whether `other` is above the node, with no original node between them.
pub spec fn Hierarchy.is_nearest_above(self, node: Int, other: Int) -> Bool {
  @is_strictly_below(node, other) and not any middle in 0..@names.size {
    @is_strictly_below(node, middle) and @is_strictly_below(middle, other)
  }
}

// Whether `other` is below the node, with no original node between them.
pub spec fn Hierarchy.is_nearest_below(self, node: Int, other: Int) -> Bool {
  @is_strictly_below(other, node) and not any middle in 0..@names.size {
    @is_strictly_below(other, middle) and @is_strictly_below(middle, node)
  }
}
