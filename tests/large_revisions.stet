// The hierarchies and checks that test/revising.stet and test/unnaming.stet share.
import hierarchy { Hierarchy, Revision }
import random
import ./designs { Design }
import ./edges { Edges, named }
import ./families { hollow_grid }
import ./shapes { Shape, edges_of }

// Returns up to 5,000 of the items, in a random order.
pub fn sample<T: Copy>(items: [T]) -> List<T> {
  var rng = random.new(4), shuffled = copy items
  rng.shuffle(edit shuffled)
  shuffled.truncate(5_000)
  shuffled
}

// This allows for a busy machine. A revision usually takes less than twice as long as what it's
// compared with.
pub fn check_about_as_quick(time: Duration, compared_with: Duration) {
  if time > compared_with * 4 + 2s { panic("that was too slow") }
}

pub fn check_only_names_changed(before: Hierarchy, revision: Revision) {
  after = before.nodes().map(node => revision.counterpart(node) else panic("a node vanished"))
  h = revision.hierarchy
  if Set.of(after).size != before.size() or h.size() != before.size() { panic("the nodes changed") }

  edges = before.edges().map(edge => (after[edge.child.index], after[edge.parent.index]))
  if Set.of(edges) != Set.of(h.edges().map(edge => (edge.child, edge.parent))) {
    panic("the order changed")
  }
}

// Returns graphs of many kinds, each with a title.
pub fn large_graphs() -> List<(Text, Edges)> {
  var graphs: List<(Text, Edges)> = [("a hollow grid", hollow_grid(120))]
  for seed in 0..3 {
    var rng = random.new(seed)
    design = Design.draw(edit rng)
    classes = if design.is_tangled { 1_000 } else if design.is_nullable { 15_000 } else { 40_000 }
    graphs.push(("{design}", named(design.graph(classes, edit rng).edges)))
  }

  for shape in [Shape.chain, :nulls, :taxonomy, :classes] {
    graphs.push((shape.name, named(edges_of(shape))))
  }

  graphs
}
