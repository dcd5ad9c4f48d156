// Finds the stated edges that added nodes gain when they're named.
import ./extremes
import ./lattice { Lattice }
import ./number_set { NumberSet }
import ./numbering

// Returns an edge from each named node to its nearest originals above, and to it from its nearest
// below, where the named nodes count as originals too. Each edge is a child and its parent.
//
// Comparing the named nodes in pairs, or searching from each, would be quadratic. So the originals
// and the named nodes are ranked, and every node's ancestors among them are gathered in one pass.
pub fn gained_edges(
  lattice: Lattice,
  children_of: [List<Size>],
  parents_of: [List<Size>],
  named: Set<Size>,
) -> List<(Size, Size)> {
  if named.is_empty() { return [] }
  upward = numbering.depth_first(children_of) catch _ { panic("a lattice has no cycle") }
  ranked = Set.of(upward.filter(node => node < lattice.order.size or named.has(node)))
  above = ranks_above(parents_of, upward, ranked)

  var edges = List<(Size, Size)>()
  for rank in 0..ranked.size {
    for nearest in extremes.find(above[rank].without(NumberSet.only(rank)), above, :up) {
      (child, parent) = (ranked.key_at(rank), ranked.key_at(nearest))
      if named.has(child) or named.has(parent) { edges.push((child, parent)) }
    }
  }

  edges
}

// Returns, for each rank, the ranks at or above it. `upward` has every node, with children first.
fn ranks_above(parents_of: [List<Size>], upward: [Size], ranked: Set<Size>) -> List<NumberSet> {
  var above = List.filled(parents_of.size, NumberSet.range(0, 0))
  for node in reverse upward {
    var parts = parents_of[node].map(parent => above[parent])
    if ranked.position(node) is some(rank) { parts.push(NumberSet.only(rank)) }
    above[node] = NumberSet.union(parts)
  }

  ranked.keys().map(node => above[node])
}
