// Finds the stated edges that added nodes gain when they're named.
part proofs/ranks

import ./edges as direct
import ./extremes
import ./lattice { Lattice, is_partial_order, lower_is_deeper }
import ./layout
import ./number_set { NumberSet }
import ./order
import ./search

// Whether a node is an original, once the named ones count too.
pub spec fn has_name(lattice: Lattice, named: Set<Size>, node: Size) -> Bool {
  node < lattice.order.size or named.has(node)
}

// Whether both nodes have names, and the child is below the parent with no name between them.
pub spec fn are_nearest(lattice: Lattice, named: Set<Size>, child: Size, parent: Size) -> Bool {
  opaque
  has_name(lattice, named, child)
    and has_name(lattice, named, parent)
    and child != parent
    and lattice.lies_below(child, parent)
    and every middle in 0..lattice.cuts.size {
      if has_name(lattice, named, middle)
          and lattice.lies_below(child, middle)
          and lattice.lies_below(middle, parent) {
        middle == child or middle == parent
      }
    }
}

pub spec fn is_gained(lattice: Lattice, named: Set<Size>, child: Size, parent: Size) -> Bool {
  (named.has(child) or named.has(parent)) and are_nearest(lattice, named, child, parent)
}

// Returns an edge from each named node to its nearest originals above, and to it from its nearest
// below, where the named nodes count as originals too. Each edge is a child and its parent.
//
// Comparing the named nodes in pairs, or searching from each, would be quadratic. So the originals
// and the named nodes are ranked, and every node's ancestors among them are gathered in one pass.
pub fn gained_edges(
  lattice: Lattice,
  children_of: [List<Size>],
  parents_of: [List<Size>],
  named: Set<Size>,
) -> List<(Size, Size)> {
  proved require are_children(lattice, children_of), order.are_opposite(children_of, parents_of)
  claim never panics
  claim terminates
  claim every child: Size {
    every parent: Size {
      result.has((child, parent)) == is_gained(lattice, named, child, parent)
    }
  }

  if named.is_empty() { return [] }
  upward = layout.bottom_up(children_of) catch circle {
    proof has_no_circle(lattice, children_of, circle.nodes)
    panic("a lattice has no cycle")
  }

  proof rises(lattice, children_of, upward)
  ranked = ranking_of(lattice, named, upward)
  above = ranks_above(lattice, parents_of, upward, ranked)

  var edges = List<(Size, Size)>()
  for rank in 0..ranked.size {
    invariant every lower: Size {
      every upper: Size {
        edges.has((lower, upper))
          == (is_gained(lattice, named, lower, upper)
            and ranked.position(lower) is some(done)
            and done < rank)
      }
    }

    child = ranked.key_at(rank)
    nearest = extremes.find(above[rank].without(NumberSet.only(rank)), above, :up)
    proof finds_nearest(lattice, named, ranked, above, rank, nearest)
    parents = nearest.map(other => ranked.key_at(other))
    prove every upper: Size {
      parents.has(upper) == are_nearest(lattice, named, child, upper)
    }

    for at, parent in parents {
      invariant every lower: Size {
        every upper: Size {
          edges.has((lower, upper))
            == (is_gained(lattice, named, lower, upper)
              and ranked.position(lower) is some(done)
              and (done < rank or (done == rank and parents[..at].has(upper))))
        }
      }

      if named.has(child) or named.has(parent) { edges.push((child, parent)) }
    }
  }

  edges
}

// Returns the nodes that have names, in the same order. A node's position is its rank.
fn ranking_of(lattice: Lattice, named: Set<Size>, upward: [Size]) -> Set<Size> {
  proved require is_upward(lattice, upward), has_every_node(lattice, upward)
  claim is_ranking(lattice, named, result)

  var ranked = Set<Size>()
  for at, node in upward {
    invariant every other: Size {
      ranked.has(other) == (has_name(lattice, named, other) and upward[..at].has(other))
    }

    invariant is_upward(lattice, ranked.keys())

    if node < lattice.order.size or named.has(node) { ranked.add(node) }
  }

  ranked
}

// Returns, for each rank, the ranks at or above it.
fn ranks_above(
  lattice: Lattice,
  parents_of: [List<Size>],
  upward: [Size],
  ranked: Set<Size>,
) -> List<NumberSet> {
  proved require are_parents(lattice, parents_of)
  proved require is_upward(lattice, upward), has_every_node(lattice, upward)
  proved require every node in ranked { node < lattice.cuts.size }
  claim result.size == ranked.size
  claim every rank, found in result { is_above(lattice, ranked, ranked.key_at(rank), found) }

  var above = List.filled(lattice.cuts.size, NumberSet.range(0, 0))
  for at, node in reverse upward {
    invariant above.size == lattice.cuts.size
    invariant every i in at..upward.size { is_above(lattice, ranked, upward[i], above[upward[i]]) }

    prove every parent in parents_of[node] { is_above(lattice, ranked, parent, above[parent]) }
    var parts = parents_of[node].map(parent => above[parent])
    if ranked.position(node) is some(rank) { parts.push(NumberSet.only(rank)) }
    found = NumberSet.union(parts)
    proof gathers_above(lattice, parents_of, ranked, above, node, found)
    above[node] = found
  }

  ranked.keys().map(node => above[node])
}
