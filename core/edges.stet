// Finds the direct edges of a Lattice: those with no node between their ends.
import ./lattice { Lattice }
import ./number_set { NumberSet }

// Returns the nodes that are directly below `node`.
//
// Each is the node's meet with one of its rivals. If another node stood between such a meet and
// `node`, then one of the rivals that are above the meet would have led somewhere higher. So a meet
// is direct exactly if all of those lead to it.
pub fn children(lattice: Lattice, node: Size) -> List<Size> {
  proved require lattice.is_complete(), node < lattice.cuts.size

  rivals = lattice.rivals(node)
  rival_set = NumberSet.union(rivals.map(rival => NumberSet.only(rival)))
  meets = Map.of(rivals, rival => (rival, lattice.meet(node, rival)))

  Set.of(meets.values()).keys().filter(meet => {
    lattice.cuts[meet].above.intersection(rival_set).list().all(rival => meets[rival] == meet)
  })
}
