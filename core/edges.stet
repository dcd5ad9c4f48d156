// Finds the direct edges of a Lattice: those with no node between their ends.
import ./lattice { Lattice, is_partial_order, lower_is_deeper }
import ./number_set { NumberSet }
import ./order { has_no_repeats }

pub spec fn is_direct(lattice: Lattice, child: Int, parent: Int) -> Bool {
  opaque
  child != parent and lattice.lies_below(child, parent) and every middle in 0..lattice.cuts.size {
    if lattice.lies_below(child, middle) and lattice.lies_below(middle, parent) {
      middle == child or middle == parent
    }
  }
}

// Returns the nodes that are directly below each node.
pub fn all_children(lattice: Lattice) -> List<List<Size>> {
  proved require lattice.is_complete()
  claim never panics
  claim terminates
  claim result.size == lattice.cuts.size and has_no_repeats(result)
  claim every node, found in result {
    every child: Size { found.has(child) == is_direct(lattice, child, node) }
  }

  var lists = List<List<Size>>()
  for node in 0..lattice.cuts.size { lists.push(children(lattice, node)) }

  lists
}

// Each child is the node's meet with one of its rivals. If another node stood between such a meet
// and `node`, then one of the rivals that are above the meet would have led somewhere higher. So a
// meet is direct exactly if all of those lead to it.
fn children(lattice: Lattice, node: Size) -> List<Size> {
  proved require lattice.is_complete(), node < lattice.cuts.size
  claim every child: Size { result.has(child) == is_direct(lattice, child, node) }
  claim result.all_distinct(child => child)

  meets = meets_by_rival(lattice, node)
  rivals = NumberSet.of(meets.keys())
  candidates = Set.of(meets.values()).keys()
  proof children_are_meets(lattice, node, meets)

  var found = List<Size>()
  for at, meet in candidates {
    invariant every child: Size {
      found.has(child) == (candidates[..at].has(child) and is_direct(lattice, child, node))
    }

    prove meets.values().has(meet)
    if is_only_outcome(lattice, node, meets, rivals, meet) { found.push(meet) }
  }

  found
}

fn meets_by_rival(lattice: Lattice, node: Size) -> Map<Size, Size> {
  proved require lattice.is_complete(), node < lattice.cuts.size
  claim are_steps_down(lattice, node, result)

  rivals = lattice.rivals(node)
  var meets = Map<Size, Size>()
  for rival in rivals { meets[rival] = lattice.meet(node, rival) }

  meets
}

// Returns true if every rival that's above `meet` leads to it.
fn is_only_outcome(
  lattice: Lattice,
  node: Size,
  meets: Map<Size, Size>,
  rivals: NumberSet,
  meet: Size,
) -> Bool {
  proved require lattice.order.size <= lattice.cuts.size,
    are_steps_down(lattice, node, meets),
    meets.values().has(meet)
  proved require every n: Size { rivals.has(n) == meets.has(n) }
  claim result == is_direct(lattice, meet, node)

  proof direct_meets(lattice, node, meets, meet)
  prove every rival, _ in meets {
    lattice.lies_below(meet, rival) == lattice.cuts[meet].above.has(rival)
  }

  lattice.cuts[meet].above.intersection(rivals).list().all(rival => meets[rival] == meet)
}

// The keys are the node's rivals, and each one's value is its meet with the node.
spec fn are_steps_down(lattice: Lattice, node: Size, meets: Map<Size, Size>) -> Bool {
  node < lattice.cuts.size
    and (every rival, meet in meets {
      rival < lattice.order.size
        and not lattice.lies_below(node, rival)
        and lattice.is_meet(meet, node, rival)
    })
    and every lower in 0..lattice.cuts.size {
      if lattice.lies_below(lower, node) and lower != node {
        any rival, _ in meets { lattice.lies_below(lower, rival) }
      }
    }
}

proof fn children_are_meets(lattice: Lattice, node: Size, meets: Map<Size, Size>) {
  require are_steps_down(lattice, node, meets)
  claim every child: Size {
    if is_direct(lattice, child, node) { meets.values().has(child) }
  }

  prove every _, meet in meets { lattice.lies_below(meet, node) and meet != node }
}

proof fn direct_meets(lattice: Lattice, node: Size, meets: Map<Size, Size>, meet: Size) {
  require are_steps_down(lattice, node, meets), meets.values().has(meet)
  claim meet < lattice.cuts.size
  claim is_direct(lattice, meet, node) == every rival, other in meets {
    if lattice.lies_below(meet, rival) { other == meet }
  }

  is_partial_order(lattice)
  prove every _, other in meets { lattice.lies_below(other, node) and other != node }
}

// Wherever one node is below another, a direct edge leads from each of them toward the other.
pub proof fn direct_steps_exist(lattice: Lattice, lower: Size, upper: Size) {
  require lattice.lies_below(lower, upper), lower != upper
  claim any parent in 0..lattice.cuts.size {
    is_direct(lattice, lower, parent) and lattice.lies_below(parent, upper)
  }

  claim any child in 0..lattice.cuts.size {
    is_direct(lattice, child, upper) and lattice.lies_below(lower, child)
  }

  decreases lattice.depth(lower) - lattice.depth(upper)

  prove every middle in 0..lattice.cuts.size {
    if lattice.lies_below(lower, middle)
        and lattice.lies_below(middle, upper)
        and middle != lower
        and middle != upper {
      (any parent in 0..lattice.cuts.size {
        is_direct(lattice, lower, parent) and lattice.lies_below(parent, upper)
      })
        and any child in 0..lattice.cuts.size {
          is_direct(lattice, child, upper) and lattice.lies_below(lower, child)
        }
    }
  } by {
    lower_is_deeper(lattice, lower, middle)
    direct_steps_exist(lattice, lower, middle)
    direct_steps_exist(lattice, middle, upper)
  }
}
