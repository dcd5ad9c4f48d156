// A claim that can't go on the function that it's about, since it only holds for some inputs.
import ./hierarchy { Change, Cycle, Hierarchy, Refused, Revision, TooLarge }

// A revision only panics if a change has another hierarchy's node.
pub fn revise_own_nodes(h: Hierarchy, changes: [Change], max_nodes: Size?) -> Revision
    fails Refused | Cycle | TooLarge {
  proved require h.has_nodes_in(changes)
  claim never panics

  h.revise(changes, max_nodes)
}
