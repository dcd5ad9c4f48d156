// Why naming added nodes and then unnaming them gives back the hierarchy that there was.
part of hierarchy

// If the second revision unnames just what the first named, then the nodes, their names and their
// order are as they were. What `describe` claims depends on nothing else.
pub proof fn unnaming_undoes_naming(
  h: Hierarchy,
  namings: [Change],
  first: Revision,
  unnamings: [Change],
  second: Revision,
  limits: (Size?, Size?),
) {
  require every change in namings {
    change is :name(node, _) and h.has(node) and not h.is_original(node)
  }

  require h.revise(namings, limits.0) returns revision and identical(revision, first)
  require every change in unnamings { change is :unname(node) and first.hierarchy.has(node) }
  require every index, counterpart in first.counterparts {
    if counterpart is some(node) {
      is_unnamed(unnamings, node.index) == is_named(namings, index)
    }
  }

  require first.hierarchy.revise(unnamings, limits.1) returns revision
    and identical(revision, second)
  claim h.has_shape_of(second.hierarchy, counterparts_through(first, second))
  claim every index, counterpart in counterparts_through(first, second) {
    if index < h.names.size {
      second.hierarchy.is_called(counterpart, h.names.key_at(index))
    } else {
      counterpart is some(node) and not second.hierarchy.is_original(node)
    }
  }

  shapes_compose(h, first, second)
  prove every index in 0..h.names.size {
    second.hierarchy.is_called(counterparts_through(first, second)[index], h.names.key_at(index))
  } by {
    name = h.names.key_at(index)
    name_stays(name, namings)
    name_stays(name, unnamings)
    prove h.starts_with_name(namings, index, name)
    prove first.hierarchy.is_called(first.counterparts[index], name)
    if first.counterparts[index] is some(node) {
      prove first.hierarchy.starts_with_name(unnamings, node.index, name)
    }
  }
}

// What each node became after one revision and then the next.
spec fn counterparts_through(first: Revision, second: Revision) -> [Node?] {
  first.counterparts.map(between => second.became(between))
}

spec fn Revision.became(self, node: Node?) -> Node? { try @counterparts.get((try node).index) }

proof fn name_stays(name: Text, changes: [Change]) {
  require are_of_names(changes)
  claim name_after(name, changes) == name
  decreases changes.size

  if changes.size > 0 { name_stays(name, changes[..changes.size - 1]) }
}

proof fn shapes_compose(h: Hierarchy, first: Revision, second: Revision) {
  require h.has_shape_of(first.hierarchy, first.counterparts)
  require first.hierarchy.has_shape_of(second.hierarchy, second.counterparts)
  claim h.has_shape_of(second.hierarchy, counterparts_through(first, second))
  claim h.size() == first.hierarchy.size() == first.counterparts.size == second.counterparts.size

  through = counterparts_through(first, second)
  prove every index in 0..h.size() {
    first.counterparts[index] is some(between)
      and first.hierarchy.has(between)
      and through[index] == second.counterparts[between.index]
  }

  prove every node: Node { through.has(node) == second.hierarchy.has(node) } by {
    if second.counterparts.find(node) is some(between) {
      is_a_counterpart(h, first.hierarchy, first.counterparts, first.hierarchy.node_at(between))
    }
  }
}
