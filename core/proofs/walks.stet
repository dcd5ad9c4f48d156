// Why a path between two numbers is the same as a walk between their names.
part of numbering

// Whether it holds just these edges, and each leads to a higher number.
pub spec fn Numbering.is_of(self, edges: [(Text, Text)]) -> Bool {
  @parents.size == @names.size and is_numbered(@parents) and stand_for(@names, @parents, edges)
}

pub proof fn paths_are_walks(numbering: Numbering, edges: [(Text, Text)], from: Size, to: Size) {
  require numbering.is_of(edges), from < numbering.names.size, to < numbering.names.size
  claim has_path(numbering.parents, from, to)
    == leads_up(edges, numbering.names.key_at(from), numbering.names.key_at(to))

  if has_path(numbering.parents, from, to) { path_is_walk(numbering, edges, from, to) }
  prove every walk: Walk {
    if is_walk_between(
      edges,
      walk.names,
      numbering.names.key_at(from),
      numbering.names.key_at(to),
    ) {
      has_path(numbering.parents, from, to)
    }
  } by {
    walk_is_path(numbering, edges, walk.names, from)
  }
}

proof fn path_is_walk(numbering: Numbering, edges: [(Text, Text)], from: Size, to: Size) {
  require numbering.is_of(edges), from < numbering.names.size, to < numbering.names.size
  require has_path(numbering.parents, from, to)
  claim leads_up(edges, numbering.names.key_at(from), numbering.names.key_at(to))
  decreases numbering.names.size - from

  names = numbering.names
  if from == to {
    given.leads_to_itself(edges, names.key_at(from))
  } else {
    prove every parent in numbering.parents[from] {
      if has_path(numbering.parents, parent, to) {
        leads_up(edges, names.key_at(from), names.key_at(to))
      }
    } by {
      path_is_walk(numbering, edges, parent, to)
      given.leads_by_edge(edges, names.key_at(from), names.key_at(parent), names.key_at(to))
    }
  }
}

proof fn walk_is_path(numbering: Numbering, edges: [(Text, Text)], walk: [Text], from: Size) {
  require numbering.is_of(edges), is_walk(edges, walk), numbering.names.position(walk[0]) == from
  claim numbering.names.position(walk[walk.size - 1]) is some(to)
    and from <= to
    and has_path(numbering.parents, from, to)
  decreases walk.size

  if walk.size > 1 and numbering.names.position(walk[1]) is some(next) {
    walk_is_path(numbering, edges, walk[1..], next)
  }
}

pub proof fn has_no_cycle(numbering: Numbering, edges: [(Text, Text)], walk: [Text]) {
  require numbering.is_of(edges)
  claim not is_cycle(edges, walk)

  // Numbers rise along a walk, so its last name can't have an edge back to its first.
  if is_cycle(edges, walk) and numbering.names.position(walk[0]) is some(from) {
    walk_is_path(numbering, edges, walk, from)
  }
}
