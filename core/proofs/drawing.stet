// Why a draft still has the old hierarchy's order, and every name that it needs, after each naming
// and unnaming.
part of hierarchy

// Whether each nameless node would be added, each edge leads upward, and no edge is missing that a
// path of others couldn't stand in for.
spec fn Hierarchy.is_drawn_by(self, edited: Draft) -> Bool {
  opaque
  edited.size() == @size()
    and (every node in 0..@size() { edited.name_of(node) is not none or @would_be_added(node) })
    and every child: Text {
      every parent: Text { @has_right_edge(edited, child, parent) }
    }
}

spec fn Hierarchy.has_right_edge(self, edited: Draft, child: Text, parent: Text) -> Bool {
  if edited.number(child) is some(a) and edited.number(parent) is some(b) {
    if edited.states(child, parent) {
      @is_strictly_below(a, b)
    } else {
      not @are_next(edited, a, b)
    }
  }
}

// Whether one node is below the other, and the draft has no name for any between them.
spec fn Hierarchy.are_next(self, edited: Draft, lower: Int, upper: Int) -> Bool {
  opaque
  @is_strictly_below(lower, upper) and every middle in 0..@size() {
    if @is_strictly_below(lower, middle) and @is_strictly_below(middle, upper) {
      edited.name_of(middle) is none
    }
  }
}

proof fn follows_stated(h: Hierarchy, a: Size, b: Size) {
  require a < h.names.size, b < h.names.size
  claim h.lattice.lies_below(a, b)
    == (a == b or any parent in h.stated_parents[a] { h.lattice.lies_below(parent, b) })

  prove has_order_of(h.lattice, h.stated_parents)
  prove every parent in h.stated_parents[a] {
    a < parent < h.names.size
      and h.lattice.lies_below(parent, b) == order.has_path(h.stated_parents, parent, b)
  }
}

proof fn nearest_are_stated(h: Hierarchy, named: Set<Size>, a: Size, b: Size) {
  require a < h.names.size, b < h.names.size, naming.are_nearest(h.lattice, named, a, b)
  claim h.stated_parents[a].has(b)

  lattice.is_partial_order(h.lattice)
  follows_stated(h, a, b)
  prove every parent in h.stated_parents[a] {
    a < parent < h.names.size and h.lattice.lies_below(a, parent)
  }
}

proof fn naming_draws(h: Hierarchy, changes: [Change], edited: Draft, named: Set<Size>) {
  require h.is_named_in(changes, edited, named), h.has_gained(edited, named)
  claim h.is_drawn_by(edited)

  prove every node in 0..h.size() {
    if edited.name_of(node) is none { h.would_be_added(node) }
  } by {
    added_needs_no_name(h, node)
  }

  prove every n in 0..h.names.size { edited.name_of(n) == h.names.key_at(n) }
  prove every name: Text {
    if edited.number(name) is some(node) {
      h.names.position(name) == if node < h.names.size { node } else { none }
    }
  }

  prove every child: Text {
    every parent: Text { h.has_right_edge(edited, child, parent) }
  } by {
    if edited.number(child) is some(a) and edited.number(parent) is some(b) {
      if h.states(child, parent) {
        lattice.is_partial_order(h.lattice)
        follows_stated(h, a, b)
        prove h.is_strictly_below(a, b)
      }

      if h.are_next(edited, a, b) {
        prove naming.are_nearest(h.lattice, named, a, b)
        if not named.has(a) and not named.has(b) { nearest_are_stated(h, named, a, b) }
      }
    }
  }
}

proof fn unnaming_keeps_drawing(h: Hierarchy, before: Draft, after: Draft, node: Size) {
  require h.is_drawn_by(before), after.size() == before.size(), h.would_be_added(node)
  require before.name_of(node) is some(name) and after.is_without(name, before)
  claim every other in 0..before.size() {
    after.name_of(other) == if other == node { none } else { before.name_of(other) }
  }

  claim h.is_drawn_by(after)

  if before.name_of(node) is some(name) {
    prove every child: Text {
      every parent: Text { h.has_right_edge(after, child, parent) }
    } by {
      if after.number(child) is some(a) and after.number(parent) is some(b) {
        // An edge may be an old one.
        prove h.has_right_edge(before, child, parent)

        // Otherwise it bridges two that met at the unnamed node.
        prove h.has_right_edge(before, child, name) and h.has_right_edge(before, name, parent)
        lattice.is_partial_order(h.lattice)
        if h.are_next(after, a, b) { next_or_bridged(h, before, after, node, a, b) }
      }
    }
  }
}

// Two nodes that are next to each other now either were before, or were each next to the unnamed
// one.
proof fn next_or_bridged(h: Hierarchy, before: Draft, after: Draft, node: Size, a: Size, b: Size) {
  require h.are_next(after, a, b),
    every other in 0..h.size() {
      other == node or after.name_of(other) == before.name_of(other)
    }

  claim h.are_next(before, a, b) or (h.are_next(before, a, node) and h.are_next(before, node, b))

  lattice.is_partial_order(h.lattice)
}
