// Carries the proof that no completion is smaller from numbers over to the caller's names.
part of hierarchy

spec fn keeps_given(ordered: Order, names: Set<Text>, edges: [(Text, Text)]) -> Bool {
  ordered.size == names.size and every a in 0..names.size {
    every b in 0..names.size {
      ordered.is_below(a, b) == leads_up(edges, names.key_at(a), names.key_at(b))
    }
  }
}

proof fn names_are_needed(edges: [(Text, Text)], nodes: [Text], names: Set<Text>) {
  require every name: Text { names.has(name) == is_given(edges, nodes, name) }
  claim every other: Completion {
    if other.completes(edges, nodes) { other.size() >= names.size }
  } by {
    pigeonhole(names.keys(), name => name, other.names.keys())
  }
}

proof fn bound_carries_over(
  edges: [(Text, Text)],
  nodes: [Text],
  names: Set<Text>,
  ordered: Order,
  count: Int,
) {
  require keeps_given(ordered, names, edges)
  require every name: Text { names.has(name) == is_given(edges, nodes, name) }
  claim every other: Completion {
    if lattice.needs(ordered, count) and other.completes(edges, nodes) { other.size() >= count }
  } by {
    places = names.keys().map(name => other.names.position(name) else 0)
    prove Embedding { poset: other.poset, places }.keeps(ordered)
  }
}

// A Hierarchy is a lattice, by the definition that other completions have to meet.
proof fn is_a_lattice(h: Hierarchy) {
  claim h.completion().poset.is_lattice() and h.completion().size() == h.size()
  claim every a: Int {
    every b: Int {
      h.completion().poset.lies_below(a, b) == h.lattice.lies_below(a, b)
    }
  }

  poset = h.completion().poset
  prove every a: Int {
    every b: Int { poset.lies_below(a, b) == h.lattice.lies_below(a, b) }
  }

  lattice.is_partial_order(h.lattice)
  prove every a in 0..h.size() {
    every b in 0..h.size() { poset.has_join(a, b) and poset.has_meet(a, b) }
  } by {
    lattice.join_exists(h.lattice, a, b)
    lattice.meet_exists(h.lattice, a, b)
  }
}
