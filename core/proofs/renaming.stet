// Why naming and unnaming change only names. The nodes that end up with names keep their order, and
// in both hierarchies every node is told apart by which of those lie below it.
part of hierarchy

// `places` has the old node that each of the revised hierarchy's originals is.
spec data Renaming { before: Hierarchy, after: Hierarchy, places: List<Size> }

spec fn Renaming.has_places(self) -> Bool {
  @places.size == @after.names.size
    and @places.all_distinct(place => place)
    and (every place in @places { place < @before.size() })
    and every node in 0..@before.size() { @places.has(node) or @before.is_implied(node) }
}

// Whether each new stated edge led upward before, and one is only missing if a place lies between.
spec fn Renaming.has_edges(self) -> Bool {
  opaque
  every a in 0..@places.size {
    every b in 0..@places.size {
      if @after.stated_parents[a].has(b) {
        @is_lower(a, b)
      } else if @is_lower(a, b) {
        any middle in 0..@places.size { @is_lower(a, middle) and @is_lower(middle, b) }
      }
    }
  }
}

spec fn Renaming.is_lower(self, a: Int, b: Int) -> Bool {
  0 <= a < @places.size
    and 0 <= b < @places.size
    and @before.is_strictly_below(@places[a], @places[b])
}

spec fn Renaming.keeps_order(self) -> Bool {
  opaque
  every a in 0..@places.size {
    every b in 0..@places.size {
      @after.lattice.lies_below(a, b) == @before.lattice.lies_below(@places[a], @places[b])
    }
  }
}

// Whether the same originals of the revised hierarchy lie below an old node and a new one.
spec fn Renaming.matches(self, node: Int, became: Int) -> Bool {
  opaque
  0 <= node < @before.size() and 0 <= became < @after.size() and every a in 0..@places.size {
    @after.lattice.lies_below(a, became) == @before.lattice.lies_below(@places[a], node)
  }
}

proof fn naming_adds_no_order(r: Renaming, a: Size, b: Size) {
  require r.has_places(),
    r.has_edges(),
    a < r.places.size,
    b < r.places.size,
    r.after.lattice.lies_below(a, b)
  claim r.before.lattice.lies_below(r.places[a], r.places[b])
  decreases r.places.size - a

  lattice.is_partial_order(r.before.lattice)
  follows_stated(r.after, a, b)
  prove every parent in r.after.stated_parents[a] {
    if r.after.lattice.lies_below(parent, b) {
      r.before.lattice.lies_below(r.places[a], r.places[b])
    }
  } by {
    naming_adds_no_order(r, parent, b)
  }
}

proof fn naming_loses_no_order(r: Renaming, a: Size, b: Size) {
  require r.has_places(), r.has_edges(), a < r.places.size, b < r.places.size
  require r.before.lattice.lies_below(r.places[a], r.places[b])
  claim r.after.lattice.lies_below(a, b)
  decreases r.before.lattice.depth(r.places[a]) - r.before.lattice.depth(r.places[b])

  old_order = r.before.lattice
  (lower, upper) = (r.places[a], r.places[b])
  lattice.is_partial_order(r.after.lattice)
  prove every middle in 0..r.places.size {
    if middle != a
        and middle != b
        and old_order.lies_below(lower, r.places[middle])
        and old_order.lies_below(r.places[middle], upper) {
      r.after.lattice.lies_below(a, b)
    }
  } by {
    lattice.lower_is_deeper(old_order, lower, r.places[middle])
    naming_loses_no_order(r, a, middle)
    naming_loses_no_order(r, middle, b)
  }

  if not r.after.lattice.lies_below(a, b) {
    // Nothing with a name lies between them, so their edge is stated.
    prove r.after.stated_parents[a].has(b)
    follows_stated(r.after, a, b)
  }
}

proof fn naming_keeps_order(r: Renaming) {
  require r.has_places(), r.has_edges()
  claim r.keeps_order()

  prove every a in 0..r.places.size {
    every b in 0..r.places.size {
      r.after.lattice.lies_below(a, b) == r.before.lattice.lies_below(r.places[a], r.places[b])
    }
  } by {
    if r.after.lattice.lies_below(a, b) { naming_adds_no_order(r, a, b) }
    if r.before.lattice.lies_below(r.places[a], r.places[b]) { naming_loses_no_order(r, a, b) }
  }
}

// The places below two old nodes are enough to compare them, as any other is a join of lower ones.
proof fn places_decide(r: Renaming, a: Size, b: Size) {
  require r.has_places(), a < r.before.size(), b < r.before.size()
  require every place in r.places {
    if r.before.lattice.lies_below(place, a) { r.before.lattice.lies_below(place, b) }
  }

  claim r.before.lattice.lies_below(a, b)
  decreases r.before.names.size - r.before.lattice.depth(a)

  prove every lower in 0..r.before.size() {
    if r.before.is_strictly_below(lower, a) { r.before.lattice.lies_below(lower, b) }
  } by {
    lattice.lower_is_deeper(r.before.lattice, lower, a)
    places_decide(r, lower, b)
  }

  // So b is above a, which is either a place itself or the join of those lower nodes.
  if not r.places.has(a) { prove r.before.is_join_of_lower(a) }
}

proof fn some_place_is_left(r: Renaming) {
  require r.has_places(), r.before.size() > 0
  claim r.places.size > 0

  if r.places.size == 0 {
    places_decide(r, 0, 1)
    places_decide(r, 1, 0)
    lattice.is_partial_order(r.before.lattice)
  }
}

proof fn matches_keep_order(r: Renaming, a: Size, b: Size, new_a: Size, new_b: Size) {
  require r.has_places(), r.matches(a, new_a), r.matches(b, new_b)
  claim r.after.lattice.lies_below(new_a, new_b) == r.before.lattice.lies_below(a, b)

  lattice.is_partial_order(r.before.lattice)
  lattice.originals_decide(r.after.lattice, new_a, new_b)
  if r.after.lattice.lies_below(new_a, new_b) { places_decide(r, a, b) }
}

// A new node matches the old meet of the originals that are above it.
proof fn new_node_has_a_match(r: Renaming, became: Size) {
  require r.has_places(), r.keeps_order(), became < r.after.size()
  claim any node in 0..r.before.size() { r.matches(node, became) }

  prove r.places.has(r.places[0])

  above = range_list(0, r.places.size).filter(b => r.after.lattice.lies_below(became, b))
  prove every b: Int {
    above.has(b) == (0 <= b < r.places.size and r.after.lattice.lies_below(became, b))
  }

  bounds = above.map(b => Int(r.places.get(b) else 0))
  prove every b in 0..r.places.size { r.places.has(r.places[b]) }
  old_order = r.before.completion().poset
  is_a_lattice(r.before)
  poset.all_have_a_meet(old_order, bounds)
  prove every a in 0..r.places.size {
    r.after.lattice.lies_below(a, became)
      == every bound in bounds { old_order.lies_below(r.places[a], bound) }
  } by {
    lattice.originals_decide(r.after.lattice, a, became)
  }

  prove every node in 0..r.before.size() {
    if old_order.is_meet_of_all(node, bounds) { r.matches(node, became) }
  }
}

// A meet only looks at the originals above. For an original, those have higher indexes.
proof fn meet_ignores_lower(
  h: Hierarchy,
  node: Size,
  revised: Hierarchy,
  earlier: [Node?],
  later: [Node?],
  meet: Node?,
) {
  require node < h.size(), h.names.size == earlier.size == later.size
  require every n in 0..later.size { n <= node < later.size or later[n] == earlier[n] }
  require h.is_meet_above(node, revised, earlier, meet)
  claim h.is_meet_above(node, revised, later, meet)

  prove every n in 0..later.size {
    if h.is_nearest_above(node, n) { later[n] == earlier[n] }
  }
}

proof fn meet_is_a_match(r: Renaming, node: Size, originals: [Node?], meet: Node?) {
  require r.has_places(), originals.size == r.before.names.size, node < r.before.size()
  require every n, original in originals {
    if r.before.is_nearest_above(node, n) { original is some(found) and r.matches(n, found.index) }
  }

  require r.before.is_meet_of_higher(node),
    r.before.is_meet_above(node, r.after, originals, meet),
    if meet is some(found) { r.after.has(found) }
  claim meet is some(became) and r.matches(node, became.index)

  some_place_is_left(r)
  prove every a in 0..r.places.size {
    r.after.is_under(a, meet) == r.before.lattice.lies_below(r.places[a], node)
  } by {
    prove every n, original in originals {
      if r.before.is_nearest_above(node, n) {
        r.after.is_under(a, original) == r.before.lattice.lies_below(r.places[a], n)
      }
    }

    if r.after.is_under(a, meet) { nearest_decide(r.before, node, r.places[a]) }
  }
}

// This is induction from the top down, since an unnamed node may be described by another.
proof fn counterpart_matches(r: Renaming, counterparts: [Node?], node: Size) {
  require r.has_places(), r.keeps_order(), node < counterparts.size == r.before.size()
  require every other, counterpart in counterparts {
    (if counterpart is some(became) { r.after.has(became) })
      and if r.places.has(other) {
        counterpart is some(became) and r.places.get(became.index) == other
      } else {
        r.before.becomes_meet(other, r.after, counterparts)
      }
  }

  claim counterparts[node] is some(became) and r.matches(node, became.index)
  decreases r.before.lattice.depth(node)

  if not r.places.has(node) {
    prove every n in 0..r.before.names.size {
      if r.before.is_nearest_above(node, n) {
        counterparts[n] is some(found) and r.matches(n, found.index)
      }
    } by {
      lattice.lower_is_deeper(r.before.lattice, node, n)
      counterpart_matches(r, counterparts, n)
    }

    meet_is_a_match(r, node, counterparts[..r.before.names.size], counterparts[node])
  }
}

proof fn matches_are_one_to_one(r: Renaming, counterparts: [Node?]) {
  require r.has_places(), r.keeps_order(), counterparts.size == r.before.size()
  require every node, counterpart in counterparts {
    counterpart is some(became) and r.after.has(became) and r.matches(node, became.index)
  }

  claim r.before.has_shape_of(r.after, counterparts)

  indexes = counterparts.map(counterpart => Int(counterpart?.index else 0))
  prove every node, index in indexes { 0 <= index < r.after.size() and r.matches(node, index) }
  lattice.is_partial_order(r.before.lattice)
  lattice.is_partial_order(r.after.lattice)
  prove every a in 0..indexes.size {
    every b in 0..indexes.size {
      r.after.lattice.lies_below(indexes[a], indexes[b]) == r.before.lattice.lies_below(a, b)
    }
  } by {
    matches_keep_order(r, a, b, indexes[a], indexes[b])
  }

  prove every became in 0..r.after.size() { indexes.has(became) } by {
    new_node_has_a_match(r, became)

    // Two new nodes that match the same old one are each below the other.
    prove every node in 0..r.before.size() {
      if r.matches(node, became) { indexes[node] == became }
    } by {
      matches_keep_order(r, node, node, became, indexes[node])
      matches_keep_order(r, node, node, indexes[node], became)
    }
  }

  pigeonhole_in_range(indexes, index => index, 0, r.after.size())
  pigeonhole(range_list(0, r.after.size()), index => index, indexes)
}

spec fn places_in(edited: Draft, after: Hierarchy) -> [Size] {
  after.names.keys().map(name => edited.number(name) else 0)
}

proof fn draft_gives_renaming(r: Renaming, edited: Draft) {
  require r.places == places_in(edited, r.after)
  require r.before.is_drawn_by(edited), r.after.is_completion_of(edited)
  claim r.has_places() and r.has_edges()
  claim every a, place in r.places { edited.name_of(place) == r.after.names.key_at(a) }
  claim every node in 0..r.before.size() {
    if edited.name_of(node) is some(name) {
      r.after.names.position(name) is some(a) and r.places[a] == node
    }
  }

  prove every a, place in r.places {
    edited.number(r.after.names.key_at(a)) == place
      and edited.name_of(place) == r.after.names.key_at(a)
  }

  prove every node in 0..r.before.size() {
    if edited.name_of(node) is some(name) {
      r.after.names.position(name) is some(a) and r.places[a] == node
    }
  }

  prove every a in 0..r.places.size {
    every b in 0..r.places.size {
      if r.after.stated_parents[a].has(b) {
        r.is_lower(a, b)
      } else if r.is_lower(a, b) {
        any middle in 0..r.places.size { r.is_lower(a, middle) and r.is_lower(middle, b) }
      }
    }
  } by {
    (child, parent) = (r.after.names.key_at(a), r.after.names.key_at(b))
    prove r.after.stated_parents[a].has(b) == edited.states(child, parent)
    prove r.before.has_right_edge(edited, child, parent)
  }
}

proof fn drawing_keeps_shape(
  before: Hierarchy,
  edited: Draft,
  after: Hierarchy,
  counterparts: [Node?],
) {
  require before.is_drawn_by(edited), after.is_completion_of(edited)
  require counterparts.size == before.size() and every node, counterpart in counterparts {
    (if counterpart is some(became) { after.has(became) })
      and if edited.name_of(node) is none {
        before.becomes_meet(node, after, counterparts)
      } else {
        after.is_called(counterpart, edited.name_of(node))
      }
  }

  claim before.has_shape_of(after, counterparts) and after.has_originals_of(edited, counterparts)

  r = Renaming { before, after, places: places_in(edited, after) }
  draft_gives_renaming(r, edited)
  naming_keeps_order(r)
  prove every node, counterpart in counterparts {
    counterpart is some(became) and after.has(became) and r.matches(node, became.index)
  } by {
    counterpart_matches(r, counterparts, node)
  }

  matches_are_one_to_one(r, counterparts)
  prove every node, counterpart in counterparts {
    if counterpart is some(became) and after.is_original(became) { r.places.has(node) }
  } by {
    if counterpart is some(became) {
      lattice.is_partial_order(before.lattice)
      place = r.places[became.index]
      prove r.places.has(place) and r.matches(place, became.index)

      // The node and the place match the same original, so each is below the other.
      matches_keep_order(r, node, place, became.index, became.index)
      matches_keep_order(r, place, node, became.index, became.index)
    }
  }
}

// If a revision keeps the hierarchy's shape, as one that only names and unnames nodes does, then
// nothing is fresh, and the counterparts keep their order, joins and meets.
pub proof fn same_shape_keeps_bounds(h: Hierarchy, revision: Revision, a: Node, b: Node) {
  require h.has_shape_of(revision.hierarchy, revision.counterparts), h.has(a), h.has(b)
  require every node: Node { revision.is_old(node) == h.has(node) }
  claim revision.fresh().is_empty()
  claim revision.counterpart(a) is some(new_a)
    and revision.counterpart(b) is some(new_b)
    and revision.hierarchy.is_a(new_a, new_b) == h.is_a(a, b)
    and revision.counterpart(h.join(a, b)) == revision.hierarchy.join(new_a, new_b)
    and revision.counterpart(h.meet(a, b)) == revision.hierarchy.meet(new_a, new_b)

  (revised, counterparts) = (revision.hierarchy, revision.counterparts)
  prove every node in revised.added() { counterparts.has(node) } by {
    is_a_counterpart(h, revised, counterparts, node)
  }

  same_order(h, revised, counterparts, a, b)
  if counterparts[a.index] is some(new_a) and counterparts[b.index] is some(new_b) {
    same_join(
      h,
      revised,
      counterparts,
      a,
      b,
      h.join(a, b),
      new_a,
      new_b,
      revised.join(new_a, new_b),
    )
    same_meet(
      h,
      revised,
      counterparts,
      a,
      b,
      h.meet(a, b),
      new_a,
      new_b,
      revised.meet(new_a, new_b),
    )
  }
}

proof fn is_a_counterpart(h: Hierarchy, revised: Hierarchy, counterparts: [Node?], node: Node) {
  require h.has_shape_of(revised, counterparts), revised.has(node)
  claim counterparts.has(node) and counterparts.size == h.size()
}

proof fn same_order(h: Hierarchy, revised: Hierarchy, counterparts: [Node?], a: Node, b: Node) {
  require h.has_shape_of(revised, counterparts), h.has(a), h.has(b)
  claim counterparts.size == h.size()
    and counterparts[a.index] is some(new_a)
    and counterparts[b.index] is some(new_b)
    and revised.has(new_a)
    and revised.has(new_b)
    and revised.lies_below(new_a, new_b) == h.lies_below(a, b)
}

proof fn same_join(
  h: Hierarchy,
  revised: Hierarchy,
  counterparts: [Node?],
  a: Node,
  b: Node,
  join: Node,
  new_a: Node,
  new_b: Node,
  new_join: Node,
) {
  require h.has_shape_of(revised, counterparts),
    counterparts.size == h.size(),
    h.has(a),
    h.has(b),
    h.has(join),
    revised.has(new_join)
  require counterparts[a.index] == new_a, counterparts[b.index] == new_b
  require every c: Node {
    h.lies_below(join, c) == (h.lies_below(a, c) and h.lies_below(b, c))
  }

  require every c: Node {
    revised.lies_below(new_join, c)
      == (revised.lies_below(new_a, c) and revised.lies_below(new_b, c))
  }

  claim counterparts[join.index] == new_join

  lattice.is_partial_order(h.lattice)
  if counterparts.find(new_join) is some(index) {
    same_order(h, revised, counterparts, a, h.node_at(index))
  }
}

proof fn same_meet(
  h: Hierarchy,
  revised: Hierarchy,
  counterparts: [Node?],
  a: Node,
  b: Node,
  meet: Node,
  new_a: Node,
  new_b: Node,
  new_meet: Node,
) {
  require h.has_shape_of(revised, counterparts),
    counterparts.size == h.size(),
    h.has(a),
    h.has(b),
    h.has(meet),
    revised.has(new_meet)
  require counterparts[a.index] == new_a, counterparts[b.index] == new_b
  require every c: Node {
    h.lies_below(c, meet) == (h.lies_below(c, a) and h.lies_below(c, b))
  }

  require every c: Node {
    revised.lies_below(c, new_meet)
      == (revised.lies_below(c, new_a) and revised.lies_below(c, new_b))
  }

  claim counterparts[meet.index] == new_meet

  lattice.is_partial_order(h.lattice)
  if counterparts.find(new_meet) is some(index) {
    same_order(h, revised, counterparts, h.node_at(index), a)
  }
}
