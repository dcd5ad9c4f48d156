// Why naming and unnaming change only names. The nodes that end up with names keep their order, and
// in both hierarchies every node is told apart by which of those lie below it.
part of hierarchy

// `places` has the old node that each of the revised hierarchy's originals is.
spec data Correspondence { before: Hierarchy, after: Hierarchy, places: List<Size> }

spec fn Correspondence.has_places(self) -> Bool {
  @places.size == @after.names.size
    and @places.all_distinct(place => place)
    and (every place in @places { place < @before.size() })
    and every node in 0..@before.size() { @places.has(node) or @before.would_be_added(node) }
}

// Whether each new stated edge led upward before, and one is only missing if a place lies between.
spec fn Correspondence.has_edges(self) -> Bool {
  opaque
  every a in 0..@places.size {
    every b in 0..@places.size {
      if @after.stated_parents[a].has(b) {
        @is_lower(a, b)
      } else if @is_lower(a, b) {
        any middle in 0..@places.size { @is_lower(a, middle) and @is_lower(middle, b) }
      }
    }
  }
}

spec fn Correspondence.is_lower(self, a: Int, b: Int) -> Bool {
  0 <= a < @places.size
    and 0 <= b < @places.size
    and @before.is_strictly_below(@places[a], @places[b])
}

spec fn Correspondence.keeps_order(self) -> Bool {
  opaque
  every a in 0..@places.size {
    every b in 0..@places.size {
      @after.lattice.lies_below(a, b) == @before.lattice.lies_below(@places[a], @places[b])
    }
  }
}

// Whether the same originals of the revised hierarchy lie below an old node and a new one.
spec fn Correspondence.matches(self, node: Int, became: Int) -> Bool {
  opaque
  0 <= node < @before.size() and 0 <= became < @after.size() and every a in 0..@places.size {
    @after.lattice.lies_below(a, became) == @before.lattice.lies_below(@places[a], node)
  }
}

proof fn naming_adds_no_order(c: Correspondence, a: Size, b: Size) {
  require c.has_places(),
    c.has_edges(),
    a < c.places.size,
    b < c.places.size,
    c.after.lattice.lies_below(a, b)
  claim c.before.lattice.lies_below(c.places[a], c.places[b])
  decreases c.places.size - a

  lattice.is_partial_order(c.before.lattice)
  follows_stated(c.after, a, b)
  prove every parent in c.after.stated_parents[a] {
    if c.after.lattice.lies_below(parent, b) {
      c.before.lattice.lies_below(c.places[a], c.places[b])
    }
  } by {
    naming_adds_no_order(c, parent, b)
  }
}

proof fn naming_loses_no_order(c: Correspondence, a: Size, b: Size) {
  require c.has_places(), c.has_edges(), a < c.places.size, b < c.places.size
  require c.before.lattice.lies_below(c.places[a], c.places[b])
  claim c.after.lattice.lies_below(a, b)
  decreases c.before.lattice.depth(c.places[a]) - c.before.lattice.depth(c.places[b])

  old_order = c.before.lattice
  (lower, upper) = (c.places[a], c.places[b])
  lattice.is_partial_order(c.after.lattice)
  prove every middle in 0..c.places.size {
    if middle != a
        and middle != b
        and old_order.lies_below(lower, c.places[middle])
        and old_order.lies_below(c.places[middle], upper) {
      c.after.lattice.lies_below(a, b)
    }
  } by {
    lattice.lower_is_deeper(old_order, lower, c.places[middle])
    naming_loses_no_order(c, a, middle)
    naming_loses_no_order(c, middle, b)
  }

  if not c.after.lattice.lies_below(a, b) {
    // Nothing with a name lies between them, so their edge is stated.
    prove c.after.stated_parents[a].has(b)
    follows_stated(c.after, a, b)
  }
}

proof fn naming_keeps_order(c: Correspondence) {
  require c.has_places(), c.has_edges()
  claim c.keeps_order()

  prove every a in 0..c.places.size {
    every b in 0..c.places.size {
      c.after.lattice.lies_below(a, b) == c.before.lattice.lies_below(c.places[a], c.places[b])
    }
  } by {
    if c.after.lattice.lies_below(a, b) { naming_adds_no_order(c, a, b) }
    if c.before.lattice.lies_below(c.places[a], c.places[b]) { naming_loses_no_order(c, a, b) }
  }
}

// The places below two old nodes are enough to compare them, as any other is a join of lower ones.
proof fn places_decide(c: Correspondence, a: Size, b: Size) {
  require c.has_places(), a < c.before.size(), b < c.before.size()
  require every place in c.places {
    if c.before.lattice.lies_below(place, a) { c.before.lattice.lies_below(place, b) }
  }

  claim c.before.lattice.lies_below(a, b)
  decreases c.before.names.size - c.before.lattice.depth(a)

  prove every lower in 0..c.before.size() {
    if c.before.is_strictly_below(lower, a) { c.before.lattice.lies_below(lower, b) }
  } by {
    lattice.lower_is_deeper(c.before.lattice, lower, a)
    places_decide(c, lower, b)
  }

  // So b is above a, which is either a place itself or the join of those lower nodes.
  if not c.places.has(a) { prove c.before.is_join_of_lower(a) }
}

proof fn some_place_is_left(c: Correspondence) {
  require c.has_places(), c.before.size() > 0
  claim c.places.size > 0

  if c.places.size == 0 {
    places_decide(c, 0, 1)
    places_decide(c, 1, 0)
    lattice.is_partial_order(c.before.lattice)
  }
}

proof fn matches_keep_order(c: Correspondence, a: Size, b: Size, new_a: Size, new_b: Size) {
  require c.has_places(), c.matches(a, new_a), c.matches(b, new_b)
  claim c.after.lattice.lies_below(new_a, new_b) == c.before.lattice.lies_below(a, b)

  lattice.is_partial_order(c.before.lattice)
  lattice.originals_decide(c.after.lattice, new_a, new_b)
  if c.after.lattice.lies_below(new_a, new_b) { places_decide(c, a, b) }
}

// A new node matches the old meet of the originals that are above it.
proof fn new_node_has_a_match(c: Correspondence, became: Size) {
  require c.has_places(), c.keeps_order(), became < c.after.size()
  claim any node in 0..c.before.size() { c.matches(node, became) }

  prove c.places.has(c.places[0])

  above = range_list(0, c.places.size).filter(b => c.after.lattice.lies_below(became, b))
  prove every b: Int {
    above.has(b) == (0 <= b < c.places.size and c.after.lattice.lies_below(became, b))
  }

  bounds = above.map(b => Int(c.places.get(b) else 0))
  prove every b in 0..c.places.size { c.places.has(c.places[b]) }
  old_order = c.before.completion().poset
  is_a_lattice(c.before)
  poset.all_have_a_meet(old_order, bounds)
  prove every a in 0..c.places.size {
    c.after.lattice.lies_below(a, became)
      == every bound in bounds { old_order.lies_below(c.places[a], bound) }
  } by {
    lattice.originals_decide(c.after.lattice, a, became)
  }

  prove every node in 0..c.before.size() {
    if old_order.is_meet_of_all(node, bounds) { c.matches(node, became) }
  }
}

// A meet only looks at the originals above. For an original, those have higher indexes.
proof fn meet_ignores_lower(
  h: Hierarchy,
  node: Size,
  revised: Hierarchy,
  earlier: [Node?],
  later: [Node?],
  meet: Node?,
) {
  require node < h.size(), h.names.size == earlier.size == later.size
  require every n in 0..later.size { n <= node < later.size or later[n] == earlier[n] }
  require h.is_meet_above(node, revised, earlier, meet)
  claim h.is_meet_above(node, revised, later, meet)

  prove every n in 0..later.size {
    if h.is_nearest_above(node, n) { later[n] == earlier[n] }
  }
}

proof fn meet_is_a_match(c: Correspondence, node: Size, originals: [Node?], meet: Node?) {
  require c.has_places(), originals.size == c.before.names.size, node < c.before.size()
  require every n, original in originals {
    if c.before.is_nearest_above(node, n) { original is some(found) and c.matches(n, found.index) }
  }

  require c.before.is_meet_of_higher(node),
    c.before.is_meet_above(node, c.after, originals, meet),
    if meet is some(found) { c.after.has(found) }
  claim meet is some(became) and c.matches(node, became.index)

  some_place_is_left(c)
  prove every a in 0..c.places.size {
    c.after.is_under(a, meet) == c.before.lattice.lies_below(c.places[a], node)
  } by {
    if c.after.is_under(a, meet) { nearest_decide(c.before, node, c.places[a]) }
  }
}

// This is induction from the top down, since an unnamed node may be described by another.
proof fn counterpart_matches(c: Correspondence, counterparts: [Node?], node: Size) {
  require c.has_places(), c.keeps_order(), node < counterparts.size == c.before.size()
  require every other, counterpart in counterparts {
    (if counterpart is some(became) { c.after.has(became) })
      and if c.places.has(other) {
        counterpart is some(became) and c.places.get(became.index) == other
      } else {
        c.before.becomes_meet(other, c.after, counterparts)
      }
  }

  claim counterparts[node] is some(became) and c.matches(node, became.index)
  decreases c.before.lattice.depth(node)

  if not c.places.has(node) {
    prove every n in 0..c.before.names.size {
      if c.before.is_nearest_above(node, n) {
        counterparts[n] is some(found) and c.matches(n, found.index)
      }
    } by {
      lattice.lower_is_deeper(c.before.lattice, node, n)
      counterpart_matches(c, counterparts, n)
    }

    meet_is_a_match(c, node, counterparts[..c.before.names.size], counterparts[node])
  }
}

proof fn matches_are_one_to_one(c: Correspondence, counterparts: [Node?]) {
  require c.has_places(), c.keeps_order(), counterparts.size == c.before.size()
  require every node, counterpart in counterparts {
    counterpart is some(became) and c.after.has(became) and c.matches(node, became.index)
  }

  claim c.before.has_shape_of(c.after, counterparts)

  indexes = counterparts.map(counterpart => Int(counterpart?.index else 0))
  prove every node, index in indexes { 0 <= index < c.after.size() and c.matches(node, index) }
  lattice.is_partial_order(c.before.lattice)
  lattice.is_partial_order(c.after.lattice)
  prove every a in 0..indexes.size {
    every b in 0..indexes.size {
      c.after.lattice.lies_below(indexes[a], indexes[b]) == c.before.lattice.lies_below(a, b)
    }
  } by {
    matches_keep_order(c, a, b, indexes[a], indexes[b])
  }

  prove every became in 0..c.after.size() { indexes.has(became) } by {
    new_node_has_a_match(c, became)

    // Only one new node can match an old one.
    prove every node in 0..c.before.size() {
      if c.matches(node, became) { indexes[node] == became }
    } by {
      // Any two that do are each below the other.
      matches_keep_order(c, node, node, became, indexes[node])
    }
  }

  pigeonhole_in_range(indexes, index => index, 0, c.after.size())
  pigeonhole(range_list(0, c.after.size()), index => index, indexes)
}

spec fn places_in(edited: Draft, after: Hierarchy) -> [Size] {
  after.names.keys().map(name => edited.number(name) else 0)
}

proof fn draft_gives_correspondence(c: Correspondence, edited: Draft) {
  require c.places == places_in(edited, c.after)
  require c.before.is_drawn_by(edited), c.after.is_completion_of(edited)
  claim c.has_places() and c.has_edges()
  claim every a, place in c.places { edited.name_of(place) == c.after.names.key_at(a) }
  claim every node in 0..c.before.size() {
    if edited.name_of(node) is some(name) {
      c.after.names.position(name) is some(a) and c.places[a] == node
    }
  }

  prove every a, place in c.places {
    edited.number(c.after.names.key_at(a)) == place
      and edited.name_of(place) == c.after.names.key_at(a)
  }

  prove every node in 0..c.before.size() {
    if edited.name_of(node) is some(name) {
      c.after.names.position(name) is some(a) and c.places[a] == node
    }
  }

  prove every a in 0..c.places.size {
    every b in 0..c.places.size {
      if c.after.stated_parents[a].has(b) {
        c.is_lower(a, b)
      } else if c.is_lower(a, b) {
        any middle in 0..c.places.size { c.is_lower(a, middle) and c.is_lower(middle, b) }
      }
    }
  } by {
    (child, parent) = (c.after.names.key_at(a), c.after.names.key_at(b))
    prove c.after.stated_parents[a].has(b) == edited.states(child, parent)
    prove c.before.has_right_edge(edited, child, parent)
  }
}

proof fn drawing_keeps_shape(
  before: Hierarchy,
  edited: Draft,
  after: Hierarchy,
  counterparts: [Node?],
) {
  require before.is_drawn_by(edited), after.is_completion_of(edited)
  require counterparts.size == before.size() and every node, counterpart in counterparts {
    (if counterpart is some(became) { after.has(became) })
      and if edited.name_of(node) is none {
        before.becomes_meet(node, after, counterparts)
      } else {
        after.is_called(counterpart, edited.name_of(node))
      }
  }

  claim before.has_shape_of(after, counterparts) and after.has_originals_of(edited, counterparts)

  c = Correspondence { before, after, places: places_in(edited, after) }
  draft_gives_correspondence(c, edited)
  naming_keeps_order(c)
  prove every node, counterpart in counterparts {
    counterpart is some(became) and after.has(became) and c.matches(node, became.index)
  } by {
    counterpart_matches(c, counterparts, node)
  }

  matches_are_one_to_one(c, counterparts)
  prove every node, counterpart in counterparts {
    if counterpart is some(became) and after.is_original(became) { c.places.has(node) }
  } by {
    if counterpart is some(became) {
      lattice.is_partial_order(before.lattice)
      place = c.places[became.index]

      // The node and the place match the same original, so each is below the other.
      matches_keep_order(c, node, place, became.index, became.index)
    }
  }
}

// If a revision keeps the hierarchy's shape, as one that only names and unnames nodes does, then
// nothing is fresh, and the counterparts keep their order, joins and meets.
pub proof fn same_shape_keeps_bounds(h: Hierarchy, revision: Revision, a: Node, b: Node) {
  require h.has_shape_of(revision.hierarchy, revision.counterparts), h.has(a), h.has(b)
  require every node: Node { revision.is_old(node) == h.has(node) }
  claim revision.fresh().is_empty()
  claim revision.counterpart(a) is some(new_a)
    and revision.counterpart(b) is some(new_b)
    and revision.hierarchy.is_a(new_a, new_b) == h.is_a(a, b)
    and revision.counterpart(h.join(a, b)) == revision.hierarchy.join(new_a, new_b)
    and revision.counterpart(h.meet(a, b)) == revision.hierarchy.meet(new_a, new_b)

  (revised, counterparts) = (revision.hierarchy, revision.counterparts)
  prove every node in revised.added() { counterparts.has(node) } by {
    is_a_counterpart(h, revised, counterparts, node)
  }

  same_order(h, revised, counterparts, a, b)
  if counterparts[a.index] is some(new_a) and counterparts[b.index] is some(new_b) {
    same_join(
      h,
      revised,
      counterparts,
      a,
      b,
      h.join(a, b),
      new_a,
      new_b,
      revised.join(new_a, new_b),
    )
    same_meet(
      h,
      revised,
      counterparts,
      a,
      b,
      h.meet(a, b),
      new_a,
      new_b,
      revised.meet(new_a, new_b),
    )
  }
}

proof fn is_a_counterpart(h: Hierarchy, revised: Hierarchy, counterparts: [Node?], node: Node) {
  require h.has_shape_of(revised, counterparts), revised.has(node)
  claim counterparts.has(node) and counterparts.size == h.size()
}

proof fn same_order(h: Hierarchy, revised: Hierarchy, counterparts: [Node?], a: Node, b: Node) {
  require h.has_shape_of(revised, counterparts), h.has(a), h.has(b)
  claim counterparts.size == h.size()
    and counterparts[a.index] is some(new_a)
    and counterparts[b.index] is some(new_b)
    and revised.has(new_a)
    and revised.has(new_b)
    and revised.lies_below(new_a, new_b) == h.lies_below(a, b)
}

proof fn same_join(
  h: Hierarchy,
  revised: Hierarchy,
  counterparts: [Node?],
  a: Node,
  b: Node,
  join: Node,
  new_a: Node,
  new_b: Node,
  new_join: Node,
) {
  require h.has_shape_of(revised, counterparts),
    counterparts.size == h.size(),
    h.has(a),
    h.has(b),
    h.has(join),
    revised.has(new_join)
  require counterparts[a.index] == new_a, counterparts[b.index] == new_b
  require every c: Node {
    h.lies_below(join, c) == (h.lies_below(a, c) and h.lies_below(b, c))
  }

  require every c: Node {
    revised.lies_below(new_join, c)
      == (revised.lies_below(new_a, c) and revised.lies_below(new_b, c))
  }

  claim counterparts[join.index] == new_join

  lattice.is_partial_order(h.lattice)
  if counterparts.find(new_join) is some(index) {
    same_order(h, revised, counterparts, a, h.node_at(index))
  }
}

proof fn same_meet(
  h: Hierarchy,
  revised: Hierarchy,
  counterparts: [Node?],
  a: Node,
  b: Node,
  meet: Node,
  new_a: Node,
  new_b: Node,
  new_meet: Node,
) {
  require h.has_shape_of(revised, counterparts),
    counterparts.size == h.size(),
    h.has(a),
    h.has(b),
    h.has(meet),
    revised.has(new_meet)
  require counterparts[a.index] == new_a, counterparts[b.index] == new_b
  require every c: Node {
    h.lies_below(c, meet) == (h.lies_below(c, a) and h.lies_below(c, b))
  }

  require every c: Node {
    revised.lies_below(c, new_meet)
      == (revised.lies_below(c, new_a) and revised.lies_below(c, new_b))
  }

  claim counterparts[meet.index] == new_meet

  lattice.is_partial_order(h.lattice)
  if counterparts.find(new_meet) is some(index) {
    same_order(h, revised, counterparts, h.node_at(index), a)
  }
}
