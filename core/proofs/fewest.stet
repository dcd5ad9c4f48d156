// Why no completion is smaller. In any lattice that holds the order, the meet of a cut's upper half
// has just that cut's lower half below it. So different cuts need different nodes.
part of lattice

// A lattice, and where each original node is in it.
pub spec data Embedding { poset: Poset, places: List<Int> }

pub spec fn Embedding.keeps(self, order: Order) -> Bool {
  @poset.is_lattice()
    and @places.size == order.size
    and (every place in @places { 0 <= place < @poset.size() })
    and every a in 0..order.size {
      every b in 0..order.size {
        @poset.lies_below(@places[a], @places[b]) == order.is_below(a, b)
      }
    }
}

// Whether every lattice that keeps the order has at least this many nodes.
pub spec fn needs(order: Order, count: Int) -> Bool {
  opaque
  every embedding: Embedding {
    if embedding.keeps(order) { embedding.poset.size() >= count }
  }
}

// Whether the originals that are below the node are the cut's lower half.
spec fn Embedding.stands_for(self, node: Int, cut: Cut) -> Bool {
  opaque
  every n in 0..@places.size { @poset.lies_below(@places[n], node) == cut.below.has(n) }
}

spec fn Embedding.node_for(self, cut: Cut) -> Int {
  range_list(0, @poset.size()).find_where(node => @stands_for(node, cut)) else -1
}

proof fn cut_has_a_node(order: Order, embedding: Embedding, cut: Cut) {
  require order.size > 0, embedding.keeps(order), is_cut(order, cut)
  claim 0 <= embedding.node_for(cut) < embedding.poset.size()
  claim embedding.stands_for(embedding.node_for(cut), cut)

  above = members(cut.above, order.size)
  bounds = above.map(n => embedding.places.get(n) else 0)
  poset.all_have_a_meet(embedding.poset, bounds)
  prove every n in 0..order.size {
    cut.below.has(n)
      == every bound in bounds { embedding.poset.lies_below(embedding.places[n], bound) }
  }
}

proof fn cuts_fit(order: Order, embedding: Embedding, cuts: [Cut]) {
  require order.size > 0, embedding.keeps(order)
  require every cut in cuts { is_cut(order, cut) }, cuts.all_distinct(cut => cut.below)
  claim embedding.poset.size() >= cuts.size

  prove every cut in cuts {
    0 <= embedding.node_for(cut) < embedding.poset.size()
      and embedding.stands_for(embedding.node_for(cut), cut)
  } by {
    cut_has_a_node(order, embedding, cut)
  }

  prove every a in cuts {
    every b in cuts {
      if embedding.node_for(a) == embedding.node_for(b) { a.below == b.below }
    }
  } by {
    number_set.same_members(a.below, b.below)
  }

  pigeonhole_in_range(cuts, cut => embedding.node_for(cut), 0, embedding.poset.size())
}

proof fn cuts_are_needed(order: Order, cuts: [Cut]) {
  require order.size > 0,
    every cut in cuts { is_cut(order, cut) },
    cuts.all_distinct(cut => cut.below)
  claim needs(order, cuts.size)

  prove every embedding: Embedding {
    if embedding.keeps(order) { embedding.poset.size() >= cuts.size }
  } by {
    cuts_fit(order, embedding, cuts)
  }
}
