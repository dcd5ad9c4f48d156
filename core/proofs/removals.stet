// Why following edges through removed nodes is the same as moving them at each removal.
part of draft

spec fn Draft.is_nameless(self, node: Int) -> Bool {
  0 <= node < @names.size and @names[node] is none
}

spec fn Draft.points(self, from: Int, to: Int) -> Bool {
  0 <= from < @parents.size and 0 <= to < @parents.size and @parents[from].has(to)
}

// Whether it's an original that has no removed parent.
spec fn Draft.is_settled(self, node: Int) -> Bool {
  0 <= node < @names.size
    and not @is_nameless(node)
    and every parent in @parents[node] { not @is_nameless(parent) }
}

spec data Steps { count: Int }

// Whether `parents` leads from one node to the other, through nameless nodes alone.
spec fn Draft.leads(self, from: Int, to: Int) -> Bool {
  opaque
  any steps: Steps { @leads_within(from, to, steps.count) }
}

spec fn Draft.leads_within(self, from: Int, to: Int, count: Int) -> Bool {
  decreases count

  @points(from, to)
    or (count > 0 and any next in 0..@size() {
      @points(from, next) and @is_nameless(next) and @leads_within(next, to, count - 1)
    })
}

proof fn leads_in_steps(draft: Draft, from: Int, to: Int, steps: Steps) {
  require draft.leads_within(from, to, steps.count)
  claim draft.leads(from, to)
}

proof fn leads_by_step(draft: Draft, from: Int, to: Int) {
  claim draft.leads(from, to)
    == (draft.points(from, to) or any next in 0..draft.size() {
      draft.points(from, next) and draft.is_nameless(next) and draft.leads(next, to)
    })

  if draft.points(from, to) { leads_in_steps(draft, from, to, Steps { count: 0 }) }
  prove every next in 0..draft.size() {
    every steps: Steps {
      if draft.points(from, next)
          and draft.is_nameless(next)
          and draft.leads_within(next, to, steps.count) {
        draft.leads(from, to)
      }
    }
  } by {
    leads_in_steps(draft, from, to, Steps { count: max(steps.count, 0) + 1 })
  }

  prove every next in 0..draft.size() {
    every steps: Steps {
      if draft.leads_within(next, to, steps.count - 1) { draft.leads(next, to) }
    }
  } by {
    leads_in_steps(draft, next, to, Steps { count: steps.count - 1 })
  }
}

proof fn leads_by_steps(draft: Draft) {
  claim every from in 0..draft.size() {
    every to in 0..draft.size() {
      draft.leads(from, to)
        == (draft.points(from, to) or any next in 0..draft.size() {
          draft.points(from, next) and draft.is_nameless(next) and draft.leads(next, to)
        })
    }
  } by {
    leads_by_step(draft, from, to)
  }
}

// Whether `nodes` has each node that points at `to`, or at a nameless member.
spec fn Draft.is_closed(self, nodes: [Int], to: Int) -> Bool {
  every from in 0..@size() {
    every next in 0..@size() {
      if @points(from, next) and (next == to or (@is_nameless(next) and nodes.has(next))) {
        nodes.has(from)
      }
    }
  }
}

// This is induction on the length of a path.
proof fn closed_has_all(draft: Draft, nodes: [Int], to: Int) {
  require draft.is_closed(nodes, to)
  claim every from in 0..draft.size() {
    if draft.leads(from, to) { nodes.has(from) }
  }

  prove every from in 0..draft.size() {
    every steps: Steps {
      if draft.leads_within(from, to, steps.count) { nodes.has(from) }
    }
  } by {
    closed_has_within(draft, nodes, from, to, steps.count)
  }
}

proof fn closed_has_within(draft: Draft, nodes: [Int], from: Int, to: Int, count: Int) {
  require draft.is_closed(nodes, to), draft.leads_within(from, to, count)
  claim nodes.has(from)
  decreases count

  prove every next in 0..draft.size() {
    if count > 0 and draft.leads_within(next, to, count - 1) { nodes.has(next) }
  } by {
    closed_has_within(draft, nodes, next, to, count - 1)
  }
}

spec fn Draft.sources(self, to: Int) -> [Int] {
  claim every from: Int {
    result.has(from) == (0 <= from < @size() and @leads(from, to))
  }

  range_list(0, @size()).filter(from => @leads(from, to))
}

spec fn Draft.has_nameless_of(self, other: Draft) -> Bool {
  every node: Int {
    @is_nameless(node) == other.is_nameless(node) and every to: Int {
      if @is_nameless(node) { @points(node, to) == other.points(node, to) }
    }
  }
}

proof fn nameless_lead_on(a: Draft, b: Draft, to: Int) {
  require a.has_nameless_of(b)
  claim every from in 0..a.size() {
    if a.is_nameless(from) and a.leads(from, to) { b.leads(from, to) }
  }

  nodes = range_list(0, a.size()).filter(from => not a.is_nameless(from) or b.leads(from, to))
  prove every from in 0..a.size() {
    nodes.has(from) == (not a.is_nameless(from) or b.leads(from, to))
  }

  leads_by_steps(b)
  closed_has_all(a, nodes, to)
}

// If the nameless nodes are as they were, then only a path's first step can be different.
proof fn only_originals_changed(before: Draft, after: Draft) {
  require before.size() <= after.size(), before.has_nameless_of(after)
  claim every from in 0..after.size() {
    every to in 0..after.size() {
      before.leads(from, to) == before.starts_toward(before, from, to)
        and after.leads(from, to) == after.starts_toward(before, from, to)
    }
  } by {
    nameless_lead_on(before, after, to)
    nameless_lead_on(after, before, to)
    leads_by_step(after, from, to)
  }

  claim every from in 0..after.size() {
    every to in before.size()..after.size() { not before.leads(from, to) }
  } by {
    closed_has_all(before, [], to)
  }
}

spec fn Draft.starts_toward(self, rest: Draft, from: Int, to: Int) -> Bool {
  @points(from, to) or any next in 0..rest.size() {
    @points(from, next) and rest.is_nameless(next) and rest.leads(next, to)
  }
}

// Paths can now go through the removed node too.
proof fn removal_bridges(before: Draft, after: Draft, node: Size) {
  require before.size() == after.size(),
    node < after.size(),
    identical(before.parents, after.parents)
  require every other: Int {
    after.is_nameless(other) == (before.is_nameless(other) or other == node)
  }

  claim every from in 0..after.size() {
    every to in 0..after.size() {
      after.leads(from, to)
        == (before.leads(from, to) or (before.leads(from, node) and before.leads(node, to)))
    }
  } by {
    removal_adds_no_more(before, after, node, to)
    removal_loses_nothing(before, after, node, to)
  }
}

proof fn removal_adds_no_more(before: Draft, after: Draft, node: Size, to: Size) {
  require before.size() == after.size(),
    node < after.size(),
    to < after.size(),
    identical(before.parents, after.parents)
  require every other: Int {
    after.is_nameless(other) == (before.is_nameless(other) or other == node)
  }

  claim every from in 0..after.size() {
    if after.leads(from, to) {
      before.leads(from, to) or (before.leads(from, node) and before.leads(node, to))
    }
  }

  leads_by_steps(before)
  closed_has_all(
    after,
    before.sources(to) + if before.leads(node, to) { before.sources(node) } else { [] },
    to,
  )
}

proof fn removal_loses_nothing(before: Draft, after: Draft, node: Size, to: Size) {
  require before.size() == after.size(),
    node < after.size(),
    to < after.size(),
    identical(before.parents, after.parents)
  require every other: Int {
    after.is_nameless(other) == (before.is_nameless(other) or other == node)
  }

  claim every from in 0..after.size() {
    if before.leads(from, to) or (before.leads(from, node) and before.leads(node, to)) {
      after.leads(from, to)
    }
  }

  leads_by_steps(after)
  closed_has_all(before, after.sources(to), to)
  if before.leads(node, to) { closed_has_all(before, after.sources(to), node) }
}

spec fn Draft.is_reached(self, removed: [Size], node: Int) -> Bool {
  any start in removed { start == node or @leads(start, node) }
}

proof fn reaches_further(draft: Draft, removed: [Size], node: Size) {
  require draft.is_reached(removed, node),
    node < draft.size(),
    every start in removed { start < draft.size() }
  claim every parent in draft.parents[node] {
    if draft.is_nameless(node) { draft.is_reached(removed, parent) }
  } by {
    leads_by_steps(draft)
    closed_has_all(draft, draft.sources(parent), node)
  }
}

proof fn nothing_else_is_reached(draft: Draft, removed: [Size], reached: Set<Size>) {
  require every node in removed { draft.is_nameless(node) and reached.has(node) }
  require every node in reached {
    if draft.is_nameless(node) {
      every parent in draft.parents[node] { reached.has(parent) }
    }
  }

  claim every to: Size {
    if draft.is_reached(removed, to) { reached.has(to) }
  } by {
    nodes = range_list(0, draft.size())
      .filter(from => reached.has(to) or not (draft.is_nameless(from) and reached.has(from)))
    prove every from in 0..draft.size() {
      nodes.has(from) == (reached.has(to) or not (draft.is_nameless(from) and reached.has(from)))
    }

    closed_has_all(draft, nodes, to)
  }
}

proof fn bypassing_keeps_edges(before: Draft, after: Draft, node: Size, removed: [Size]) {
  require after.has_nodes_of(before), node < after.size(), not before.is_nameless(node)
  require every parent: Size {
    removed.has(parent) == (before.points(node, parent) and before.is_nameless(parent))
  }

  require every from in 0..after.size() {
    from == node or identical(after.parents[from], before.parents[from])
  }

  require every to in 0..after.size() {
    after.points(node, to)
      == (not before.is_nameless(to)
        and (before.points(node, to) or before.is_reached(removed, to)))
  }

  claim after.has_edges_of(before)

  only_originals_changed(before, after)
  prove every to in 0..after.size() {
    if not before.is_nameless(to) {
      after.starts_toward(before, node, to) == before.starts_toward(before, node, to)
    }
  }

  prove every from in 0..after.size() {
    every to in 0..after.size() {
      if not before.is_nameless(to) { after.leads(from, to) == before.leads(from, to) }
    }
  }
}

// Whether these are the node's parents, with any of the removed ones replaced by their own.
spec fn Draft.is_shortcut(self, node: Size, further: Set<Size>) -> Bool {
  node < @size()
    and (every next in further { @is_parent_or_next(node, next) })
    and every parent in @parents[node] { @is_kept_or_skipped(parent, further) }
}

spec fn Draft.is_parent_or_next(self, node: Size, next: Size) -> Bool {
  @points(node, next) or any parent in 0..@size() {
    @points(node, parent) and @is_nameless(parent) and @points(parent, next)
  }
}

spec fn Draft.is_kept_or_skipped(self, parent: Size, further: Set<Size>) -> Bool {
  further.has(parent)
    or (@is_nameless(parent) and every next in @parents[parent] { further.has(next) })
}

// Whether one removed node has taken a shortcut, and nothing else is different.
spec fn Draft.is_shortened(self, before: Draft, node: Size) -> Bool {
  @names == before.names
    and before.is_nameless(node)
    and before.is_shortcut(node, @parents[node])
    and every from in 0..@size() {
      every next in 0..@size() {
        from == node or @points(from, next) == before.points(from, next)
      }
    }
}

proof fn shortcut_keeps_edges(before: Draft, after: Draft, node: Size) {
  require after.is_shortened(before, node)
  claim every from in 0..after.size() {
    every to in 0..after.size() {
      if not after.is_nameless(to) { after.leads(from, to) == before.leads(from, to) }
    }
  } by {
    shortcut_adds_nothing(before, after, node, to)
    shortcut_loses_nothing(before, after, node, to)
  }
}

proof fn shortcut_adds_nothing(before: Draft, after: Draft, node: Size, to: Size) {
  require after.is_shortened(before, node), to < after.size()
  claim every from in 0..after.size() {
    if after.leads(from, to) { before.leads(from, to) }
  }

  leads_by_steps(before)
  closed_has_all(after, before.sources(to), to)
}

proof fn shortcut_loses_nothing(before: Draft, after: Draft, node: Size, to: Size) {
  require after.is_shortened(before, node), to < after.size(), not after.is_nameless(to)
  claim every from in 0..after.size() {
    if before.leads(from, to) { after.leads(from, to) }
  }

  leads_by_steps(after)
  prove every parent in 0..after.size() {
    if before.points(node, parent) and before.is_nameless(parent) and after.leads(parent, to) {
      after.leads(node, to)
    }
  }

  closed_has_all(before, after.sources(to), to)
}
