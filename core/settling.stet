// Finds an original's stated parents, once some of those that it lists may have been removed.
part of draft

// Replaces an original's removed parents with the originals that they lead to.
fn Draft.settle(edit self, node: Size) {
  proved require node < @size(), @names[node] is not none
  claim @has_nodes_of(old self) and @has_edges_of(old self) and @is_settled(node)
  claim every other in 0..@size() {
    if (old self).is_settled(other) { @is_settled(other) }
  }

  removed = @removed_parents(node)
  reached = @reached_from(removed)
  @bypass(node, removed, reached)
  @add_shortcuts(reached.keys())
}

// Either list may be huge while the other is short, so this looks through the shorter.
fn Draft.removed_parents(self, node: Size) -> List<Size> {
  proved require node < @size(), @names[node] is not none
  claim every parent: Size {
    result.has(parent) == (@points(node, parent) and @is_nameless(parent))
  }

  recent = @removals[@settled_at[node]..]
  if recent.size < @parents[node].size {
    recent.filter(other => @parents[node].has(other))
  } else {
    @parents[node].keys().filter(parent => @names[parent] is none)
  }
}

// Returns these removed nodes, and all the nodes that they lead to.
fn Draft.reached_from(self, removed: [Size]) -> Set<Size> {
  proved require every node in removed { @is_nameless(node) }
  claim every node in result { node < @size() }
  claim every node: Size { result.has(node) == @is_reached(removed, node) }

  var reached = Set.of(removed), done = 0
  while done < reached.size {
    invariant 0 <= done <= reached.size
    invariant every node in reached { node < @size() and @is_reached(removed, node) }
    invariant every node in removed { reached.has(node) }
    invariant every i in 0..done {
      if @is_nameless(reached.key_at(i)) {
        every parent in @parents[reached.key_at(i)] { reached.has(parent) }
      }
    }

    decreases @size() - done

    proof pigeonhole_in_range(reached.keys(), node => node, 0, @size())
    next = reached.key_at(done)
    proof reaches_further(self, removed, next)
    if @names[next] is none { reached.add_all(@parents[next]) }
    done += 1
  }

  proof nothing_else_is_reached(self, removed, reached)
  reached
}

// Swaps an original's removed parents for the originals among the nodes that they reach.
fn Draft.bypass(edit self, node: Size, removed: [Size], reached: Set<Size>) {
  proved require node < @size(), @names[node] is not none
  proved require every parent: Size {
    removed.has(parent) == (@points(node, parent) and @is_nameless(parent))
  }

  proved require every other in reached { other < @size() }
  proved require every other: Size { reached.has(other) == @is_reached(removed, other) }
  claim @has_nodes_of(old self) and @has_edges_of(old self) and @is_settled(node)
  claim every other in 0..@size() {
    if (old self).is_settled(other) { @is_settled(other) }
  }

  inherited = reached.keys().filter(other => @names[other] is not none)
  swap_remove_all(edit @parents[node], removed)
  @parents[node].extend(inherited)
  @settled_at[node] = @removals.size
  prove every to in 0..@size() {
    @points(node, to) == (not @is_nameless(to) and ((old self).points(node, to) or reached.has(to)))
  }

  proof bypassing_keeps_edges(old self, self, node, removed)
}

// A Set's own `remove_all` would visit every member, however few are removed.
fn swap_remove_all(edit nodes: Set<Size>, removed: [Size]) {
  claim every node: Size {
    nodes.has(node) == ((old nodes).has(node) and not removed.has(node))
  }

  for node in removed { nodes.swap_remove(node) }
}
