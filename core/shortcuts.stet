// Has removed nodes skip over their removed parents, so that later searches through them are
// shorter. All of this is only for speed, since a shortcut changes no stated edge.
part of draft

// A removed node with at most this many parents is always skipped over. Skipping all of them could
// take quadratic memory for a line of removed nodes.
const few_parents = 32

// A merge may give a node more parents than it had, if that's at least this many times fewer than
// its removed parents list between them.
const least_saving = 32

// A total of the sizes of many lists of parents. No real one is near an Int's limit, but the prover
// can't know that, and has to rule out an overflow.
type Work = i128

// Adds shortcuts among the nodes that a search has just reached, which are listed nearest first.
fn Draft.add_shortcuts(edit self, reached: [Size]) {
  proved require every node in reached { node < @size() }
  claim @has_only_shortcuts_since(old self)

  // A parent usually has a higher number than its child, so this shortens each path from the top.
  downward = reached.sorted_by(node => -node)
  @skip_small_parents(downward)

  // Merging may use up its allowance of work partway, so it starts once from each end.
  @merge_shared_parents(reached)
  @merge_shared_parents(downward)
}

// Each removed node skips over its removed parents that have few of their own.
fn Draft.skip_small_parents(edit self, nodes: [Size]) {
  proved require every node in nodes { node < @size() }
  claim @has_only_shortcuts_since(old self)

  for node in nodes {
    if @names[node] is none { @take_shortcut(node, @parents_skipping(node, few_parents)) }
  }
}

// Removed nodes that have many parents often have the same ones, and a search through them all
// finds those again and again. So a removed node skips over these too, if that leaves it no more
// parents than it has, or only a small part of what they list. Otherwise later searches could get
// longer.
//
// It takes `nodes` in order. Its allowance is to read as many parents as a search through them
// does.
fn Draft.merge_shared_parents(edit self, nodes: [Size]) {
  proved require every node in nodes { node < @size() }
  claim @has_only_shortcuts_since(old self)

  var allowance = @parent_counts(nodes).sum()
  for node in nodes {
    if @names[node] is not none { continue }
    counts = @parent_counts(@parents[node].keys())
    most_parents = max(@parents[node].size, counts.sum() / least_saving)

    // A parent that has more than that by itself is kept, and so isn't read.
    work = counts.sum(count => if count <= most_parents { count } else { 0 })
    if 0 < work <= allowance {
      allowance -= work
      merged = @parents_skipping(node, most_parents)
      if merged.size <= most_parents { @take_shortcut(node, merged) }
    }
  }
}

// Returns how many parents each of the nodes has, leaving out the originals.
fn Draft.parent_counts(self, nodes: [Size]) -> List<Work> {
  proved require every node in nodes { node < @size() }
  claim every count in result { 0 <= count <= Size.max_items() }

  nodes.filter(node => @names[node] is none).map(node => Work(@parents[node].size))
}

// Returns a node's parents, with each removed one that has at most `most_parents` replaced by
// those.
fn Draft.parents_skipping(self, node: Size, most_parents: Work) -> Set<Size> {
  proved require node < @size()
  claim @is_shortcut(node, result)

  var further = Set<Size>()
  for at, parent in @parents[node].keys() {
    invariant every next in further { @is_parent_or_next(node, next) }
    invariant every i in 0..at { @is_kept_or_skipped(@parents[node].key_at(i), further) }

    if @names[parent] is none and @parents[parent].size <= most_parents {
      further.add_all(@parents[parent])
    } else {
      further.add(parent)
    }
  }

  further
}

fn Draft.take_shortcut(edit self, node: Size, take further: Set<Size>) {
  proved require @is_nameless(node), @is_shortcut(node, further)
  claim @has_only_shortcuts_since(old self)

  @parents[node] = further
  proof shortcut_keeps_edges(old self, self, node)
}

// Whether the names and stated edges are as they were, and each settled original still is.
spec fn Draft.has_only_shortcuts_since(self, before: Draft) -> Bool {
  @has_nodes_of(before) and @has_edges_of(before) and every node in 0..@size() {
    if before.is_settled(node) { @is_settled(node) }
  }
}
