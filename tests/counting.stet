// Counts the nodes of a smallest completion without building one, for graphs that are too large to
// try every subset of. It shares no code with the package.

// Each edge is a child's number and its parent's, and there's no cycle. Any completion needs a
// separate node for each different set of lower bounds that some of the originals have. Those sets
// are what's left of all the nodes, after any number of times keeping just what's below one.
pub fn fewest_nodes(size: Size, edges: [(Int, Int)]) -> Size {
  if size == 0 { return 0 }
  ancestors = ancestors_of(size, edges)
  var found = Set<List<Int>>(), done = 0
  found.add(List.filled_by(size, node => node))
  while done < found.size {
    var parts = Map<Int, List<Int>>()
    for node in found.key_at(done) {
      for ancestor in ancestors[node] { parts.get_or_insert(ancestor, []).push(node) }
    }

    for _, part in parts { found.add(part) }
    if parts.size < size { found.add([]) }  // Some node is above none of this set.
    done += 1
  }

  found.size
}

// A node counts as its own ancestor.
fn ancestors_of(size: Size, edges: [(Int, Int)]) -> List<List<Int>> {
  var parents = List.filled(size, List<Int>())
  for (child, parent) in edges { parents[child].push(parent) }

  List.filled_by(size, node => {
    var found = Set<Int>(), done = 0
    found.add(node)
    while done < found.size {
      found.extend(parents[found.key_at(done)])
      done += 1
    }

    found.keys()
  })
}
