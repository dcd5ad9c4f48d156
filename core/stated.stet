// The two lists that a user saves: the edges that were stated, and the originals that are in none.

// `parents` has each name's stated parents, by their positions.
pub fn sorted_edges(names: Set<Text>, parents: [List<Size>]) -> List<(Text, Text)> {
  proved require parents.size == names.size,
    every listed in parents {
      every parent in listed { parent < names.size }
    }

  var edges = List<(Text, Text)>()
  for child, listed in parents {
    for parent in listed { edges.push((names.key_at(child), names.key_at(parent))) }
  }

  edges.sort()
  edges
}

// Returns the names that are in none of the edges, sorted.
pub fn lone_names(names: [Text], edges: [(Text, Text)]) -> List<Text> {
  var linked = Set<Text>()
  for (child, parent) in edges {
    linked.add(child)
    linked.add(parent)
  }

  names.filter(name => not linked.has(name)).sorted()
}
