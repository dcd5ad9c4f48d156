// What a caller's edges and nodes say, in terms of their names alone. Only claims use these.

pub spec fn is_given(edges: [(Text, Text)], nodes: [Text], name: Text) -> Bool {
  nodes.has(name) or any edge in edges { edge.0 == name or edge.1 == name }
}

pub spec fn has_edge(edges: [(Text, Text)], child: Text, parent: Text) -> Bool {
  any edge in edges { edge.0 == child and edge.1 == parent }
}

// Whether there's at least one name, and each has an edge to the next.
pub spec fn is_walk(edges: [(Text, Text)], names: [Text]) -> Bool {
  names.size > 0 and every i in 1..names.size { has_edge(edges, names[i - 1], names[i]) }
}

// Whether the last name also has an edge back to the first.
pub spec fn is_cycle(edges: [(Text, Text)], names: [Text]) -> Bool {
  is_walk(edges, names) and has_edge(edges, names[names.size - 1], names[0])
}
