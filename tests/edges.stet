// The two ways that tests write a hierarchy down. Each edge is a child and its parent.

// This is what `complete` takes.
pub type Edges = List<(Text, Text)>

// These are easier to compute, and to check by brute force.
pub type NumberedEdges = List<(Int, Int)>

// A node's name is its number, written out.
pub fn named(edges: [(Int, Int)]) -> Edges {
  edges.map(((child, parent)) => ("{child}", "{parent}"))
}
