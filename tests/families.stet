// Ordinary hierarchies that can be made in any size. In each, i runs from 0 to n - 1.
import ./edges { Edges }

// Each version extends the last, and has one app.
pub fn line(n: Size) -> Edges {
  var edges: Edges = []
  for i in 0..n {
    if i > 0 { edges.push(("v{i}", "v{i - 1}")) }
    edges.push(("app{i}", "v{i}"))
  }

  edges
}

// A line in which each version also has a feature of its own.
pub fn versions(n: Size) -> Edges { line(n) + List.filled_by(n, i => ("v{i}", "feat{i}")) }

// Returns an edge to "root" from each of n names, such as v0, v1 and so on.
pub fn to_root(prefix: Str, n: Size) -> Edges { List.filled_by(n, i => ("{prefix}{i}", "root")) }

// The copies share no name but "root".
pub fn copies(count: Size, edges: Edges) -> Edges {
  var all: Edges = []
  for at in 0..count {
    for (child, parent) in edges {
      all.push(("{at}/{child}", if parent == "root" { parent } else { "{at}/{parent}" }))
    }
  }

  all
}

// Each of n permissions has a user of its own, and all the admins.
pub fn roles(n: Size, admins: [Text]) -> Edges {
  var edges: Edges = []
  for i in 0..n {
    edges.push(("u{i}", "p{i}"))
    for admin in admins { edges.push((admin, "p{i}")) }
  }

  edges
}

// Each of n classes has a nullable version, which is above both it and all the nulls.
pub fn nullable(n: Size, nulls: [Text]) -> Edges {
  var edges: Edges = []
  for i in 0..n {
    edges.push(("C{i}", "C{i}?"))
    for null in nulls { edges.push((null, "C{i}?")) }
    if i > 0 { edges.extend([("C{i}", "C0"), ("C{i}?", "C0?")]) }
  }

  edges
}

// There are n leaves under a hub, which is of n kinds. Each kind has the same k parents.
pub fn kinds(n: Size, k: Size) -> Edges {
  var edges: Edges = []
  for i in 0..n {
    edges.extend([("leaf{i}", "hub"), ("hub", "kind{i}")])
    for j in 0..k { edges.push(("kind{i}", "g{j}")) }
  }

  edges
}
