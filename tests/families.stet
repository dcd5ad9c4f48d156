// Hierarchies that can be built in any size. One stays beside its check instead if the check has to
// know how it's built, and nothing else uses it. Where there's an i, it runs from 0 to n - 1.
import random
import ./edges { Edges, NumberedEdges }

// Each version extends the last, and has one app.
pub fn line(n: Size) -> Edges {
  var edges: Edges = []
  for i in 0..n {
    if i > 0 { edges.push(("v{i}", "v{i - 1}")) }
    edges.push(("app{i}", "v{i}"))
  }

  edges
}

// A line in which each version also has a feature of its own.
pub fn versions(n: Size) -> Edges { line(n) + List.filled_by(n, i => ("v{i}", "feat{i}")) }

// Returns an edge to "root" from each of n names, such as v0, v1 and so on.
pub fn to_root(prefix: Str, n: Size) -> Edges { List.filled_by(n, i => ("{prefix}{i}", "root")) }

// The copies share no name but "root".
pub fn copies(count: Size, edges: Edges) -> Edges {
  var all: Edges = []
  for at in 0..count {
    for (child, parent) in edges {
      all.push(("{at}/{child}", if parent == "root" { parent } else { "{at}/{parent}" }))
    }
  }

  all
}

// Each of n permissions has a user of its own, and all the admins.
pub fn roles(n: Size, admins: [Text]) -> Edges {
  var edges: Edges = []
  for i in 0..n {
    edges.push(("u{i}", "p{i}"))
    for admin in admins { edges.push((admin, "p{i}")) }
  }

  edges
}

// Gives each type a nullable version, as Kotlin does, which is above both it and all the nulls.
// Those versions have the same edges among them as the types do.
pub fn with_nullable_types<T: Copy>(
  types: [T],
  edges: [(T, T)],
  nulls: [T],
  nullable_of: fn(T) -> T,
) -> List<(T, T)> {
  var all = edges + edges.map(((child, parent)) => (nullable_of(child), nullable_of(parent)))
  for plain in types {
    all.push((plain, nullable_of(plain)))
    for null in nulls { all.push((null, nullable_of(plain))) }
  }

  all
}

// There are n classes, of which C0 is above the rest. Each has a nullable version, such as C1?.
pub fn nullable(n: Size, nulls: [Text]) -> Edges {
  classes = List<Text>.filled_by(n, i => "C{i}")
  edges: Edges = classes[1..].map(class => (class, classes[0]))
  with_nullable_types(classes, edges, nulls, class => "{class}?")
}

// There are n leaves under a hub, which is of n kinds. Each kind has the same k parents.
pub fn kinds(n: Size, k: Size) -> Edges {
  var edges: Edges = []
  for i in 0..n {
    edges.extend([("leaf{i}", "hub"), ("hub", "kind{i}")])
    for j in 0..k { edges.push(("kind{i}", "g{j}")) }
  }

  edges
}

// Each family has two classes, and one of them has an interface, as with Java's Serializable.
pub fn common_interface(families: Int) -> Edges {
  var edges: Edges = [("interface", "root")]
  for family in 0..families {
    edges.push(("family {family}", "root"))
    edges.push(("plain {family}", "family {family}"))
    edges.push(("marked {family}", "family {family}"))
    edges.push(("marked {family}", "interface"))
  }

  edges
}

// Each row of a table gives a product's edges, and repeats those of its brand and its color.
pub fn catalog(rows: Int) -> Edges {
  var edges: Edges = []
  for row in 0..rows {
    (brand, color) = ("brand {row / 4}", "color {row % 4}")
    edges.extend([("{row}", brand), (brand, "branded"), ("{row}", color), (color, "colored")])
  }

  edges
}

// A function that takes a more general class is a more special type, so the tree is upside down.
// Each type is also at one of several levels. A node's child with the most ancestors is then often
// not the one with the most descendants.
pub fn function_types(classes: Int, levels: Int) -> Edges {
  var rng = random.new(1), edges: Edges = []
  for class in 0..classes {
    superclass = if class > 0 { rng.below(class) } else { 0 }
    for level in 0..levels {
      if class > 0 {
        edges.push(("{superclass} at {level}", "{class} at {level}"))
      }

      if level > 0 { edges.push(("{class} at {level - 1}", "{class} at {level}")) }
    }
  }

  edges
}

// Each of n items is below all but one of n kinds. The completion has 2^n nodes.
pub fn crown(n: Size) -> NumberedEdges {
  var edges: NumberedEdges = []
  for item in 0..n {
    for kind in 0..n {
      if item != kind { edges.push((item, n + kind)) }
    }
  }

  edges
}

// The cells are numbered row by row. Each is below the one before it in its row and in its column.
pub fn grid(width: Size, height: Size) -> NumberedEdges {
  var edges: NumberedEdges = []
  for cell in 0..width * height {
    if cell % width > 0 { edges.push((cell, cell - 1)) }
    if cell >= width { edges.push((cell, cell - width)) }
  }

  edges
}

// A square grid with only its border named, so that nearly all its nodes are added.
pub fn hollow_grid(side: Size) -> Edges {
  var edges: Edges = []
  for n in 0..side {
    for (low, high) in [("a", "A"), ("b", "B")] {
      edges.extend([
        ("{low}{n}", "{low}{n + 1}"),
        ("{high}{n}", "{high}{n + 1}"),
        ("{low}{n}", "{high}{n}"),
      ])
    }
  }

  edges + [("a{side}", "B0"), ("b{side}", "A0")]
}
