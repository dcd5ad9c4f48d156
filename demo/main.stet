// Completes a small taxonomy, in which cats and dogs have two equally near parents.
import hierarchy

fn main() {
  animals = hierarchy.complete([
    ("cat", "mammal"),
    ("cat", "pet"),
    ("dog", "mammal"),
    ("dog", "pet"),
    ("whale", "mammal"),
    ("goldfish", "pet"),
    ("mammal", "animal"),
    ("pet", "animal"),
    ("cat", "animal"),  // The others imply this one.
  ])

  Console.print("Direct edges:")
  for edge in animals.edges() {
    Console.print("  {animals.label(edge.child)} -> {animals.label(edge.parent)}")
  }

  Console.print("New nodes:")
  for node in animals.added() {
    nearest = animals.describe(node)
    Console.print("  {animals.label(node)} is below {nearest.above.join(", ")}")
    Console.print(
      "    and above {if nearest.below.is_empty() { "nothing" } else { nearest.below.join(", ") }}"
    )
  }

  cat = animals.find("cat") else panic("it's in an edge")
  Console.print("Queries:")
  for name in ["dog", "whale", "mammal"] {
    other = animals.find(name) else panic("it's in an edge")
    join = animals.label(animals.join(cat, other))
    meet = animals.label(animals.meet(cat, other))
    Console.print("  cat and {name}: join {join}, meet {meet}")
  }
}
