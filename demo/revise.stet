// README.md's example of a revision. Keep the two the same.
import hierarchy

fn main() {
  pets = hierarchy.complete([("cat", "mammal"), ("cat", "pet"), ("dog", "mammal"), ("dog", "pet")])
  cat = pets.find("cat") else panic("it's in an edge")
  dog = pets.find("dog") else panic("it's in an edge")

  revision = pets.revise([
    :name(pets.join(cat, dog), "companion"),
    :rename("cat", "house cat"),
    :link("hamster", "mammal"),
    :link("hamster", "pet"),
  ])
  revised = revision.hierarchy

  // An old node belongs to the old hierarchy, so ask what it became.
  new_cat = revision.counterpart(cat) else panic("it wasn't removed")
  Console.print(revised.label(new_cat))  // house cat
  for node in revision.fresh() {
    Console.print(revised.label(node))                      // (mammal & pet)
    Console.print(revised.describe(node).below.join(", "))  // companion, hamster
  }

  // These two lists are all that you need to save, unless you gave a limit.
  reloaded = hierarchy.complete(revised.stated_edges(), revised.lone_originals())
  Console.print("{reloaded.size()} nodes")  // 9 nodes
}
