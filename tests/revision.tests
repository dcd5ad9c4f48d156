// Examples of revisions, using only the public calls.
import hierarchy { Change, Cycle, Hierarchy, Node, Refused, TooLarge, complete }

const pet_edges: List<(Text, Text)> = [
  ("cat", "mammal"),
  ("cat", "pet"),
  ("dog", "mammal"),
  ("dog", "pet"),
]

const whale_edges: List<(Text, Text)> = [
  ("orca", "whale"),
  ("whale", "fish"),
  ("fish", "animal"),
  ("whale", "animal"),
]

fn node(h: Hierarchy, label: Str) -> Node {
  h.nodes().first_where(each_node => h.label(each_node) == label) else panic("{label} is missing")
}

test "linking creates the nodes that are new, and leaves the old hierarchy alone" {
  pets = complete(pet_edges)
  revision = pets.revise([
    :link("hamster", "mammal"),
    :link("hamster", "pet"),
    :link("cat", "hunter"),
    :link("dog", "hunter"),
  ])
  h = revision.hierarchy
  expect h.size() == 10 and h.is_a(node(h, "hamster"), node(h, "(mammal & pet)"))
  expect pets.size() == 7 and pets.stated_edges() == pet_edges
}

test "repeating what's already there does nothing" {
  h = complete(pet_edges)
    .revise([:add("cat"), :link("cat", "pet"), :rename("dog", "dog")]).hierarchy
  expect h.stated_edges() == pet_edges and h.lone_originals().is_empty()
}

test "unlinking an edge keeps what the others imply" {
  revision = complete(whale_edges).revise([:unlink("whale", "fish")])
  h = revision.hierarchy
  expect h.size() == 5
  expect h.is_a(node(h, "orca"), node(h, "animal")) and not h.is_a(node(h, "orca"), node(h, "fish"))
}

test "an edge that's only implied can't be unlinked" {
  expect complete(whale_edges).revise([:unlink("orca", "fish")]) fails Refused {
    position: 0,
    reason: :not_stated,
    names: ["orca", "fish"],
  }
}

test "removing a node links its children to its parents" {
  h = complete(whale_edges).revise([:remove("whale")]).hierarchy
  expect h.size() == 3
  expect h.stated_edges() == [("fish", "animal"), ("orca", "animal"), ("orca", "fish")]
}

test "an edge that a removal gave can be unlinked, and a later removal doesn't follow it" {
  changes: List<Change> = [:remove("whale"), :unlink("orca", "animal"), :unlink("orca", "fish")]
  h = complete(whale_edges).revise(changes + [:remove("fish")]).hierarchy
  expect h.stated_edges().is_empty() and h.lone_originals() == ["animal", "orca"]
}

test "removing one of two nodes in a cycle leaves a smaller cycle" {
  pair = complete([("a", "b")])
  expect pair.revise([:link("b", "a"), :remove("b")]) fails Cycle { names: ["a"] }
  expect pair.revise([:link("b", "a"), :remove("b"), :unlink("a", "a")]).hierarchy.size() == 1
  expect pair.revise([:link("b", "b"), :remove("b")]).hierarchy.lone_originals() == ["a"]
}

test "a name that's used again doesn't get the removed node's edges" {
  revision = complete(pet_edges).revise([:remove("pet"), :add("pet")])
  expect revision.hierarchy.size() == 6 and revision.hierarchy.lone_originals() == ["pet"]
}

test "a name that was just added is taken" {
  expect complete(pet_edges).revise([:add("fox"), :rename("cat", "fox")]) fails Refused {
    position: 1,
    reason: :name_taken,
    names: ["cat", "fox"],
  }
}

test "a refusal's message gives the position, the names and the reason" {
  refused = Refused { position: 1, reason: :name_taken, names: ["cat", "fox"] }
  expect "{refused}" == "change 1 (cat, fox) is refused, since another node has that name"
}

test "only a cycle in the end result counts" {
  pair = complete([("a", "b")])
  expect pair.revise([:link("b", "a")]) fails Cycle { names: ["b", "a"] }

  h = pair.revise([:link("b", "a"), :unlink("a", "b")]).hierarchy
  expect h.size() == 2 and h.is_a(node(h, "b"), node(h, "a"))
}

test "the old limit applies unless another is given, which is then kept" {
  pets = complete(pet_edges, max_nodes: 7)
  expect pets.revise([:add("rock")]) fails TooLarge { max_nodes: 7 }

  revision = pets.revise([:add("rock")], max_nodes: 8)
  expect revision.hierarchy.size() == 8
  expect revision.hierarchy.revise([:add("air")]) fails TooLarge { max_nodes: 8 }
}
