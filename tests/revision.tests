// Examples of revisions, using only the public calls.
import hierarchy { Change, Cycle, Hierarchy, Node, Refused, Revision, TooLarge, complete }
import sim
import tasks

const pet_edges: List<(Text, Text)> = [
  ("cat", "mammal"),
  ("cat", "pet"),
  ("dog", "mammal"),
  ("dog", "pet"),
]

const whale_edges: List<(Text, Text)> = [
  ("orca", "whale"),
  ("whale", "fish"),
  ("fish", "animal"),
  ("whale", "animal"),
]

const nested_edges: List<(Text, Text)> = [
  ("a", "p"),
  ("a", "q"),
  ("a", "r"),
  ("b", "p"),
  ("b", "q"),
  ("b", "r"),
  ("c", "p"),
  ("c", "q"),
]

fn node(h: Hierarchy, label: Str) -> Node {
  h.nodes().first_where(each_node => h.label(each_node) == label) else panic("{label} is missing")
}

// Returns the label of what the old node with this label became.
fn became(before: Hierarchy, revision: Revision, label: Str) -> Text? {
  revision.hierarchy.label(try revision.counterpart(node(before, label)))
}

fn fresh_labels(revision: Revision) -> List<Text> {
  revision.fresh().map(fresh => revision.hierarchy.label(fresh))
}

test "linking creates the nodes that are new, and leaves the old hierarchy alone" {
  pets = complete(pet_edges)
  revision = pets.revise([
    :link("hamster", "mammal"),
    :link("hamster", "pet"),
    :link("cat", "hunter"),
    :link("dog", "hunter"),
  ])
  h = revision.hierarchy
  expect h.size() == 10 and h.is_a(node(h, "hamster"), node(h, "(mammal & pet)"))
  expect became(pets, revision, "(mammal & pet)") == "(mammal & pet)"
  expect fresh_labels(revision) == ["(hunter & mammal & pet)"]
  expect pets.size() == 7 and pets.stated_edges() == pet_edges
}

test "a revision with no changes keeps every node, and still has to fit its limit" {
  pets = complete(pet_edges)
  revision = pets.revise([])
  expect revision.hierarchy.size() == 7 and revision.fresh().is_empty()
  for label in pets.nodes().map(kept => pets.label(kept)) {
    expect became(pets, revision, label) == label
  }

  expect pets.revise([], max_nodes: 6) fails TooLarge { max_nodes: 6 }
}

test "a link can give an added node the same counterpart as an original" {
  pets = complete(pet_edges)
  revision = pets.revise([:link("mammal", "pet")])
  expect revision.hierarchy.size() == 5 and revision.fresh().is_empty()
  expect became(pets, revision, "(mammal & pet)") == "mammal"
  expect became(pets, revision, "mammal") == "mammal"
  expect became(pets, revision, "(top)") == "pet" and became(pets, revision, "pet") == "pet"
}

test "repeating what's already there does nothing" {
  h = complete(pet_edges)
    .revise([:add("cat"), :link("cat", "pet"), :rename("dog", "dog")]).hierarchy
  expect h.stated_edges() == pet_edges and h.lone_originals().is_empty()
}

test "unlinking an edge keeps what the others imply" {
  revision = complete(whale_edges).revise([:unlink("whale", "fish")])
  h = revision.hierarchy
  expect h.size() == 5 and fresh_labels(revision) == ["(bottom)"]
  expect h.is_a(node(h, "orca"), node(h, "animal")) and not h.is_a(node(h, "orca"), node(h, "fish"))
}

test "an edge that's only implied can't be unlinked" {
  expect complete(whale_edges).revise([:unlink("orca", "fish")]) fails Refused {
    position: 0,
    reason: :not_stated,
    names: ["orca", "fish"],
  }
}

test "removing a node links its children to its parents" {
  h = complete(whale_edges).revise([:remove("whale")]).hierarchy
  expect h.size() == 3
  expect h.stated_edges() == [("fish", "animal"), ("orca", "animal"), ("orca", "fish")]
}

test "an edge that a removal gave can be unlinked, and a later removal doesn't follow it" {
  changes: List<Change> = [:remove("whale"), :unlink("orca", "animal"), :unlink("orca", "fish")]
  h = complete(whale_edges).revise(changes + [:remove("fish")]).hierarchy
  expect h.stated_edges().is_empty() and h.lone_originals() == ["animal", "orca"]
}

test "removing one of two nodes in a cycle leaves a smaller cycle" {
  pair = complete([("a", "b")])
  expect pair.revise([:link("b", "a"), :remove("b")]) fails Cycle { names: ["a"] }
  expect pair.revise([:link("b", "a"), :remove("b"), :unlink("a", "a")]).hierarchy.size() == 1
  expect pair.revise([:link("b", "b"), :remove("b")]).hierarchy.lone_originals() == ["a"]
}

test "a name that's used again isn't the node that was removed" {
  pets = complete(pet_edges)
  revision = pets.revise([:remove("pet"), :add("pet")])
  expect became(pets, revision, "pet") is none and became(pets, revision, "(mammal & pet)") is none
  expect revision.hierarchy.size() == 6 and revision.hierarchy.lone_originals() == ["pet"]
}

test "a name that was just added is taken" {
  expect complete(pet_edges).revise([:add("fox"), :rename("cat", "fox")]) fails Refused {
    position: 1,
    reason: :name_taken,
    names: ["cat", "fox"],
  }
}

test "an unknown name can't be renamed, whatever the new name is" {
  new_name: Text = each("cat", "fox")
  expect complete(pet_edges).revise([:rename("fox", new_name)]) fails Refused {
    position: 0,
    reason: :unknown_name,
    names: ["fox", new_name],
  }
}

test "an unknown name has no stated edge to unlink" {
  expect complete(pet_edges).revise([:unlink("fox", "pet")]) fails Refused {
    position: 0,
    reason: :not_stated,
    names: ["fox", "pet"],
  }
}

test "a refusal is reported before a cycle, and a cycle before the size" {
  pets = complete(pet_edges)
  expect pets.revise([:link("pet", "cat"), :remove("fox")], max_nodes: 1) fails Refused {
    position: 1,
    reason: :unknown_name,
    names: ["fox"],
  }

  expect pets.revise([:link("fox", "fox")], max_nodes: 1) fails Cycle { names: ["fox"] }
}

test "a refusal's message gives the position, the names and the reason" {
  refused = Refused { position: 1, reason: :name_taken, names: ["cat", "fox"] }
  expect "{refused}" == "change 1 (cat, fox) is refused, since another node has that name"
}

test "only a cycle in the end result counts" {
  pair = complete([("a", "b")])
  expect pair.revise([:link("b", "a")]) fails Cycle { names: ["b", "a"] }

  h = pair.revise([:link("b", "a"), :unlink("a", "b")]).hierarchy
  expect h.size() == 2 and h.is_a(node(h, "b"), node(h, "a"))
}

test "the old limit applies unless another is given, which is then kept" {
  pets = complete(pet_edges, max_nodes: 7)
  expect pets.revise([:add("rock")]) fails TooLarge { max_nodes: 7 }

  revision = pets.revise([:add("rock")], max_nodes: 8)
  expect revision.hierarchy.size() == 8 and revision.fresh().is_empty()
  expect revision.hierarchy.revise([:add("air")]) fails TooLarge { max_nodes: 8 }
}

test "the saved lists don't hold the limit" {
  pets = complete(pet_edges, max_nodes: 7)
  reloaded = complete(pets.stated_edges(), pets.lone_originals())
  expect reloaded.max_nodes == hierarchy.default_max_nodes
}

test "after two names are swapped, only the counterpart says what an old node became" {
  pets = complete(pet_edges)
  revision = pets.revise([:rename("cat", "spare"), :rename("dog", "cat"), :rename("spare", "dog")])
  expect revision.hierarchy.label(node(pets, "cat")) == "cat"
  expect became(pets, revision, "cat") == "dog"
}

fn added_labels(h: Hierarchy) -> List<Text> { h.added().map(added => h.label(added)).sorted() }

test "a named node becomes an original in the same place" {
  pets = complete(pet_edges)
  revision = pets.revise([:name(node(pets, "(mammal & pet)"), "companion")])
  h = revision.hierarchy
  expect h.size() == 7 and h.name(h.join(node(h, "cat"), node(h, "dog"))) == "companion"
  expect h.stated_edges() == [
    ("cat", "companion"),
    ("cat", "mammal"),
    ("cat", "pet"),
    ("companion", "mammal"),
    ("companion", "pet"),
    ("dog", "companion"),
    ("dog", "mammal"),
    ("dog", "pet"),
  ]
  expect revision.fresh().is_empty() and pets.find("companion") is none
}

test "nodes that are named together count each other as originals" {
  before = complete(nested_edges)
  changes: List<Change> = [
    :name(node(before, "(p & q & r)"), "X"),
    :name(node(before, "(p & q)"), "Y"),
  ]
  h = before.revise(changes).hierarchy
  expect before.size() == 10 and h.size() == 10
  expect h.parents(node(h, "X")).has(node(h, "Y")) and added_labels(h) == ["(bottom)", "(top)"]
  expect h.stated_edges().filter(edge => not before.stated_edges().has(edge))
    == [("X", "Y"), ("X", "r"), ("Y", "p"), ("Y", "q"), ("a", "X"), ("b", "X"), ("c", "Y")]
}

test "a naming takes effect before the changes that are listed ahead of it" {
  pets = complete(pet_edges)
  shared = node(pets, "(mammal & pet)")
  revision =
    pets.revise([:link("hamster", "mammal"), :link("hamster", "pet"), :name(shared, "companion")])
  h = revision.hierarchy
  expect h.size() == 9 and not h.is_a(node(h, "hamster"), node(h, "companion"))
  expect h.children(node(h, "(mammal & pet)")).map(child => h.label(child)).sorted()
    == ["companion", "hamster"]
  expect became(pets, revision, "(mammal & pet)") == "companion"
  expect fresh_labels(revision) == ["(mammal & pet)"]

  expect pets.revise([:remove("fox"), :name(shared, "cat")]) fails Refused {
    position: 1,
    reason: :name_taken,
    names: ["cat"],
  }
}

test "a node can't be named if it has a name, even one from the same revision" {
  pets = complete(pet_edges)
  expect pets.revise([:name(node(pets, "cat"), "dog")]) fails Refused {
    position: 0,
    reason: :already_named,
    names: ["cat", "dog"],
  }

  top = node(pets, "(top)")
  expect pets.revise([:name(top, "thing"), :name(top, "thing")]) fails Refused {
    position: 1,
    reason: :already_named,
    names: ["thing", "thing"],
  }
}

test "naming every added node fits the old limit" {
  pets = complete(pet_edges, max_nodes: 7)
  h = pets.revise(pets.added().map(added => Change.name(added, "{added.index}"))).hierarchy
  expect h.size() == 7 and h.added().is_empty()
}

test "another hierarchy's node can't be named, whatever else is refused" {
  pets = complete(pet_edges)
  stranger = node(complete(pet_edges + [("fox", "mammal")]), "(mammal & pet)")
  sim.allow_panics(1)
  expect tasks.isolated(() => pets.revise([
    :name(node(pets, "cat"), "x"),
    :name(stranger, "y"),
  ])) fails tasks.StopReport { reason: :panic, .. }
}

test "a counterpart follows a rename, even to a name that another node had" {
  pets = complete(pet_edges)
  revision = pets.revise([:remove("dog"), :rename("cat", "dog")])
  expect revision.hierarchy.size() == 4
  expect became(pets, revision, "cat") == "dog"
    and became(pets, revision, "(mammal & pet)") == "dog"
  expect became(pets, revision, "(top)") == "(top)"
  expect became(pets, revision, "dog") is none and became(pets, revision, "(bottom)") is none
}

test "nothing has a counterpart in an empty hierarchy" {
  pets = complete(pet_edges)
  revision = pets.revise([:remove("cat"), :remove("dog"), :remove("mammal"), :remove("pet")])
  expect revision.hierarchy.size() == 0 and revision.fresh().is_empty()
  expect pets.nodes().all(gone => revision.counterpart(gone) is none)
  expect fresh_labels(revision.hierarchy.revise([:add("a"), :add("b")])) == ["(top)", "(bottom)"]
}

test "a node that's named and then removed has no counterpart" {
  pets = complete(pet_edges)
  revision = pets.revise([:remove("companion"), :name(node(pets, "(mammal & pet)"), "companion")])
  expect became(pets, revision, "(mammal & pet)") is none
  expect fresh_labels(revision) == ["(mammal & pet)"]
}

test "the node that's added in place of one that was named and removed is fresh" {
  before = complete(nested_edges)
  revision = before.revise([:name(node(before, "(p & q)"), "Y"), :remove("Y")])
  expect revision.hierarchy.size() == 10 and revision.hierarchy.stated_edges() == nested_edges
  expect became(before, revision, "(p & q)") is none and fresh_labels(revision) == ["(p & q)"]
  expect became(before, revision, "(p & q & r)") == "(p & q & r)"
}

test "only an old node has a counterpart to ask for" {
  revision = complete(pet_edges).revise([:link("fox", "mammal")])
  cat = node(revision.hierarchy, "cat")
  expect not revision.is_old(cat)
  sim.allow_panics(1)
  expect tasks.isolated(() => revision.counterpart(cat)) fails tasks.StopReport {
    reason: :panic,
    ..,
  }
}

// Completes the edges, and then names the nodes that have these labels.
fn complete_and_name(edges: [(Text, Text)], names: [(Text, Text)]) -> Hierarchy {
  h = complete(edges)
  h.revise(names.map(((label, name)) => Change.name(node(h, label), name))).hierarchy
}

fn companions() -> Hierarchy {
  complete_and_name(pet_edges, [("(mammal & pet)", "companion")])
}

test "an unnamed node becomes an added one in the same place" {
  before = companions()
  revision = before.revise([:unname(node(before, "companion"))])
  h = revision.hierarchy
  expect h.size() == 7 and revision.fresh().is_empty() and h.find("companion") is none
  expect became(before, revision, "companion") == "(mammal & pet)"
  expect revision.counterpart(node(before, "companion")) == h.join(node(h, "cat"), node(h, "dog"))
  expect h.stated_edges() == pet_edges and before.find("companion") is not none
}

test "a name needn't have come from a revision to be taken back" {
  before = complete([
    ("cat", "companion"),
    ("dog", "companion"),
    ("companion", "mammal"),
    ("companion", "pet"),
  ])
  revision = before.revise([:unname(node(before, "companion"))])
  h = revision.hierarchy
  expect h.size() == 7 and revision.fresh().is_empty() and h.stated_edges() == pet_edges
}

test "removing and unnaming a hub state the same edges, but only unnaming keeps its counterpart" {
  (children, parents) = (["a", "b", "c"], ["p", "q", "r"])
  var edges = List<(Text, Text)>(), bridged = List<(Text, Text)>()
  for child in children { edges.push((child, "hub")) }
  for parent in parents { edges.push(("hub", parent)) }
  for child in children {
    for parent in parents { bridged.push((child, parent)) }
  }

  before = complete(edges)
  removal = before.revise([:remove("hub")])
  expect before.size() == 9 and removal.hierarchy.size() == 9
  expect removal.hierarchy.stated_edges() == bridged
  expect became(before, removal, "hub") is none and fresh_labels(removal) == ["(p & q & r)"]

  unnaming = before.revise([:unname(node(before, "hub"))])
  expect unnaming.hierarchy.stated_edges() == bridged
  expect became(before, unnaming, "hub") == "(p & q & r)" and unnaming.fresh().is_empty()
}

test "an added node that was described by an unnamed one keeps its counterpart" {
  before = complete_and_name(nested_edges, [("(p & q)", "Y")])
  revision = before.revise([:unname(node(before, "Y"))])
  h = revision.hierarchy
  expect h.size() == 10 and revision.fresh().is_empty() and h.stated_edges() == nested_edges
  expect became(before, revision, "Y") == "(p & q)"
  expect became(before, revision, "(Y & r)") == "(p & q & r)"
}

test "a node that's named inherits the parents of one that's unnamed" {
  before = complete_and_name(nested_edges, [("(p & q)", "Y")])
  revision = before.revise([:unname(node(before, "Y")), :name(node(before, "(Y & r)"), "X")])
  h = revision.hierarchy
  expect h.size() == 10 and revision.fresh().is_empty()
  expect became(before, revision, "Y") == "(p & q)"
  expect h.parents(node(h, "X")).has(node(h, "(p & q)"))
  expect h.stated_edges()
    == (nested_edges + [("X", "p"), ("X", "q"), ("X", "r"), ("a", "X"), ("b", "X")]).sorted()
}

test "nested nodes can be unnamed together, in either order" {
  before = complete_and_name(nested_edges, [("(p & q & r)", "X"), ("(p & q)", "Y")])
  changes: List<Change> = [:unname(node(before, "X")), :unname(node(before, "Y"))]
  revision = before.revise(if each(false, true) { changes.reversed() } else { changes })
  h = revision.hierarchy
  expect h.size() == 10 and revision.fresh().is_empty() and h.stated_edges() == nested_edges
  expect became(before, revision, "X") == "(p & q & r)"
  expect became(before, revision, "Y") == "(p & q)"
}

test "the top and the bottom can be unnamed" {
  before = complete_and_name(pet_edges, [("(top)", "thing"), ("(bottom)", "nothing")])
  revision = before.revise([:unname(node(before, "thing")), :unname(node(before, "nothing"))])
  h = revision.hierarchy
  expect h.size() == 7 and revision.fresh().is_empty() and h.stated_edges() == pet_edges
  expect became(before, revision, "thing") == "(top)"
  expect became(before, revision, "nothing") == "(bottom)"
}

test "an unnamed node stands for all that's below its nearest originals" {
  before = companions()
  revision = before.revise([
    :link("hamster", "mammal"),
    :link("hamster", "pet"),
    :unname(node(before, "companion")),
  ])
  h = revision.hierarchy
  expect h.size() == 8 and revision.fresh().is_empty()
  expect became(before, revision, "companion") == "(mammal & pet)"
  expect h.is_a(node(h, "hamster"), node(h, "(mammal & pet)"))
}

test "an unnaming frees its name for the changes that are listed ahead of it" {
  before = companions()
  revision = before.revise([:rename("pet", "companion"), :unname(node(before, "companion"))])
  expect revision.hierarchy.size() == 7 and revision.fresh().is_empty()
  expect became(before, revision, "pet") == "companion"
  expect became(before, revision, "companion") == "(companion & mammal)"
}

test "an unnaming comes after the namings, and before the other changes" {
  before = companions()
  unnaming = Change.unname(node(before, "companion"))
  expect before.revise([unnaming, :name(node(before, "(top)"), "companion")]) fails Refused {
    position: 1,
    reason: :name_taken,
    names: ["companion"],
  }

  expect before.revise([:remove("companion"), unnaming]) fails Refused {
    position: 0,
    reason: :unknown_name,
    names: ["companion"],
  }
}

test "a node can't be unnamed if it has no name at its turn" {
  pets = complete(pet_edges)
  shared = node(pets, "(mammal & pet)")
  refused = Refused { position: 0, reason: :not_named, names: [] }
  expect pets.revise([:unname(shared)]) fails Refused { position: 0, reason: :not_named, names: [] }
  expect "{refused}" == "change 0 is refused, since the node has no name"

  before = companions()
  unnaming = Change.unname(node(before, "companion"))
  expect before.revise([unnaming, unnaming]) fails Refused {
    position: 1,
    reason: :not_named,
    names: [],
  }

  revision = pets.revise([:unname(shared), :name(shared, "companion")])
  expect revision.counterpart(shared) == shared and revision.hierarchy.stated_edges() == pet_edges
}

test "a node that wouldn't be there without its name keeps it" {
  // Cat has one child and one parent, both added. The top of a line has just one child, and its
  // bottom just one parent.
  whales = complete(whale_edges)
  (before, name) = each((complete(pet_edges), "cat"), (whales, "animal"), (whales, "orca"))
  expect before.revise([:add("rock"), :unname(node(before, name))]) fails Refused {
    position: 1,
    reason: :name_needed,
    names: [name],
  }

  alone = complete([], ["rock"])
  expect alone.revise([:unname(node(alone, "rock"))]) fails Refused {
    position: 0,
    reason: :name_needed,
    names: ["rock"],
  }
}

test "later edits can make a node need the name that it was given" {
  before = companions().revise([:link("hamster", "mammal"), :link("hamster", "pet")]).hierarchy
  expect before.revise([:unname(node(before, "companion"))]) fails Refused {
    position: 0,
    reason: :name_needed,
    names: ["companion"],
  }
}

test "naming and then unnaming can leave an implied edge stated" {
  // The edge from cat to mammal is only implied, by way of feline.
  edges = pet_edges[1..] + [("cat", "feline"), ("feline", "mammal")]
  before = complete_and_name(edges, [("(mammal & pet)", "companion")])
  h = before.revise([:unname(node(before, "companion"))]).hierarchy
  expect h.stated_edges() == (edges + [("cat", "mammal")]).sorted()

  unlinked = h.revise([:unlink("feline", "mammal")]).hierarchy
  expect unlinked.is_a(node(unlinked, "cat"), node(unlinked, "mammal"))
}

test "an unnamed node has no counterpart if an original above it has none" {
  before = complete_and_name(nested_edges, [("(p & q)", "Y")])
  revision = before.revise([:remove("p"), :unname(node(before, "Y"))])
  expect became(before, revision, "Y") is none and became(before, revision, "(Y & r)") is none
}

test "another hierarchy's node can't be unnamed, whatever else is refused" {
  pets = complete(pet_edges)
  sim.allow_panics(1)
  expect tasks.isolated(() => pets.revise([
    :name(node(pets, "cat"), "x"),
    :unname(node(companions(), "companion")),
  ])) fails tasks.StopReport { reason: :panic, .. }
}
