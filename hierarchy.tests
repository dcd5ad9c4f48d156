import /tests/edges { named }
import /tests/families { crown }

const pets: List<(Text, Text)> = [
  ("cat", "mammal"),
  ("cat", "pet"),
  ("dog", "mammal"),
  ("dog", "pet"),
]

fn Hierarchy.node(self, name: Str) -> Node { @find(name) else panic("no node is named {name}") }

test "two items that share two parents get one node between them" {
  h = complete(pets)
  middle = h.join(h.node("cat"), h.node("dog"))
  expect middle == h.meet(h.node("mammal"), h.node("pet"))
  expect h.name(middle) is none and h.added().has(middle)
  expect h.is_a(h.node("cat"), middle) and not h.is_a(middle, h.node("cat"))
  expect h.size() == 7  // The other two are a top and a bottom.
}

test "a new node is described by what lies above and below it" {
  h = complete(pets + [("mammal", "animal"), ("tabby", "cat")])
  middle = h.join(h.node("tabby"), h.node("dog"))
  expect h.describe(middle) == Description { above: ["mammal", "pet"], below: ["cat", "dog"] }
  expect h.describe_fully(middle)
    == Description { above: ["animal", "mammal", "pet"], below: ["cat", "dog", "tabby"] }
  expect h.added().map(node => h.label(node)).sorted() == ["(bottom)", "(mammal & pet)", "(top)"]
}

test "nothing is added to a diamond, a single node or an empty graph" {
  diamond = complete([("low", "left"), ("low", "right"), ("left", "high"), ("right", "high")])
  expect diamond.added().is_empty()
  expect diamond.name(diamond.join(diamond.node("left"), diamond.node("right"))) == "high"
  expect complete([], nodes: ["alone"]).size() == 1
  expect complete([], max_nodes: 0).size() == 0
}

test "an edge that's repeated, or implied by others, isn't returned" {
  h = complete([("cat", "animal"), ("cat", "mammal"), ("mammal", "animal"), ("cat", "mammal")])
  expect h.edges() == [
    Edge { child: h.node("cat"), parent: h.node("mammal") },
    Edge { child: h.node("mammal"), parent: h.node("animal") },
  ]
}

test "the stated edges are sorted, and include implied ones but not repeats" {
  h = complete(
    [("mammal", "animal"), ("cat", "mammal"), ("cat", "animal"), ("cat", "mammal")],
    nodes: ["rock", "cat", "air", "rock"],
  )
  expect h.stated_edges() == [("cat", "animal"), ("cat", "mammal"), ("mammal", "animal")]
  expect h.lone_originals() == ["air", "rock"]
}

test "names are compared exactly" {
  h = complete([("a", "A"), ("A", "")])
  expect h.size() == 3 and h.name(h.node("")) == ""
  expect h.find("a ") is none
}

test "names that only look alike are different, and are sorted by their bytes" {
  (composed, decomposed) = ("\u{e9}", "e\u{301}")
  h = complete([("x", composed), ("x", "z"), ("x", decomposed), ("x", "Z")])
  expect h.describe(h.node("x")).above == ["Z", "e\u{301}", "z", "\u{e9}"]
}

test "two added nodes can have the same label, but not the same description" {
  h = complete([
    ("a", "Arts & Crafts"),
    ("a", "Toys"),
    ("b", "Arts & Crafts"),
    ("b", "Toys"),
    ("c", "Arts"),
    ("c", "Crafts & Toys"),
    ("d", "Arts"),
    ("d", "Crafts & Toys"),
  ])
  first = h.join(h.node("a"), h.node("b"))
  second = h.join(h.node("c"), h.node("d"))
  expect h.size() == 12 and first != second
  expect h.label(first) == "(Arts & Crafts & Toys)" and h.label(second) == "(Arts & Crafts & Toys)"
  expect h.describe(first).above == ["Arts & Crafts", "Toys"]
  expect h.describe(second).above == ["Arts", "Crafts & Toys"]
}

test "an original can be named like the top without being it" {
  h = complete([("a", "(top)")], nodes: ["b"])
  top = h.top() else panic("it isn't empty")
  expect h.size() == 5 and h.node("(top)") != top and h.name(h.node("(top)")) == "(top)"
  expect h.name(top) is none and h.label(top) == "(top)"
  expect h.describe(top).below == ["(top)", "b"]
}

test "the limit counts every node, and can be reached" {
  expect complete(named(crown(6)), max_nodes: 64).size() == 64
  expect complete(named(crown(6)), max_nodes: 63) fails TooLarge { max_nodes: 63 }
  expect complete([("a", "b")], max_nodes: 1) fails TooLarge { max_nodes: 1 }
  expect "{TooLarge { max_nodes: 63 }}".contains("max_nodes, which is 63")
}

test "a completion of 2^60 nodes is refused without being built" {
  expect complete(named(crown(60)), max_nodes: 500) fails TooLarge { max_nodes: 500 }
}

test "a cycle is refused, even in a graph that's too large" {
  expect complete([("a", "b"), ("b", "a")], max_nodes: 1) fails Cycle { names: ["b", "a"] }
}
