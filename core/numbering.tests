import random
import ./order { Order }
import /tests/designs { History }
import /tests/edges { named }

test "children come before their parents, and a lone node is kept" {
  numbering = Numbering([("pet", "animal"), ("cat", "pet")], ["rock", "cat"])
  expect numbering.names.keys() == ["cat", "pet", "animal", "rock"]
  expect numbering.parents == [[1], [2], [], []]
}

test "the tallest child is next to its parent" {
  numbering = Numbering([("tall", "root"), ("leaf", "tall"), ("short", "root")], [])
  expect numbering.names.keys() == ["short", "leaf", "tall", "root"]
}

test "a cycle is named in the direction of its edges" {
  edges: List<(Text, Text)> = [("a", "b"), ("b", "c"), ("c", "a"), ("c", "top")]
  expect Numbering(edges, []) fails Cycle { names: ["b", "c", "a"] }
  expect Numbering([("a", "a")], []) fails Cycle { names: ["a"] }
  expect "{Cycle { names: ["a", "b"] }}" == "the is-a edges form a cycle: a -> b -> a"
}

type Letter = a | b | c | d | e | f

test "any edges give either a real cycle or an order that keeps them all" (
  pairs: List<(Letter, Letter)>,
) {
  edges: List<(Text, Text)> = pairs.map(((child, parent)) => ("{child.name}", "{parent.name}"))
  numbering = Numbering(edges, []) catch cycle {
    expect not cycle.names.is_empty()
    for at, name in cycle.names {
      expect edges.has((name, cycle.names[(at + 1) % cycle.names.size]))
    }

    return
  }

  names = numbering.names.keys()
  var kept = List<(Text, Text)>()
  for child, parents in numbering.parents {
    for parent in parents {
      expect child < parent
      kept.push((names[child], names[parent]))
    }
  }

  expect kept.sorted() == Set.of(edges).keys().sorted()
}

// The time and memory follow the number of runs. It would be dozens for each node if it grew with
// the length of a line.
test "a history's nodes have few runs above and below them, with or without a root or a bottom" (
  seed: u32,
  has_root: Bool,
  has_bottom: Bool,
) {
  var rng = random.new(seed)
  graph = History.draw(edit rng).graph(300, edit rng)
  var edges = named(graph.edges)
  for node in 0..graph.size {
    if has_root { edges.push(("{node}", "root")) }
    if has_bottom { edges.push(("nothing", "{node}")) }
  }

  sets = Order(Numbering(edges, []).parents)
  expect (sets.above + sets.below).sum(set => set.run_count()) <= 12 * sets.size
}
