// Checks what happens when a Node is used with a Hierarchy that it didn't come from.
import hierarchy { Hierarchy, Node }
import sim
import tasks

test "a node from before an edge was added isn't taken for another one" {
  before = hierarchy.complete([("cat", "animal"), ("fern", "plant")])
  after = hierarchy.complete([("moss", "plant"), ("cat", "animal"), ("fern", "plant")])
  cat = before.find("cat") else panic("it's in an edge")
  plant = after.find("plant") else panic("it's in an edge")

  sim.allow_panics(1)
  expect tasks.isolated(() => after.is_a(cat, plant)) fails tasks.StopReport { reason: :panic, .. }
}

type Name = Int where 0 <= it < 4

// The names run together in the same way, and every graph has a node with the index 0.
fn completed(pairs: [(Name, Name)]) -> Hierarchy {
  names: List<Text> = ["", "a", "aa", "aaa"]
  edges = pairs.filter(((a, b)) => a != b).map(((a, b)) => (names[min(a, b)], names[max(a, b)]))
  hierarchy.complete(edges, nodes: ["a"]) catch e { panic("{e}") }
}

// What each index means: its name, if it has one, and its parents' indexes.
fn meanings(h: Hierarchy) -> List<(Text?, List<Size>)> {
  h.nodes().map(node => (copy h.name(node), h.parents(node).map(parent => parent.index)))
}

type Call = name | label | parents | children | describe | describe_fully | is_a | join | meet

fn ask(h: Hierarchy, call: Call, node: Node, is_first: Bool) {
  own = h.nodes()[0]
  (a, b) = if is_first { (node, own) } else { (own, node) }
  match call {
    :name => _ = h.name(node)
    :label => _ = h.label(node)
    :parents => _ = h.parents(node)
    :children => _ = h.children(node)
    :describe => _ = h.describe(node)
    :describe_fully => _ = h.describe_fully(node)
    :is_a => _ = h.is_a(a, b)
    :join => _ = h.join(a, b)
    :meet => _ = h.meet(a, b)
  }
}

test "a call takes another hierarchy's node only if the two are the same" (
  ours: List<(Name, Name)>,
  theirs: List<(Name, Name)>,
  call: Call,
  is_first: Bool,
) {
  h = completed(ours)
  ask(h, call, completed(ours).nodes()[0], is_first)

  other = completed(theirs)
  is_same = meanings(other) == meanings(h)
  expect other.nodes().all(node => h.has(node) == is_same)
  if is_same { return ask(h, call, other.nodes()[0], is_first) }
  sim.allow_panics(1)
  expect tasks.isolated(() => ask(h, call, other.nodes()[0], is_first)) fails tasks.StopReport {
    reason: :panic,
    ..,
  }
}
