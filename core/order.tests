type Node = Int where 0 <= it < 8

// Each pair is an edge from its lower number to its higher one.
fn parents_from(pairs: [(Node, Node)]) -> List<List<Size>> {
  var parents = List.filled(8, List<Size>())
  for (a, b) in pairs {
    if a != b { parents[min(a, b)].push(max(a, b)) }
  }

  parents
}

fn search(parents: [List<Size>], from: Size, to: Size) -> Bool {
  from == to or parents[from].any(parent => search(parents, parent, to))
}

test "a node is below another exactly if a path leads there" (pairs: List<(Node, Node)>) {
  parents = parents_from(pairs)
  order = Order(parents)
  for a in 0..8 {
    for b in 0..8 {
      expect order.above[a].list().has(b) == search(parents, a, b)
      expect order.below[b].list().has(a) == search(parents, a, b)
    }
  }
}

test "a set's extremes and bounds match their definitions" (
  pairs: List<(Node, Node)>,
  picks: List<Node>,
) {
  parents = parents_from(pairs)
  order = Order(parents)
  set = NumberSet.of(picks.map(node => Size(node)))
  members = set.list()
  highest = members.filter(a => members.all(b => a == b or not search(parents, a, b)))
  lowest = members.filter(a => members.all(b => a == b or not search(parents, b, a)))
  bounds = order.everything().list().filter(b => members.all(a => search(parents, a, b)))
  expect order.highest(set).sorted() == highest
  expect order.lowest(set).sorted() == lowest
  expect order.upper_bounds(set).list() == bounds
}
