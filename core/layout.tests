import random { Rng }
import ./order { Order }

// Each node's children have lower numbers, so counting upward lists children first.
fn drawn(size: Size, edit rng: Rng) -> List<List<Size>> {
  var children = List.filled(size, List<Size>())
  for node in 1..size {
    for _ in 0..rng.below(4) { children[node].push(rng.below(node)) }
  }

  children
}

fn counting(size: Size) -> List<Size> { List.filled_by(size, node => Size(node)) }

fn placings_of(children: [List<Size>]) -> List<List<Size>> {
  var heights = List<Size>()
  for listed in children {
    heights.push(listed.map(child => heights[child] + 1).max() else 0)
  }

  starts = counting(children.size).sorted_by(node => -heights[node])
  shortest_first = children.map(listed => listed.sorted_by(child => heights[child]))
  placings(shortest_first, heights, starts)
}

test "placing from the top lists each node once, with children first" (seed: u32) {
  var rng = random.new(seed)
  children = drawn(30, edit rng)
  for placed in placings_of(children) {
    expect search.postorder(children, placed + counting(30)) == placed
  }
}

test "implied edges don't move any node that's placed from the top" (seed: u32) {
  var rng = random.new(seed)
  children = drawn(30, edit rng)
  var with_implied = copy children
  for node in 0..30 {
    for child in children[node] {
      grandchild = rng.choice(with_implied[child]) else continue
      with_implied[node].insert(rng.below(with_implied[node].size + 1), copy grandchild)
    }
  }

  expect placings_of(with_implied) == placings_of(children)
}

test "a sample of every node counts the runs exactly" (seed: u32) {
  var rng = random.new(seed)
  children = drawn(sample_size, edit rng)
  sets = Order(order.turned_around(children))
  expect Sample(children, counting(sample_size)).runs_in(counting(sample_size))
    == (sets.above + sets.below).sum(set => set.run_count())
}
