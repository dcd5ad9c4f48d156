import random { Rng }
import ./order { Order }

// Each node's children have lower numbers, so counting upward lists children first.
fn drawn(size: Size, edit rng: Rng) -> List<List<Size>> {
  var children = List.filled(size, List<Size>())
  for node in 1..size {
    for _ in 0..rng.below(4) { children[node].push(rng.below(node)) }
  }

  children
}

test "placing from the top lists each node once, with children first" (seed: u32) {
  var rng = random.new(seed)
  children = drawn(30, edit rng)
  for placed in Layout(children).placings() {
    expect search.postorder(children, placed + all_nodes(children)) == placed
  }
}

test "implied edges don't move any node that's placed from the top" (seed: u32) {
  var rng = random.new(seed)
  children = drawn(30, edit rng)
  var with_implied = copy children
  for node in 0..30 {
    for child in children[node] {
      grandchild = rng.choice(with_implied[child]) else continue
      with_implied[node].insert(rng.below(with_implied[node].size + 1), copy grandchild)
    }
  }

  expect Layout(with_implied).placings() == Layout(children).placings()
}

test "a sample of every node counts the runs exactly" (seed: u32) {
  var rng = random.new(seed)
  children = drawn(sample_size, edit rng)
  sets = Order(order.turned_around(children))
  expect Sample(children, all_nodes(children)).runs_in(all_nodes(children))
    == (sets.above + sets.below).sum(set => set.run_count())
}
