import random { Rng }
import ./order { Order }

// Each node's children have lower numbers, so counting upward lists children first.
fn drawn(size: Size, edit rng: Rng) -> List<List<Size>> {
  var children = List.filled(size, List<Size>())
  for node in 1..size {
    for _ in 0..rng.below(4) { children[node].push(rng.below(node)) }
  }

  children
}

fn counting(size: Size) -> List<Size> { List.filled_by(size, node => Size(node)) }

test "placing from the top lists each node once, with children first" (seed: u32) {
  var rng = random.new(seed)
  children = drawn(30, edit rng)
  placed = from_the_top(children, counting(30))
  expect search.postorder(children, placed + counting(30)) == placed
}

test "implied edges don't move any node that's placed from the top" (seed: u32) {
  var rng = random.new(seed)
  children = drawn(30, edit rng)
  var with_implied = copy children
  for node in 0..30 {
    for child in children[node] {
      grandchild = rng.choice(with_implied[child]) else continue
      with_implied[node].insert(rng.below(with_implied[node].size + 1), copy grandchild)
    }
  }

  expect from_the_top(with_implied, counting(30)) == from_the_top(children, counting(30))
}

test "a sample of every node counts the runs exactly" (seed: u32) {
  var rng = random.new(seed)
  children = drawn(sample_size, edit rng)
  sets = Order(order.turned_around(children))
  expect Sample(children, counting(sample_size)).runs_in(counting(sample_size))
    == (sets.above + sets.below).sum(set => set.run_count())
}
