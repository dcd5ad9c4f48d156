import random

// Each node covers itself and a few later ones. The sets are large and scattered enough to be split
// several times, which a small graph's never are.
test "it finds the same nodes as trying each in turn" (seed: u32, direction: Direction) {
  var rng = random.new(seed)
  all = List.filled_by(600, n => Size(n))
  in_turn = if direction is :down { all.reversed() } else { all }
  var beyond = List.filled(all.size, NumberSet.range(0, 0))
  for at, node in in_turn {
    later = List.filled_by(rng.below(4), _ => in_turn[at + rng.below(all.size - at)])
    beyond[node] = NumberSet.of(later + [node])
  }

  members = in_turn.filter(_ => rng.below(3) > 0)
  var expected = List<Size>(), covered = Set<Size>()
  for node in members {
    if covered.has(node) { continue }
    expected.push(node)
    covered.extend(beyond[node].list())
  }

  expect find(NumberSet.of(members), beyond, direction) == expected
}
