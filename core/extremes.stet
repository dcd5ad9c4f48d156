// Finds the highest or the lowest members of a set of nodes. Each one that's found covers all that
// lies beyond it, and the first node that's still uncovered is the next.
import ./number_set { NumberSet }

// Going down starts at the greatest number, and finds the highest members.
pub type Direction = down | up

// Removing anything from a set copies all its runs, so that's only done for each node that's found
// if there are at most this many. A larger set waits while its nearer half is searched, and then
// loses all that was covered at once.
const most_runs_unsplit = 32

// The nodes that were uncovered when `found_count` had been found.
data Waiting { nodes: NumberSet, found_count: Size }

// `beyond` has the nodes that each node covers, which are itself and some that come after it.
// Returns members that together cover all of `nodes`, none of which covers a later one.
pub fn find(nodes: NumberSet, beyond: [NumberSet], direction: Direction) -> List<Size> {
  proved require every n: Int {
    if nodes.has(n) { 0 <= n < beyond.size and beyond[n].has(n) }
  }

  claim every node in result { nodes.has(node) }
  claim every n: Int {
    if nodes.has(n) { covers(beyond, result, n) }
  }

  claim are_in_turn(beyond, result, direction)

  var found = List<Size>(), rest = nodes, stack = List<Waiting>()
  loop {
    // All that's left comes after what was found, and the first of it is at the front of each set.
    invariant every node in found { nodes.has(node) }
    invariant every node in found {
      every n: Int {
        if is_left(nodes, beyond, found, n) { direction.is_before(node, n) }
      }
    }

    invariant is_front(rest, nodes, beyond, found, direction)
    invariant every waiting in stack {
      waiting.found_count <= found.size
        and is_front(waiting.nodes, nodes, beyond, found[..waiting.found_count], direction)
    }

    invariant every n: Int {
      if is_left(nodes, beyond, found, n) {
        if stack.is_empty() { rest.has(n) } else { stack[0].nodes.has(n) }
      }
    }

    decreases (direction.room_after(found, beyond.size), stack.size)

    if direction.first(rest) is some(node) {
      found.push(node)
      rest = rest.without(beyond[node])
      if rest.run_count() > most_runs_unsplit {
        stack.push(Waiting { nodes: rest, found_count: found.size })
        rest = direction.nearer_half(rest)
      }
    } else {
      waiting = stack.pop() else return found
      rest = uncovered(waiting.nodes, beyond, found[waiting.found_count..])
    }
  }
}

fn uncovered(nodes: NumberSet, beyond: [NumberSet], found: [Size]) -> NumberSet {
  proved require every node in found { node < beyond.size }
  claim every n: Int {
    result.has(n) == (nodes.has(n) and not covers(beyond, found, n))
  }

  covered = found.map(node => beyond[node].intersection(nodes))
  nodes.without(NumberSet.union(covered))
}

fn Direction.first(self, nodes: NumberSet) -> Size? {
  match self {
    :down => nodes.greatest()
    :up => nodes.least()
  }
}

// Halves the span of the numbers, so no more than 32 sets ever wait at once.
fn Direction.nearer_half(self, nodes: NumberSet) -> NumberSet {
  claim every n: Int {
    if result.has(n) {
      nodes.has(n) and every m: Int {
        if nodes.has(m) and @is_before(m, n) { result.has(m) }
      }
    }
  }

  least = nodes.least() else return nodes
  greatest = nodes.greatest() else return nodes
  lower_half = NumberSet.range(least, (least + greatest + 1) / 2)
  match self {
    :down => nodes.without(lower_half)
    :up => nodes.intersection(lower_half)
  }
}

pub spec fn Direction.is_before(self, a: Int, b: Int) -> Bool {
  match self {
    :down => a > b
    :up => a < b
  }
}

pub spec fn covers(beyond: [NumberSet], found: [Size], n: Int) -> Bool {
  any node in found { node < beyond.size and beyond[node].has(n) }
}

pub spec fn are_in_turn(beyond: [NumberSet], found: [Size], direction: Direction) -> Bool {
  every j in 0..found.size {
    every i in 0..j {
      direction.is_before(found[i], found[j])
        and found[i] < beyond.size
        and not beyond[found[i]].has(found[j])
    }
  }
}

spec fn is_left(nodes: NumberSet, beyond: [NumberSet], found: [Size], n: Int) -> Bool {
  nodes.has(n) and not covers(beyond, found, n)
}

// Whether `front` has the nodes that are left, up to some point, and nothing else.
spec fn is_front(
  front: NumberSet,
  nodes: NumberSet,
  beyond: [NumberSet],
  found: [Size],
  direction: Direction,
) -> Bool {
  every n: Int {
    if front.has(n) {
      is_left(nodes, beyond, found, n) and every m: Int {
        if is_left(nodes, beyond, found, m) and direction.is_before(m, n) { front.has(m) }
      }
    }
  }
}

// How many numbers come after the last one that was found.
spec fn Direction.room_after(self, found: [Size], size: Int) -> Int {
  last = found.last() else return size
  match self {
    :down => last
    :up => size - 1 - last
  }
}
