// A set of numbers, stored as runs of consecutive ones. When a hierarchy is numbered depth first,
// what lies below or above a node is usually a few runs, however many nodes that is.

// The numbers from `start` up to `end`, which is left out.
data Run { start: u32, end: u32 }

// The runs are in order, and none is empty or touches the next. So a set has only one form, and can
// be a Map's key. They're frozen so that copies of a set share them.
pub type NumberSet { runs: Frozen<List<Run>> }

// Returns the numbers from `start` up to `end`, which is left out.
pub fn NumberSet.range(start: Size, end: Size) -> NumberSet {
  var runs = List<Run>()
  if start < end { runs.push(Run { start: u32(start), end: u32(end) }) }
  NumberSet { runs: Frozen.of(runs) }
}

pub fn NumberSet.only(number: Size) -> NumberSet { NumberSet.range(number, number + 1) }

// Returns the numbers that are in any of the sets.
pub fn NumberSet.union(sets: [NumberSet]) -> NumberSet {
  var pieces = List<Run>()
  for set in sets { pieces.extend(set.runs[..]) }
  pieces.sort_by(piece => piece.start)

  var runs = List<Run>()
  for piece in pieces {
    if edit runs.last() is some(last) and piece.start <= last.end {
      last.end = max(last.end, piece.end)
    } else {
      runs.push(piece)
    }
  }

  NumberSet { runs: Frozen.of(runs) }
}

pub fn NumberSet.has(self, number: Int) -> Bool {
  at = @runs.partition_point(run => run.end <= number)
  at < @runs.size and @runs[at].start <= number
}

pub fn NumberSet.least(self) -> Size? { (try @runs.first()).start }

pub fn NumberSet.greatest(self) -> Size? { Int((try @runs.last()).end) - 1 }

// Returns the numbers in ascending order.
pub fn NumberSet.list(self) -> List<Size> {
  var numbers = List<Size>()
  for run in @runs {
    for number in Int(run.start)..Int(run.end) { numbers.push(number) }
  }

  numbers
}

pub fn NumberSet.intersection(self, other: NumberSet) -> NumberSet {
  // Only the first list is walked in full, so that should be the shorter one.
  if @runs.size <= other.runs.size { @clipped_to(other) } else { other.clipped_to(self) }
}

fn NumberSet.clipped_to(self, other: NumberSet) -> NumberSet {
  var runs = List<Run>()
  for run in @runs {
    for window in other.overlapping(run) {
      runs.push(Run { start: max(run.start, window.start), end: min(run.end, window.end) })
    }
  }

  NumberSet { runs: Frozen.of(runs) }
}

// Returns the numbers that aren't in `other`.
pub fn NumberSet.without(self, other: NumberSet) -> NumberSet {
  var runs = List<Run>()
  for run in @runs {
    var start = run.start
    for hole in other.overlapping(run) {
      if start < hole.start { runs.push(Run { start, end: hole.start }) }
      start = hole.end
    }

    if start < run.end { runs.push(Run { start, end: run.end }) }
  }

  NumberSet { runs: Frozen.of(runs) }
}

// Returns the runs that share a number with `span`.
fn NumberSet.overlapping(self, span: Run) -> [Run] {
  first = @runs.partition_point(run => run.end <= span.start)
  var end = first
  while end < @runs.size and @runs[end].start < span.end { end += 1 }
  @runs[first..end]
}
