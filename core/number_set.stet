// A set of numbers, stored as runs of consecutive ones. layout.stet puts a hierarchy's nodes in an
// order where what lies below or above one is usually a few runs, however many nodes that is.

// Every number in a set is below this.
pub const capacity = (1 << 32) - 1

// The numbers from `start` up to `end`, which is left out.
data Run { start: u32, end: u32 }

// The runs are in order, and none is empty or touches the next. So a set has only one form, and can
// be a Map's key. They're frozen so that copies of a set share them.
pub type NumberSet { runs: Frozen<List<Run>> }
  claim are_apart(@runs[..])

pub spec fn NumberSet.has(self, number: Int) -> Bool {
  opaque
  covers(@runs[..], number)
}

spec fn covers(runs: [Run], number: Int) -> Bool {
  any run in runs { run.start <= number < run.end }
}

spec fn are_apart(runs: [Run]) -> Bool {
  (every run in runs { run.start < run.end }) and every j in 0..runs.size {
    every i in 0..j { runs[i].end < runs[j].start }
  }
}

// Returns the numbers from `start` up to `end`, which is left out.
pub fn NumberSet.range(start: Size, end: Size) -> NumberSet {
  proved require start <= capacity, end <= capacity
  claim every n: Int { result.has(n) == (start <= n < end) }

  var runs = List<Run>()
  if start < end { runs.push(Run { start: u32(start), end: u32(end) }) }
  NumberSet { runs: Frozen.of(runs) }
}

pub fn NumberSet.only(number: Size) -> NumberSet {
  proved require number < capacity
  claim every n: Int { result.has(n) == (n == number) }

  NumberSet.range(number, number + 1)
}

pub fn NumberSet.of(numbers: [Size]) -> NumberSet {
  proved require every number in numbers { number < capacity }
  claim every n: Size { result.has(n) == numbers.has(n) }

  sets = numbers.map(number => NumberSet.only(number))
  NumberSet.union(sets)
}

// Returns the numbers that are in any of the sets.
pub fn NumberSet.union(sets: [NumberSet]) -> NumberSet {
  claim every n: Int {
    result.has(n) == any set in sets { set.has(n) }
  }

  var pieces = List<Run>()
  for set in sets { pieces.extend(set.runs[..]) }

  pieces.sort_by(piece => piece.start)
  NumberSet { runs: Frozen.of(merged(pieces)) }
}

// Joins the pieces that overlap or touch.
fn merged(pieces: [Run]) -> List<Run> {
  proved require every piece in pieces { piece.start < piece.end }
  proved require every j in 0..pieces.size {
    every i in 0..j { pieces[i].start <= pieces[j].start }
  }

  claim are_apart(result)
  claim every n: Int { covers(result, n) == covers(pieces, n) }

  var runs = List<Run>()
  for at, piece in pieces {
    invariant runs.size == 0 or (at > 0 and runs[runs.size - 1].start <= pieces[at - 1].start)

    if edit runs.last() is some(last) and piece.start <= last.end {
      last.end = max(last.end, piece.end)
    } else {
      runs.push(piece)
    }
  }

  runs
}

pub fn NumberSet.count(self) -> Size {
  claim result <= capacity

  var count = 0
  for at, run in @runs[..] {
    invariant 0 <= count <= if at == 0 { 0 } else { @runs[at - 1].end }

    count += run.end - run.start
  }

  count
}

// Combining sets takes time in proportion to this.
pub fn NumberSet.run_count(self) -> Size { @runs.size }

pub fn NumberSet.least(self) -> Size? {
  claim if result is some(least) { @has(least) }
  claim every n: Int {
    if @has(n) { result is some(least) and least <= n }
  }

  (try @runs.first()).start
}

pub fn NumberSet.greatest(self) -> Size? {
  claim if result is some(greatest) { @has(greatest) }
  claim every n: Int {
    if @has(n) { result is some(greatest) and 0 <= n <= greatest }
  }

  Int((try @runs.last()).end) - 1
}

pub fn NumberSet.greatest_up_to(self, limit: Size) -> Size? {
  claim if result is some(greatest) { @has(greatest) and greatest <= limit }

  run = try @runs[..@runs.partition_point(run => run.start <= limit)].last()
  min(limit, Int(run.end) - 1)
}

pub fn NumberSet.contains(self, number: Size) -> Bool { @greatest_up_to(number) == number }

// Returns the greatest number that's in all the sets. It leaps over whatever any of them lacks, and
// stops at the first that it finds, so it seldom reads much of a large set.
pub fn NumberSet.greatest_in_all(sets: [NumberSet]) -> Size? {
  claim if result is some(greatest) {
    every set in sets { set.has(greatest) }
  }

  var limit: Size = capacity
  loop {
    decreases limit

    tried = limit
    for at, set in sets {
      invariant limit <= tried
        and if limit == tried {
          every earlier in sets[..at] { earlier.has(tried) }
        }

      limit = try set.greatest_up_to(limit)
    }

    if limit == tried { return limit }
  }
}

// Returns the numbers in ascending order.
pub fn NumberSet.list(self) -> List<Size> {
  claim every n in result { @has(n) }
  claim every n: Size {
    if @has(n) { result.has(n) }
  }

  claim result.all_distinct(n => n)

  var numbers = List<Size>()
  for at, run in @runs[..] {
    invariant every n in numbers { at > 0 and n < @runs[at - 1].end }

    for number in Int(run.start)..Int(run.end) { numbers.push(number) }
  }

  numbers
}

pub fn NumberSet.intersection(self, other: NumberSet) -> NumberSet {
  claim every n: Int { result.has(n) == (@has(n) and other.has(n)) }

  // Only the first list is walked in full, so that should be the shorter one.
  if @runs.size <= other.runs.size { @clipped_to(other) } else { other.clipped_to(self) }
}

fn NumberSet.clipped_to(self, other: NumberSet) -> NumberSet {
  claim every n: Int { result.has(n) == (@has(n) and other.has(n)) }

  var runs = List<Run>()
  for at, run in @runs[..] {
    invariant every n: Int { covers(runs, n) == (covers(@runs[..at], n) and other.has(n)) }

    push_inside(edit runs, run, other.overlapping(run))
  }

  NumberSet { runs: Frozen.of(runs) }
}

// Pushes the parts of `span` that are inside the windows.
fn push_inside(edit runs: List<Run>, span: Run, windows: [Run]) {
  proved require can_push(runs, span, windows)
  claim are_apart(runs) and ends_by(runs, span.end)
  claim every n: Int {
    covers(runs, n) == (covers(old runs, n) or (span.start <= n < span.end and covers(windows, n)))
  }

  for window in windows {
    push_run(edit runs, max(span.start, window.start), min(span.end, window.end))
  }
}

// Returns the numbers that aren't in `other`.
pub fn NumberSet.without(self, other: NumberSet) -> NumberSet {
  claim every n: Int { result.has(n) == (@has(n) and not other.has(n)) }

  var runs = List<Run>()
  for at, run in @runs[..] {
    invariant every n: Int {
      covers(runs, n) == (covers(@runs[..at], n) and not other.has(n))
    }

    push_outside(edit runs, run, other.overlapping(run))
  }

  NumberSet { runs: Frozen.of(runs) }
}

// Pushes the parts of `span` that are outside the holes.
fn push_outside(edit runs: List<Run>, span: Run, holes: [Run]) {
  proved require can_push(runs, span, holes)
  claim are_apart(runs) and ends_by(runs, span.end)
  claim every n: Int {
    covers(runs, n)
      == (covers(old runs, n) or (span.start <= n < span.end and not covers(holes, n)))
  }

  var start = span.start
  for at, hole in holes {
    invariant start == if at == 0 { span.start } else { holes[at - 1].end }
    invariant every n: Int {
      covers(runs, n)
        == (covers(old runs, n)
          or (span.start <= n < min(start, span.end) and not covers(holes, n)))
    }

    push_run(edit runs, start, hole.start)
    start = hole.end
  }

  push_run(edit runs, start, span.end)
}

// Pushes a run, unless it would be empty.
fn push_run(edit runs: List<Run>, start: u32, end: u32) {
  proved require are_apart(runs) and ends_by(runs, start - 1)
  claim are_apart(runs)
  claim runs == if start < end { old runs + [Run { start, end }] } else { old runs }
  claim every n: Int { covers(runs, n) == (covers(old runs, n) or start <= n < end) }

  if start < end { runs.push(Run { start, end }) }
}

spec fn ends_by(runs: [Run], limit: Int) -> Bool {
  runs.size == 0 or runs[runs.size - 1].end <= limit
}

// The span comes after the runs, and each of the others overlaps it.
spec fn can_push(runs: [Run], span: Run, others: [Run]) -> Bool {
  are_apart(runs)
    and ends_by(runs, span.start - 1)
    and span.start < span.end
    and are_apart(others)
    and every other in others { other.start < span.end and span.start < other.end }
}

// Returns the runs that share a number with `span`.
fn NumberSet.overlapping(self, span: Run) -> [Run] {
  claim are_apart(result)
  claim every run in result { run.start < span.end and span.start < run.end }
  claim every n: Int {
    if span.start <= n < span.end { covers(result, n) == @has(n) }
  }

  first = @runs.partition_point(run => run.end <= span.start)
  var end = first
  while end < @runs.size and @runs[end].start < span.end { end += 1 }

  @runs[first..end]
}

// A set has only one form, so a Map finds it however it was made.
pub proof fn same_members(a: NumberSet, b: NumberSet) {
  require every n: Int { a.has(n) == b.has(n) }
  claim a == b

  same_runs(a.runs[..], b.runs[..])
}

proof fn same_runs(a: [Run], b: [Run]) {
  require are_apart(a), are_apart(b), every n: Int { covers(a, n) == covers(b, n) }
  claim a == b
  decreases a.size

  if a.size > 0 { prove covers(a, a[0].start) and not covers(a, a[0].end) }
  if b.size > 0 { prove covers(b, b[0].start) and not covers(b, b[0].end) }
  if a.size > 0 and b.size > 0 { same_runs(a[1..], b[1..]) }
}
