// A word is the plain model of a set: it has a number if that bit is set.
fn members(word: u32) -> List<Size> {
  var numbers = List<Size>()
  for number in 0..32 {
    if ((word >> number) & 1) == 1 { numbers.push(number) }
  }

  numbers
}

fn set_of(word: u32) -> NumberSet { NumberSet.of(members(word)) }

// Comparing with == also shows that each set has only one form.
fn check_pair(a: u32, b: u32) {
  expect NumberSet.union([set_of(a), set_of(b)]) == set_of(a | b)
  expect set_of(a).intersection(set_of(b)) == set_of(a & b)
  expect set_of(a).without(set_of(b)) == set_of(a & ~b)
  expect NumberSet.greatest_in_all([set_of(a), set_of(b)]) == members(a & b).max()
}

test "a set has the numbers that it was made of" (word: u32) {
  set = set_of(word)
  numbers = members(word)
  expect set.list() == numbers and set.count() == numbers.size
  expect set.least() == numbers.min() and set.greatest() == numbers.max()
  for limit in 0..=32 {
    expect set.greatest_up_to(limit) == numbers.filter(number => number <= limit).max()
    expect set.contains(limit) == numbers.has(limit)
  }
}

test "sets combine as words of bits do" (a: u32, b: u32) { check_pair(a, b) }

test "so does every pair of sets of six numbers" {
  for a in 0..64 {
    for b in 0..64 { check_pair(u32(a), u32(b)) }
  }
}

test "consecutive numbers take one run" {
  expect set_of(0b11100) == NumberSet.range(2, 5)
  expect set_of(0) == NumberSet.range(3, 3)
}

test "a set can be a key" {
  labels = Map.of_pairs([(set_of(0b110), "found")])
  expect labels.get(NumberSet.range(1, 3)) == "found"
}
