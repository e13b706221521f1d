fn expect_least_starts(items: [Int]) {
  rotations = List.filled_by(items.size, start => items[start..] + items[..start])
  least = rotations.min() else panic("there's an item")
  expect least_rotation(items) == least

  starts = least_starts(items)
  for start, rotation in rotations {
    is_listed = start >= starts.first and (start - starts.first) % starts.period == 0
    expect is_listed == (rotation == least)
  }
}

test "finds every least start of every short cycle of three values" {
  for size in 1..=8 {
    for code in 0..3.pow(size) {
      expect_least_starts(List.filled_by(size, digit => code / 3.pow(digit) % 3))
    }
  }
}

test "a long cycle that nearly repeats takes linear time" {
  var items = List.filled(200_000, 0)
  items[150_000] = 1
  expect least_starts(items) == LeastStarts { first: 150_001, period: 200_000 }
}

test "there's a walk from each start, in each direction" {
  expect every_walk(3).map(walk => walk.over([1, 2, 3]))
    == [[1, 2, 3], [2, 3, 1], [3, 1, 2], [3, 2, 1], [2, 1, 3], [1, 3, 2]]
}
