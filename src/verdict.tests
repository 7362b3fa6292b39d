import ./helpers { above_five, by_minute, minutes }

fn outcome(values: Str, from: Int, until: Int) -> Outcome {
  judge(Replay.new(by_minute(values), above_five), minutes(from, until))
}

test "the delay runs from the start of the incident to its first page" {
  expect outcome("1 1 1 9 1 9", 1, 6) == :caught(2m)
  expect outcome("1 9 9", 1, 3) == :caught(0s)
}

test "an alert that ends as the incident starts, or starts as it ends, misses it" {
  expect outcome("9 1 1 9", 1, 3) == :missed
}

test "an alert that was already firing is flagged, even if it pages again" {
  expect outcome("1 9 9 9 1 9", 3, 6) == :already_firing(2m)
}

test "an alert that was open before a gap can't pass for a new detection after it" {
  expect outcome("9 _ _ _ 9", 4, 5) == :already_firing(4m)
}

test "an incident with no data is missed, even between two firing readings" {
  expect outcome("9 _ _ _ _ 9", 2, 4) == :missed
  expect outcome("9 9", 10, 20) == :missed
}
