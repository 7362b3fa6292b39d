import ./helpers { minutes, study_of }

fn guess(values: Str) -> (Value, Value) {
  (rule, step) = study_of(values, []).first_guess()
  (rule.threshold, step)
}

test "the first threshold and its step suit the metric's scale" {
  expect guess("120 180 457") == (450, 10)
  expect guess("0.001 0.0042") == (0.0042, 0.0001)
  expect guess("-9000000000000 9000000000000") == (9_000_000_000_000, 1_000_000_000_000)
}

test "a flat metric still gets a step" {
  expect guess("0 0") == (0, 0.1) and guess("500") == (500, 10)
}

test "the span takes in an incident that's outside the recording" {
  expect study_of("1 1", [(-5, 1), (7, 9)]).span() == minutes(-5, 9)
}
