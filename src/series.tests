import ./helpers { by_minute, minute }

fn averages(values: Str, window: Duration) -> Text {
  by_minute(values)
    .means(window)
    .map(mean => mean.truncated().text().without_trailing_zeros())
    .join(" ")
}

test "the window looks back, and leaves out a reading that's exactly that old" {
  expect averages("3 9 0 6", 2m) == "3 6 4.5 3"
  expect averages("3 9 0 6", 1h) == "3 6 4 4.5"
  expect averages("3 9 0 6", 0s) == "3 9 0 6"
}

test "a missing reading doesn't pull the average down" {
  expect averages("8 _ 8 _ _ _ 2", 3m) == "8 8 2"
}

test "the largest values can be averaged" {
  expect averages("9000000000000 9000000000000 -9000000000000", 2m)
    == "9000000000000 9000000000000 0"
}

test "readings are put in order, and only a repeat that disagrees is refused" {
  early = Reading { at: minute(1), value: 5 }
  late = Reading { at: minute(2), value: 6 }
  expect Series.new([late, early, late]).readings == [early, late]
  expect Series.new([late, early, Reading { ..late, value: 7 }]) fails Conflict { at: minute(2) }
}
