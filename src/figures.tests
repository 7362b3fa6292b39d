import ./helpers { app_of }

fn figures_of(values: Str, incidents: [(Int, Int)]) -> Figures {
  Figures.new(app_of(values, incidents).current.score)
}

test "noise is needless pages and repeats, and a needless page at night counts twice" {
  // The night ends at minute 420, and has one needless page and the repeat.
  found = figures_of("9 1 9 1 9 " + "1 ".repeat(420) + "9 1 9 1", [(2, 5)])
  expect (found.needless, found.at_night, found.repeats, found.noise()) == (3, 1, 1, 5)
}

test "a page detects an incident from up to an hour before it, or any time during it" {
  (page, detected, already_firing, minutes) =
    each((9, 0, 0, 0), (10, 1, 1, 60), (69, 1, 1, 1), (70, 1, 0, 0), (140, 1, 0, 70))
  found = figures_of("1 ".repeat(page) + "9 ".repeat(150), [(70, 150)])
  expect (found.detected, found.already_firing) == (detected, already_firing)
  expect found.lag() == if detected == 0 { none } else { 1m * minutes }
}

test "lag is the mean over detected incidents, and an early page doesn't cancel a late one" {
  found = figures_of("9 9 9 9 1 1 1 9 1 1", [(3, 4), (5, 8), (8, 10)])
  expect found.detected == 2 and found.lag() == 150s
}
