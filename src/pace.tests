import ./helpers { minute }

fn limit(minutes: [Int]) -> Duration { guess_gap_limit(minutes.map(number => minute(number))) }

test "a file that opens with gaps or a burst still gets its usual limit" {
  expect limit([0, 100, 200, 300, 400, 401, 402, 403, 404, 405]) == 90s
  expect limit([0, 1, 2, 3, 4, 14, 24, 34, 44, 54]) == 15m
}

test "the eleventh row doesn't count, even where it would tip the balance" {
  opening = [0, 1, 2, 3, 4, 14, 24, 34, 44, 54]
  expect limit(opening + [55]) == limit(opening)
}

expect limit([7]) == 90s and limit([0, 4]) == 6m
