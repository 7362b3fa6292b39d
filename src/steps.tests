import ./helpers { above_five }
import ./words

fn written(list: [Length]) -> Text { list.map(length => words.duration(length)).join(" ") }

test "a search tries 30 steps on each side of the threshold" {
  grid = Grid.around(above_five, 0.5, 1m)
  expect grid.thresholds == List.filled_by(61, i => Value.units((i - 20) * 500_000))
  expect grid.size() == 61 * 14 * 15
}

test "a threshold that's out of range is skipped" {
  sign = each(1, -1)
  trillion = Value(1_000_000_000_000)
  grid = Grid.around(Rule { ..above_five, threshold: trillion * 8 * sign }, trillion, 1m)
  expect grid.thresholds == List.filled_by(19, i => trillion * (i - 9))
}

test "windows and holds go up to an hour, or 60 intervals if that's longer" {
  (interval, windows, holds) = each(
    (15s, "0s 30s 1m 2m 3m 4m 5m", "0s 15s 30s 1m 2m 3m 4m 5m"),
    (1m, "0s 2m 3m 4m 5m", "0s 1m 2m 3m 4m 5m"),
    (89s, "0s 2m 3m 4m 5m", "0s 1m 2m 3m 4m 5m"),
    (5m, "0s", "0s 5m"),
  )
  rest = " 6m 8m 10m 12m 15m 20m 30m 45m 1h" + if interval == 5m { " 1h30m 2h 3h 4h" } else { "" }
  grid = Grid.around(above_five, 1, interval)
  expect written(grid.windows) == windows + rest and written(grid.holds) == holds + rest
}

test "they stop where the keys do" {
  grid = Grid.around(above_five, 1, 24h * 7)
  expect written(grid.windows) == "0s 14d 30d" and written(grid.holds) == "0s 7d 14d 30d"
}

test "the current window and hold are tried once, whatever they are" {
  (length, extra) = each((7m, 1), (3h, 1), (1s, 1), (5m, 0))
  grid = Grid.around(Rule { ..above_five, window: length, hold: length }, 1, 1m)
  expect grid.windows.has(length) and grid.holds.has(length)
  expect (grid.windows.size, grid.holds.size) == (14 + extra, 15 + extra)
}
