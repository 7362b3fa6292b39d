import ./helpers { above_five, by_minute, minute }
import ./rule { Direction }

fn alerts_of(series: Series, rule: Rule) -> List<Stretch> {
  breaches = find_breaches(series.means(rule.window), rule)
  clearings = find_clearings(breaches, build_recovery_clock(series, rule.gap_after), rule.recovery)
  find_alerts(breaches, clearings, build_hold_clock(series, rule.gap_after), rule.hold)
}

test "an alert runs from its page to the end of its breach, and a gap doesn't count toward the hold" {
  series = by_minute("9 9 9 1 9 9 1 9 _ _ 9 9 9 _ _ 9")
  expect alerts_of(series, Rule { ..above_five, hold: 2m })
    == [Stretch { first: 2, end: 3 }, Stretch { first: 10, end: 12 }]
}

test "an alert runs on through the dips that are shorter than the recovery" {
  series = by_minute("9 9 1 9 1 9 9 1 1 9 1 9 9 1")
  expect alerts_of(series, Rule { ..above_five, hold: 1m, recovery: 1m })
    == [Stretch { first: 1, end: 8 }, Stretch { first: 12, end: 14 }]
}

table Cell | word: Str {
  low      | "1"
  level    | "5"
  high     | "9"
  absent   | "_"
  empty    | "_"
}

type Minutes = Int where 0 <= it <= 4

test "the alerts are those of a replay" (
  cells: List<Cell>,
  direction: Direction,
  window: Minutes,
  hold: Minutes,
  recovery: Minutes,
  gap: Minutes,
) {
  var stops = List<Moment>()
  for number, cell in cells {
    if cell is :empty { stops.push(minute(number)) }
  }

  series = by_minute(cells.map(cell => cell.word).join(" "), stops)
  rule = Rule {
    direction,
    threshold: 5,
    window: 1m * window,
    hold: 1m * hold,
    recovery: 1m * recovery,
    gap_after: 1m * (gap + 1),
  }

  alerts = alerts_of(series, rule)
  for i, sample in Replay.new(series, rule).samples {
    paged_at: Moment? = if sample.phase is :firing(at) { at } else { none }
    alert = alerts.first_where(each => each.first <= i < each.end)
    expect alert.map(found => series.readings[found.first].at) == paged_at
  }
}
