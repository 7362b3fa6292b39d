import ./helpers { above_five, by_minute, minute, minutes }
import ./night { usual_night }
import ./rule { Direction, Rule }
import ./series

fn score(
  values: Str,
  spans: [(Int, Int)],
  rule: Rule = above_five,
  local: Zone = Zone.new_utc(),
) -> Score {
  incidents = spans.map(((from, until)) => Incident { span: minutes(from, until), name: "" })
  Score.new(Replay.new(by_minute(values), rule), incidents, usual_night, local)
}

test "a page catches an incident, repeats a catch, or is needless" {
  found = score("9 1 1 9 1 9 1 1", [(2, 6), (7, 8)])
  expect found.pages.map(page => page.kind) == [:needless, :catch_of_incident, :repeat]
  expect (found.caught(), found.missed(), found.repeats(), found.needless()) == (1, 1, 1, 1)
  expect found.worst_delay() == 1m
}

test "a rule that always fires has no delay to boast of" {
  found = score("9 9 9 9 9", [(1, 2), (3, 4)])
  expect (found.caught(), found.already_firing(), found.needless()) == (2, 2, 0)
  expect found.worst_delay() is none and found.firing_time == found.known_time
}

test "a gap doesn't count as quiet time" {
  found = score("9 _ _ _ _ _ 1", [])
  expect (found.firing_time, found.known_time) == (90s, 3m)
}

test "night is by the local clock, and only needless pages count" {
  // These pages come just after midnight in UTC, and after nine in the morning in Tokyo.
  tokyo = zone.parse_posix("JST-9") else panic("that's a zone")
  expect score("9 1 9", [(2, 3)]).needless_at_night() == 1
  expect score("9 1 9", [(2, 3)], local: tokyo).needless_at_night() == 0
}

test "night follows the clocks when they change" {
  // On the third day, summer time starts at 02:00. Each page comes at 06:30 in UTC.
  local = zone.parse_posix("GMT0BST,J3/2,J300") else panic("that's a zone")
  day = "1 ".repeat(390) + "9 " + "1 ".repeat(1049)
  expect score(day.repeat(3), [], local: local).pages.map(page => page.is_at_night)
    == [true, true, false]
}

type Small = Int where 0 <= it <= 9
type Start = Int where 0 <= it <= 30

// Lives through the recording minute by minute, as the spec's words say, and shares no code with
// the program. Returns, for each minute, when the alert that's firing then had paged.
fn model_alerts(
  values: [Small?],
  is_above: Bool,
  threshold: Int,
  window: Int,
  hold: Int,
  recovery: Int,
) -> List<Int?> {
  var alerts = List<Int?>(), paged: Int? = none, lasted: Int? = none, healthy: Int? = none
  for now, value in values {
    if value is none {
      alerts.push(none)
      continue
    }

    recent = values[max(0, now + 1 - max(window, 1))..now + 1].filter_map(each => each)
    excess = recent.sum(each => each - threshold)
    if (is_above and excess > 0) or (not is_above and excess < 0) {
      so_far = if lasted is some(n) {
        if values[now - 1] is none { n } else { n + 1 }
      } else {
        0
      }

      (lasted, healthy) = (so_far, none)
      if paged is none and so_far >= hold { paged = now }
    } else {
      so_far = if healthy is some(n) {
        if values[now - 1] is none { n } else { n + 1 }
      } else {
        0
      }

      (lasted, healthy) = (none, so_far)
      if so_far >= recovery { paged = none }
    }

    alerts.push(paged)
  }

  alerts
}

test "a score matches a minute-by-minute model" (
  values: List<Small?>,
  starts: List<(Start, Small)>,
  direction: Direction,
  threshold: Small,
  window: Small,
  hold: Small,
  recovery: Small,
) {
  spans = starts.map(((from, extra)) => (Int(from), from + extra + 1))
  text = values.map(value => if value is some(n) { "{n}" } else { "_" }).join(" ")
  rule = Rule {
    direction,
    threshold: series.Value(threshold),
    window: 1m * window,
    hold: 1m * (hold / 3),
    recovery: 1m * (recovery / 3),
    gap_after: 1m,
  }

  found = score(text, spans, rule)

  alerts = model_alerts(values, direction is :above, threshold, window, hold / 3, recovery / 3)
  var needed = List<Int>()
  for i, (from, until) in spans {
    seen = alerts[min(from, alerts.size)..min(until, alerts.size)].filter_map(each => each)
    needed.extend(seen)
    expect found.outcomes[i] == match seen.first() {
      none => :missed
      some(paged) => if paged < from {
        :already_firing(1m * (from - paged))
      } else {
        :caught(1m * (paged - from))
      }
    }
  }

  var paged = alerts.filter_map(each => each)
  paged.dedup()
  expect found.pages.map(page => (page.at, page.kind is :needless))
    == paged.map(at => (minute(at), not needed.has(at)))
}
