// A slow model of a whole trial, which lives through it tick by tick and shares no code with the
// program. Readings come at uneven times, and the gap limit, the night and the zone all vary.
import zone
import ./alerts {
  build_hold_clock, build_recovery_clock, find_alerts, find_breaches, find_clearings,
}
import ./night { Night }
import ./replay { Replay, Span }
import ./rule { Direction, Rule }
import ./score { Page, PageKind, Score, Timeline }
import ./series { Reading, Series, Value }
import ./verdict { Incident, Outcome }

table Tick | length: Duration {
  hour     | 1h
  quarter  | 15m
  odd      | 7s + 1ms
  least    | 1us
}

// These ranges are small, so that ties are common.
type Level = Int where -3 <= it <= 3
type Wait = Int where 1 <= it <= 4
type Ticks = Int where 0 <= it <= 6
type Start = Int where -5 <= it <= 60
type Hour = Int where 0 <= it <= 23
type Offset = Int where -12 <= it <= 12

data Settings {
  direction: Direction,
  threshold: Level,
  window: Ticks,
  hold: Ticks,
  recovery: Ticks,
  gap_after: Wait,
}

// What the monitor knows during one tick. A firing alert has the tick of its page.
type State = unknown | quiet | firing(Int)

// Returns the state in each tick. It's handed a reading only when that reading's tick comes.
// The ticks in `empty` have a row with no value.
fn monitor(arrivals: [Level?], empty: [Int], settings: Settings) -> List<State> {
  var states = List<State>(), seen = List<(Int, Int)>(), held: Int? = none, paged: Int? = none
  var healthy: Int? = none, has_stopped = false
  for now, arrival in arrivals {
    if empty.has(now) { has_stopped = true }
    if arrival is some(value) {
      has_stopped = false
      silence = now - (seen.last()?.0 else now)
      seen.push((now, value))
      recent = seen.filter(((at, _)) => at == now or now - at < settings.window)
      excess = recent.sum(((_, each)) => each - settings.threshold)
      if excess.sign() == (if settings.direction is :above { 1 } else { -1 }) {
        so_far = held.map(ticks => if silence > settings.gap_after {
          ticks
        } else {
          ticks + silence
        }) else 0

        (held, healthy) = (so_far, none)
        if paged is none and so_far >= settings.hold { paged = now }
      } else {
        with_data = states.last_items(silence).count(state => state is not :unknown)
        so_far = healthy.map(ticks => if silence > settings.gap_after {
          ticks
        } else {
          ticks + with_data
        }) else 0

        (held, healthy) = (none, so_far)
        if so_far >= settings.recovery { paged = none }
      }
    }

    is_known = not has_stopped and seen.any(((at, _)) => now - at < settings.gap_after)
    states.push(
      if not is_known { :unknown } else if paged is some(at) { :firing(at) } else { :quiet }
    )
  }

  states
}

// Lists the pages whose alerts were firing in these ticks, in order.
fn pages_in(states: [State]) -> List<Int> {
  var pages = states.filter_map(state => if state is :firing(at) { at } else { none })
  pages.dedup()
  pages
}

fn states_during(states: [State], from: Int, until: Int) -> List<State> {
  List.filled_by(until - from, i => states.get(from + i) else :unknown)
}

// The first tick is at midnight in UTC.
fn moment(tick: Tick, number: Int) -> Moment { Moment.epoch() + 24h + tick.length * number }

// Goes through the night's hours one at a time.
fn is_at_night(since_midnight: Duration, offset: Offset, bedtime: Hour, rising: Hour) -> Bool {
  var hour = Int(bedtime)
  while hour != rising {
    if hour == (since_midnight / 1h + offset).floor_mod(24) { return true }
    hour = (hour + 1) % 24
  }

  false
}

test "a score matches a monitor that lives through uneven readings" (
  rows: List<(Wait, Level)>,
  empty_rows: List<Start>,
  starts: List<(Start, Ticks)>,
  settings: Settings,
  tick: Tick,
  offset: Offset,
  bedtime: Hour,
  rising: Hour,
) {
  var arrivals = List<Level?>(), readings = List<Reading>()
  for (wait, level) in rows {
    readings.push(Reading { at: moment(tick, arrivals.size), value: Value(level) })
    arrivals.push(level)
    arrivals.grow_by(wait - 1, none)
  }

  // The last reading needs time to go stale.
  arrivals.grow_by(settings.gap_after, none)
  empty = empty_rows.map(at => Int(at))
  states = monitor(arrivals, empty, settings)
  spans = starts.map(((from, extra)) => (Int(from), from + 2 * extra + 1))
  incidents = spans.map(((from, until)) => Incident {
    span: Span { from: moment(tick, from), until: moment(tick, until) },
    name: "",
  })

  rule = Rule {
    direction: settings.direction,
    threshold: Value(settings.threshold),
    window: tick.length * settings.window,
    hold: tick.length * settings.hold,
    recovery: tick.length * settings.recovery,
    gap_after: tick.length * settings.gap_after,
  }

  series = Series.new(readings, empty.map(at => moment(tick, at)))
  replay = Replay.new(series, rule)
  night = Night.parse("{bedtime}-{rising}") else panic("those are hours")
  local = zone.parse_posix("LOC{-offset}") else panic("that's a zone")
  found = Score.new(replay, incidents, night, local)

  var outcomes = List<Outcome>()
  var delays = List<Duration>()
  var catches = List<Int>()
  var needed = List<Int>()
  for i, (from, until) in spans {
    during = states_during(states, from, until)
    expect replay.has_gap(incidents[i].span) == during.has(:unknown)

    needed.extend(pages_in(during))
    first = pages_in(during).first() else {
      outcomes.push(:missed)
      continue
    }

    catches.push(first)
    apart = tick.length * (first - from).abs()
    outcomes.push(if first < from { :already_firing(apart) } else { :caught(apart) })
    if first >= from { delays.push(apart) }
  }

  pages = pages_in(states).map(at => Page {
    at: moment(tick, at),
    kind: if catches.has(at) {
      :catch_of_incident
    } else if needed.has(at) {
      :repeat
    } else {
      :needless
    },
    is_at_night: is_at_night(tick.length * at, offset, bedtime, rising),
  })

  needless = pages.filter(page => page.kind is :needless)
  expect found.outcomes == outcomes and found.pages == pages
  expect (found.caught(), found.missed()) == (catches.size, spans.size - catches.size)
  expect (found.already_firing(), found.worst_delay()) == (catches.size - delays.size, delays.max())
  expect found.repeats() == Set.of(needed).size - Set.of(catches).size
  expect found.needless() == needless.size
  expect found.needless_at_night() == needless.count(page => page.is_at_night)
  expect found.firing_time == tick.length * states.count(state => state is :firing(_))
  expect found.known_time == tick.length * states.count(state => state is not :unknown)

  // A search gets the same score, from a timeline that it made with some other rule.
  other = Replay.new(series, Rule { ..rule, threshold: 0, window: 0s, hold: 0s })
  breaches = find_breaches(series.means(rule.window), rule)
  clearings = find_clearings(breaches, build_recovery_clock(series, rule.gap_after), rule.recovery)
  alerts = find_alerts(breaches, clearings, build_hold_clock(series, rule.gap_after), rule.hold)
  expect Timeline.new(other, incidents, night, local).score(alerts) == found
}
