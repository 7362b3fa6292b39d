// A made-up month of a shop's checkout latency, with a reading each minute. Each incident asks
// something different of a rule, and the harmless spikes punish one that's too eager.
import math { tau }
import random
import time
import zone { Zone }
import ./input { Recording }
import ./replay { Span }
import ./series { Reading, Series, Value }
import ./study { Study }
import ./verdict { Incident }

const minutes_a_day = 24 * 60
const minutes_in_all = 30 * minutes_a_day
const first_day = time.Date { year: 2026, month: 6, day: 1 }

type Shape = step | ramp | flapping

// The latency rises by up to `rise` ms, `lead` minutes before anyone declares the incident.
table Trouble | title: Str | day: Int | hour: Int | minutes: Int | shape: Shape | rise: F64
    | lead: Int {
  failover | "DB failover"    | 3  | 14 | 45  | :step     | 620.0 | 0
  leak     | "Memory leak"    | 7  | 1  | 300 | :ramp     | 400.0 | 0
  deploy   | "Bad deploy"     | 11 | 16 | 18  | :step     | 390.0 | 0
  cache    | "Flapping cache" | 15 | 10 | 80  | :flapping | 360.0 | 0
  network  | "Network outage" | 19 | 21 | 40  | :step     | 500.0 | 0
  sale     | "Flash sale"     | 23 | 12 | 90  | :step     | 300.0 | 30
  region   | "Slow region"    | 27 | 18 | 120 | :step     | 135.0 | 0
}

fn Trouble.start(self) -> Int { (@day - 1) * minutes_a_day + @hour * 60 }

fn Trouble.extra_latency(self, minute: Int) -> F64 {
  since = minute - @start() + @lead
  if not 0 <= since < @minutes + @lead { return 0.0 }
  @rise * match @shape {
    :step => min(F64(since + 1) / 4.0, 1.0)
    :ramp => F64(since) / F64(@minutes)
    :flapping => if since % 9 < 6 { 1.0 } else { 0.1 }
  }
}

// The collector drops out in the middle of the failover, for all of the network outage, and for
// half a day when nothing is wrong.
fn is_lost(minute: Int) -> Bool {
  20 <= minute - Trouble.failover.start() < 28
    or -5 <= minute - Trouble.network.start() < 55
    or 0 <= minute - 12 * minutes_a_day < 13 * 60
}

fn harmless_latency(minute: Int, edit rng: random.Rng) -> F64 {
  (day, of_day) = (minute / minutes_a_day, minute % minutes_a_day)
  traffic = 200.0 + 45.0 * (tau * F64(of_day - 9 * 60) / F64(minutes_a_day)).sin()
  backup = if day % 2 == 1 and 0 <= of_day - 3 * 60 < 4 + day % 3 { 290.0 } else { 0.0 }
  restart = if [1, 3].has(day % 7) and 0 <= of_day - 11 * 60 < 2 { 330.0 } else { 0.0 }
  hiccup = if rng.below(2500) == 0 { 150.0 + 250.0 * rng.float() } else { 0.0 }
  traffic + backup + restart + hiccup + 40.0 * (rng.float() - rng.float())
}

fn span_of(start: Int, minutes: Int) -> Span {
  from = first_day.start_of_day() + 1m * start
  Span { from, until: from + 1m * minutes }
}

// It's in UTC wherever it's run, so that the backups are always at three in the morning.
pub fn made_up_month() -> Study {
  span = span_of(0, minutes_in_all)
  var rng = random.new(3), readings = List<Reading>()
  for minute in 0..minutes_in_all {
    if is_lost(minute) { continue }
    var latency = harmless_latency(minute, edit rng)
    for trouble in Trouble.all { latency += trouble.extra_latency(minute) }
    value = Value.from_float(latency.round(), :half_even) else panic("a latency is a small number")
    readings.push(Reading { at: span.from + 1m * minute, value })
  }

  series = Series.new(readings, [span.until]) catch _ { panic("each minute has one reading") }
  Study {
    recording: Recording { name: "checkout ms", series, span, interval: 1m, gap_after: 90s },
    incidents: Trouble.all.map(trouble => Incident {
      span: span_of(trouble.start(), trouble.minutes),
      name: trouble.title,
    }),
    local: Zone.new_utc(),
  }
}
