// A quick way to find when a rule fires, for a search. Rules that differ only in their hold have
// the same breaches, so the readings are gone through once for all of them.
part alerts_promises

import ./replay { Replay, Sample, due_phase, lasted }
import ./rule { Rule }
import ./series { Mean, Series }

// A run of readings, by position. It includes `first`, but not `end`.
pub data Stretch { first: Size, end: Size }

pub spec fn Stretch.has(self, i: Int) -> Bool { @first <= i < @end }

// Says whether these are in order, among `count` readings, and none is empty.
pub spec fn are_in_order(stretches: [Stretch], count: Int) -> Bool {
  every later in 0..stretches.size {
    stretches[later].first < stretches[later].end <= count
      and every earlier in 0..later { stretches[earlier].end <= stretches[later].first }
  }
}

pub spec fn is_clock_of(clock: [Int], series: Series, gap_after: Duration) -> Bool {
  clock.size == series.readings.size and clock.is_sorted() and every i in 1..clock.size {
    silence = series.readings[i].at - series.readings[i - 1].at
    clock[i] == clock[i - 1] + if silence <= gap_after { silence.micros() } else { 0 }
  }
}

spec fn is_whole_breach(breach: Stretch, means: [Mean], rule: Rule) -> Bool {
  breach.first < breach.end <= means.size
    and (every i in breach.first..breach.end { rule.is_breached_by(means[i]) })
    and (breach.first == 0 or not rule.is_breached_by(means[breach.first - 1]))
}

pub spec fn are_breaches_of(breaches: [Stretch], means: [Mean], rule: Rule) -> Bool {
  are_in_order(breaches, means.size)
    and (every breach in breaches { is_whole_breach(breach, means, rule) })
    and every i, mean in means {
      if rule.is_breached_by(mean) {
        any breach in breaches { breach.has(i) }
      }
    }
}

// Says whether `alert` is the rest of this breach, from the first reading where it has held.
spec fn is_alert_of(alert: Stretch, breach: Stretch, clock: [Int], hold: Duration) -> Bool {
  breach.has(alert.first)
    and alert.end == breach.end
    and breach.end <= clock.size
    and every i in breach.first..breach.end {
      (i >= alert.first) == (clock[i] - clock[breach.first] >= hold.micros())
    }
}

// Returns how much time has counted toward a hold by each reading, since the first. It's in
// microseconds, which are quicker to subtract than Durations.
pub fn hold_clock(series: Series, gap_after: Duration) -> List<Int> {
  claim is_clock_of(result, series, gap_after)

  var clock = List<Int>(), counted = 0
  for i, reading in series.readings {
    invariant clock.size == i and clock.is_sorted() and (i == 0 or counted == clock[i - 1])

    silence = if i == 0 { 0s } else { reading.at - series.readings[i - 1].at }
    if silence <= gap_after { counted += silence.micros() }
    clock.push(counted)
  }

  clock
}

// Returns each unbroken run of averages that are in breach.
pub fn find_breaches(means: [Mean], rule: Rule) -> List<Stretch> {
  claim are_breaches_of(result, means, rule)

  var breaches = List<Stretch>(), first = 0
  for i, mean in means {
    invariant 0 <= first <= i and are_in_order(breaches, first)
    invariant first == 0 or not rule.is_breached_by(means[first - 1])
    invariant every since in first..i { rule.is_breached_by(means[since]) }
    invariant every done in 0..first {
      if rule.is_breached_by(means[done]) {
        any breach in breaches { breach.has(done) }
      }
    }

    if rule.is_breached_by(mean) { continue }
    if first < i { breaches.push(Stretch { first, end: i }) }
    first = i + 1
  }

  if first < means.size { breaches.push(Stretch { first, end: means.size }) }
  breaches
}

// Returns the part of each breach from its page on, if it lasted long enough to page.
pub fn find_alerts(breaches: [Stretch], clock: [Int], hold: Duration) -> List<Stretch> {
  proved require are_in_order(breaches, clock.size) and clock.is_sorted()
  claim are_in_order(result, clock.size)
  claim every alert in result {
    any breach in breaches { is_alert_of(alert, breach, clock, hold) }
  }

  claim every breach in breaches {
    clock[breach.end - 1] - clock[breach.first] < hold.micros()
      or any alert in result { is_alert_of(alert, breach, clock, hold) }
  }

  var alerts = List<Stretch>()
  for i, breach in breaches {
    invariant are_in_order(alerts, if i == 0 { 0 } else { breaches[i - 1].end })
    invariant every done in 0..i {
      clock[breaches[done].end - 1] - clock[breaches[done].first] < hold.micros()
        or any alert in alerts { is_alert_of(alert, breaches[done], clock, hold) }
    }

    due = clock[breach.first] + hold.micros()
    if clock[breach.end - 1] < due { continue }

    waiting = clock[breach.first..breach.end].partition_point(now => now < due)
    alerts.push(Stretch { first: breach.first + waiting, end: breach.end })
  }

  alerts
}
