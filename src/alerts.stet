// A quick way to find when a rule fires, for a search. Rules that differ only in their hold have
// the same breaches and recoveries, so the readings are gone through once for all of them.
//
// A clock gives the time that has counted by each reading. The hold and the recovery have one each,
// since an empty row pauses only the recovery. A function that takes a plain `clock` serves both.
part alerts_promises

import ./replay { Replay, Sample, due_phase, lasted, recovered }
import ./rule { Rule }
import ./series { Mean, Series, watched }

// A run of readings, by position. It includes `first`, but not `end`.
pub data Stretch { first: Size, end: Size }

pub spec fn Stretch.has(self, i: Int) -> Bool { @first <= i < @end }

// Says whether these are in order, among `count` readings, and none is empty.
pub spec fn are_in_order(stretches: [Stretch], count: Int) -> Bool {
  every later in 0..stretches.size {
    stretches[later].first < stretches[later].end <= count
      and every earlier in 0..later { stretches[earlier].end <= stretches[later].first }
  }
}

pub spec fn is_hold_clock_of(hold_clock: [Int], series: Series, gap_after: Duration) -> Bool {
  hold_clock.size == series.readings.size
    and hold_clock.is_sorted()
    and every i in 1..hold_clock.size {
      silence = series.readings[i].at - series.readings[i - 1].at
      hold_clock[i] == hold_clock[i - 1] + if silence <= gap_after { silence.micros() } else { 0 }
    }
}

pub spec fn is_recovery_clock_of(
  recovery_clock: [Int],
  series: Series,
  gap_after: Duration,
) -> Bool {
  recovery_clock.size == series.readings.size
    and recovery_clock.is_sorted()
    and every i in 1..recovery_clock.size {
      recovery_clock[i] == recovery_clock[i - 1] + watched(series, gap_after, i).micros()
    }
}

spec fn is_whole_breach(breach: Stretch, means: [Mean], rule: Rule) -> Bool {
  breach.first < breach.end <= means.size
    and (every i in breach.first..breach.end { rule.is_breached_by(means[i]) })
    and (breach.first == 0 or not rule.is_breached_by(means[breach.first - 1]))
}

pub spec fn are_breaches_of(breaches: [Stretch], means: [Mean], rule: Rule) -> Bool {
  are_in_order(breaches, means.size)
    and (every breach in breaches { is_whole_breach(breach, means, rule) })
    and every i, mean in means {
      if rule.is_breached_by(mean) {
        any breach in breaches { breach.has(i) }
      }
    }
}

// Says whether this run has lasted `length` by the reading `at`, and not before.
spec fn is_first_to_last(at: Int, run: Stretch, clock: [Int], length: Duration) -> Bool {
  run.has(at) and run.end <= clock.size and every i in run.first..run.end {
    (i >= at) == (clock[i] - clock[run.first] >= length.micros())
  }
}

spec fn is_too_short(run: Stretch, clock: [Int], length: Duration) -> Bool {
  run.end <= clock.size
    and every i in run.first..run.end { clock[i] - clock[run.first] < length.micros() }
}

// Says whether each is where the dip after its breach has lasted for the recovery. If that dip is
// too short, it's the same as the next.
pub spec fn are_clearings_of(
  clearings: [Size],
  breaches: [Stretch],
  recovery_clock: [Int],
  recovery: Duration,
) -> Bool {
  clearings.size == breaches.size and every i in 0..breaches.size {
    is_clearing(clearings, i, breaches, recovery_clock, recovery)
  }
}

spec fn is_clearing(
  clearings: [Size],
  i: Int,
  breaches: [Stretch],
  recovery_clock: [Int],
  recovery: Duration,
) -> Bool {
  if not (0 <= i < min(breaches.size, clearings.size) and recovery_clock.size <= 1 << 56) {
    return false
  }

  dip = Stretch { first: breaches[i].end, end: breaches.get(i + 1)?.first else recovery_clock.size }
  dip.first <= clearings[i] <= recovery_clock.size
    and (is_first_to_last(clearings[i], dip, recovery_clock, recovery)
      or (is_too_short(dip, recovery_clock, recovery)
        and clearings[i] == (clearings.get(i + 1) else recovery_clock.size)))
}

// Returns how much time has counted toward a hold by each reading, since the first. It's in
// microseconds, which are quicker to subtract than Durations.
pub fn build_hold_clock(series: Series, gap_after: Duration) -> List<Int> {
  claim is_hold_clock_of(result, series, gap_after)

  var clock = List<Int>(), counted = 0
  for i, reading in series.readings {
    invariant clock.size == i and clock.is_sorted() and (i == 0 or counted == clock[i - 1])

    silence = if i == 0 { 0s } else { reading.at - series.readings[i - 1].at }
    if silence <= gap_after { counted += silence.micros() }
    clock.push(counted)
  }

  clock
}

// The same, for the time that counts toward a recovery.
pub fn build_recovery_clock(series: Series, gap_after: Duration) -> List<Int> {
  claim is_recovery_clock_of(result, series, gap_after)

  var clock = List<Int>(), counted = 0
  for i in 0..series.readings.size {
    invariant clock.size == i and clock.is_sorted() and (i == 0 or counted == clock[i - 1])

    if i > 0 { counted += series.watched_before(i, gap_after).micros() }
    clock.push(counted)
  }

  clock
}

// Returns each unbroken run of averages that are in breach.
pub fn find_breaches(means: [Mean], rule: Rule) -> List<Stretch> {
  claim are_breaches_of(result, means, rule)

  var breaches = List<Stretch>(), first = 0
  for i, mean in means {
    invariant 0 <= first <= i and are_in_order(breaches, first)
    invariant first == 0 or not rule.is_breached_by(means[first - 1])
    invariant every since in first..i { rule.is_breached_by(means[since]) }
    invariant every done in 0..first {
      if rule.is_breached_by(means[done]) {
        any breach in breaches { breach.has(done) }
      }
    }

    if rule.is_breached_by(mean) { continue }
    if first < i { breaches.push(Stretch { first, end: i }) }
    first = i + 1
  }

  if first < means.size { breaches.push(Stretch { first, end: means.size }) }
  breaches
}

// Returns the first of these readings that comes `length` or more after the first, by this clock.
fn first_to_last(run: Stretch, clock: [Int], length: Duration) -> Size? {
  proved require run.first <= run.end <= clock.size and clock.is_sorted()
  claim match result {
    some(at) => is_first_to_last(at, run, clock, length)
    none => is_too_short(run, clock, length)
  }

  if run.first == run.end { return none }
  if length <= 0s { return run.first }

  due = clock[run.first] + length.micros()
  if clock[run.end - 1] < due { return none }
  run.first + clock[run.first..run.end].partition_point(now => now < due)
}

// Returns, for each breach, the reading at which an alert that's firing in it would clear, or the
// number of readings if it never would.
pub fn find_clearings(
  breaches: [Stretch],
  recovery_clock: [Int],
  recovery: Duration,
) -> List<Size> {
  proved require are_in_order(breaches, recovery_clock.size) and recovery_clock.is_sorted()
  claim are_clearings_of(result, breaches, recovery_clock, recovery)

  var clearings = List<Size>.filled(breaches.size, 0)
  var clearing = recovery_clock.size, next_breach = recovery_clock.size
  for i, breach in reverse breaches {
    invariant clearing == (clearings.get(i) else recovery_clock.size)
    invariant next_breach == (breaches.get(i)?.first else recovery_clock.size)

    dip = Stretch { first: breach.end, end: next_breach }
    clearing = first_to_last(dip, recovery_clock, recovery) else clearing
    clearings[i] = clearing
    next_breach = breach.first
  }

  clearings
}

// Returns each alert, from its page until it clears. A breach pages if it lasts for the hold, and
// the alert before it has cleared.
pub fn find_alerts(
  breaches: [Stretch],
  clearings: [Size],
  hold_clock: [Int],
  hold: Duration,
) -> List<Stretch> {
  proved require are_in_order(breaches, hold_clock.size) and hold_clock.is_sorted()
  proved require clearings.size == breaches.size
    and every i, breach in breaches { breach.end <= clearings[i] <= hold_clock.size }
  claim are_in_order(result, hold_clock.size)
  claim every alert in result {
    any i, breach in breaches {
      is_first_to_last(alert.first, breach, hold_clock, hold) and alert.end == clearings[i]
    }
  }

  claim every i, breach in breaches {
    is_too_short(breach, hold_clock, hold) or any alert in result {
      alert.has(breach.first)
        or (is_first_to_last(alert.first, breach, hold_clock, hold) and alert.end == clearings[i])
    }
  }

  var alerts = List<Stretch>(), cleared = 0
  for i, breach in breaches {
    invariant cleared == (alerts.last()?.end else 0)
    invariant every alert in alerts { i > 0 and alert.first < breaches[i - 1].end }

    if breach.first < cleared { continue }
    page = first_to_last(breach, hold_clock, hold) else continue
    cleared = clearings[i]
    alerts.push(Stretch { first: page, end: cleared })
  }

  alerts
}
