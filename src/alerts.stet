// A quick way to find when a rule fires, for a search. Rules that differ only in their hold have
// the same breaches, so the readings are gone through once for all of them.
import ./rule { Rule }
import ./series { Mean, Series }

// A run of readings, by position. It includes `first`, but not `end`.
pub data Stretch { first: Size, end: Size }

// Returns how much time has counted toward a hold by each reading, since the first. It's in
// microseconds, which are quicker to subtract than Durations.
pub fn hold_clock(series: Series, gap_after: Duration) -> List<Int> {
  var clock = List<Int>(), counted = 0
  for i, reading in series.readings {
    silence = if i == 0 { 0s } else { reading.at - series.readings[i - 1].at }
    if silence <= gap_after { counted += silence.micros() }
    clock.push(counted)
  }

  clock
}

// Returns each unbroken run of averages that are in breach.
pub fn find_breaches(means: [Mean], rule: Rule) -> List<Stretch> {
  var breaches = List<Stretch>(), first = 0
  for i, mean in means {
    if rule.is_breached_by(mean) { continue }
    if first < i { breaches.push(Stretch { first, end: i }) }
    first = i + 1
  }

  if first < means.size { breaches.push(Stretch { first, end: means.size }) }
  breaches
}

// Returns the part of each breach from its page on, if it lasted long enough to page.
pub fn find_alerts(breaches: [Stretch], clock: [Int], hold: Duration) -> List<Stretch> {
  var alerts = List<Stretch>()
  for breach in breaches {
    due = clock[breach.first] + hold.micros()
    if clock[breach.end - 1] < due { continue }

    waiting = clock[breach.first..breach.end].partition_point(now => now < due)
    alerts.push(Stretch { first: breach.first + waiting, end: breach.end })
  }

  alerts
}
