// A quick way to find when a rule fires, for a search. Rules that differ only in their hold have
// the same breaches, so the readings are gone through once for all of them.
import ./rule { Rule }
import ./series { Mean, Series }

// A run of readings, by position. It includes `first`, but not `end`.
pub data Stretch { first: Size, end: Size }

// Returns how much time has counted toward a hold by each reading, since the first.
pub fn hold_clock(series: Series, gap_after: Duration) -> List<Duration> {
  var clock = List<Duration>(), counted = 0s
  for i, reading in series.readings {
    silence = if i == 0 { 0s } else { reading.at - series.readings[i - 1].at }
    if silence <= gap_after { counted += silence }
    clock.push(counted)
  }

  clock
}

// Returns each unbroken run of averages that are in breach.
pub fn find_breaches(means: [Mean], rule: Rule) -> List<Stretch> {
  var breaches = List<Stretch>(), first = 0
  for i, mean in means {
    if rule.is_breached_by(mean) { continue }
    if first < i { breaches.push(Stretch { first, end: i }) }
    first = i + 1
  }

  if first < means.size { breaches.push(Stretch { first, end: means.size }) }
  breaches
}

// Returns the part of each breach from its page on, if it lasted long enough to page.
pub fn find_alerts(breaches: [Stretch], clock: [Duration], hold: Duration) -> List<Stretch> {
  var alerts = List<Stretch>()
  for breach in breaches {
    began = clock[breach.first]
    if clock[breach.end - 1] - began < hold { continue }

    waiting = clock[breach.first..breach.end].partition_point(now => now - began < hold)
    alerts.push(Stretch { first: breach.first + waiting, end: breach.end })
  }

  alerts
}
