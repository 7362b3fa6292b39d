// The proof that the alerts that are found this way are just those of a replay.
part of alerts

// Says whether these cover just the samples that are firing, and each begins with its page.
pub spec fn are_alerts_of(alerts: [Stretch], samples: [Sample]) -> Bool {
  are_in_order(alerts, samples.size)
    and (every alert in alerts {
      every i in alert.first..alert.end {
        samples[i].phase == :firing(samples[alert.first].span.from)
      }
    })
    and every i, sample in samples {
      if sample.phase is :firing(_) {
        any alert in alerts { alert.has(i) }
      }
    }
}

// Says whether an alert would page at this reading, if none was firing.
spec fn has_held(series: Series, means: [Mean], rule: Rule, i: Int) -> Bool {
  0 <= i < means.size
    and rule.is_breached_by(means[i])
    and lasted(series, means, rule, i) >= rule.hold
}

// Says whether an alert would clear at this reading, if one was firing.
spec fn has_recovered(series: Series, means: [Mean], rule: Rule, i: Int) -> Bool {
  0 <= i < means.size
    and not rule.is_breached_by(means[i])
    and recovered(series, means, rule, i) >= rule.recovery
}

spec fn runs_until_recovered(run: Stretch, series: Series, means: [Mean], rule: Rule) -> Bool {
  run.first < run.end <= means.size
    and (every i in run.first..run.end { not has_recovered(series, means, rule, i) })
    and (run.end == means.size or has_recovered(series, means, rule, run.end))
}

// Says whether each runs from a breach that has held until it has recovered, and no such breach is
// left out.
spec fn are_due(alerts: [Stretch], series: Series, means: [Mean], rule: Rule) -> Bool {
  are_in_order(alerts, means.size)
    and (every alert in alerts {
      has_held(series, means, rule, alert.first)
        and runs_until_recovered(alert, series, means, rule)
    })
    and every i in 0..means.size {
      if has_held(series, means, rule, i) {
        any alert in alerts { alert.has(i) }
      }
    }
}

pub proof fn alerts_match_replay(
  series: Series,
  rule: Rule,
  breaches: [Stretch],
  clearings: [Size],
  hold_clock: [Int],
  recovery_clock: [Int],
) {
  require are_breaches_of(breaches, series.means(rule.window), rule)
  require is_hold_clock_of(hold_clock, series, rule.gap_after)
  require is_recovery_clock_of(recovery_clock, series, rule.gap_after)
  require are_clearings_of(clearings, breaches, recovery_clock, rule.recovery)
  claim are_alerts_of(
    find_alerts(breaches, clearings, hold_clock, rule.hold),
    Replay.new(series, rule).samples,
  )

  means = series.means(rule.window)
  alerts = find_alerts(breaches, clearings, hold_clock, rule.hold)
  prove every n, breach in breaches {
    runs_until_recovered(Stretch { first: breach.first, end: clearings[n] }, series, means, rule)
  } by {
    clears_when_recovered(series, means, rule, breaches, clearings, recovery_clock, n)
  }

  alerts_are_due(series, means, rule, breaches, clearings, hold_clock)
  prove every i in 0..means.size { is_phase_of(alerts, series, means, rule, i) } by {
    phase_follows_alerts(alerts, series, means, rule, i)
  }
}

proof fn alerts_are_due(
  series: Series,
  means: [Mean],
  rule: Rule,
  breaches: [Stretch],
  clearings: [Size],
  hold_clock: [Int],
) {
  require means.size == series.readings.size, is_hold_clock_of(hold_clock, series, rule.gap_after)
  require are_breaches_of(breaches, means, rule), clearings.size == breaches.size
  require every n, breach in breaches {
    breach.end <= clearings[n]
      and runs_until_recovered(
        Stretch { first: breach.first, end: clearings[n] },
        series,
        means,
        rule,
      )
  }

  claim are_due(find_alerts(breaches, clearings, hold_clock, rule.hold), series, means, rule)

  prove every breach in breaches {
    every i in breach.first..breach.end {
      has_held(series, means, rule, i)
        == (hold_clock[i] - hold_clock[breach.first] >= rule.hold.micros())
    }
  } by {
    lasted_by_clock(series, means, rule, hold_clock, breach, i)
  }
}

spec fn is_phase_of(alerts: [Stretch], series: Series, means: [Mean], rule: Rule, i: Int) -> Bool {
  phase = due_phase(series, means, rule, i)
  (phase is :firing(_)) == (any alert in alerts { alert.has(i) }) and every alert in alerts {
    if alert.has(i) {
      alert.first < series.readings.size and phase == :firing(series.readings[alert.first].at)
    }
  }
}

proof fn phase_follows_alerts(
  alerts: [Stretch],
  series: Series,
  means: [Mean],
  rule: Rule,
  i: Int,
) {
  require means.size == series.readings.size, are_due(alerts, series, means, rule), i < means.size
  claim is_phase_of(alerts, series, means, rule, i)

  if i >= 0 { phase_follows_alerts(alerts, series, means, rule, i - 1) }
}

proof fn clears_when_recovered(
  series: Series,
  means: [Mean],
  rule: Rule,
  breaches: [Stretch],
  clearings: [Size],
  recovery_clock: [Int],
  n: Size,
) {
  require means.size == series.readings.size,
    is_recovery_clock_of(recovery_clock, series, rule.gap_after)
  require are_breaches_of(breaches, means, rule), n < breaches.size
  require are_clearings_of(clearings, breaches, recovery_clock, rule.recovery)
  decreases breaches.size - n
  claim runs_until_recovered(
    Stretch { first: breaches[n].first, end: clearings[n] },
    series,
    means,
    rule,
  )

  (first, end) = (breaches[n].end, breaches.get(n + 1)?.first else means.size)

  // All of the dip after this breach is healthy, so only the clock decides where it has recovered.
  prove every i in first..end { not rule.is_breached_by(means[i]) }
  prove every i in first..end {
    has_recovered(series, means, rule, i)
      == (recovery_clock[i] - recovery_clock[first] >= rule.recovery.micros())
  } by {
    recovered_by_clock(series, means, rule, recovery_clock, first, i)
  }

  if n + 1 < breaches.size {
    clears_when_recovered(series, means, rule, breaches, clearings, recovery_clock, n + 1)
  }
}

proof fn lasted_by_clock(
  series: Series,
  means: [Mean],
  rule: Rule,
  hold_clock: [Int],
  breach: Stretch,
  i: Size,
) {
  require means.size == series.readings.size, is_hold_clock_of(hold_clock, series, rule.gap_after)
  require is_whole_breach(breach, means, rule), breach.has(i)
  claim lasted(series, means, rule, i).micros() == hold_clock[i] - hold_clock[breach.first]
  claim lasted(series, means, rule, i) <= series.readings[i].at - series.readings[breach.first].at

  if i > breach.first {
    lasted_by_clock(series, means, rule, hold_clock, breach, i - 1)
  }
}

proof fn recovered_by_clock(
  series: Series,
  means: [Mean],
  rule: Rule,
  recovery_clock: [Int],
  first: Size,
  i: Size,
) {
  require means.size == series.readings.size,
    is_recovery_clock_of(recovery_clock, series, rule.gap_after)
  require 0 < first <= i < means.size, rule.is_breached_by(means[first - 1])
  require every each in first..=i { not rule.is_breached_by(means[each]) }
  claim recovered(series, means, rule, i).micros() == recovery_clock[i] - recovery_clock[first]
  claim recovered(series, means, rule, i) <= series.readings[i].at - series.readings[first].at

  if i > first {
    recovered_by_clock(series, means, rule, recovery_clock, first, i - 1)
  }
}
