// The proof that the alerts that are found this way are just those of a replay.
part of alerts

// Says whether these cover just the samples that are firing, and each begins with its page.
pub spec fn are_alerts_of(alerts: [Stretch], samples: [Sample]) -> Bool {
  are_in_order(alerts, samples.size)
    and (every alert in alerts {
      every i in alert.first..alert.end {
        samples[i].phase == :firing(samples[alert.first].span.from)
      }
    })
    and every i, sample in samples {
      if sample.phase is :firing(_) {
        any alert in alerts { alert.has(i) }
      }
    }
}

pub proof fn alerts_match_replay(
  series: Series,
  rule: Rule,
  breaches: [Stretch],
  clearings: [Size],
  clock: [Int],
) {
  require are_breaches_of(breaches, series.means(rule.window), rule)
  require is_clock_of(clock, series, rule.gap_after)
  claim are_alerts_of(
    find_alerts(breaches, clearings, clock, rule.hold),
    Replay.new(series, rule).samples,
  )

  means = series.means(rule.window)
  alerts = find_alerts(breaches, clearings, clock, rule.hold)
  samples = Replay.new(series, rule).samples
  prove every alert in alerts {
    every i in alert.first..alert.end {
      samples[i].phase == :firing(samples[alert.first].span.from)
    }
  } by {
    if breaches.first_where(each => each.has(alert.first)) is some(breach) {
      phase_in_breach(series, means, rule, clock, breach, alert.first, i)
    }
  }

  prove every i, sample in samples {
    if sample.phase is :firing(_) {
      any alert in alerts { alert.has(i) }
    }
  } by {
    if breaches.first_where(each => each.has(i)) is some(breach) {
      if alerts.first_where(each => breach.has(each.first)) is some(alert) {
        phase_in_breach(series, means, rule, clock, breach, alert.first, i)
      } else {
        phase_in_breach(series, means, rule, clock, breach, breach.end, i)
      }
    }
  }
}

// A breach is waiting until the reading `page`, where it has held, and firing from then on.
proof fn phase_in_breach(
  series: Series,
  means: [Mean],
  rule: Rule,
  clock: [Int],
  breach: Stretch,
  page: Size,
  i: Size,
) {
  require means.size == series.readings.size, is_clock_of(clock, series, rule.gap_after)
  require is_whole_breach(breach, means, rule), breach.has(i), page >= breach.first
  require every each in breach.first..breach.end {
    (each >= page) == (clock[each] - clock[breach.first] >= rule.hold.micros())
  }

  claim lasted(series, means, rule, i).micros() == clock[i] - clock[breach.first]
  claim lasted(series, means, rule, i) <= series.readings[i].at - series.readings[breach.first].at
  claim if i >= page {
    due_phase(series, means, rule, i) == :firing(series.readings[page].at)
  } else {
    due_phase(series, means, rule, i) is :pending(_)
  }

  if i > breach.first {
    phase_in_breach(series, means, rule, clock, breach, page, i - 1)
  }
}
