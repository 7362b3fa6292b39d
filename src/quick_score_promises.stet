// The proof that the quick way gives the very same Score.
part of score

pub proof fn quick_score_is_exact(
  timeline: Timeline,
  alerts: [Stretch],
  replay: Replay,
  incidents: [Incident],
  night: Night,
  local: Zone,
) {
  require timeline.is_for(replay.samples, incidents, night, local)
  require are_alerts_of(alerts, replay.samples), times_rise(replay.samples)
  claim timeline.score(alerts) == Score.new(replay, incidents, night, local)

  samples = replay.samples
  quick = timeline.score(alerts)
  plain = Score.new(replay, incidents, night, local)
  prove every j, incident in incidents { quick.outcomes[j] == judge(replay, incident.span) } by {
    same_outcome(
      timeline,
      alerts,
      replay,
      incident.span,
      timeline.incidents[j].1,
      quick.outcomes[j],
    )
  }

  same_known_time(timeline, samples, samples.size)
  same_totals(timeline, alerts, samples, alerts.size, samples.size)
  prove plain.pages.map(page => page.at) == alerts.map(alert => samples[alert.first].span.from)
  prove every i in 0..alerts.size { quick.pages[i] == plain.pages[i] } by {
    at = samples[alerts[i].first].span.from
    prove plain.pages[i].at == at and quick.pages[i].at == at
    prove every j, incident in incidents {
      meet(alerts[i], timeline.incidents[j].1) == fired_during(replay, at, incident.span)
        and is_first_to_meet(alerts, i, timeline.incidents[j].1)
          == was_first_to_fire(replay, at, incident.span)
    } by {
      same_alert(alerts, replay, incident.span, timeline.incidents[j].1, i)
    }

    prove timeline.is_page(quick.pages[i], alerts, i, incidents.size)

    // A page that's neither of these is a repeat.
    prove (quick.pages[i].kind is :needless) == (plain.pages[i].kind is :needless)
    prove (quick.pages[i].kind is :catch_of_incident) == (plain.pages[i].kind is :catch_of_incident)
  }
}

spec fn are_readings_of(readings: Stretch, incident: Span, samples: [Sample]) -> Bool {
  every i, sample in samples { readings.has(i) == sample.span.overlaps(incident) }
}

// So a page's time tells which alert it is.
pub spec fn times_rise(samples: [Sample]) -> Bool {
  every later in 0..samples.size {
    every earlier in 0..later { samples[earlier].span.from < samples[later].span.from }
  }
}

proof fn same_firing(
  alerts: [Stretch],
  replay: Replay,
  incident: Span,
  readings: Stretch,
  at: Moment,
) {
  require are_alerts_of(alerts, replay.samples), are_readings_of(readings, incident, replay.samples)
  claim fired_during(replay, at, incident) == any alert in alerts {
    meet(alert, readings) and replay.samples[alert.first].span.from == at
  }

  prove every alert in alerts {
    if meet(alert, readings) {
      fired_during(replay, replay.samples[alert.first].span.from, incident)
    }
  } by {
    shared = replay.samples[max(alert.first, readings.first)]
    prove shared.span.overlaps(incident)
      and shared.phase == :firing(replay.samples[alert.first].span.from)
  }
}

proof fn same_alert(alerts: [Stretch], replay: Replay, incident: Span, readings: Stretch, i: Size) {
  require are_alerts_of(alerts, replay.samples), times_rise(replay.samples), i < alerts.size
  require are_readings_of(readings, incident, replay.samples)

  spec at = replay.samples[alerts[i].first].span.from
  claim meet(alerts[i], readings) == fired_during(replay, at, incident)
  claim is_first_to_meet(alerts, i, readings) == was_first_to_fire(replay, at, incident)

  same_firing(alerts, replay, incident, readings, at)
  prove every other: Moment {
    if is_first_to_meet(alerts, i, readings) and fired_during(replay, other, incident) {
      at <= other
    }
  }
}

proof fn same_outcome(
  timeline: Timeline,
  alerts: [Stretch],
  replay: Replay,
  incident: Span,
  readings: Stretch,
  outcome: Outcome,
) {
  require are_alerts_of(alerts, replay.samples), times_rise(replay.samples)
  require are_readings_of(readings, incident, replay.samples)
  require timeline.pages.size == replay.samples.size
  require every i, sample in replay.samples { timeline.pages[i].at == sample.span.from }
  require timeline.is_outcome(outcome, alerts, (incident, readings))
  claim outcome == judge(replay, incident)

  judged = judge(replay, incident)
  prove every i, alert in alerts {
    if is_first_to_meet(alerts, i, readings) {
      judged == Outcome.of_page(replay.samples[alert.first].span.from, incident)
    }
  } by {
    same_alert(alerts, replay, incident, readings, i)
  }
}

spec fn has_lengths_of(timeline: Timeline, samples: [Sample]) -> Bool {
  timeline.known_before.size == samples.size + 1
    and timeline.known_before[0] == 0
    and every i, sample in samples {
      timeline.known_before[i + 1] == timeline.known_before[i] + sample_micros(sample)
    }
}

proof fn same_known_time(timeline: Timeline, samples: [Sample], end: Size) {
  require has_lengths_of(timeline, samples), end <= samples.size
  claim timeline.known_before[end] == micros_with_data(samples[..end])

  if end > 0 { same_known_time(timeline, samples, end - 1) }
}

spec fn page_times(samples: [Sample]) -> [Moment] {
  samples.filter(sample => sample.is_page()).map(sample => sample.span.from)
}

// The readings before `end` have just the first `count` alerts. The last may go on past them.
proof fn same_totals(
  timeline: Timeline,
  alerts: [Stretch],
  samples: [Sample],
  count: Size,
  end: Size,
) {
  require has_lengths_of(timeline, samples), are_alerts_of(alerts, samples), times_rise(samples)
  require count <= alerts.size, end <= samples.size
  require count == 0 or alerts[count - 1].first < end
  require count == alerts.size or end <= alerts[count].first
  claim page_times(samples[..end]) == alerts[..count].map(alert => samples[alert.first].span.from)
  claim micros_firing(samples[..end])
    == timeline.micros_of_alerts(alerts[..count])
      - if count > 0 and end < alerts[count - 1].end {
        timeline.known_before[alerts[count - 1].end] - timeline.known_before[end]
      } else {
        0
      }

  if end == 0 { return }
  last = samples[end - 1]
  is_new = count > 0 and alerts[count - 1].first == end - 1
  prove (last.phase is :firing(_)) == (count > 0 and end <= alerts[count - 1].end)
  same_totals(timeline, alerts, samples, if is_new { count - 1 } else { count }, end - 1)
}
