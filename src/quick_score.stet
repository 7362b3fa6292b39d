// A quick way to the same Score, for a search. It looks at a rule's alerts, and not at each
// reading.
part of score

// All that scoring needs to know of the readings, which is the same for any rule with one gap
// limit.
pub type Timeline {
  // The page that each reading would send, if its alert fired during no incident.
  pages: List<Page>,
  // The microseconds that have data before each reading, and then in all.
  known_before: List<Int>,
  // Each incident, and the readings that say something about it.
  incidents: List<(Span, Stretch)>,
}
  claim is_in_order(@pages) and @known_before.size == @pages.size + 1
  claim every page in @pages { page.kind is :needless }
  claim every incident in @incidents { incident.1.first <= incident.1.end }

pub spec fn Timeline.size(self) -> Int { @pages.size }

pub spec fn Timeline.is_for(
  self,
  samples: [Sample],
  incidents: [Incident],
  night: Night,
  local: Zone,
) -> Bool {
  @pages.size == samples.size
    and @incidents.size == incidents.size
    and @known_before[0] == 0
    and (every i, sample in samples {
      @pages[i].at == sample.span.from
        and @pages[i].is_at_night == night.has(local.to_local(sample.span.from).time)
        and @known_before[i + 1] == @known_before[i] + sample_micros(sample)
    })
    and every j, incident in incidents {
      @incidents[j].0 == incident.span
        and @incidents[j].1.end <= samples.size
        and every i, sample in samples {
          @incidents[j].1.has(i) == sample.span.overlaps(incident.span)
        }
    }
}

pub fn Timeline.new(replay: Replay, incidents: [Incident], night: Night, local: Zone) -> Timeline {
  claim result.is_for(replay.samples, incidents, night, local)

  var known_before: List<Int> = [0]
  for i, sample in replay.samples {
    known_before.push(known_before[i] + sample.span.length().micros())
  }

  Timeline {
    pages: replay.samples.map(sample => Page {
      at: sample.span.from,
      kind: :needless,
      is_at_night: night.has(local.to_local(sample.span.from).time),
    }),
    known_before,
    incidents: incidents.map(incident => {
      (first, end) = replay.positions_during(incident.span)
      (incident.span, Stretch { first, end })
    }),
  }
}

spec fn meet(a: Stretch, b: Stretch) -> Bool { max(a.first, b.first) < min(a.end, b.end) }

spec fn is_first_to_meet(alerts: [Stretch], i: Int, readings: Stretch) -> Bool {
  0 <= i < alerts.size
    and meet(alerts[i], readings)
    and every earlier in 0..i { not meet(alerts[earlier], readings) }
}

// Returns the positions of the alerts that fired at any of these readings.
fn alerts_during(alerts: [Stretch], readings: Stretch) -> (Size, Size) {
  proved require are_in_order(alerts, 1 << 56) and readings.first <= readings.end
  claim result.1 <= alerts.size
  claim every i, alert in alerts { (result.0 <= i < result.1) == meet(alert, readings) }

  if readings.first == readings.end { return (0, 0) }
  (
    alerts.partition_point(alert => alert.end <= readings.first),
    alerts.partition_point(alert => alert.first < readings.end),
  )
}

// All the time with data for which these alerts fire.
spec fn Timeline.micros_of_alerts(self, alerts: [Stretch]) -> Int {
  alerts.sum(
    alert => (@known_before.get(alert.end) else 0) - (@known_before.get(alert.first) else 0)
  )
}

spec fn Timeline.is_outcome(
  self,
  outcome: Outcome,
  alerts: [Stretch],
  incident: (Span, Stretch),
) -> Bool {
  (outcome is :missed and every alert in alerts { not meet(alert, incident.1) })
    or any i, alert in alerts {
      is_first_to_meet(alerts, i, incident.1)
        and alert.first < @pages.size
        and outcome == Outcome.of_page(@pages[alert.first].at, incident.0)
    }
}

// Says whether this is the page of alert `i`, with the kind that the first `count` incidents give
// it.
spec fn Timeline.is_page(self, page: Page, alerts: [Stretch], i: Int, count: Int) -> Bool {
  0 <= i < alerts.size
    and alerts[i].first < @pages.size
    and count <= @incidents.size
    and page.at == @pages[alerts[i].first].at
    and page.is_at_night == @pages[alerts[i].first].is_at_night
    and (page.kind is not :needless) == (any j in 0..count { meet(alerts[i], @incidents[j].1) })
    and (page.kind is :catch_of_incident)
      == any j in 0..count { is_first_to_meet(alerts, i, @incidents[j].1) }
}

pub fn Timeline.score(self, alerts: [Stretch]) -> Score {
  proved require are_in_order(alerts, @size())
  claim result.firing_time == 1us * @micros_of_alerts(alerts)
    and result.known_time == 1us * @known_before[@pages.size]
  claim result.outcomes.size == @incidents.size and result.pages.size == alerts.size
  claim every j, outcome in result.outcomes { @is_outcome(outcome, alerts, @incidents[j]) }
  claim every i, page in result.pages { @is_page(page, alerts, i, @incidents.size) }

  var firing = 0
  for i, alert in alerts {
    invariant firing == @micros_of_alerts(alerts[..i])

    firing += @known_before[alert.end] - @known_before[alert.first]
  }

  var pages = alerts.map(alert => @pages[alert.first]), outcomes = List<Outcome>()
  for count, (span, readings) in @incidents {
    invariant outcomes.size == count and pages.size == alerts.size
    invariant every i, page in pages { @is_page(page, alerts, i, count) }

    (first, end) = alerts_during(alerts, readings)
    outcomes.push(if first < end { Outcome.of_page(pages[first].at, span) } else { :missed })
    mark_needed(edit pages, first, end)
  }

  Score { outcomes, pages, firing_time: 1us * firing, known_time: 1us * @known_before[@pages.size] }
}

// These pages' alerts fired during one incident. The first caught it, and the rest are repeats
// unless they caught another.
fn mark_needed(edit pages: [Page], first: Size, end: Size) {
  require end <= pages.size
  claim every i, page in old pages {
    pages[i] == Page {
      ..page,
      kind: if not (first <= i < end) {
        page.kind
      } else if i == first or page.kind is :catch_of_incident {
        :catch_of_incident
      } else {
        :repeat
      },
    }
  }

  for i in first..end {
    if i == first {
      pages[i].kind = :catch_of_incident
    } else if pages[i].kind is :needless {
      pages[i].kind = :repeat
    }
  }
}
