// A quick way to the same Score, for a search. It looks at a rule's alerts, and not at each
// reading.
part of score

// All that scoring needs to know of the readings, which is the same for any rule with one gap
// limit.
pub type Timeline {
  // The page that each reading would send, if its alert fired during no incident.
  pages: List<Page>,
  // The microseconds that have data before each reading, and then in all.
  known_before: List<Int>,
  // Each incident, and the readings that say something about it.
  incidents: List<(Span, Stretch)>,
}

pub fn Timeline.new(replay: Replay, incidents: [Incident], night: Night, local: Zone) -> Timeline {
  var known_before: List<Int> = [0]
  for i, sample in replay.samples {
    known_before.push(known_before[i] + sample.span.length().micros())
  }

  Timeline {
    pages: replay.samples.map(sample => Page {
      at: sample.span.from,
      kind: :needless,
      is_at_night: night.has(local.to_local(sample.span.from).time),
    }),
    known_before,
    incidents: incidents.map(incident => {
      (first, end) = replay.positions_during(incident.span)
      (incident.span, Stretch { first, end })
    }),
  }
}

// Returns the positions of the alerts that fired at any of these readings.
fn alerts_during(alerts: [Stretch], readings: Stretch) -> (Size, Size) {
  if readings.first == readings.end { return (0, 0) }
  (
    alerts.partition_point(alert => alert.end <= readings.first),
    alerts.partition_point(alert => alert.first < readings.end),
  )
}

pub fn Timeline.score(self, alerts: [Stretch]) -> Score {
  var firing = 0
  for alert in alerts {
    firing += @known_before[alert.end] - @known_before[alert.first]
  }

  var pages = alerts.map(alert => @pages[alert.first]), outcomes = List<Outcome>()
  for (span, readings) in @incidents {
    (first, end) = alerts_during(alerts, readings)
    outcomes.push(if first < end { Outcome.of_page(pages[first].at, span) } else { :missed })
    for i in first..end {
      if i == first {
        pages[i].kind = :catch_of_incident
      } else if pages[i].kind is :needless {
        pages[i].kind = :repeat
      }
    }
  }

  Score { outcomes, pages, firing_time: 1us * firing, known_time: 1us * @known_before[@pages.size] }
}
