// Whether a replay caught an incident, and how late.
import ./replay { Replay, Span }

pub data Incident { span: Span, name: Text } where span.from < span.until

pub type Outcome =
  | caught(delay: Duration)
  // The page came this long before the incident began, so it says nothing about detection.
  | already_firing(lead: Duration)
  | missed

// Returns the outcome of an incident that was caught by a page at this time.
pub fn Outcome.of_page(at: Moment, incident: Span) -> Outcome {
  if at < incident.from { :already_firing(incident.from - at) } else { :caught(at - incident.from) }
}

// Returns the time of the page that caught this incident.
pub fn Outcome.paged_at(self, incident: Span) -> Moment? {
  match self {
    :caught(delay) => incident.from + delay
    :already_firing(lead) => incident.from - lead
    :missed => none
  }
}

// Says whether the incident was missed with no reading to judge. One from before it may still have
// been current, but that says nothing about the incident.
pub fn Outcome.lacks_data(self, replay: Replay, incident: Span) -> Bool {
  claim result
    == (self is :missed and every sample in replay.samples { not incident.has(sample.span.from) })

  next = replay.samples.partition_point(sample => sample.span.from < incident.from)
  has_reading = replay.samples.get(next) is some(sample) and sample.span.from < incident.until
  self is :missed and not has_reading
}

// Says whether the alert that paged at this time was firing during the incident.
pub spec fn fired_during(replay: Replay, paged_at: Moment, incident: Span) -> Bool {
  any sample in replay.samples {
    sample.phase == :firing(paged_at) and sample.span.overlaps(incident)
  }
}

pub spec fn was_first_to_fire(replay: Replay, paged_at: Moment, incident: Span) -> Bool {
  fired_during(replay, paged_at, incident) and every other: Moment {
    if fired_during(replay, other, incident) { paged_at <= other }
  }
}

pub fn judge(replay: Replay, incident: Span) -> Outcome {
  // It's caught just when the alert was firing during it.
  claim (result is not :missed) == any sample in replay.samples {
    sample.phase is :firing(_) and sample.span.overlaps(incident)
  }

  // It's flagged just when that alert had paged before it began.
  claim (result is :already_firing(_)) == any sample in replay.samples {
    sample.phase is :firing(paged_at)
      and paged_at < incident.from
      and sample.span.overlaps(incident)
  }

  // A delay is the time until a real page, and no page during the incident came sooner.
  claim if result is :caught(delay) {
    delay >= 0s
      and (any sample in replay.samples {
        sample.is_page() and sample.span.from - incident.from == delay
      })
      and every sample in replay.samples {
        if sample.is_page() and sample.span.overlaps(incident) {
          sample.span.from - incident.from >= delay
        }
      }
  }

  // A lead is the time since a real page, whose alert went on into the incident.
  claim if result is :already_firing(lead) {
    lead > 0s
      and (any sample in replay.samples {
        sample.is_page() and incident.from - sample.span.from == lead
      })
      and every sample in replay.samples {
        if sample.phase is :firing(paged_at)
            and paged_at < incident.from
            and sample.span.overlaps(incident) {
          incident.from - paged_at == lead
        }
      }
  }

  // The credit goes to the first alert that fired during it.
  claim if result.paged_at(incident) is some(at) { was_first_to_fire(replay, at, incident) }

  (first, end) = replay.positions_during(incident)
  for i in first..end {
    invariant every earlier in first..i { replay.samples[earlier].phase is not :firing(_) }

    :firing(paged_at) = replay.samples[i].phase else continue
    proof replay.alert_began_with_page(i)
    prove every later in i..end {
      if replay.samples[later].phase is :firing(other) { paged_at <= other }
    } by {
      // So the first alert that this loop finds is also the one that paged first.
      replay.alerts_are_in_order(i, later)
    }

    return Outcome.of_page(paged_at, incident)
  }

  :missed
}
