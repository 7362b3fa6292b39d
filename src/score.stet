// What a rule would have meant for whoever was on call.
import zone { Zone }
import ./night { Night }
import ./replay { Replay, Span }
import ./verdict { Incident, Outcome, fired_during, judge, was_first_to_fire }

pub type PageKind =
  | catch_of_incident
  // Its alert fired during an incident that an earlier page had already caught.
  | repeat
  | needless

pub data Page { at: Moment, kind: PageKind, is_at_night: Bool }

pub data Score {
  // There's one for each incident, in their order.
  outcomes: List<Outcome>,
  pages: List<Page>,
  firing_time: Duration,
  // All the time that has data. Gaps are in neither of these.
  known_time: Duration,
}

// Returns the time of each page whose alert fired during some incident.
fn needed_pages(replay: Replay, incidents: [Incident]) -> Set<Moment> {
  claim every at: Moment {
    result.has(at) == any incident in incidents { fired_during(replay, at, incident.span) }
  }

  var needed = Set<Moment>()
  for incident in incidents { add_alerts(edit needed, replay, incident) }

  needed
}

fn add_alerts(edit paged: Set<Moment>, replay: Replay, incident: Incident) {
  claim every at: Moment {
    paged.has(at) == ((old paged).has(at) or fired_during(replay, at, incident.span))
  }

  (first, end) = replay.positions_during(incident.span)
  for i in first..end {
    invariant every at: Moment {
      paged.has(at)
        == ((old paged).has(at)
          or any done in first..i { replay.samples[done].phase == :firing(at) })
    }

    if replay.samples[i].phase is :firing(paged_at) { _ = paged.add(paged_at) }
  }
}

// Returns the time of each page that caught an incident.
fn catching_pages(incidents: [Incident], outcomes: [Outcome]) -> Set<Moment> {
  require outcomes.size == incidents.size
  claim every at: Moment {
    result.has(at) == any i, outcome in outcomes { outcome.paged_at(incidents[i].span) == at }
  }

  var catching = Set<Moment>()
  for i, outcome in outcomes {
    invariant every at: Moment {
      catching.has(at) == any done in 0..i { outcomes[done].paged_at(incidents[done].span) == at }
    }

    if outcome.paged_at(incidents[i].span) is some(at) { _ = catching.add(at) }
  }

  catching
}

pub fn Score.new(replay: Replay, incidents: [Incident], night: Night, local: Zone) -> Score {
  claim result.outcomes == incidents.map(incident => judge(replay, incident.span))
  claim result.pages.map(page => page.at)
    == replay.samples.filter(sample => sample.is_page()).map(sample => sample.span.from)
  claim every page in result.pages { page.is_at_night == night.has(local.to_local(page.at).time) }
  claim every page in result.pages {
    (page.kind is :needless)
      == not any incident in incidents { fired_during(replay, page.at, incident.span) }
  }

  claim every page in result.pages {
    (page.kind is :catch_of_incident)
      == any incident in incidents { was_first_to_fire(replay, page.at, incident.span) }
  }

  outcomes = incidents.map(incident => judge(replay, incident.span))
  needed = needed_pages(replay, incidents)
  catching = catching_pages(incidents, outcomes)
  var pages = List<Page>(), firing_time = 0s, known_time = 0s
  for sample in replay.samples {
    known_time += sample.span.length()
    if sample.phase is :firing(_) { firing_time += sample.span.length() }
    if not sample.is_page() { continue }

    at = sample.span.from
    kind: PageKind = if not needed.has(at) {
      :needless
    } else if catching.has(at) {
      :catch_of_incident
    } else {
      :repeat
    }

    pages.push(Page { at, kind, is_at_night: night.has(local.to_local(at).time) })
  }

  Score { outcomes, pages, firing_time, known_time }
}

pub fn Score.pages_during(self, span: Span) -> [Page] {
  later = @pages[@pages.partition_point(page => page.at < span.from)..]
  later[..later.partition_point(page => page.at < span.until)]
}

pub fn Score.missed(self) -> Int { @outcomes.count(outcome => outcome is :missed) }
pub fn Score.caught(self) -> Int { @outcomes.size - @missed() }

pub fn Score.already_firing(self) -> Int {
  @outcomes.count(outcome => outcome is :already_firing(_))
}

pub fn Score.repeats(self) -> Int { @pages.count(page => page.kind is :repeat) }
pub fn Score.needless(self) -> Int { @pages.count(page => page.kind is :needless) }

pub fn Score.needless_at_night(self) -> Int {
  @pages.count(page => page.kind is :needless and page.is_at_night)
}

// An alert that was already firing has no delay, so it can't flatter this.
pub fn Score.worst_delay(self) -> Duration? {
  @outcomes.filter_map(outcome => if outcome is :caught(delay) { delay } else { none }).max()
}
