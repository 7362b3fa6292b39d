// What a rule would have meant for whoever was on call.
part quick_score, quick_score_promises

import zone { Zone }
import ./alerts { Stretch, are_alerts_of, are_in_order }
import ./night { Night }
import ./replay { Replay, Sample, Span, micros_with_data, sample_micros }
import ./verdict { Incident, Outcome, fired_during, judge, was_first_to_fire }

pub type PageKind =
  | catch_of_incident
  // Its alert fired during an incident that an earlier page had already caught.
  | repeat
  | needless

pub data Page { at: Moment, kind: PageKind, is_at_night: Bool }

pub type Score {
  // There's one for each incident, in their order.
  pub readonly outcomes: List<Outcome>,
  pub readonly pages: List<Page>,
  pub readonly firing_time: Duration,
  // All the time that has data. Gaps are in neither of these.
  pub readonly known_time: Duration,
}
  claim is_in_order(@pages)

spec fn is_in_order(pages: [Page]) -> Bool {
  every later in 0..pages.size {
    every earlier in 0..later { pages[earlier].at <= pages[later].at }
  }
}

spec fn micros_firing(samples: [Sample]) -> Int {
  samples.sum(sample => if sample.phase is :firing(_) { sample_micros(sample) } else { 0 })
}

// Returns the time of each page whose alert fired during some incident.
fn needed_pages(replay: Replay, incidents: [Incident]) -> Set<Moment> {
  claim every at: Moment {
    result.has(at) == any incident in incidents { fired_during(replay, at, incident.span) }
  }

  var needed = Set<Moment>()
  for incident in incidents { add_alerts(edit needed, replay, incident) }

  needed
}

fn add_alerts(edit paged: Set<Moment>, replay: Replay, incident: Incident) {
  claim every at: Moment {
    paged.has(at) == ((old paged).has(at) or fired_during(replay, at, incident.span))
  }

  (first, end) = replay.positions_during(incident.span)
  for i in first..end {
    invariant every at: Moment {
      paged.has(at)
        == ((old paged).has(at)
          or any done in first..i { replay.samples[done].phase == :firing(at) })
    }

    if replay.samples[i].phase is :firing(paged_at) { _ = paged.add(paged_at) }
  }
}

// Returns the time of each page that caught an incident.
fn catching_pages(incidents: [Incident], outcomes: [Outcome]) -> Set<Moment> {
  require outcomes.size == incidents.size
  claim every at: Moment {
    result.has(at) == any i, outcome in outcomes { outcome.paged_at(incidents[i].span) == at }
  }

  var catching = Set<Moment>()
  for i, outcome in outcomes {
    if outcome.paged_at(incidents[i].span) is some(at) { _ = catching.add(at) }
  }

  catching
}

pub fn Score.new(replay: Replay, incidents: [Incident], night: Night, local: Zone) -> Score {
  claim result.outcomes == incidents.map(incident => judge(replay, incident.span))
  claim result.pages.map(page => page.at)
    == replay.samples.filter(sample => sample.is_page()).map(sample => sample.span.from)
  claim every page in result.pages { page.is_at_night == night.has(local.to_local(page.at).time) }
  claim every page in result.pages {
    (page.kind is :needless)
      == not any incident in incidents { fired_during(replay, page.at, incident.span) }
  }

  claim every page in result.pages {
    (page.kind is :catch_of_incident)
      == any incident in incidents { was_first_to_fire(replay, page.at, incident.span) }
  }

  claim result.known_time.micros() == micros_with_data(replay.samples)
  claim result.firing_time.micros() == micros_firing(replay.samples)
  claim 0s <= result.firing_time <= result.known_time

  outcomes = incidents.map(incident => judge(replay, incident.span))
  needed = needed_pages(replay, incidents)
  catching = catching_pages(incidents, outcomes)
  var pages = List<Page>(), firing_time = 0s, known_time = 0s
  for i, sample in replay.samples {
    invariant is_in_order(pages)
    invariant every page in pages { i > 0 and page.at <= replay.samples[i - 1].span.from }
    invariant known_time.micros() == micros_with_data(replay.samples[..i])
    invariant firing_time.micros() == micros_firing(replay.samples[..i])

    // The samples don't overlap, so their total is too small to be clamped.
    invariant 0s <= firing_time <= known_time
      and known_time
        <= if i == 0 {
          0s
        } else {
          replay.samples[i - 1].span.until - replay.samples[0].span.from
        }

    known_time += sample.span.length()
    if sample.phase is :firing(_) { firing_time += sample.span.length() }
    if not sample.is_page() { continue }

    at = sample.span.from
    kind: PageKind = if not needed.has(at) {
      :needless
    } else if catching.has(at) {
      :catch_of_incident
    } else {
      :repeat
    }

    pages.push(Page { at, kind, is_at_night: night.has(local.to_local(at).time) })
  }

  Score { outcomes, pages, firing_time, known_time }
}

pub fn Score.pages_during(self, span: Span) -> [Page] {
  claim every page in result { span.has(page.at) and @pages.has(page) }
  claim every page in @pages {
    if span.has(page.at) { result.has(page) }
  }

  later = @pages[@pages.partition_point(page => page.at < span.from)..]
  later[..later.partition_point(page => page.at < span.until)]
}

pub fn Score.missed(self) -> Int { @outcomes.count(outcome => outcome is :missed) }
pub fn Score.caught(self) -> Int { @outcomes.size - @missed() }

pub fn Score.already_firing(self) -> Int {
  @outcomes.count(outcome => outcome is :already_firing(_))
}

pub fn Score.repeats(self) -> Int { @pages.count(page => page.kind is :repeat) }
pub fn Score.needless(self) -> Int { @pages.count(page => page.kind is :needless) }

pub fn Score.needless_at_night(self) -> Int {
  @pages.count(page => page.kind is :needless and page.is_at_night)
}

// An alert that was already firing has no delay, so it can't flatter this.
pub fn Score.worst_delay(self) -> Duration? {
  claim (result is none) == every outcome in @outcomes { outcome is not :caught(_) }
  claim if result is some(worst) {
    @outcomes.has(:caught(worst)) and every outcome in @outcomes {
      if outcome is :caught(delay) { delay <= worst }
    }
  }

  @outcomes.filter_map(outcome => if outcome is :caught(delay) { delay } else { none }).max()
}
