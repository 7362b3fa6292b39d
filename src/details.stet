// A sentence about whatever the user has jumped to, which says why it turned out as it did.
import ./app { App }
import ./replay { Sample, Span }
import ./rule { Direction, Rule }
import ./series { Value }
import ./study { Trial }
import ./verdict { Outcome }
import ./words

pub fn describe_focus(app: App) -> Text {
  trial = app.current.value
  match app.focus {
    :nothing => overview(app)
    :incident(i) => {
      span = app.study.incidents[i].span
      "#{i + 1} {when(app, span.from)}, {words.rough_duration(span.length())}: {explain(trial, trial.score.outcomes[i], span)}"
    }
    :page(at) => "{when(app, at)}: {describe_page(trial, at)}"
  }
}

fn when(app: App, at: Moment) -> Text { words.local_time(at, app.study.local) }

fn overview(app: App) -> Text {
  pages = app.current.score.pages.size.with_noun("page", "pages")
  "{pages} in all. Night is {app.night}. A silence over {words.duration(app.rule().gap_after)} is a gap."
}

fn explain(trial: Trial, outcome: Outcome, incident: Span) -> Text {
  if outcome.lacks_data(trial.replay, incident) { return "missed, as there are no readings at all" }

  reason = match outcome {
    :caught(delay) => "paged {words.rough_duration(delay)} after it began"
    :already_firing(lead) => "already firing, from {words.rough_duration(lead)} before"
    :missed => "missed, as {why_missed(trial.rule, trial.replay.during(incident))}"
  }

  if trial.replay.has_gap(incident) { "{reason} (has a gap)" } else { reason }
}

fn why_missed(rule: Rule, samples: [Sample]) -> Text {
  match shortfall(rule.direction, samples) {
    :too_short(longest) =>
      "the breach held {words.rough_duration(longest)} of {words.duration(rule.hold)}"
    :too_mild(nearest) =>
      "{if rule.window == 0s { "it" } else { "the average" }} only reached {words.number(nearest)}"
  }
}

// How near an alert that didn't fire came to it.
type Shortfall = too_short(longest: Duration) | too_mild(nearest: Value)

fn shortfall(direction: Direction, samples: [Sample]) -> Shortfall {
  require not samples.is_empty()
  claim if result is :too_short(longest) {
    (any sample in samples { sample.phase == :pending(longest) }) and every sample in samples {
      if sample.phase is :pending(lasted) { lasted <= longest }
    }
  }

  claim if result is :too_mild(nearest) {
    (any sample in samples { sample.average == nearest }) and every sample in samples {
      sample.phase is not :pending(_)
        and if direction is :above { sample.average <= nearest } else { sample.average >= nearest }
    }
  }

  waits = samples.filter_map(sample => if sample.phase is :pending(lasted) { lasted } else { none })
  if waits.max() is some(longest) { return :too_short(longest) }

  averages: List<Value> = samples.map(sample => sample.average)
  nearest = if direction is :above { averages.max() } else { averages.min() }
  :too_mild(nearest else panic("there's at least one sample"))
}

// The rule may have changed since the user jumped here.
fn describe_page(trial: Trial, at: Moment) -> Str {
  page = trial.score.pages.first_where(each => each.at == at)
    else return "this rule doesn't page at that moment"
  match page.kind {
    :needless => if page.is_at_night { "a needless page, at night" } else { "a needless page" }
    :repeat => "a repeat page for an incident"
    :catch_of_incident => "a page that catches an incident"
  }
}
