// The totals and the list of incidents, below the chart.
import extra/tui { Frame, Style }
import ./app { App }
import ./score { Score }
import ./study { Trial }
import ./styles
import ./verdict { Incident, Outcome }
import ./words

const total_title_width = 17
const min_total_width = 7
const outcome_width = 17
const heading_width = 18

// The room for an incident's number, and the spaces around its name.
const number_width = 7

table Total      | title: Str {
  caught         | "▲ Caught"
  already_firing | "   already firing"
  missed         | "  Missed"
  worst_delay    | "  Worst delay"
  needless       | "! Needless pages"
  at_night       | "☾  at night"
  repeats        | "△ Repeat pages"
  firing         | "━ Time firing"
}

// There's a row of headings and one for each total. A tall screen gives more to a long list.
pub fn height(app: App, screen_rows: Size) -> Size {
  1 + max(Total.all.size, min(app.study.incidents.size, screen_rows / 3))
}

fn count_cell(count: Int, warning: Style) -> (Text, Style) {
  ("{count}", if count > 0 { warning } else { styles.good })
}

fn total_cell(total: Total, score: Score) -> (Text, Style) {
  // Each row counts what its title says.
  claim match total {
    :caught => result.0
      == "{score.outcomes.count(outcome => outcome is :caught(_) | :already_firing(_))}/{score.outcomes.size}"
    :already_firing =>
      result.0 == "{score.outcomes.count(outcome => outcome is :already_firing(_))}"
    :missed => result.0 == "{score.outcomes.count(outcome => outcome is :missed)}"
    :needless => result.0 == "{score.pages.count(page => page.kind is :needless)}"
    :at_night => result.0
      == "{score.pages.filter(page => page.is_at_night).count(page => page.kind is :needless)}"
    :repeats => result.0 == "{score.pages.count(page => page.kind is :repeat)}"
    :worst_delay => if score.worst_delay() is some(worst) {
      result.0 == words.rough_duration(worst)
    } else {
      result.0 == "-"
    }
    // This is worked out in floats, and only tested.
    :firing => true
  }

  match total {
    :caught => ("{score.caught()}/{score.outcomes.size}", styles.strong)
    :already_firing => count_cell(score.already_firing(), styles.doubtful)
    :missed => count_cell(score.missed(), styles.bad)
    :worst_delay =>
      (score.worst_delay().map(delay => words.rough_duration(delay)) else "-", styles.plain)
    :needless => count_cell(score.needless(), styles.doubtful)
    :at_night => count_cell(score.needless_at_night(), styles.bad)
    :repeats => count_cell(score.repeats(), styles.doubtful)
    :firing => (words.percent(score.firing_time, score.known_time), styles.plain)
  }
}

// Returns the first column that's left free.
fn draw_totals(edit frame: Frame, app: App) -> Int {
  for row, total in Total.all { frame.put(0, row + 1, total.title, styles.plain) }

  var left = total_title_width
  for (heading, trial) in app.trials() {
    cells = [(heading, styles.quiet)] + Total.all.map(total => total_cell(total, trial.score))
    var width = min_total_width
    for (text, _) in cells { width = max(width, text.size + 1) }
    for row, (text, style) in cells { frame.put(left, row, text.pad_start(width), style) }
    left += width
  }

  left
}

// A list that's too long scrolls, to keep the incident that has the focus in its middle.
fn visible_incidents(app: App, rows: Size) -> (Size, Size) {
  count = app.study.incidents.size
  middle = if app.focus is :incident(i) { i } else { 0 }
  first = max(min(middle - rows / 2, count - rows), 0)
  (first, min(first + rows, count))
}

fn draw_incidents(edit frame: Frame, app: App, left: Int) {
  count = app.study.incidents.size
  (first, end) = visible_incidents(app, max(frame.rows - 1, 0))
  trials = app.trials()
  longest = app.study.incidents.map(incident => tui.display_width(incident.name)).max() else 0
  room = frame.columns - left - outcome_width * trials.size + 1
  name_width = max(min(max(longest + number_width, heading_width), room), number_width)
  heading = if end - first == count { "Incidents" } else { "{first + 1}-{end} of {count}" }
  frame.put(
    left,
    0,
    tui.truncate(if count == 0 { "No incidents" } else { heading }, name_width - 1),
    styles.quiet,
  )
  for i in first..end {
    title = tui.truncate("{i + 1} {app.study.incidents[i].name}", name_width - 1)
    frame.put(left, i - first + 1, title, Style { reverse: app.focus == :incident(i) })
  }

  for position, (title, trial) in trials {
    column = left + name_width + position * outcome_width
    frame.put(column, 0, title, styles.quiet)
    for i in first..end {
      outcome = trial.score.outcomes[i]
      text = words.outcome_words(outcome) + gap_note(trial.value, outcome, app.study.incidents[i])
      frame.put(column, i - first + 1, text, styles.of_outcome(outcome))
    }
  }
}

// An outcome is less certain if readings are missing, so it says so.
fn gap_note(trial: Trial, outcome: Outcome, incident: Incident) -> Str {
  if outcome.lacks_data(trial.replay, incident.span) { return ", no data" }
  if trial.replay.has_gap(incident.span) { " ░" } else { "" }
}

pub fn draw(edit frame: Frame, app: App) {
  left = draw_totals(edit frame, app)
  draw_incidents(edit frame, app, left + 2)
}
