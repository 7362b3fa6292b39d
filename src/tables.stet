// The totals and the list of incidents, below the chart.
import extra/tui { Frame, Style }
import ./app { App }
import ./score { Score }
import ./study { Trial }
import ./styles
import ./verdict { Incident }
import ./words

const total_title_width = 17
const total_width = 8
const outcome_width = 17

table Total      | title: Str {
  caught         | "▲ Caught"
  already_firing | "   already firing"
  missed         | "  Missed"
  worst_delay    | "  Worst delay"
  needless       | "! Needless pages"
  at_night       | "☾  at night"
  repeats        | "△ Repeat pages"
  firing         | "━ Time firing"
}

// A row of headings, and one for each total.
pub const min_height = 1 + Total.all.size

fn count_cell(count: Int, warning: Style) -> (Text, Style) {
  ("{count}", if count > 0 { warning } else { styles.good })
}

fn total_cell(total: Total, score: Score) -> (Text, Style) {
  match total {
    :caught => ("{score.caught()}/{score.outcomes.size}", styles.strong)
    :already_firing => count_cell(score.already_firing(), styles.doubtful)
    :missed => count_cell(score.missed(), styles.bad)
    :worst_delay =>
      (score.worst_delay().map(delay => words.rough_duration(delay)) else "-", styles.plain)
    :needless => count_cell(score.needless(), styles.doubtful)
    :at_night => count_cell(score.needless_at_night(), styles.bad)
    :repeats => count_cell(score.repeats(), styles.doubtful)
    :firing => {
      share = score.firing_time.float_seconds() / score.known_time.float_seconds()
      ("{(100.0 * share).to_fixed(1)}%", styles.plain)
    }
  }
}

fn draw_totals(edit frame: Frame, app: App) {
  frame.put(total_title_width, 0, "now".pad_start(total_width - 1), styles.quiet)
  for row, total in Total.all {
    frame.put(0, row + 1, total.title, styles.plain)
    (text, style) = total_cell(total, app.current.score)
    frame.put(total_title_width, row + 1, text.pad_start(total_width - 1), style)
  }
}

// A list that's too long scrolls, to keep the incident that has the focus in its middle.
fn visible_incidents(app: App, rows: Size) -> (Size, Size) {
  count = app.study.incidents.size
  middle = if app.focus is :incident(i) { i } else { 0 }
  first = max(min(middle - rows / 2, count - rows), 0)
  (first, min(first + rows, count))
}

fn draw_incidents(edit frame: Frame, app: App, left: Int) {
  count = app.study.incidents.size
  (first, end) = visible_incidents(app, max(frame.rows - 1, 0))
  outcome_column = min(frame.columns - outcome_width, left + 48)
  heading = if end - first == count { "Incidents" } else { "{first + 1}-{end} of {count}" }
  frame.put(left, 0, if count == 0 { "No incidents" } else { heading }, styles.quiet)
  frame.put(outcome_column, 0, "now", styles.quiet)
  for i in first..end {
    (incident, row) = (app.study.incidents[i], i - first + 1)
    title = tui.truncate("{i + 1} {incident.name}", max(outcome_column - left - 1, 0))
    frame.put(left, row, title, Style { reverse: app.focus == :incident(i) })

    outcome = app.current.score.outcomes[i]
    text = words.outcome_words(outcome) + gap_note(app.current.value, incident)
    frame.put(outcome_column, row, text, styles.of_outcome(outcome))
  }
}

// An outcome is less certain if readings are missing, so it says so.
fn gap_note(trial: Trial, incident: Incident) -> Str {
  if trial.replay.during(incident.span).is_empty() { return ", no data" }
  if trial.replay.has_gap(incident.span) { " ░" } else { "" }
}

pub fn draw(edit frame: Frame, app: App) {
  draw_totals(edit frame, app)
  draw_incidents(edit frame, app, total_title_width + total_width + 2)
}
