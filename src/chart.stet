// The chart. From the top, it has a lane of incidents, the plot, a lane of gaps, a lane of pages
// and the times. A column can cover hours, so a lane marks it if anything at all happens in it.
import extra/tui { Frame, Style }
import ./app { App }
import ./plot { Column }
import ./replay { Span }
import ./score { Page, Score }
import ./styles
import ./time_axis
import ./value_axis { Level, ValueAxis }
import ./verdict { Outcome }

// The room for the labels on the left, unless the values need more. A blank column follows them.
const usual_margin = value_axis.usual_width + 1

// The row on which each part starts.
data Rows { incidents: Int, plot: Int, gaps: Int, pages: Int, pinned_pages: Int?, times: Int }

// The plot takes whatever the others leave.
fn Rows.new(height: Size, has_pin: Bool) -> Rows {
  times = height - 1
  pinned_pages: Int? = if has_pin { times - 1 } else { none }
  pages = (pinned_pages else times) - 1
  Rows { incidents: 0, plot: 1, gaps: pages - 1, pages, pinned_pages, times }
}

fn Rows.plot_height(self) -> Int { @gaps - @plot }

// The app's chart, laid out for one frame.
type Chart {
  app: read App,
  rows: Rows,
  margin: Size,
  // For each column right of the margin, the time that it covers and what the current rule did.
  slots: List<Span>,
  columns: List<Column>,
  axis: ValueAxis,
}

// Returns none if there's no room for a plot.
fn Chart.fit(app: App, width: Size, height: Size) -> Chart? {
  rows = Rows.new(height, app.pinned is not none)
  if rows.plot_height() < 1 { return none }

  // The labels come from the columns, which get the width that the labels leave. So if the labels
  // don't fit, it tries again with the margin that they need. That only grows, so this ends.
  var margin = usual_margin
  while margin < width {
    count = width - margin
    columns = plot.columns_across(app.current.replay, app.view, count)
    axis = ValueAxis.new(thresholds_of(app), columns, rows.plot_height())
    if axis.width() < margin {
      slots = List.filled_by(count, i => app.view.part(i, count))
      return Chart { app, rows, margin, slots, columns, axis }
    }

    margin = axis.width() + 1
  }

  none
}

// Returns each rule's threshold. The current one comes last, so that it's drawn on top.
fn thresholds_of(app: App) -> List<Level> {
  current = Level { value: app.rule().threshold, style: styles.setting }
  other = app.pinned else return [current]
  [Level { value: other.rule.threshold, style: styles.pinned }, current]
}

pub fn draw(edit frame: Frame, app: App) {
  chart = Chart.fit(app, frame.columns, frame.rows)
    else return frame.put(0, 0, "The chart needs a larger window.", styles.doubtful)
  rows = chart.rows
  chart.draw_lane(edit frame, rows.incidents, "incident", chart.incident_marks())
  chart.draw_plot(edit frame)
  chart.draw_lane(edit frame, rows.gaps, "gaps ░", chart.gap_marks())

  pages = chart.page_marks(app.current.score, i => chart.columns[i].is_firing)
  chart.draw_lane(edit frame, rows.pages, "pages", pages)
  if app.pinned is some(other) and rows.pinned_pages is some(row) {
    pinned = chart.page_marks(other.score, i => other.replay.is_firing_during(chart.slots[i]))
    chart.draw_lane(edit frame, row, "pinned", pinned)
  }

  zone_name = tui.truncate(app.study.local.format("%Z", app.view.from), chart.margin - 1)
  chart.draw_lane(edit frame, rows.times, zone_name, chart.time_marks())
}

fn Chart.draw_plot(self, edit frame: Frame) {
  (scale, top, thresholds) = (@axis.scale, @rows.plot, thresholds_of(@app))
  for i, column in @columns {
    is_shaded = @app.study.incidents.any(incident => incident.span.overlaps(@slots[i]))
    background: tui.Color = if is_shaded { styles.shade } else { :usual }
    filler = if column.is_empty() { "░" } else { " " }
    x = @margin + i
    for row in top..top + scale.rows {
      frame.put(x, row, filler, Style { ..styles.reading, background })
    }

    for level in thresholds {
      line = scale.level_line(level.value)
      frame.put(x, top + scale.row(level.value), line, Style { ..level.style, background })
    }

    column.draw(edit frame, (x, top), scale, background)
  }

  for label in @axis.labels {
    @draw_label(edit frame, top + label.row, label.text, label.style)
  }
}

fn Chart.draw_label(self, edit frame: Frame, row: Int, text: Str, style: Style) {
  frame.put(0, row, " ".repeat(@margin), style)
  frame.put(@margin - 1 - tui.display_width(text), row, text, style)
}

// Something to draw in a lane. Its column counts from the margin, and it covers any earlier mark.
data Mark { column: Int, text: Text, style: Style }

fn Chart.draw_lane(self, edit frame: Frame, row: Int, title: Str, marks: [Mark]) {
  @draw_label(edit frame, row, title, styles.quiet)
  for mark in marks { frame.put(@margin + mark.column, row, mark.text, mark.style) }
}

table severity(outcome: Outcome) -> Int {
  :caught(_)         => 0
  :already_firing(_) => 1
  :missed            => 2
}

// Where incidents share a column, it goes to the first of those with the worst outcome.
fn Chart.incident_in(self, slot: Span) -> Size? {
  var here = List<Size>()
  for i, incident in @app.study.incidents {
    if incident.span.overlaps(slot) { here.push(i) }
  }

  here.max_by(i => (severity(@app.current.score.outcomes[i]), -i))
}

fn Chart.incident_marks(self) -> List<Mark> {
  owners = @slots.map(slot => @incident_in(slot))
  var marks = List<Mark>(), end = 0, free_from = 0
  for run in owners.chunks_by(owner => owner) {
    start = end
    end += run.size
    i = run[0] else continue
    style = Style { ..styles.of_outcome(@app.current.score.outcomes[i]), background: styles.shade }
    marks.push(Mark { column: start, text: "━".repeat(run.size), style })

    // A number that doesn't fit would make its incident look longer than it was, and two that touch
    // would read as one.
    (number, column) = ("{i + 1}", max(start, free_from))
    if column + number.size <= end {
      free_from = column + number.size + 1
      marks.push(Mark { column, text: number, style })
    }
  }

  marks
}

fn Chart.gap_marks(self) -> List<Mark> {
  List.filled_by(@columns.size, column => if @columns[column].has_gap {
    Mark { column, text: "░", style: styles.doubtful }
  } else {
    Mark { column, text: "─", style: styles.quiet }
  })
}

// Where pages share a column, the one that's latest in this table is shown.
table PageSign | symbol: Str | style: Style {
  repeat       | "△"         | styles.doubtful
  caught       | "▲"         | styles.good
  needless     | "!"         | styles.doubtful
  at_night     | "☾"         | styles.bad
}

fn sign_of(page: Page) -> PageSign {
  match page.kind {
    :repeat => :repeat
    :catch_of_incident => :caught
    :needless => if page.is_at_night { :at_night } else { :needless }
  }
}

fn Chart.page_marks(self, score: Score, is_firing: fn(Size) -> Bool) -> List<Mark> {
  var marks = List<Mark>()
  for column, slot in @slots {
    if score.pages_during(slot).max_by(page => Int(sign_of(page))) is some(page) {
      marks.push(Mark { column, text: sign_of(page).symbol, style: sign_of(page).style })
    } else if is_firing(column) {
      marks.push(Mark { column, text: "━", style: styles.firing })
    }
  }

  marks
}

fn Chart.time_marks(self) -> List<Mark> {
  ticks = time_axis.ticks(@slots, @app.study.local)
  ticks.map(tick => Mark { column: tick.column, text: tick.text, style: styles.quiet })
}
