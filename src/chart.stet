// The chart. From the top, it has a lane of incidents, the plot, a lane of gaps, a lane of pages
// and the times. A column can cover hours, so a lane marks it if anything at all happens in it.
import extra/tui { Frame, Style }
import ./app { App }
import ./plot { Column, Scale }
import ./replay { Span }
import ./score { Page, Score }
import ./styles
import ./time_axis
import ./value_axis { Level, ValueAxis }
import ./verdict { Outcome }

// The room for the labels on the left, unless the values need more.
const usual_margin = value_axis.usual_width + 1

pub fn draw(edit frame: Frame, app: App, margin: Size = usual_margin) {
  (width, plot_rows) = (frame.columns - margin, frame.rows - 3 - app.trials().size)
  if width < 1 or plot_rows < 1 {
    return frame.put(0, 0, "The chart needs a larger window.", styles.doubtful)
  }

  slots = List.filled_by(width, i => app.view.part(i, width))
  columns = plot.columns_across(app.current.replay, app.view, width)
  axis = ValueAxis.new(thresholds_of(app), columns, plot_rows)
  needed = axis.width() + 1
  if needed > margin { return draw(edit frame, app, needed) }

  draw_incidents(edit frame, margin, app, slots)
  draw_plot(edit frame, margin, app, slots, columns, axis.scale)
  for label in axis.labels {
    put_label(edit frame, margin, 1 + label.row, label.text, label.style)
  }

  draw_gaps(edit frame, margin, plot_rows + 1, columns)
  draw_pages(
    edit frame,
    margin,
    plot_rows + 2,
    "pages",
    app.current.score,
    slots,
    i => columns[i].is_firing,
  )
  if app.pinned is some(other) {
    draw_pages(
      edit frame,
      margin,
      plot_rows + 3,
      "pinned",
      other.score,
      slots,
      i => other.replay.is_firing_during(slots[i]),
    )
  }

  draw_times(edit frame, margin, frame.rows - 1, app, slots)
}

fn put_label(edit frame: Frame, margin: Size, row: Int, text: Str, style: Style = styles.quiet) {
  frame.put(0, row, " ".repeat(margin), style)
  frame.put(margin - 1 - tui.display_width(text), row, text, style)
}

table severity(outcome: Outcome) -> Int {
  :caught(_)         => 0
  :already_firing(_) => 1
  :missed            => 2
}

// Where incidents share a column, it goes to the first of those with the worst outcome.
fn incident_in(app: App, slot: Span) -> Size? {
  var here = List<Size>()
  for i, incident in app.study.incidents {
    if incident.span.overlaps(slot) { here.push(i) }
  }

  here.max_by(i => (severity(app.current.score.outcomes[i]), -i))
}

fn draw_incidents(edit frame: Frame, margin: Size, app: App, slots: [Span]) {
  put_label(edit frame, margin, 0, "incident")
  owners = slots.map(slot => incident_in(app, slot))
  var end = 0, free_from = 0
  for run in owners.chunks_by(owner => owner) {
    start = end
    end += run.size
    i = run[0] else continue
    style = Style { ..styles.of_outcome(app.current.score.outcomes[i]), background: styles.shade }
    frame.put(margin + start, 0, "━".repeat(run.size), style)

    // A number that doesn't fit would make its incident look longer than it was, and two that touch
    // would read as one.
    (number, column) = ("{i + 1}", max(start, free_from))
    if column + number.size <= end {
      frame.put(margin + column, 0, number, style)
      free_from = column + number.size + 1
    }
  }
}

// Returns each rule's threshold. The current one comes last, so that it's drawn on top.
fn thresholds_of(app: App) -> List<Level> {
  current = Level { value: app.rule().threshold, style: styles.setting }
  other = app.pinned else return [current]
  [Level { value: other.rule.threshold, style: styles.pinned }, current]
}

fn draw_plot(
  edit frame: Frame,
  margin: Size,
  app: App,
  slots: [Span],
  columns: [Column],
  scale: Scale,
) {
  thresholds = thresholds_of(app)
  for i, column in columns {
    is_shaded = app.study.incidents.any(incident => incident.span.overlaps(slots[i]))
    background: tui.Color = if is_shaded { styles.shade } else { :usual }
    filler = if column.is_empty() { "░" } else { " " }
    x = margin + i
    for row in 1..=scale.rows {
      frame.put(x, row, filler, Style { ..styles.reading, background })
    }

    for level in thresholds {
      line = scale.level_line(level.value)
      frame.put(x, 1 + scale.row(level.value), line, Style { ..level.style, background })
    }

    column.draw(edit frame, (x, 1), scale, background)
  }
}

fn draw_gaps(edit frame: Frame, margin: Size, row: Int, columns: [Column]) {
  put_label(edit frame, margin, row, "gaps ░")
  for i, column in columns {
    (mark, style) = if column.has_gap { ("░", styles.doubtful) } else { ("─", styles.quiet) }

    frame.put(margin + i, row, mark, style)
  }
}

// Where pages share a column, the one that's latest in this table is shown.
table PageMark | symbol: Str | style: Style {
  repeat       | "△"         | styles.doubtful
  caught       | "▲"         | styles.good
  needless     | "!"         | styles.doubtful
  at_night     | "☾"         | styles.bad
}

fn mark_of(page: Page) -> PageMark {
  match page.kind {
    :repeat => :repeat
    :catch_of_incident => :caught
    :needless => if page.is_at_night { :at_night } else { :needless }
  }
}

fn draw_pages(
  edit frame: Frame,
  margin: Size,
  row: Int,
  label: Str,
  score: Score,
  slots: [Span],
  is_firing: fn(Size) -> Bool,
) {
  put_label(edit frame, margin, row, label)
  for column, slot in slots {
    if score.pages_during(slot).max_by(page => Int(mark_of(page))) is some(page) {
      frame.put(margin + column, row, mark_of(page).symbol, mark_of(page).style)
    } else if is_firing(column) {
      frame.put(margin + column, row, "━", styles.firing)
    }
  }
}

fn draw_times(edit frame: Frame, margin: Size, row: Int, app: App, slots: [Span]) {
  local = app.study.local
  put_label(edit frame, margin, row, tui.truncate(local.format("%Z", app.view.from), margin - 1))
  for tick in time_axis.ticks(slots, local) {
    frame.put(margin + tick.column, row, tick.text, styles.quiet)
  }
}
