// The chart. From the top, it has a lane of incidents, the plot, a lane of gaps, a lane of pages
// and the times. A column can cover hours, so a lane marks it if anything at all happens in it.
import extra/tui { Frame, Style }
import ./app { App }
import ./axis
import ./durations
import ./plot { Column, Range, Scale }
import ./replay { Span }
import ./score { Page, Score }
import ./series { Value }
import ./styles
import ./verdict { Outcome }

// The room for the labels on the left, unless the values need more.
const usual_margin = axis.usual_width + 1

// The room for each label on the time axis.
const tick_width = 14

const tick_units =
  durations.parse_list("1s 5s 15s 1m 5m 15m 30m 1h 2h 3h 6h 12h 1d 2d 4d 7d 14d 30d 90d 365d")

pub fn draw(edit frame: Frame, app: App, margin: Size = usual_margin) {
  (width, plot_rows) = (frame.columns - margin, frame.rows - 3 - app.trials().size)
  if width < 1 or plot_rows < 1 {
    return frame.put(0, 0, "The chart needs a larger window.", styles.doubtful)
  }

  slots = List.filled_by(width, i => app.view.part(i, width))
  columns = plot.columns_across(app.current.replay, app.view, width)
  scale = scale_for(app, columns, plot_rows)
  labels = value_labels(app, scale)
  needed = (labels.map(label => label.text.size).max() else 0) + 1
  if needed > margin { return draw(edit frame, app, needed) }

  draw_incidents(edit frame, margin, app, slots)
  draw_plot(edit frame, margin, app, slots, columns, scale)
  for label in labels {
    put_label(edit frame, margin, 1 + label.row, label.text, label.style)
  }

  draw_gaps(edit frame, margin, plot_rows + 1, columns)
  draw_pages(
    edit frame,
    margin,
    plot_rows + 2,
    "pages",
    app.current.score,
    slots,
    i => columns[i].is_firing,
  )
  if app.pinned is some(other) {
    draw_pages(
      edit frame,
      margin,
      plot_rows + 3,
      "pinned",
      other.score,
      slots,
      i => other.replay.is_firing_during(slots[i]),
    )
  }

  draw_times(edit frame, margin, frame.rows - 1, app, slots)
}

fn put_label(edit frame: Frame, margin: Size, row: Int, text: Str, style: Style = styles.quiet) {
  frame.put(0, row, " ".repeat(margin), style)
  frame.put(margin - 1 - tui.display_width(text), row, text, style)
}

table severity(outcome: Outcome) -> Int {
  :caught(_)         => 0
  :already_firing(_) => 1
  :missed            => 2
}

// Where incidents share a column, it goes to the first of those with the worst outcome.
fn incident_in(app: App, slot: Span) -> Size? {
  var here = List<Size>()
  for i, incident in app.study.incidents {
    if incident.span.overlaps(slot) { here.push(i) }
  }

  here.max_by(i => (severity(app.current.score.outcomes[i]), -i))
}

fn draw_incidents(edit frame: Frame, margin: Size, app: App, slots: [Span]) {
  put_label(edit frame, margin, 0, "incident")
  owners = slots.map(slot => incident_in(app, slot))
  var end = 0, free_from = 0
  for run in owners.chunks_by(owner => owner) {
    start = end
    end += run.size
    i = run[0] else continue
    style = Style { ..styles.of_outcome(app.current.score.outcomes[i]), background: styles.shade }
    frame.put(margin + start, 0, "━".repeat(run.size), style)

    // A number that doesn't fit would make its incident look longer than it was, and two that touch
    // would read as one.
    (number, column) = ("{i + 1}", max(start, free_from))
    if column + number.size <= end {
      frame.put(margin + column, 0, number, style)
      free_from = column + number.size + 1
    }
  }
}

// Returns each rule's threshold. The current one comes last, so that it's drawn on top.
fn levels_of(app: App) -> List<(Value, Style)> {
  var levels: List<(Value, Style)> = [(app.rule().threshold, styles.setting)]
  if app.pinned is some(other) { levels.insert(0, (other.rule.threshold, styles.pinned)) }
  levels
}

fn scale_for(app: App, columns: [Column], rows: Size) -> Scale {
  var range = Range.of(app.rule().threshold)
  for column in columns { range = column.widen(range) }
  for (level, _) in levels_of(app) { range = range.including(level) }
  Scale { range, rows }
}

data ValueLabel { row: Int, text: Text, style: Style }

// Labels the scale's ends and the thresholds. Where some share a row, the last of them has it.
fn value_labels(app: App, scale: Scale) -> List<ValueLabel> {
  ends: List<(Value, Style)> = [(scale.range.low, styles.quiet), (scale.range.high, styles.quiet)]
  var by_row = Map<Int, (Value, Style)>()
  for (value, style) in ends + levels_of(app) { by_row[scale.row(value)] = (value, style) }

  shown = by_row.values().sorted_by(((value, _)) => scale.row(value))
  texts = axis.labels(shown.map(((value, _)) => value))
  List.filled_by(shown.size, i => ValueLabel {
    row: scale.row(shown[i].0),
    text: texts[i],
    style: shown[i].1,
  })
}

fn draw_plot(
  edit frame: Frame,
  margin: Size,
  app: App,
  slots: [Span],
  columns: [Column],
  scale: Scale,
) {
  levels = levels_of(app)
  for i, column in columns {
    is_shaded = app.study.incidents.any(incident => incident.span.overlaps(slots[i]))
    background: tui.Color = if is_shaded { styles.shade } else { :usual }
    filler = if column.is_empty() { "░" } else { " " }
    x = margin + i
    for row in 1..=scale.rows {
      frame.put(x, row, filler, Style { ..styles.reading, background })
    }

    for (level, style) in levels {
      frame.put(x, 1 + scale.row(level), scale.level_line(level), Style { ..style, background })
    }

    column.draw(edit frame, (x, 1), scale, background)
  }
}

fn draw_gaps(edit frame: Frame, margin: Size, row: Int, columns: [Column]) {
  put_label(edit frame, margin, row, "gaps ░")
  for i, column in columns {
    (mark, style) = if column.has_gap { ("░", styles.doubtful) } else { ("─", styles.quiet) }

    frame.put(margin + i, row, mark, style)
  }
}

// Where pages share a column, the one that's latest in this table is shown.
table PageMark | symbol: Str | style: Style {
  repeat       | "△"         | styles.doubtful
  caught       | "▲"         | styles.good
  needless     | "!"         | styles.doubtful
  at_night     | "☾"         | styles.bad
}

fn mark_of(page: Page) -> PageMark {
  match page.kind {
    :repeat => :repeat
    :catch_of_incident => :caught
    :needless => if page.is_at_night { :at_night } else { :needless }
  }
}

fn draw_pages(
  edit frame: Frame,
  margin: Size,
  row: Int,
  label: Str,
  score: Score,
  slots: [Span],
  is_firing: fn(Size) -> Bool,
) {
  put_label(edit frame, margin, row, label)
  for column, slot in slots {
    if score.pages_during(slot).max_by(page => Int(mark_of(page))) is some(page) {
      frame.put(margin + column, row, mark_of(page).symbol, mark_of(page).style)
    } else if is_firing(column) {
      frame.put(margin + column, row, "━", styles.firing)
    }
  }
}

fn draw_times(edit frame: Frame, margin: Size, row: Int, app: App, slots: [Span]) {
  local = app.study.local
  put_label(edit frame, margin, row, tui.truncate(local.format("%Z", app.view.from), margin - 1))
  room = slots[0].length() * tick_width
  unit = tick_units.first_where(each => each >= room) else room
  pattern = if unit >= 720h {
    "%F"
  } else if unit >= 24h {
    "%b %d"
  } else if unit >= 1m {
    "%b %d %H:%M"
  } else {
    "%T"
  }

  var free_from = 0
  for column, slot in slots {
    // A tick falls on a round time by the local clock.
    since_epoch = slot.from - Moment.epoch() + 1s * local.offset_at(slot.from).seconds
    tick = slot.from + 1us * (-since_epoch.micros()).floor_mod(unit.micros())
    if tick >= slot.until or column < free_from { continue }

    label = local.format(pattern, tick)
    free_from = column + label.size + 2
    if free_from - 1 <= slots.size { frame.put(margin + column, row, "╵{label}", styles.quiet) }
  }
}
