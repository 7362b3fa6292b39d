// What the screen shows, and what each key does.
import io
import extra/term_ui as ui
import extra/tui { Run }
import ./app { App }
import ./chart
import ./details
import ./dialogs
import ./finder_view
import ./styles
import ./tables
import ./words

// This runs again after every key, so it changes the state only inside a handler.
pub fn show(edit app: App, save_to: Path) {
  // A file is replaced only in answer to a y, which is the key that was last asked about.
  claim before io.save(_, _) {
    last ui.is_pressed(key, _, _) returned true and key == :char('y')
  }

  // No key on a search's screens reaches the pin.
  claim if old app.finder is not :closed and old app.pinned is not none {
    app.pinned == old app.pinned
  }

  if app.finder is not :closed { return finder_view.show(edit app) }

  handle_keys(edit app, save_to)
  ui.with_size((columns, rows) => ui.column(height: :fill, () => lay_out(app, columns, rows)))
  dialogs.show(edit app, save_to)
}

fn lay_out(app: App, columns: Size, rows: Size) {
  settings(app, columns)
  if app.pinned is some(other) {
    ui.text("pinned: {words.rule_sentence(other.rule)}  (x swap, u unpin)", style: styles.pinned)
  }

  ui.canvas((edit frame) => chart.draw(edit frame, app))
  status(app)
  ui.canvas(height: :fixed(tables.height(app, rows)), (edit frame) => tables.draw(edit frame, app))
  key_hints()
}

// There's room for only one space between hints, so the keys stand out by their style.
fn key_hints() {
  hints: List<(Text, Text)> = [
    ("m", "miss"),
    ("i", "incident"),
    ("n", "needless"),
    ("+-←→", "zoom"),
    ("0", "all"),
    ("f", "find"),
    ("p", "pin"),
    ("s", "save"),
    ("?", "help"),
    ("q", "quit"),
  ]
  var runs = List<Run>()
  for (keys, meaning) in hints {
    runs.push(Run { text: keys, style: styles.strong })
    runs.push(Run { text: " {meaning} ", style: styles.quiet })
  }

  ui.styled_text(runs)
}

fn is_typed(letter: Char) -> Bool { ui.is_pressed(:char(letter)) }

fn handle_keys(edit app: App, save_to: Path) {
  ui.intercept_keys(_ => {
    app.notice.clear()
    false
  })

  tuning_keys(edit app)
  navigation_keys(edit app)
  if is_typed('f') { app.start_search() }
  if is_typed('p') { app.pin() }
  if is_typed('u') { app.unpin() }
  if is_typed('x') { app.swap_with_pinned() }
  if is_typed('s') { dialogs.save(edit app, save_to) }
  if is_typed('?') { app.dialog = :help }
  if is_typed('q') { ui.quit() }
}

fn tuning_keys(edit app: App) {
  if ui.is_pressed(:up) { app.move_threshold(1) }
  if ui.is_pressed(:down) { app.move_threshold(-1) }
  if ui.is_pressed(:page_up) { app.move_threshold(10) }
  if ui.is_pressed(:page_down) { app.move_threshold(-10) }
  if is_typed(']') { app.change_step(:forward) }
  if is_typed('[') { app.change_step(:back) }
  if is_typed('t') { app.dialog = :threshold }
  if is_typed('z') { app.dialog = :night }
  if is_typed('b') { app.flip_direction() }
  if is_typed('w') { app.change_window(:forward) }
  if is_typed('W') { app.change_window(:back) }
  if is_typed('h') { app.change_hold(:forward) }
  if is_typed('H') { app.change_hold(:back) }
  if is_typed('r') { app.change_recovery(:forward) }
  if is_typed('R') { app.change_recovery(:back) }
}

fn navigation_keys(edit app: App) {
  if is_typed('m') { app.jump_to_miss(:forward) }
  if is_typed('M') { app.jump_to_miss(:back) }
  if is_typed('i') { app.jump_to_incident(:forward) }
  if is_typed('I') { app.jump_to_incident(:back) }
  if is_typed('n') { app.jump_to_needless_page(:forward) }
  if is_typed('N') { app.jump_to_needless_page(:back) }
  if is_typed('+') or is_typed('=') { app.zoom(:forward) }
  if is_typed('-') { app.zoom(:back) }
  if ui.is_pressed(:right) { app.pan(:forward) }
  if ui.is_pressed(:left) { app.pan(:back) }
  if is_typed('0') or ui.is_pressed(:escape) { app.show_everything() }
}

fn status(app: App) {
  if app.notice.is_empty() or app.dialog is not :closed {
    ui.label(details.describe_focus(app), style: styles.strong)
  } else {
    ui.text(app.notice, style: styles.setting)
  }
}

// The rule, with the keys that change each part. The parts close up to fit on one line, and if they
// still don't, the last goes on another.
fn settings(app: App, columns: Size) {
  rule = app.rule()
  name = tui.truncate(app.study.recording.name, 14)
  parts: List<(Text, Text, Text)> = [
    (
      "{name} {rule.direction.name}",
      words.number(rule.threshold),
      "↑↓ by {words.number(app.step)}",
    ),
    ("window", words.window(rule.window), "w/W"),
    ("hold", words.duration(rule.hold), "h/H"),
    ("recovery", words.duration(rule.recovery), "r/R"),
  ]
  width = parts.sum(((title, value, keys)) => tui.display_width("{title} {value} {keys}"))
  room = (columns - width) / (parts.size - 1)

  var runs = List<Run>()
  for i, (title, value, keys) in parts {
    gap = if room < 1 and i == parts.size - 1 { "\n" } else { " ".repeat(room.clamp(1, 3)) }
    if i > 0 { runs.push(Run { text: gap }) }
    runs.push(Run { text: "{title} " })
    runs.push(Run { text: value, style: styles.setting })
    runs.push(Run { text: " {keys}", style: styles.quiet })
  }

  ui.styled_text(runs)
}
