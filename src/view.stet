// What the screen shows, and what each key does.
import extra/term_ui as ui
import extra/tui { Run }
import ./app { App }
import ./chart
import ./styles
import ./tables
import ./words

// This runs again after every key, so it changes the state only inside a handler.
pub fn show(edit app: App) {
  handle_keys(edit app)
  settings(app)
  ui.canvas((edit frame) => chart.draw(edit frame, app))
  ui.canvas(height: :fixed(tables.min_height), (edit frame) => tables.draw(edit frame, app))
}

fn is_typed(letter: Char) -> Bool { ui.is_pressed(:char(letter)) }

fn handle_keys(edit app: App) {
  if ui.is_pressed(:up) { app.move_threshold(1) }
  if ui.is_pressed(:down) { app.move_threshold(-1) }
  if ui.is_pressed(:page_up) { app.move_threshold(10) }
  if ui.is_pressed(:page_down) { app.move_threshold(-10) }
  if is_typed(']') { app.change_step(:forward) }
  if is_typed('[') { app.change_step(:back) }
  if is_typed('b') { app.flip_direction() }
  if is_typed('w') { app.change_window(:forward) }
  if is_typed('W') { app.change_window(:back) }
  if is_typed('h') { app.change_hold(:forward) }
  if is_typed('H') { app.change_hold(:back) }
  if is_typed('q') { ui.quit() }
}

// The rule, with the keys that change each part.
fn settings(app: App) {
  rule = app.rule()
  runs: List<Run> = [
    Run { text: "{tui.truncate(app.study.recording.name, 14)} {rule.direction.name} " },
    Run { text: words.number(rule.threshold), style: styles.setting },
    Run { text: " ↑↓ by {words.number(app.step)}   ", style: styles.quiet },
    Run { text: "window " },
    Run {
      text: if rule.window == 0s { "off" } else { words.duration(rule.window) },
      style: styles.setting,
    },
    Run { text: " w/W   ", style: styles.quiet },
    Run { text: "hold " },
    Run { text: words.duration(rule.hold), style: styles.setting },
    Run { text: " h/H", style: styles.quiet },
  ]
  ui.styled_text(runs)
}
