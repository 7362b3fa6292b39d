// The boxes that open over the chart.
import extra/term_ui as ui
import ./app { App }
import ./rule_file
import ./styles
import ./words

const help = """
  ↑ ↓         move the threshold (PgUp PgDn: ten steps)
  [ ]         make the step finer or coarser
  t  b        type a threshold; switch above and below
  w W         longer or shorter averaging window
  h H         longer or shorter hold before paging
  r R         longer or shorter recovery before clearing
  z           set your night hours
  f           find the best rules, and choose one

  m M  i I    next or previous miss; incident
  n N         next or previous needless page
  + -  ← →    zoom; pan (0 shows everything)

  p  x  u     pin this rule; swap with it; unpin
  s  q        save the rule that's marked "now"; quit

  Grey dots are readings, and blue or red their average.
  Incidents are shaded. ░ is a gap, where nothing is known.
  ▲ caught  △ repeat  ! needless  ☾ needless at night
  """

pub fn show(edit app: App, save_to: Path) {
  match app.dialog {
    :closed => {}
    :replace => ui.dialog("replace", "Replace the file?", width: :fixed(64), () => {
      ui.text("{save_to.display()} is there already. Press y to replace it, or n to keep it.")
      if ui.is_pressed(:char('y')) { save(edit app, save_to, may_replace: true) }
      if ui.is_pressed(:char('n')) or ui.is_pressed(:escape) { app.close_dialog() }
    })
    :help => ui.dialog("help", "Keys (Esc closes)", width: :fixed(64), () => {
      for line in help.lines() { ui.label(line) }
      if ui.is_pressed(:escape) or ui.is_pressed(:char('?')) or ui.is_pressed(:char('q')) {
        app.close_dialog()
      }
    })
    :threshold => if ask(edit app, "Threshold", "Type a number.") { app.enter_threshold() }
    :night => if ask(
      edit app,
      "Night hours",
      "Night is now {app.night}. Type hours such as 23-6:30.",
    ) {
      app.enter_night()
    }
  }
}

// Returns true when the user presses Enter.
fn ask(edit app: App, title: Str, hint: Str) -> Bool {
  var is_entered = false
  ui.dialog(title, title, width: :fixed(64), () => {
    ui.text(hint, style: styles.quiet)
    is_entered = ui.text_input("answer", edit app.typed)
    ui.label(app.notice, style: styles.bad)
    if ui.is_pressed(:escape) { app.close_dialog() }
  })

  is_entered
}

// Saves the current rule, or asks first if that would replace a file.
pub fn save(edit app: App, path: Path, may_replace: Bool = false) {
  claim before rule_file.save(_, rule, night, _) {
    rule == (old app).rule() and night == (old app).night
  }

  app.close_dialog()
  rule_file.save(path, app.rule(), app.night, may_replace) catch e {
    if e.reason is :exists {
      app.dialog = :replace
    } else {
      app.notice = "Not saved: {e.reason}: {e.path}"
    }

    return
  }

  app.notice = "Saved to {path.display()}: {words.rule_sentence(app.rule())}"
}
