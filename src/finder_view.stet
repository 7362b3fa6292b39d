// The screens of a search: its progress, and then its list.
import extra/term_ui as ui
import extra/tui
import ./app { App }
import ./findings { Findings }
import ./rule_table { RuleTable, mark_width }
import ./search { Search }
import ./styles
import ./words

const legend = """
  Noise: needless pages plus repeats. A needless page at night counts twice.
  Detected: caught, by a page that came at most 1h before the incident began.
  Lag: the mean time between a detected incident's start and page, late or early.
  """

const scroll_bar_width = 1

pub fn show(edit app: App) {
  // A pin is never lost, and nothing but Enter changes the rule.
  claim if old app.pinned is not none { app.pinned == old app.pinned }
  claim if App.choose_selected never called { app.has_rules_of(old app) }
  claim before App.choose_selected(_) {
    last ui.is_pressed(key, _, _) returned true and key == :enter
  }

  match app.finder {
    :closed => {}
    :searching(search) => {
      show_progress(search)
      if ui.every("search", 1ms) { app.continue_search() }
    }
    :listing(findings) => {
      app.selected = show_list(app, findings)
      if ui.is_pressed(:enter) { app.choose_selected() }
    }
  }

  if ui.is_pressed(:escape) { app.close_finder() }
}

fn show_progress(search: Search) {
  (done, all) = (search.rules_tried(), search.grid.size())
  ui.label("Finding the best rules", style: styles.strong)
  ui.label(
    "Tried {done.with_commas()} of {all.with_commas()} rules, with {words.thresholds(search.grid)}."
  )
  ui.progress_bar(done, all, style: styles.setting)
  ui.spacer()
  ui.label("Esc cancel", style: styles.quiet)
}

// Returns the row that's selected.
fn show_list(app: App, findings: Findings) -> Size {
  ui.label(
    "The best rules that page {app.rule().direction.name} a threshold, quietest first",
    style: styles.strong,
  )
  ui.text(
    "Tried {findings.grid.size().with_commas()} rules, with {words.thresholds(findings.grid)}."
  )
  if app.rule().recovery > 0s {
    ui.text("The recovery is {words.duration(app.rule().recovery)} in all of them.")
  }

  if findings.may_lie_beyond {
    ui.text(
      "A rule at the edge is as good as a listed one, so better ones may lie beyond.",
      style: styles.doubtful,
    )
  }

  var selected = app.selected
  ui.with_size((columns, _) => ui.column(height: :fill, () => {
    laid_out = RuleTable.new(findings.rows, app.current.value, max(columns - scroll_bar_width, 0))
    ui.label("")
    for heading in laid_out.headings { ui.label(heading, style: styles.quiet) }
    show_row(laid_out.now, "now", styles.setting)
    selected = ui.list("rules", laid_out.rows.size, app.selected, i => {
      show_row(laid_out.rows[i], if i == app.selected { ">" } else { "" }, styles.plain)
    })
  }))

  ui.label("")
  for line in legend.lines() { ui.text(line, style: styles.quiet) }
  ui.label(
    "Rule {selected + 1} of {findings.rows.size}  ↑↓ move  Enter use it  Esc close",
    style: styles.strong,
  )
  selected
}

fn show_row(lines: [Text], mark: Str, style: tui.Style) {
  ui.label(mark.pad_end(mark_width) + lines[0][mark_width..], style: style)
  for line in lines[1..] { ui.label(line, style: style) }
}
