// Searching for the best rules, and choosing one.
part of app

pub spec fn App.has_rules_of(self, other: App) -> Bool {
  @current == other.current and @pinned == other.pinned
}

pub fn App.start_search(edit self) {
  claim @has_rules_of(old self)

  if @study.incidents.is_empty() {
    return @notice.add("There are no incidents, so there's nothing for a rule to detect.")
  }

  @finder = :searching(Search.new(@study, @current.value, @step, @night))
}

// Takes one step, and after the last shows what was found.
pub fn App.continue_search(edit self) {
  claim @has_rules_of(old self)

  :searching(before) = @finder else return
  var search = before
  search.advance()
  if not search.is_finished() {
    @finder = :searching(search)
    return
  }

  findings = search.findings()
  if findings.rows.is_empty() {
    @finder = :closed
    @notice = "No rule detects an incident, with {words.thresholds(findings.grid)}."
  } else {
    (@finder, @selected) = (:listing(findings), 0)
  }
}

pub fn App.close_finder(edit self) { @finder = :closed }

// The old rule is pinned, unless that would replace a pin.
pub fn App.choose_selected(edit self) {
  claim if old @finder is :listing(findings) {
    row = findings.rows[old @selected]
    @rule() == row.rule and Figures.new(@current.score) == row.figures
  }

  claim @pinned
    == if old @pinned is none and @rule() != old @rule() { old @current } else { old @pinned }

  :listing(findings) = @finder else return
  rule = findings.rows[@selected].rule
  @close_finder()
  if rule == @rule() { return }
  if @pinned is none { @pin() }
  @try_rule(rule)
}
