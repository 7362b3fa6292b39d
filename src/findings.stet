// What a finished search has found, and what that promises about the rules that it tried.
import ./figures { Figures }
import ./night { Night }
import ./rule { Rule }
import ./series { Value }
import ./shortlist { Candidate, beats, shortlist }
import ./steps { Grid }
import ./study { Study, Trial }

// The rules that are worth choosing between, and where they were looked for.
pub data Findings {
  rows: List<Candidate>,
  grid: Grid,
  // Whether there's reason to look for better rules outside the grid's thresholds.
  may_lie_beyond: Bool,
}

// `tried` has each of the grid's rules, and `current` is the threshold that ties go toward.
pub fn Findings.new(tried: [Candidate], grid: Grid, current: Value, study: Study) -> Findings {
  rows = shortlist(tried, current)
  Findings { rows, grid, may_lie_beyond: may_lie_beyond(rows, tried, grid, study) }
}

fn may_lie_beyond(rows: [Candidate], tried: [Candidate], grid: Grid, study: Study) -> Bool {
  claim result
    == (not (any row in rows { is_flawless(row.figures, study) }) and any each in tried {
      is_at_edge(each.rule.threshold, grid) and any row in rows { ties(each.figures, row.figures) }
    })

  if rows.any(row => cannot_be_bettered(row.figures, study)) { return false }

  // Ties go to the threshold that's nearest the middle, so a rule at the edge is seldom listed.
  edges = [grid.thresholds.first(), grid.thresholds.last()]
  tried.any(each => edges.has(each.rule.threshold) and rows.any(row => row.merit() == each.merit()))
}

// `is_flawless` is its spec, and is kept apart so that one slip can't change both.
fn cannot_be_bettered(figures: Figures, study: Study) -> Bool {
  detects_all = figures.detected == study.incidents.size
  detects_all and figures.noise() == 0 and figures.total_lag_micros == 0
}

// Says whether each row's figures are true, and none of the grid's rules beats it.
pub spec fn Findings.is_for(self, study: Study, night: Night) -> Bool {
  every row in @rows {
    is_true_of(row, study, night) and is_unbeaten(row, @grid, study, night)
  }
}

// The user isn't sent past a rule that can't be bettered. Otherwise, they're told to look further
// unless no rule at the edge does as well as a listed one.
pub spec fn Findings.advises_well(self, study: Study, night: Night) -> Bool {
  if any row in @rows { is_flawless(row.figures, study) } {
    not @may_lie_beyond
  } else {
    @may_lie_beyond or every row in @rows { is_clear_of_edge(row, @grid, study, night) }
  }
}

// Says whether these figures are what the rule would score on the main screen.
pub spec fn is_true_of(candidate: Candidate, study: Study, night: Night) -> Bool {
  if Trial.new(study, candidate.rule, night) returns trial {
    candidate.figures == Figures.new(trial.score)
  }
}

// Says whether the two have the same settings, apart from those that a search varies.
pub spec fn is_variant_of(rule: Rule, base: Rule) -> Bool {
  rule == Rule { ..base, window: rule.window, threshold: rule.threshold, hold: rule.hold }
}

// Says whether `rule` is `base` with one of the grid's windows, thresholds and holds.
pub spec fn is_in_grid(rule: Rule, grid: Grid, base: Rule) -> Bool {
  is_variant_of(rule, base)
    and grid.windows.has(rule.window)
    and grid.thresholds.has(rule.threshold)
    and grid.holds.has(rule.hold)
}

// Says whether none of the grid's rules, scored as on the main screen, beats this one.
spec fn is_unbeaten(row: Candidate, grid: Grid, study: Study, night: Night) -> Bool {
  every other: Rule {
    if is_in_grid(other, grid, row.rule) and Trial.new(study, other, night) returns trial {
      not beats(Figures.new(trial.score), row.figures)
    }
  }
}

// Says whether no rule at the grid's edge, scored as on the main screen, ties with this one.
spec fn is_clear_of_edge(row: Candidate, grid: Grid, study: Study, night: Night) -> Bool {
  every other: Rule {
    if is_in_grid(other, grid, row.rule)
        and is_at_edge(other.threshold, grid)
        and Trial.new(study, other, night) returns trial {
      not ties(Figures.new(trial.score), row.figures)
    }
  }
}

spec fn is_at_edge(threshold: Value, grid: Grid) -> Bool {
  threshold == grid.thresholds.first() or threshold == grid.thresholds.last()
}

spec fn is_flawless(figures: Figures, study: Study) -> Bool {
  figures.detected == study.incidents.size
    and figures.noise() == 0
    and figures.total_lag_micros == 0
}

spec fn ties(a: Figures, b: Figures) -> Bool {
  a.noise() == b.noise() and a.detected == b.detected and a.total_lag_micros == b.total_lag_micros
}
