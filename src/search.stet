// Tries every rule in a grid, a few at a time, so that the screen can answer keys in between.
import cores
import ./alerts {
  Stretch, alerts_match_replay, are_alerts_of, are_breaches_of, are_clearings_of, build_hold_clock,
  build_recovery_clock, find_alerts, find_breaches, find_clearings, is_hold_clock_of,
  is_recovery_clock_of,
}
import ./figures { Figures }
import ./night { Night }
import ./replay { Replay }
import ./rule { Length, Rule }
import ./score { Timeline, quick_score_is_exact, times_rise }
import ./series { Mean, Value }
import ./shortlist { Candidate, beats, shortlist }
import ./steps { Grid }
import ./study { Study, Trial }

// The state is copied at each step, so the large parts are shared.
pub type Search {
  pub readonly grid: Grid,
  pub readonly study: Frozen<Study>,
  pub readonly night: Night,
  start: Rule,
  timeline: Frozen<Timeline>,
  hold_clock: Frozen<List<Int>>,
  recovery_clock: Frozen<List<Int>>,
  // A pass through the readings takes one window and threshold, and tries every hold.
  passes: List<(Length, Value)>,
  // What each pass so far has found.
  tried: List<Frozen<List<Candidate>>> = [],
  // The averages for the window of the latest pass.
  window: Length = 0s,
  means: Frozen<List<Mean>>,
}
  // What's kept from one rule to the next is never out of date.
  claim @study.recording.series.means(@window) returns _
    and @means.value == @study.recording.series.means(@window)
  claim is_hold_clock_of(@hold_clock.value, @study.recording.series, @start.gap_after)
  claim is_recovery_clock_of(@recovery_clock.value, @study.recording.series, @start.gap_after)
  claim Replay.new(@study.recording.series, @start) returns _
    and @timeline.is_for(
      Replay.new(@study.recording.series, @start).samples,
      @study.incidents,
      @night,
      @study.local,
    )

  // Every combination has its turn, and its figures are true.
  claim every found in @tried {
    every each in found.value { is_true_of(each, @study.value, @night) }
  }
  claim every window in @grid.windows {
    every threshold in @grid.thresholds { @passes.has((window, threshold)) }
  }
  claim @tried.size <= @passes.size
    and every i, found in @tried { are_holds_of(found.value, @passes[i], @start, @grid.holds) }

spec fn are_holds_of(
  found: [Candidate],
  pass: (Length, Value),
  start: Rule,
  holds: [Length],
) -> Bool {
  found.size == holds.size and every i, hold in holds {
    found[i].rule == Rule { ..start, window: pass.0, threshold: pass.1, hold }
  }
}

// Says whether these figures are what the rule would score on the main screen.
spec fn is_true_of(candidate: Candidate, study: Study, night: Night) -> Bool {
  if Trial.new(study, candidate.rule, night) returns trial {
    candidate.figures == Figures.new(trial.score)
  }
}

// A step looks at about this many readings, which takes well under the second that Esc may wait.
const work_per_step = 2_000_000

pub fn Search.new(study: Frozen<Study>, current: Trial, step: Value, night: Night) -> Search {
  proved require current.is_for(study.value, night)
  claim identical(result.study, study) and result.night == night

  series = study.recording.series
  grid = Grid.around(current.rule, step, study.recording.interval)
  Search {
    grid,
    study,
    night,
    start: current.rule,
    timeline: Frozen.of(Timeline.new(current.replay, study.incidents, night, study.local)),
    hold_clock: Frozen.of(build_hold_clock(series, current.rule.gap_after)),
    recovery_clock: Frozen.of(build_recovery_clock(series, current.rule.gap_after)),
    passes: grid.windows.flat_map(window => grid.thresholds.map(threshold => (window, threshold))),
    means: Frozen.of(series.means(0s)),
  }
}

pub fn Search.rules_tried(self) -> Size { @tried.size * @grid.holds.size }
pub fn Search.is_finished(self) -> Bool { @tried.size == @passes.size }

// Makes the next few passes that share a window, side by side.
pub fn Search.advance(edit self) {
  require not @is_finished()
  claim identical(@study, old @study) and @night == old @night

  (window, _) = @passes[@tried.size]
  if window != @window {
    (@window, @means) = (window, Frozen.of(@study.recording.series.means(window)))
  }

  work_per_pass = @means.size + @study.incidents.size * @grid.holds.size
  next = @passes[@tried.size..].first_items(work_per_step.ceil_div(work_per_pass))
  batch = next[..next.find_where(pass => pass.0 != window) else next.size]
  found = cores.map(batch, pass => @try_holds(pass.1))
  for each in take found { @tried.push(Frozen.of(each)) }
}

fn Search.try_holds(self, threshold: Value) -> List<Candidate> {
  claim every each in result { is_true_of(each, @study.value, @night) }
  claim are_holds_of(result, (@window, threshold), @start, @grid.holds)

  rule = Rule { ..@start, window: @window, threshold }
  breaches = find_breaches(@means.value, rule)
  clearings = find_clearings(breaches, @recovery_clock.value, rule.recovery)
  var found = List<Candidate>()
  for hold in @grid.holds {
    found.push(@try_rule(Rule { ..rule, hold }, breaches, clearings))
  }

  found
}

fn Search.try_rule(self, rule: Rule, breaches: [Stretch], clearings: [Size]) -> Candidate {
  proved require rule.window == @window and rule.gap_after == @start.gap_after
  proved require are_breaches_of(breaches, @means.value, rule)
  proved require are_clearings_of(clearings, breaches, @recovery_clock.value, rule.recovery)
  claim result.rule == rule and is_true_of(result, @study.value, @night)

  alerts = find_alerts(breaches, clearings, @hold_clock.value, rule.hold)
  score = @timeline.score(alerts)
  prove if Trial.new(@study.value, rule, @night) returns trial { score == trial.score } by {
    replay = Trial.new(@study.value, rule, @night).replay
    alerts_match_replay(
      @study.recording.series, rule, breaches, clearings, @hold_clock.value, @recovery_clock.value,
    )
    prove are_alerts_of(alerts, replay.samples)

    // The timeline was made for the first rule, but the spans depend only on the gap limit.
    first = Replay.new(@study.recording.series, @start)
    prove every i, sample in replay.samples { sample.span == first.samples[i].span }
    quick_score_is_exact(@timeline.value, alerts, replay, @study.incidents, @night, @study.local)
  }

  Candidate { rule, figures: Figures.new(score) }
}

// The rules that are worth choosing between, and where they were looked for.
pub data Findings {
  rows: List<Candidate>,
  grid: Grid,
  // Whether there's reason to look for better rules outside the grid's thresholds.
  may_lie_beyond: Bool,
}

spec fn holds_up_to(row: Candidate, other: Rule, study: Study, night: Night) -> Bool {
  if Trial.new(study, other, night) returns trial {
    not beats(Figures.new(trial.score), row.figures)
  }
}

// Says whether none of the grid's rules, scored as on the main screen, beats this one.
spec fn is_unbeaten(row: Candidate, grid: Grid, study: Study, night: Night) -> Bool {
  every window in grid.windows {
    every threshold in grid.thresholds {
      every hold in grid.holds {
        holds_up_to(row, Rule { ..row.rule, window, threshold, hold }, study, night)
      }
    }
  }
}

pub spec fn Findings.is_for(self, study: Study, night: Night) -> Bool {
  every row in @rows {
    is_true_of(row, study, night) and is_unbeaten(row, @grid, study, night)
  }
}

spec fn is_flawless(figures: Figures, study: Study) -> Bool {
  figures.detected == study.incidents.size
    and figures.noise() == 0
    and figures.total_lag_micros == 0
}

spec fn ties(a: Figures, b: Figures) -> Bool {
  a.noise() == b.noise() and a.detected == b.detected and a.total_lag_micros == b.total_lag_micros
}

spec fn is_at_edge(threshold: Value, grid: Grid) -> Bool {
  threshold == grid.thresholds.first() or threshold == grid.thresholds.last()
}

spec fn differs_from(row: Candidate, other: Rule, study: Study, night: Night) -> Bool {
  if Trial.new(study, other, night) returns trial {
    not ties(Figures.new(trial.score), row.figures)
  }
}

// Says whether no rule at the grid's edge, scored as on the main screen, ties with this one.
spec fn is_clear_of_edge(row: Candidate, grid: Grid, study: Study, night: Night) -> Bool {
  every window in grid.windows {
    every threshold in grid.thresholds {
      every hold in grid.holds {
        if is_at_edge(threshold, grid) {
          differs_from(row, Rule { ..row.rule, window, threshold, hold }, study, night)
        }
      }
    }
  }
}

pub fn Search.findings(self) -> Findings {
  require @is_finished()
  claim result.grid == @grid and result.is_for(@study.value, @night)
  claim result.rows.is_empty() == every found in @tried {
    every each in found.value { each.figures.detected == 0 }
  }

  // The user isn't sent past a rule that can't be bettered. Otherwise, they're told to look further
  // unless no rule at the edge does as well as a listed one.
  claim if any row in result.rows { is_flawless(row.figures, @study.value) } {
    not result.may_lie_beyond
  } else {
    result.may_lie_beyond
      or every row in result.rows { is_clear_of_edge(row, @grid, @study.value, @night) }
  }

  tried = @tried.flat_map(found => found.value)
  prove every each in tried {
    is_true_of(each, @study.value, @night)
      and each.rule.direction == @start.direction
      and each.rule.recovery == @start.recovery
      and each.rule.gap_after == @start.gap_after
  }

  prove every window in @grid.windows {
    every threshold in @grid.thresholds {
      every h, hold in @grid.holds {
        any each in tried { each.rule == Rule { ..@start, window, threshold, hold } }
      }
    }
  } by {
    if @passes.find((window, threshold)) is some(pass) { prove tried.has(@tried[pass].value[h]) }
  }

  rows = shortlist(tried, @start.threshold)
  prove every row in rows {
    every window in @grid.windows {
      every threshold in @grid.thresholds {
        every hold in @grid.holds {
          holds_up_to(row, Rule { ..row.rule, window, threshold, hold }, @study.value, @night)
        }
      }
    }
  } by {
    rule = Rule { ..@start, window, threshold, hold }
    prove rule == Rule { ..row.rule, window, threshold, hold }
    prove any each in tried { each.rule == rule }
  }

  prove every row in rows {
    every window in @grid.windows {
      every threshold in @grid.thresholds {
        every hold in @grid.holds {
          any each in tried { each.rule == Rule { ..row.rule, window, threshold, hold } }
        }
      }
    }
  } by {
    prove Rule { ..@start, window, threshold, hold } == Rule { ..row.rule, window, threshold, hold }
  }

  Findings { rows, grid: @grid, may_lie_beyond: may_lie_beyond(rows, tried, @grid, @study.value) }
}

fn may_lie_beyond(rows: [Candidate], tried: [Candidate], grid: Grid, study: Study) -> Bool {
  claim result
    == (not (any row in rows { is_flawless(row.figures, study) }) and any each in tried {
      is_at_edge(each.rule.threshold, grid) and any row in rows { ties(each.figures, row.figures) }
    })

  if rows.any(row => row.merit() == (0, -study.incidents.size, 0)) { return false }

  // Ties go to the threshold that's nearest the middle, so a rule at the edge is seldom listed.
  edges = [grid.thresholds.first(), grid.thresholds.last()]
  tried.any(each => edges.has(each.rule.threshold) and rows.any(row => row.merit() == each.merit()))
}
