// Tries every rule in a grid, a few at a time, so that the screen can answer keys in between.
import cores
import ./alerts {
  Stretch, alerts_match_replay, are_alerts_of, are_breaches_of, are_clearings_of, build_hold_clock,
  build_recovery_clock, find_alerts, find_breaches, find_clearings, is_hold_clock_of,
  is_recovery_clock_of,
}
import ./figures { Figures }
import ./findings { Findings, is_in_grid, is_true_of, is_variant_of }
import ./night { Night }
import ./replay { Replay }
import ./rule { Length, Rule }
import ./score { Timeline, quick_score_is_exact, times_rise }
import ./series { Mean, Value }
import ./shortlist { Candidate }
import ./steps { Grid }
import ./study { Study, Trial }

// The state is copied at each step, so the large parts are shared.
pub type Search {
  pub readonly grid: Grid,
  pub readonly study: Frozen<Study>,
  pub readonly night: Night,
  start: Rule,
  timeline: Frozen<Timeline>,
  hold_clock: Frozen<List<Int>>,
  recovery_clock: Frozen<List<Int>>,
  // A pass through the readings takes one window and threshold, and tries every hold.
  passes: List<(Length, Value)>,
  // What each pass so far has found.
  tried: List<Frozen<List<Candidate>>> = [],
  // The averages for the window of the latest pass.
  window: Length = 0s,
  means: Frozen<List<Mean>>,
}
  // What's kept from one rule to the next is never out of date.
  claim @study.recording.series.means(@window) returns _
    and @means.value == @study.recording.series.means(@window)
  claim is_hold_clock_of(@hold_clock.value, @study.recording.series, @start.gap_after)
  claim is_recovery_clock_of(@recovery_clock.value, @study.recording.series, @start.gap_after)
  claim Replay.new(@study.recording.series, @start) returns _
    and @timeline.is_for(
      Replay.new(@study.recording.series, @start).samples,
      @study.incidents,
      @night,
      @study.local,
    )

  // Every combination has its turn, and its figures are true.
  claim every found in @tried {
    every each in found.value { is_true_of(each, @study.value, @night) }
  }
  claim every window in @grid.windows {
    every threshold in @grid.thresholds { @passes.has((window, threshold)) }
  }
  claim @tried.size <= @passes.size
    and every i, found in @tried { are_holds_of(found.value, @passes[i], @start, @grid.holds) }

spec fn are_holds_of(
  found: [Candidate],
  pass: (Length, Value),
  start: Rule,
  holds: [Length],
) -> Bool {
  found.size == holds.size and every i, hold in holds {
    found[i].rule == Rule { ..start, window: pass.0, threshold: pass.1, hold }
  }
}

// A step looks at about this many readings, which takes well under the second that Esc may wait.
const work_per_step = 2_000_000

pub fn Search.new(study: Frozen<Study>, current: Trial, step: Value, night: Night) -> Search {
  proved require current.is_for(study.value, night)
  claim identical(result.study, study) and result.night == night

  series = study.recording.series
  grid = Grid.around(current.rule, step, study.recording.interval)
  Search {
    grid,
    study,
    night,
    start: current.rule,
    timeline: Frozen.of(Timeline.new(current.replay, study.incidents, night, study.local)),
    hold_clock: Frozen.of(build_hold_clock(series, current.rule.gap_after)),
    recovery_clock: Frozen.of(build_recovery_clock(series, current.rule.gap_after)),
    passes: grid.windows.flat_map(window => grid.thresholds.map(threshold => (window, threshold))),
    means: Frozen.of(series.means(0s)),
  }
}

pub fn Search.rules_tried(self) -> Size { @tried.size * @grid.holds.size }
pub fn Search.is_finished(self) -> Bool { @tried.size == @passes.size }

// Makes the next few passes that share a window, side by side.
pub fn Search.advance(edit self) {
  require not @is_finished()
  claim identical(@study, old @study) and @night == old @night

  (window, _) = @passes[@tried.size]
  if window != @window {
    (@window, @means) = (window, Frozen.of(@study.recording.series.means(window)))
  }

  work_per_pass = @means.size + @study.incidents.size * @grid.holds.size
  next = @passes[@tried.size..].first_items(work_per_step.ceil_div(work_per_pass))
  batch = next[..next.find_where(pass => pass.0 != window) else next.size]
  found = cores.map(batch, pass => @try_holds(pass.1))
  for each in take found { @tried.push(Frozen.of(each)) }
}

fn Search.try_holds(self, threshold: Value) -> List<Candidate> {
  claim every each in result { is_true_of(each, @study.value, @night) }
  claim are_holds_of(result, (@window, threshold), @start, @grid.holds)

  rule = Rule { ..@start, window: @window, threshold }
  breaches = find_breaches(@means.value, rule)
  clearings = find_clearings(breaches, @recovery_clock.value, rule.recovery)
  var found = List<Candidate>()
  for hold in @grid.holds {
    found.push(@try_rule(Rule { ..rule, hold }, breaches, clearings))
  }

  found
}

fn Search.try_rule(self, rule: Rule, breaches: [Stretch], clearings: [Size]) -> Candidate {
  proved require rule.window == @window and rule.gap_after == @start.gap_after
  proved require are_breaches_of(breaches, @means.value, rule)
  proved require are_clearings_of(clearings, breaches, @recovery_clock.value, rule.recovery)
  claim result.rule == rule and is_true_of(result, @study.value, @night)

  alerts = find_alerts(breaches, clearings, @hold_clock.value, rule.hold)
  score = @timeline.score(alerts)
  prove if Trial.new(@study.value, rule, @night) returns trial { score == trial.score } by {
    replay = Trial.new(@study.value, rule, @night).replay
    alerts_match_replay(
      @study.recording.series, rule, breaches, clearings, @hold_clock.value, @recovery_clock.value,
    )
    prove are_alerts_of(alerts, replay.samples)

    // The timeline was made for the first rule, but the spans depend only on the gap limit.
    first = Replay.new(@study.recording.series, @start)
    prove every i, sample in replay.samples { sample.span == first.samples[i].span }
    quick_score_is_exact(@timeline.value, alerts, replay, @study.incidents, @night, @study.local)
  }

  Candidate { rule, figures: Figures.new(score) }
}

pub fn Search.findings(self) -> Findings {
  require @is_finished()
  claim result.grid == @grid and result.is_for(@study.value, @night)
  claim result.advises_well(@study.value, @night)
  claim result.rows.is_empty() == every found in @tried {
    every each in found.value { each.figures.detected == 0 }
  }

  Findings.new(@candidates(), @grid, @start.threshold, @study.value)
}

// Returns what all the passes found. The findings can speak for the whole grid because its rules
// are all here, with their true figures.
fn Search.candidates(self) -> List<Candidate> {
  require @is_finished()
  claim every each in result {
    is_true_of(each, @study.value, @night) and is_variant_of(each.rule, @start)
  }

  claim every rule: Rule {
    if is_in_grid(rule, @grid, @start) {
      any each in result { each.rule == rule }
    }
  } by {
    // Each rule is in its pass, at the place of its hold. Saying so keeps the proof quick.
    if @passes.find((rule.window, rule.threshold)) is some(pass)
        and @grid.holds.find(rule.hold) is some(place) {
      prove result.has(@tried[pass].value[place])
    }
  }

  @tried.flat_map(found => found.value)
}
