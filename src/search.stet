// Tries every rule in a grid, a few at a time, so that the screen can answer keys in between.
import ./alerts { find_alerts, find_breaches, hold_clock }
import ./figures { Figures }
import ./night { Night }
import ./rule { Length, Rule }
import ./score { Timeline }
import ./series { Mean, Value }
import ./shortlist { Candidate, shortlist }
import ./steps { Grid }
import ./study { Study, Trial }

// The state is copied at each step, so the large parts are shared.
pub type Search {
  pub readonly grid: Grid,
  study: Frozen<Study>,
  start: Rule,
  timeline: Frozen<Timeline>,
  clock: Frozen<List<Duration>>,
  // A pass through the readings takes one window and threshold, and tries every hold.
  passes: List<(Length, Value)>,
  // What each pass so far has found.
  tried: List<Frozen<List<Candidate>>> = [],
  // The averages for the window of the latest pass.
  window: Length = 0s,
  means: Frozen<List<Mean>>,
}

// A step looks at about this many readings, which takes a few milliseconds.
const work_per_step = 500_000

pub fn Search.new(study: Frozen<Study>, current: Trial, step: Value, night: Night) -> Search {
  series = study.recording.series
  grid = Grid.around(current.rule, step, study.recording.interval)
  Search {
    grid,
    study,
    start: current.rule,
    timeline: Frozen.of(Timeline.new(current.replay, study.incidents, night, study.local)),
    clock: Frozen.of(hold_clock(series, current.rule.gap_after)),
    passes: grid.windows.flat_map(window => grid.thresholds.map(threshold => (window, threshold))),
    means: Frozen.of(series.means(0s)),
  }
}

pub fn Search.rules_tried(self) -> Size { @tried.size * @grid.holds.size }
pub fn Search.is_finished(self) -> Bool { @tried.size == @passes.size }

pub fn Search.advance(edit self) {
  work_per_pass = @means.size + @study.incidents.size * @grid.holds.size
  for _ in 0..work_per_step.ceil_div(work_per_pass) {
    if not @is_finished() { @make_pass() }
  }
}

fn Search.make_pass(edit self) {
  (window, threshold) = @passes[@tried.size]
  if window != @window {
    (@window, @means) = (window, Frozen.of(@study.recording.series.means(window)))
  }

  rule = Rule { ..@start, window, threshold }
  breaches = find_breaches(@means.value, rule)
  found = @grid.holds.map(hold => Candidate {
    rule: Rule { ..rule, hold },
    figures: Figures.new(@timeline.score(find_alerts(breaches, @clock.value, hold))),
  })

  @tried.push(Frozen.of(found))
}

// The rules that are worth choosing between, and where they were looked for.
pub data Findings { rows: List<Candidate>, grid: Grid }

pub fn Search.findings(self) -> Findings {
  require @is_finished()

  Findings { rows: shortlist(@tried.flat_map(found => found.value), @start.threshold), grid: @grid }
}

// Says whether a listed rule has the lowest or the highest threshold that was tried.
pub fn Findings.reaches_edge(self) -> Bool {
  @rows.any(row => [@grid.thresholds.first(), @grid.thresholds.last()].has(row.rule.threshold))
}
