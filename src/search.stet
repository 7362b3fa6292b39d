// Tries every rule in a grid, a few at a time, so that the screen can answer keys in between.
import cores
import ./alerts { find_alerts, find_breaches, hold_clock }
import ./figures { Figures }
import ./night { Night }
import ./rule { Length, Rule }
import ./score { Timeline }
import ./series { Mean, Value }
import ./shortlist { Candidate, shortlist }
import ./steps { Grid }
import ./study { Study, Trial }

// The state is copied at each step, so the large parts are shared.
pub type Search {
  pub readonly grid: Grid,
  study: Frozen<Study>,
  start: Rule,
  timeline: Frozen<Timeline>,
  clock: Frozen<List<Int>>,
  // A pass through the readings takes one window and threshold, and tries every hold.
  passes: List<(Length, Value)>,
  // What each pass so far has found.
  tried: List<Frozen<List<Candidate>>> = [],
  // The averages for the window of the latest pass.
  window: Length = 0s,
  means: Frozen<List<Mean>>,
}

// A step looks at about this many readings, which takes well under the second that Esc may wait.
const work_per_step = 2_000_000

pub fn Search.new(study: Frozen<Study>, current: Trial, step: Value, night: Night) -> Search {
  series = study.recording.series
  grid = Grid.around(current.rule, step, study.recording.interval)
  Search {
    grid,
    study,
    start: current.rule,
    timeline: Frozen.of(Timeline.new(current.replay, study.incidents, night, study.local)),
    clock: Frozen.of(hold_clock(series, current.rule.gap_after)),
    passes: grid.windows.flat_map(window => grid.thresholds.map(threshold => (window, threshold))),
    means: Frozen.of(series.means(0s)),
  }
}

pub fn Search.rules_tried(self) -> Size { @tried.size * @grid.holds.size }
pub fn Search.is_finished(self) -> Bool { @tried.size == @passes.size }

// Makes the next few passes that share a window, side by side.
pub fn Search.advance(edit self) {
  require not @is_finished()

  (window, _) = @passes[@tried.size]
  if window != @window {
    (@window, @means) = (window, Frozen.of(@study.recording.series.means(window)))
  }

  work_per_pass = @means.size + @study.incidents.size * @grid.holds.size
  next = @passes[@tried.size..].first_items(work_per_step.ceil_div(work_per_pass))
  batch = next[..next.find_where(pass => pass.0 != window) else next.size]
  found = cores.map(batch, pass => @try_holds(Rule { ..@start, window, threshold: pass.1 }))
  for each in take found { @tried.push(Frozen.of(each)) }
}

fn Search.try_holds(self, rule: Rule) -> List<Candidate> {
  breaches = find_breaches(@means.value, rule)
  @grid.holds.map(hold => Candidate {
    rule: Rule { ..rule, hold },
    figures: Figures.new(@timeline.score(find_alerts(breaches, @clock.value, hold))),
  })
}

// The rules that are worth choosing between, and where they were looked for.
pub data Findings { rows: List<Candidate>, grid: Grid }

pub fn Search.findings(self) -> Findings {
  require @is_finished()

  Findings { rows: shortlist(@tried.flat_map(found => found.value), @start.threshold), grid: @grid }
}

// Says whether a listed rule has the lowest or the highest threshold that was tried.
pub fn Findings.reaches_edge(self) -> Bool {
  @rows.any(row => [@grid.thresholds.first(), @grid.thresholds.last()].has(row.rule.threshold))
}
