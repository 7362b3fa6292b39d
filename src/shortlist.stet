// Picks the rules that are worth choosing between, out of all that were tried.
import ./figures { Figures }
import ./rule { Rule }
import ./series { Value }

pub data Candidate { rule: Rule, figures: Figures }

// Lags are only compared between rules that detect as many, so their totals stand for their means.
fn Candidate.merit(self) -> (Int, Int, i128) {
  (@figures.noise(), -@figures.detected, @figures.total_lag_micros)
}

fn Candidate.tie_break(self, current: Value) -> (Duration, Duration, Duration, i128, Value) {
  distance = (i128(@rule.threshold.units) - current.units).abs()
  (@figures.firing_time, @rule.window, @rule.hold, distance, @rule.threshold)
}

// Says whether a rule gains enough on the last one listed to be worth any more noise.
fn is_worth_listing(next: Figures, last: Figures) -> Bool {
  if next.detected != last.detected { return next.detected > last.detected }
  last.total_lag_micros > 0 and next.total_lag_micros * 10 <= last.total_lag_micros * 9
}

// The quietest comes first. Ties go to the threshold that's nearest to `current`.
pub fn shortlist(tried: [Candidate], current: Value) -> List<Candidate> {
  var ranked = tried.filter(each => each.figures.detected > 0)
  ranked.sort_by(each => (each.merit(), each.tie_break(current)))

  var listed = List<Candidate>()
  for next in ranked {
    if listed.last() is some(last) and not is_worth_listing(next.figures, last.figures) { continue }
    listed.push(next)
  }

  listed
}
