// Picks the rules that are worth choosing between, out of all that were tried.
import ./figures { Figures }
import ./rule { Rule }
import ./series { Value }

pub data Candidate { rule: Rule, figures: Figures }

// Lags are only compared between rules that detect as many, so their totals stand for their means.
pub fn Candidate.merit(self) -> (Int, Int, i128) {
  (@figures.noise(), -@figures.detected, @figures.total_lag_micros)
}

fn Candidate.tie_break(self, current: Value) -> (Duration, Duration, Duration, i128, Value) {
  distance = (i128(@rule.threshold.units) - current.units).abs()
  (@figures.firing_time, @rule.window, @rule.hold, distance, @rule.threshold)
}

// Says whether `a` detects more than `b`, or as many with a lag that's lower by a tenth or more.
spec fn gains_on(a: Figures, b: Figures) -> Bool {
  a.detected > b.detected
    or (a.detected == b.detected
      and b.total_lag_micros > 0
      and (b.total_lag_micros - a.total_lag_micros) * 10 >= b.total_lag_micros)
}

// Says whether a rule gains enough on the last one listed to be worth any more noise.
fn is_worth_listing(next: Figures, last: Figures) -> Bool {
  claim result == gains_on(next, last)

  if next.detected != last.detected { return next.detected > last.detected }
  last.total_lag_micros > 0 and next.total_lag_micros * 10 <= last.total_lag_micros * 9
}

// Says whether `a` is better in noise, detected or lag, and no worse in the other two. The mean
// lags are compared exactly, by multiplying out. A rule that detects nothing beats none.
pub spec fn beats(a: Figures, b: Figures) -> Bool {
  (a_lag, b_lag) = (a.total_lag_micros * b.detected, b.total_lag_micros * a.detected)
  a.noise() <= b.noise()
    and a.detected >= b.detected
    and a_lag <= b_lag
    and (a.noise() < b.noise() or a.detected > b.detected or a_lag < b_lag)
}

spec fn stands_for(row: Figures, other: Figures) -> Bool {
  row.noise() <= other.noise() and not gains_on(other, row)
}

// The quietest comes first. Ties go to the threshold that's nearest to `current`.
pub fn shortlist(tried: [Candidate], current: Value) -> List<Candidate> {
  claim every row in result { tried.has(row) and row.figures.detected > 0 }
  claim result.is_empty() == every each in tried { each.figures.detected == 0 }
  claim every row in result {
    every each in tried { not beats(each.figures, row.figures) }
  }

  // Nor is a good rule hidden: there's always a row that's no noisier, and that it doesn't gain on.
  claim every each in tried {
    each.figures.detected == 0 or any row in result { stands_for(row.figures, each.figures) }
  }

  var ranked = tried.filter(each => each.figures.detected > 0)
  ranked.sort_by(each => (each.merit(), each.tie_break(current)))

  var listed = List<Candidate>()
  for i, next in ranked {
    invariant listed.is_empty() == (i == 0) and every row in listed { ranked[..i].has(row) }
    invariant every done in 0..i {
      not gains_on(ranked[done].figures, listed[listed.size - 1].figures)
    }

    invariant every done in 0..i {
      any row in listed { stands_for(row.figures, ranked[done].figures) }
    }

    // A rule that beat `next` would have come earlier, and then `next` would gain on nothing.
    invariant every row in listed {
      every each in ranked { not beats(each.figures, row.figures) }
    }

    if listed.last() is some(last) and not is_worth_listing(next.figures, last.figures) { continue }
    listed.push(next)
  }

  listed
}
