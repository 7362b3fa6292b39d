// The thresholds, windows, holds and recoveries that the keys step through, and the grid of the
// first three that a search tries.
import ./durations
import ./rule { Length, Rule }
import ./series { Value }

// The windows, holds and recoveries that the keys step through, after 0s.
const lengths = durations.parse_list("1s 2s 5s 10s 15s 30s")
  + durations.parse_list("1m 2m 3m 4m 5m 6m 8m 10m 12m 15m 20m 30m 45m")
  + durations.parse_list("1h 90m 2h 3h 4h 6h 12h 1d 2d 3d 7d 14d 30d")

pub type Way = forward | back

// Returns none if that's outside a Value's range.
pub fn moved_threshold(threshold: Value, step: Value, steps: Int) -> Value? {
  Value.units(try Int.of(i128(step.units) * steps + threshold.units))
}

pub fn next_window(now: Length, way: Way, interval: Duration) -> Length {
  // A window of one interval holds only one reading, so it would be the same as none.
  next_length(now, way, length => length > interval)
}

pub fn next_hold_or_recovery(now: Length, way: Way, interval: Duration) -> Length {
  // Every hold up to one interval pages at the second reading, so the longest stands for them all.
  // Likewise, every such recovery clears at the second healthy one.
  shortest = lengths.last_where(length => length <= interval) else 0s
  next_length(now, way, length => length >= shortest)
}

fn next_length(now: Length, way: Way, is_useful: fn(Duration) -> Bool) -> Length {
  match way {
    :forward => lengths.first_where(length => length > now and is_useful(length)) else now
    :back => lengths.last_where(length => length < now and is_useful(length)) else 0s
  }
}

// A search tries every combination of these. Each list is in ascending order.
pub data Grid { thresholds: List<Value>, windows: List<Length>, holds: List<Length> }

const steps_each_side = 30

pub fn Grid.around(rule: Rule, step: Value, interval: Duration) -> Grid {
  var thresholds = List<Value>()
  for steps in -steps_each_side..=steps_each_side {
    if moved_threshold(rule.threshold, step, steps) is some(threshold) {
      thresholds.push(threshold)
    }
  }

  longest = max(1h, interval * 60)
  Grid {
    thresholds,
    windows: lengths_to_try(rule.window, longest, now => next_window(now, :forward, interval)),
    holds: lengths_to_try(
      rule.hold,
      longest,
      now => next_hold_or_recovery(now, :forward, interval),
    ),
  }
}

fn lengths_to_try(current: Length, longest: Duration, next: fn(Length) -> Length) -> List<Length> {
  var found: List<Length> = [0s], now: Length = 0s
  while now < next(now) <= longest {
    now = next(now)
    found.push(now)
  }

  _ = found.push_unique(current)
  found.sorted()
}

pub fn Grid.size(self) -> Int { @thresholds.size * @windows.size * @holds.size }
