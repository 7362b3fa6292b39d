// A metric's readings, and their moving average.

// Values are exact, so a metric that sits right on the threshold never drifts across it.
pub type Value = Decimal(6)

pub data Reading { at: Moment, value: Value }

pub type Series {
  pub readonly readings: List<Reading>,
  // The moments at which the data is known to stop: a row with no value, or the recording's end.
  pub readonly stops: List<Moment>,
}
  claim is_in_order(@readings) and @stops.is_sorted()

pub spec fn is_in_order(readings: [Reading]) -> Bool {
  every later in 0..readings.size {
    every earlier in 0..later { readings[earlier].at < readings[later].at }
  }
}

// Two readings disagree about this moment, as when a file mixes several hosts.
pub data Conflict { at: Moment }

// Puts the readings in order, and drops exact repeats.
pub fn Series.new(take unsorted: List<Reading>, stops: [Moment] = []) -> Series {
  // No reading is lost, changed or made up.
  claim if succeeds {
    (every reading in old unsorted { result.readings.has(reading) })
      and every reading in result.readings { (old unsorted).has(reading) }
  }

  claim if succeeds {
    every at: Moment { result.stops.has(at) == stops.has(at) }
  }

  claim fails == any one in old unsorted {
    any other in old unsorted { one.at == other.at and one.value != other.value }
  }

  unsorted.sort_by(reading => reading.at)
  var readings = List<Reading>()
  for i, reading in unsorted {
    invariant is_in_order(readings)
    invariant every done in 0..i { readings.has(unsorted[done]) }
    invariant every kept in readings { unsorted[..i].has(kept) }

    if readings.last() is some(last) and reading.at <= last.at {
      if reading != last { fail Conflict { at: reading.at } }
    } else {
      readings.push(reading)
    }
  }

  Series { readings, stops: stops.sorted() }
}

pub fn Series.first_stop_after(self, at: Moment) -> Moment? {
  claim if result is some(first) { first > at and @stops.has(first) }
  claim every stop in @stops {
    if stop > at { result is some(first) and first <= stop }
  }

  @stops.get(@stops.partition_point(stop => stop <= at))
}

// Returns how much of the wait for reading `i` counts toward a recovery. A gap is never healthy
// time, so that's none of a silence over the limit, and nothing from an empty row on.
pub fn Series.watched_before(self, i: Size, gap_after: Duration) -> Duration {
  require 0 < i < @readings.size
  claim result == watched(self, gap_after, i)

  (from, until) = (@readings[i - 1].at, @readings[i].at)
  if until - from > gap_after { return 0s }
  min(until, @first_stop_after(from) else until) - from
}

pub spec fn watched(series: Series, gap_after: Duration, i: Int) -> Duration {
  claim result >= 0s

  if not (0 < i < series.readings.size) { return 0s }
  last = series.readings[i - 1].at
  silence = series.readings[i].at - last
  if silence > gap_after { return 0s }
  if series.first_stop_after(last) is some(stop) { min(silence, stop - last) } else { silence }
}

// An average that hasn't been divided yet. The total is in a Value's smallest units.
pub data Mean { total: i128, count: Size } where count >= 1

pub fn Mean.truncated(self) -> Value {
  claim is_truncation_of(result, self)

  Value.units(Int(@total / @count))
}

// Says whether `value` is this average, with the places after the sixth cut off.
pub spec fn is_truncation_of(value: Value, mean: Mean) -> Bool {
  cut_off = mean.total - value.units * mean.count
  if mean.total >= 0 { 0 <= cut_off < mean.count } else { -mean.count < cut_off <= 0 }
}

// Says whether `mean` is the average of the newest reading in `past` and all others that are less
// than `window` older.
pub spec fn is_mean_of(mean: Mean, past: [Reading], window: Duration) -> Bool {
  first = past.size - mean.count
  first >= 0
    and mean.total == past[first..].sum(reading => reading.value.units)
    and (mean.count == 1 or past[past.size - 1].at - past[first].at < window)
    and (first == 0 or past[past.size - 1].at - past[first - 1].at >= window)
}

// Returns the average at each reading. Nothing stands in for a reading that's missing.
pub fn Series.means(self, window: Duration) -> List<Mean> {
  claim result.size == @readings.size
  claim every i in 0..result.size { is_mean_of(result[i], @readings[..i + 1], window) }

  var means = List<Mean>(), first = 0, total = i128(0)
  for newest, reading in @readings {
    invariant total == @readings[first..newest].sum(each => each.value.units)
    invariant first == 0
      or (first < newest and @readings[newest - 1].at - @readings[first - 1].at >= window)

    total += reading.value.units
    while first < newest and reading.at - @readings[first].at >= window {
      invariant total == @readings[first..newest + 1].sum(each => each.value.units)
      invariant first == 0 or reading.at - @readings[first - 1].at >= window

      total -= @readings[first].value.units
      first += 1
    }

    means.push(Mean { total, count: newest + 1 - first })
  }

  means
}
