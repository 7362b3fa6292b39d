// How often a file's rows come, and so how long a silence has to be to count as a gap.
import ./replay { Replay, never_peeks, stops_agree }
import ./rule { Rule }
import ./series { Reading, Series }

// The gap limit decides whether a silence counts toward the hold, so one that was worked out from
// the whole file would let later readings change earlier pages. It's taken from just this many
// rows, which is enough to outvote four gaps.
const opening_rows = 10

// The median, so that neither gaps nor bursts sway it. With just one row, it's a minute.
pub fn usual_interval(sorted_times: [Moment]) -> Duration {
  var intervals = List<Duration>()
  for i in 1..sorted_times.size { intervals.push(sorted_times[i] - sorted_times[i - 1]) }
  if intervals.is_empty() { return 1m }
  intervals.sort()
  intervals[(intervals.size - 1) / 2]
}

// One missed reading makes a gap, but one that's a little late doesn't.
pub fn guess_gap_limit(sorted_times: [Moment]) -> Duration {
  usual_interval(sorted_times.first_items(opening_rows)) * 3 / 2
}

// This many silences in a row are a pace that the gap limit doesn't suit, and not just an outage.
const sparse_silences = 10

// Says whether each of the ten readings after `start` comes more than `limit` after the one before.
spec fn is_sparse_from(readings: [Reading], start: Int, limit: Duration) -> Bool {
  0 <= start < readings.size - 10
    and every i in start + 1..=start + 10 { readings[i].at - readings[i - 1].at > limit }
}

// Finds the reading that the first such stretch starts from. No hold or recovery can run there.
pub fn find_sparse_stretch(readings: [Reading], limit: Duration) -> Size? {
  claim if result is some(first) { is_sparse_from(readings, first, limit) }
  claim every start in 0..readings.size {
    if is_sparse_from(readings, start, limit) { result is some(first) and first <= start }
  }

  var first = 0
  for i in 1..readings.size {
    invariant first < i <= first + sparse_silences

    if readings[i].at - readings[i - 1].at <= limit { first = i }
    if i - first == sparse_silences { return first }
  }

  none
}

// Two files whose first ten rows have the same times get the same gap limit. So with that limit, as
// with one that the user chose, nothing after a reading changes the phase there.
pub proof fn guess_never_peeks(
  a: Series,
  a_times: [Moment],
  b: Series,
  b_times: [Moment],
  a_rule: Rule,
  b_rule: Rule,
  i: Size,
) {
  require a_times.size >= 10, b_times.size >= 10, a_times[..10] == b_times[..10]
  require a_rule.gap_after == guess_gap_limit(a_times), b_rule.gap_after == guess_gap_limit(b_times)
  require b_rule == Rule { ..a_rule, gap_after: b_rule.gap_after }
  require i < a.readings.size, i < b.readings.size
  require every seen in 0..=i { a.readings[seen] == b.readings[seen] }
  require a_rule.recovery == 0s or stops_agree(a, b, a.readings[i].at)
  claim a_rule.gap_after == b_rule.gap_after
  claim a.means(a_rule.window)[i] == b.means(b_rule.window)[i]
    and Replay.new(a, a_rule).samples[i].phase == Replay.new(b, b_rule).samples[i].phase

  // This step keeps the proof quick.
  prove a_rule == b_rule

  never_peeks(a, b, a_rule, i)
}
