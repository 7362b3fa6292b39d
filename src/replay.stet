// Plays a series against a rule, one reading at a time, as a live monitor would have seen it.
part replay_promises

import ./rule { Phase, Rule }
import ./series { Mean, Series, Value, is_truncation_of, watched }

// A stretch of time that includes `from`, but not `until`.
pub data Span { from: Moment, until: Moment }

pub spec fn Span.has(self, at: Moment) -> Bool { @from <= at < @until }

pub fn Span.length(self) -> Duration { @until - @from }
pub fn Span.middle(self) -> Moment { @from + @length() / 2 }

// Returns one of `count` equal parts, which together cover it exactly.
pub fn Span.part(self, index: Int, count: Int) -> Span {
  require 0 <= index < count
  claim if @from <= @until { @from <= result.from <= result.until <= @until }

  micros = i128(@length().micros())
  Span {
    from: @from + 1us * Int(micros * index / count),
    until: @from + 1us * Int(micros * (index + 1) / count),
  }
}

pub fn Span.overlaps(self, other: Span) -> Bool {
  // They share some time. Merely touching isn't enough.
  claim if @from < @until and other.from < other.until {
    result == (max(@from, other.from) < min(@until, other.until))
  }

  @from < other.until and other.from < @until
}

// What was known from one reading until the next, or until it went stale or the data stopped. Time
// that no sample covers is a gap, and has no phase at all.
pub data Sample { span: Span, value: Value, average: Value, phase: Phase }

pub fn Sample.is_page(self) -> Bool { @phase == :firing(@span.from) }

pub spec fn sample_micros(sample: Sample) -> Int {
  sample.span.until.micros() - sample.span.from.micros()
}

// All the time that these samples cover, which leaves out any gaps between them.
pub spec fn micros_with_data(samples: [Sample]) -> Int {
  samples.sum(sample => sample_micros(sample))
}

pub type Replay { pub readonly samples: List<Sample> }
  claim is_in_order(@samples) and alerts_are_whole(@samples)

pub spec fn is_in_order(samples: [Sample]) -> Bool {
  every later in 0..samples.size {
    samples[later].span.from <= samples[later].span.until
      and every earlier in 0..later { samples[earlier].span.until <= samples[later].span.from }
  }
}

// An alert begins with its page, and then runs without a break in the samples.
pub spec fn alerts_are_whole(samples: [Sample]) -> Bool {
  every i, sample in samples {
    if sample.phase is :firing(paged_at) {
      if i > 0 and samples[i - 1].phase is :firing(_) {
        samples[i - 1].phase == sample.phase and paged_at < samples[i - 1].span.until
      } else {
        paged_at == sample.span.from
      }
    }
  }
}

// How long the breach at reading `i` has been seen to last, less any silence over the limit.
pub spec fn lasted(series: Series, means: [Mean], rule: Rule, i: Int) -> Duration {
  if not (0 < i < min(means.size, series.readings.size)) { return 0s }
  if not rule.is_breached_by(means[i - 1]) { return 0s }
  silence = series.readings[i].at - series.readings[i - 1].at
  lasted(series, means, rule, i - 1) + if silence <= rule.gap_after { silence } else { 0s }
}

// How long the average has been seen to stay healthy by reading `i`, from the first such reading.
pub spec fn recovered(series: Series, means: [Mean], rule: Rule, i: Int) -> Duration {
  claim result >= 0s

  if not (0 < i < min(means.size, series.readings.size)) { return 0s }
  if rule.is_breached_by(means[i - 1]) or rule.is_breached_by(means[i]) { return 0s }
  recovered(series, means, rule, i - 1) + watched(series, rule.gap_after, i)
}

// The phase that the spec asks for at reading `i`.
pub spec fn due_phase(series: Series, means: [Mean], rule: Rule, i: Int) -> Phase {
  if not (0 <= i < min(means.size, series.readings.size)) { return :healthy }
  is_breached = rule.is_breached_by(means[i])
  if due_phase(series, means, rule, i - 1) is :firing(paged_at) {
    if is_breached or recovered(series, means, rule, i) < rule.recovery { return :firing(paged_at) }
  }

  if not is_breached { return :healthy }
  so_far = lasted(series, means, rule, i)
  if so_far >= rule.hold { :firing(series.readings[i].at) } else { :pending(so_far) }
}

// The time for which reading `i` is the latest, isn't stale, and the data hasn't stopped.
fn current_span(series: Series, rule: Rule, i: Size) -> Span {
  require i < series.readings.size
  claim result.from == series.readings[i].at and result.until <= result.from + rule.gap_after
  claim result.until == result.from + rule.gap_after
    or result.until == series.readings.get(i + 1)?.at
    or result.until == series.first_stop_after(result.from)

  from = series.readings[i].at
  var until = from + rule.gap_after
  if series.readings.get(i + 1) is some(next) { until = min(until, next.at) }
  if series.first_stop_after(from) is some(stop) { until = min(until, stop) }
  Span { from, until }
}

pub fn Replay.new(series: Series, rule: Rule) -> Replay {
  claim result.samples.size == series.readings.size
  claim every i, sample in result.samples {
    sample.span == current_span(series, rule, i)
      and sample.phase == due_phase(series, series.means(rule.window), rule, i)
  }

  claim every i, sample in result.samples {
    sample.value == series.readings[i].value
      and is_truncation_of(sample.average, series.means(rule.window)[i])
  }

  means = series.means(rule.window)
  var samples = List<Sample>(), phase = Phase.healthy, healthy_for = 0s
  samples.reserve(means.size)
  for i, reading in series.readings {
    invariant samples.size == i and is_in_order(samples) and alerts_are_whole(samples)
    invariant phase == due_phase(series, means, rule, i - 1)
    invariant if phase is :firing(_) { healthy_for == recovered(series, means, rule, i - 1) }
    invariant every done, sample in samples {
      sample.span == current_span(series, rule, done)
        and sample.phase == due_phase(series, means, rule, done)
    }

    silence = if i == 0 { 0s } else { reading.at - series.readings[i - 1].at }
    if rule.is_breached_by(means[i]) {
      phase = rule.continue_breach(phase, silence, reading.at)
      healthy_for = 0s
    } else {
      is_recovering = phase is :firing(_) and not rule.is_breached_by(means[i - 1])
      if is_recovering { healthy_for += series.watched_before(i, rule.gap_after) }
      phase = rule.continue_recovery(phase, healthy_for)
    }

    span = current_span(series, rule, i)
    samples.push(Sample { span, value: reading.value, average: means[i].truncated(), phase })
  }

  Replay { samples }
}

// Returns the samples that say something about this time.
pub fn Replay.during(self, span: Span) -> [Sample] {
  claim every sample in result { sample.span.overlaps(span) and @samples.has(sample) }
  claim every sample in @samples {
    if sample.span.overlaps(span) { result.has(sample) }
  }

  (first, end) = @positions_during(span)
  @samples[first..end]
}

pub fn Replay.positions_during(self, span: Span) -> (Size, Size) {
  claim result.0 <= result.1 <= @samples.size
  claim every i, sample in @samples { (result.0 <= i < result.1) == sample.span.overlaps(span) }

  first = @samples.partition_point(sample => sample.span.until <= span.from)
  end = @samples.partition_point(sample => sample.span.from < span.until)
  (first, max(first, end))
}

pub fn Replay.is_firing_during(self, span: Span) -> Bool {
  claim result
    == any sample in @samples { sample.phase is :firing(_) and sample.span.overlaps(span) }

  @during(span).any(sample => sample.phase is :firing(_))
}

pub spec fn Replay.is_gap(self, at: Moment) -> Bool {
  every sample in @samples { not sample.span.has(at) }
}

// Says whether any of this time lies in a gap, or outside the recording.
pub fn Replay.has_gap(self, span: Span) -> Bool {
  claim result == any at: Moment { span.has(at) and @is_gap(at) }

  (first, end) = @positions_during(span)
  var known_until = span.from
  for i in first..end {
    invariant known_until == if i == first { span.from } else { @samples[i - 1].span.until }
    invariant every at: Moment {
      if span.from <= at < known_until { not @is_gap(at) }
    }

    if @samples[i].span.from > known_until { return true }

    known_until = @samples[i].span.until
  }

  known_until < span.until
}
