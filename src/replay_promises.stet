// The harms that a replay can never do, stated without the steps of the rule.
part of replay

// Two series that agree up to some reading have the same average and phase there, whatever comes
// after it. Their empty rows up to then matter only to a recovery.
pub proof fn never_peeks(a: Series, b: Series, rule: Rule, i: Size) {
  require i < a.readings.size, i < b.readings.size
  require every seen in 0..=i { a.readings[seen] == b.readings[seen] }
  require rule.recovery == 0s or stops_agree(a, b, a.readings[i].at)
  claim a.means(rule.window)[i] == b.means(rule.window)[i]
    and Replay.new(a, rule).samples[i].phase == Replay.new(b, rule).samples[i].phase

  same_phase(a, b, a.means(rule.window), b.means(rule.window), rule, i)
}

pub spec fn stops_agree(a: Series, b: Series, until: Moment) -> Bool {
  every at: Moment {
    if at < until { a.stops.has(at) == b.stops.has(at) }
  }
}

proof fn same_phase(a: Series, b: Series, a_means: [Mean], b_means: [Mean], rule: Rule, i: Int) {
  require i < a.readings.size, i < b.readings.size, i < a_means.size, i < b_means.size
  require every seen in 0..=i {
    a.readings[seen] == b.readings[seen] and a_means[seen] == b_means[seen]
  }

  require i < 0 or rule.recovery == 0s or stops_agree(a, b, a.readings[i].at)
  claim rule.recovery == 0s or recovered(a, a_means, rule, i) == recovered(b, b_means, rule, i)
  claim lasted(a, a_means, rule, i) == lasted(b, b_means, rule, i)
  claim due_phase(a, a_means, rule, i) == due_phase(b, b_means, rule, i)

  if i >= 0 { same_phase(a, b, a_means, b_means, rule, i - 1) }
}

// Between any two pages there's a real reading whose average is healthy. A gap won't do.
pub proof fn never_pages_twice(series: Series, rule: Rule, first: Size, second: Size) {
  require first < second < series.readings.size
  require every i in first..=second { rule.is_breached_by(series.means(rule.window)[i]) }
  claim not (Replay.new(series, rule).samples[first].is_page()
    and Replay.new(series, rule).samples[second].is_page())

  keeps_firing(series, series.means(rule.window), rule, first, second)
}

proof fn keeps_firing(series: Series, means: [Mean], rule: Rule, first: Size, last: Size) {
  require first <= last, last < series.readings.size, last < means.size
  require every i in first..=last { rule.is_breached_by(means[i]) }
  claim if due_phase(series, means, rule, first) is :firing(_) {
    due_phase(series, means, rule, last) == due_phase(series, means, rule, first)
  }

  if first < last { keeps_firing(series, means, rule, first, last - 1) }
}

// The phase that was asked for before rules had a recovery, when any healthy reading cleared.
spec fn phase_without_recovery(series: Series, means: [Mean], rule: Rule, i: Int) -> Phase {
  if not (0 <= i < min(means.size, series.readings.size)) { return :healthy }
  if not rule.is_breached_by(means[i]) { return :healthy }
  if phase_without_recovery(series, means, rule, i - 1) is :firing(at) { return :firing(at) }
  so_far = lasted(series, means, rule, i)
  if so_far >= rule.hold { :firing(series.readings[i].at) } else { :pending(so_far) }
}

// A score sees the recovery only through the phases, so with 0s that's as it was too.
pub proof fn no_recovery_changes_nothing(series: Series, rule: Rule, i: Size) {
  require rule.recovery == 0s, i < series.readings.size
  claim Replay.new(series, rule).samples[i].phase
    == phase_without_recovery(series, series.means(rule.window), rule, i)

  if i > 0 { no_recovery_changes_nothing(series, rule, i - 1) }
}

// Any page that's sent with the longer recovery is sent with the shorter, at the same reading.
pub proof fn recovery_only_removes_pages(series: Series, rule: Rule, longer: Rule, i: Size) {
  require longer == Rule { ..rule, recovery: longer.recovery }, longer.recovery >= rule.recovery
  require i < series.readings.size
  claim if Replay.new(series, longer).samples[i].is_page() {
    Replay.new(series, rule).samples[i].is_page()
  }

  keeps_firing_longer(series, series.means(rule.window), rule, longer, i - 1)
}

proof fn keeps_firing_longer(series: Series, means: [Mean], rule: Rule, longer: Rule, i: Int) {
  require longer == Rule { ..rule, recovery: longer.recovery }, longer.recovery >= rule.recovery
  require i < series.readings.size, i < means.size
  claim lasted(series, means, rule, i) == lasted(series, means, longer, i)
  claim recovered(series, means, rule, i) == recovered(series, means, longer, i)
  claim if due_phase(series, means, rule, i) is :firing(_) {
    due_phase(series, means, longer, i) is :firing(_)
  }

  claim if due_phase(series, means, longer, i) is :firing(at) {
    i >= 0 and at <= series.readings[i].at
  }

  if i >= 0 { keeps_firing_longer(series, means, rule, longer, i - 1) }
}

// An alert never clears early, or on the strength of a gap. Since any reading in breach, there has
// been a whole recovery of time that has data, not counting that reading's own.
pub proof fn never_clears_early(series: Series, rule: Rule, breach: Size, i: Size) {
  require breach < i < series.readings.size
  require rule.is_breached_by(series.means(rule.window)[breach])

  spec samples = Replay.new(series, rule).samples
  claim if samples[i - 1].phase is :firing(_) and samples[i].phase is not :firing(_) {
    not rule.is_breached_by(series.means(rule.window)[i])
      and micros_with_data(samples[breach + 1..i]) >= rule.recovery.micros()
  }

  recovery_has_data(series, rule, breach, i)
}

proof fn recovery_has_data(series: Series, rule: Rule, breach: Size, i: Size) {
  require breach < i < series.readings.size
  require rule.is_breached_by(series.means(rule.window)[breach])
  claim recovered(series, series.means(rule.window), rule, i).micros()
    <= micros_with_data(Replay.new(series, rule).samples[breach + 1..i])

  if i > breach + 1 { recovery_has_data(series, rule, breach, i - 1) }
}

// A moment is in a gap just when no reading came within the gap limit before it, or the data has
// stopped since.
pub proof fn gaps_are_silences(series: Series, rule: Rule, at: Moment) {
  claim Replay.new(series, rule).is_gap(at) == not any reading in series.readings {
    reading.at <= at < reading.at + rule.gap_after
      and every stop in series.stops { not (reading.at < stop <= at) }
  }
}

// Each moment of a span is in one of its parts, so none falls between two columns of the chart.
pub proof fn parts_cover(span: Span, count: Int, at: Moment) {
  require count >= 1, span.has(at)
  claim any i in 0..count { span.part(i, count).has(at) }

  first_parts_cover(span, count, at, count - 1)
}

proof fn first_parts_cover(span: Span, count: Int, at: Moment, last: Int) {
  require 0 <= last < count, span.has(at), at < span.part(last, count).until
  claim any i in 0..count { span.part(i, count).has(at) }

  if last > 0 and at < span.part(last, count).from { first_parts_cover(span, count, at, last - 1) }
}

// And no moment is in two of them.
pub proof fn parts_are_in_order(span: Span, count: Int, earlier: Int, later: Int) {
  require span.from <= span.until, 0 <= earlier < later < count
  claim span.part(earlier, count).until <= span.part(later, count).from
}

// An alert is never firing unless it paged, at the time that it says.
pub proof fn Replay.alert_began_with_page(self, i: Size) {
  require i < @samples.size
  claim if @samples[i].phase is :firing(paged_at) {
    any earlier in 0..=i {
      @samples[earlier].is_page() and @samples[earlier].span.from == paged_at
    }
  }

  if i > 0 { @alert_began_with_page(i - 1) }
}

// Alerts fire in the order that they paged.
pub proof fn Replay.alerts_are_in_order(self, earlier: Size, later: Size) {
  require earlier <= later < @samples.size
  claim if @samples[earlier].phase is :firing(first) and @samples[later].phase is :firing(second) {
    first <= second
  }

  if earlier < later { @alerts_are_in_order(earlier, later - 1) }
}
