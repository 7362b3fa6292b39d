// An alert rule, and what one more reading does to its alert.
import ./series { Mean, Value }

pub type Direction = above | below

pub type Length = Duration where it >= 0s, "can't be negative"
pub type Interval = Duration where it > 0s, "must be more than 0s"

pub data Rule {
  direction: Direction = :above,
  threshold: Value,
  // How far back the average looks. With 0s, each reading stands alone.
  window: Length,
  // How long a breach must last before it pages.
  hold: Length,
  // How long the average must stay healthy, after a page, before the alert clears.
  recovery: Length = 0s,
  // How long a reading stays current. A longer silence is a gap. This belongs to the rule, since a
  // replay that worked it out from the whole file would be using later readings.
  gap_after: Interval,
}

pub type Phase = healthy | pending(lasted: Duration) | firing(paged_at: Moment)

// An average that equals the threshold is healthy.
pub fn Rule.is_breached_by(self, mean: Mean) -> Bool {
  claim result == match @direction {
    :above => mean.total > @threshold.units * mean.count
    :below => mean.total < @threshold.units * mean.count
  }

  limit = i128(@threshold.units) * mean.count
  if @direction is :above { mean.total > limit } else { mean.total < limit }
}

// Returns the phase after a reading that's in breach, which comes `silence` after the last one. A
// silence over the gap limit pauses a breach: it doesn't end it, or count toward the hold.
pub fn Rule.continue_breach(self, before: Phase, silence: Duration, now: Moment) -> Phase {
  lasted = match before {
    :healthy => 0s
    :pending(so_far) => if silence > @gap_after { so_far } else { so_far + silence }
    :firing(_) => return before
  }

  if lasted >= @hold { :firing(now) } else { :pending(lasted) }
}

// Returns the phase after a healthy reading, by which the average has been healthy for `recovered`.
// Only an alert that has paged rides out a dip.
pub fn Rule.continue_recovery(self, before: Phase, recovered: Duration) -> Phase {
  if before is :firing(_) and recovered < @recovery { before } else { :healthy }
}
