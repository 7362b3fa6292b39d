// What a search judges a rule by, which all comes from the rule's score.
import ./score { Score }
import ./verdict { Outcome }

pub data Figures {
  detected: Size,
  // Of those that were detected.
  already_firing: Size,
  // Added up over the detected incidents, so that nothing is rounded before rules are compared.
  total_lag_micros: i128,
  needless: Size,
  at_night: Size,
  repeats: Size,
  firing_time: Duration,
}

// A page that came longer than this before an incident says nothing about it.
const longest_lead = 1h

// Returns how far the page was from the incident's start, or none if it wasn't detected.
table lag_of(outcome: Outcome) -> Duration? {
  :caught(delay)        => delay
  :already_firing(lead) => if lead <= longest_lead { lead } else { none }
  :missed               => none
}

spec fn is_detected(outcome: Outcome) -> Bool {
  outcome is not :missed and not (outcome is :already_firing(lead) and lead > 1h)
}

spec fn lag_micros(outcome: Outcome) -> Int {
  if not is_detected(outcome) { return 0 }
  match outcome {
    :caught(apart) | :already_firing(apart) => apart.micros()
    :missed => 0
  }
}

pub fn Figures.new(score: Score) -> Figures {
  claim result.detected == score.outcomes.count(outcome => is_detected(outcome))
  claim result.total_lag_micros == score.outcomes.sum(outcome => lag_micros(outcome))
  claim result.noise() == score.needless() + score.repeats() + score.needless_at_night()

  Figures {
    detected: score.outcomes.count(outcome => lag_of(outcome) is not none),
    already_firing: score.outcomes.count(
      outcome => outcome is :already_firing(_) and lag_of(outcome) is not none
    ),
    total_lag_micros: score.outcomes.sum(outcome => i128((lag_of(outcome) else 0s).micros())),
    needless: score.needless(),
    at_night: score.needless_at_night(),
    repeats: score.repeats(),
    firing_time: score.firing_time,
  }
}

// A needless page at night counts twice.
pub fn Figures.noise(self) -> Int { @needless + @at_night + @repeats }

// The mean, cut to a whole microsecond.
pub fn Figures.lag(self) -> Duration? {
  if @detected == 0 { return none }
  1us * Int(@total_lag_micros / @detected)
}
