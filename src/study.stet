// What's being studied, and a rule that has been tried on it.
import zone { Zone }
import ./input { Recording }
import ./night { Night }
import ./replay { Replay, Span }
import ./rule { Rule }
import ./score { Score }
import ./series { Value }
import ./verdict { Incident }

pub data Study { recording: Recording, incidents: List<Incident>, local: Zone }

// Covers the incidents too, so that one outside the recording shows up, in a gap.
pub fn Study.span(self) -> Span {
  var span = @recording.span
  for incident in @incidents {
    span = Span {
      from: min(span.from, incident.span.from),
      until: max(span.until, incident.span.until),
    }
  }

  span
}

// Returns a rule to start from, which the highest few readings breach, and a round step that takes
// its threshold across the usual values in 10 to 100 presses.
pub fn Study.first_guess(self) -> (Rule, Value) {
  claim result.0.gap_after == @recording.gap_after

  var values = @recording.series.readings.map(reading => reading.value.units)
  values.sort()
  (low, high) = (values[values.size / 100], values[values.size - 1 - values.size / 100])
  spread = if high > low {
    i128(high) - low
  } else if high != 0 {
    i128(high).abs()
  } else {
    i128(Value(1).units)
  }

  var step = 1
  while spread / step >= 100 { step *= 10 }

  gap_after = @recording.gap_after
  (
    Rule { threshold: Value.units(high / step * step), window: 0s, hold: 0s, gap_after },
    Value.units(step),
  )
}

// The fields can't be set from outside, so a score is never shown beside another rule.
pub type Trial { pub readonly rule: Rule, pub readonly replay: Replay, pub readonly score: Score }

pub spec fn Trial.is_for(self, study: Study, night: Night) -> Bool {
  Replay.new(study.recording.series, @rule) returns _
    and @replay == Replay.new(study.recording.series, @rule)
    and Score.new(@replay, study.incidents, night, study.local) returns _
    and @score == Score.new(@replay, study.incidents, night, study.local)
}

pub fn Trial.new(study: Study, rule: Rule, night: Night) -> Trial {
  claim Replay.new(study.recording.series, rule) returns _
  claim result.rule == rule and result.replay == Replay.new(study.recording.series, rule)
  claim Score.new(result.replay, study.incidents, night, study.local) returns _
  claim result.score == Score.new(result.replay, study.incidents, night, study.local)

  replay = Replay.new(study.recording.series, rule)
  score = Score.new(replay, study.incidents, night, study.local)
  Trial { rule, replay, score }
}
