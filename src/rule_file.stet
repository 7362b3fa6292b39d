// The saved rule, as JSON that a person can read and copy into their monitoring.
import io
import json { Json }
import time
import ./night { Night }
import ./rule { Direction, Rule }
import ./series { Value }

data Saved {
  direction: Direction,
  threshold: Value,
  window_seconds: time.Seconds,
  hold_seconds: time.Seconds,
  recovery_seconds: time.Seconds = 0s,
  gap_after_seconds: time.Seconds,
  night: Night,
}
  where window_seconds >= 0s
      and hold_seconds >= 0s
      and recovery_seconds >= 0s
      and gap_after_seconds > 0s, "a length of time is too short"

Saved is Json { is_saved = true }

pub fn encode(rule: Rule, night: Night) -> Text {
  saved = Saved {
    direction: rule.direction,
    threshold: rule.threshold,
    window_seconds: rule.window,
    hold_seconds: rule.hold,
    recovery_seconds: rule.recovery,
    gap_after_seconds: rule.gap_after,
    night,
  }

  json.pretty(json.encode(saved)) + "\n"
}

pub fn decode(text: Str) -> (Rule, Night) {
  saved = json.decode_saved<Saved>(text)
  rule = Rule {
    direction: saved.direction,
    threshold: saved.threshold,
    window: saved.window_seconds,
    hold: saved.hold_seconds,
    recovery: saved.recovery_seconds,
    gap_after: saved.gap_after_seconds,
  }

  (rule, saved.night)
}

// Fails with :exists if there's a file already, unless it may be replaced.
pub fn save(path: Path, rule: Rule, night: Night, may_replace: Bool) {
  claim if not may_replace { io.save never called }
  claim before io.save(_, bytes) { bytes == encode(rule, night).bytes }
  claim before io.save_new(_, bytes) { bytes == encode(rule, night).bytes }
  claim if succeeds { io.save returned _ or io.save_new returned _ }
  claim never uses files except [io.save, io.save_new]

  text = encode(rule, night)
  if may_replace { io.save(path, text) } else { io.save_new(path, text) }
}
