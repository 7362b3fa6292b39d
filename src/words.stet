// How numbers, rules and outcomes are put into words.
import zone { Zone }
import ./rule { Rule }
import ./series { Value }
import ./steps { Grid }
import ./verdict { Outcome }

pub fn number(value: Value) -> Text { value.text().without_trailing_zeros() }

pub fn local_time(at: Moment, local: Zone) -> Text { local.format("%b %d %H:%M", at) }

// Writes it exactly, as in 1h30m.
pub fn duration(length: Duration) -> Text {
  var text = "", rest = length
  for (unit, letter) in [(24h, "d"), (1h, "h"), (1m, "m")] {
    if rest >= unit { text.add("{rest / unit}{letter}") }
    rest = rest % unit
  }

  if rest > 0s or text.is_empty() { text.add("{rest}") }
  text
}

// Leaves off the units that are too small to matter.
pub fn rough_duration(length: Duration) -> Text {
  unit = if length >= 24h {
    1h
  } else if length >= 1h {
    1m
  } else if length >= 1s {
    1s
  } else {
    1us
  }

  duration(length - length % unit)
}

pub fn window(length: Duration) -> Text {
  if length == 0s { "off" } else { duration(length) }
}

pub fn percent(part: Duration, whole: Duration) -> Text {
  share = part.float_seconds() / whole.float_seconds()
  "{(100.0 * share).to_fixed(1)}%"
}

pub fn rule_sentence(rule: Rule) -> Text {
  measure = if rule.window == 0s { "a reading" } else { "the {duration(rule.window)} average" }
  wait = if rule.hold == 0s { "" } else { " for {duration(rule.hold)}" }
  recovery = if rule.recovery == 0s { "" } else { ", recovery {duration(rule.recovery)}" }
  "page when {measure} is {rule.direction.name} {number(rule.threshold)}{wait}{recovery}"
}

pub fn thresholds(grid: Grid) -> Text {
  "thresholds {number(grid.thresholds[0])} to {number(grid.thresholds[grid.thresholds.size - 1])}"
}

pub fn outcome_words(outcome: Outcome) -> Text {
  match outcome {
    :caught(delay) => "{rough_duration(delay)} late"
    :already_firing(_) => "already firing"
    :missed => "missed"
  }
}

expect duration(0s) == "0s" and duration(90m) == "1h30m" and duration(49h + 1500ms) == "2d1h1.5s"
expect rough_duration(1h + 61s) == "1h1m" and rough_duration(61500ms) == "1m1s"
expect rough_duration(250ms) == "250ms" and rough_duration(25h + 59m) == "1d1h"
