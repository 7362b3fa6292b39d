import ./helpers { above_five }
import ./night { usual_night }

test "any rule reads back exactly" (rule: Rule, from: time.Hour, until: time.Hour) {
  night = Night.parse("{from}:30-{until}") else panic("those are hours")
  expect decode(encode(rule, night)) == (rule, night)
}

test "the file is plain to read" {
  expect encode(Rule { ..above_five, window: 5m, gap_after: 1500ms }, usual_night) == """
    \{
      "direction": "above",
      "threshold": 5.000000,
      "window_seconds": 300,
      "hold_seconds": 0,
      "recovery_seconds": 0,
      "gap_after_seconds": 1.5,
      "night": "22:00-07:00"
    }

    """
}

test "a rule that was edited into nonsense is refused" {
  (good, bad) =
    each(("90", "0"), (": 0", ": -1"), ("above", "sideways"), ("22:00", "late"), ("hold", "held"))
  expect decode(encode(above_five, usual_night).replace(good, bad)) fails json.Error { .. }
}

test "a rule that was saved without a recovery opens with 0s" {
  saved = `{"direction": "above", "threshold": 5, "window_seconds": 0, "hold_seconds": 0, `
    + `"gap_after_seconds": 90, "night": "22:00-07:00"}`
  expect decode(saved) == (Rule { ..above_five, recovery: 0s }, usual_night)
}

test "a negative recovery is refused" {
  saved = encode(Rule { ..above_five, recovery: 1m }, usual_night)
  expect decode(saved.replace("60", each("-1", "-0.001"))) fails json.Error { .. }
}
