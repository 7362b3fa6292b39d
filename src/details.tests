import ./app { Focus }
import ./helpers { above_five, app_of, minute, study_of }
import ./night { usual_night }

// Explains an incident that runs from minute 1 to minute 5.
fn reason(values: Str, rule: Rule) -> Text {
  var app = App.new(study_of(values, [(1, 5)]), rule, 1, usual_night)
  app.jump_to_incident(:forward)
  describe_focus(app).trim_prefix("#1 Jan 01 00:01, 4m: ")
}

test "a miss gives the average that came nearest, during the incident" {
  expect reason("1 1 7 2 1 99", Rule { ..above_five, window: 2m })
    == "missed, as the average only reached 4.5"
  expect reason("0 9 6 7 8 0", Rule { ..above_five, direction: :below })
    == "missed, as it only reached 6"
}

test "a miss's figure isn't rounded past the threshold" {
  expect reason("1251000000 ".repeat(6), Rule { ..above_five, threshold: 1_260_000_000 })
    == "missed, as it only reached 1251000000"
}

test "a miss's figure reads back as the value that was reached" (value: Value) {
  sentence = reason("{value} ".repeat(6), Rule { ..above_five, threshold: value })
  expect Value.read(sentence.trim_prefix("missed, as it only reached ")) == value
}

test "a miss gives the longest breach, and says if readings were lost" {
  patient = Rule { ..above_five, hold: 3m }
  expect reason("1 9 9 1 9 9", patient) == "missed, as the breach held 1m of 3m"
  expect reason("1 9 _ 9 9 1", patient) == "missed, as the breach held 1m of 3m (has a gap)"
}

test "each kind of page is put into words" {
  var app = app_of("9 1 9 1 9 " + "1 ".repeat(415) + "9", [(2, 5)])
  (number, phrase) = each(
    (0, "00:00: a needless page, at night"),
    (2, "00:02: a page that catches an incident"),
    (4, "00:04: a repeat page for an incident"),
    (420, "07:00: a needless page"),
  )
  app.focus = Focus.page(minute(number))
  expect describe_focus(app) == "Jan 01 {phrase}"
}
