import zone { Zone }
import ./helpers { above_five, app_of, minutes }
import ./night { usual_night }

test "the threshold moves by a step that can be made finer, down to the last place" {
  var app = app_of("1 9", [])
  app.move_threshold(2)
  app.change_step(:back)
  app.move_threshold(-1)
  expect app.rule().threshold == 6.9

  for _ in 0..30 { app.change_step(:back) }
  expect app.step == 0.000001
}

test "the threshold stops at the end of its range" {
  var app = app_of("1 9", [])
  for _ in 0..30 { app.change_step(:forward) }
  for _ in 0..30 { app.move_threshold(1) }
  expect app.rule().threshold == 9_000_000_000_005
}

test "windows and holds skip lengths that are too short to matter, and stop at each end" {
  var app = app_of("1 9", [])
  app.change_window(:forward)
  app.change_hold(:forward)
  expect (app.rule().window, app.rule().hold) == (2m, 1m)

  for _ in 0..40 {
    app.change_window(:back)
    app.change_hold(:forward)
  }

  expect (app.rule().window, app.rule().hold) == (0s, 720h)
}

fn app_at_pace(values: [Int], interval: Duration) -> App {
  rows = List.filled_by(values.size, i => "{Moment.epoch() + interval * i},{values[i]}\n")
  local = Zone.new_utc()
  study = Study { recording: input.parse_readings(rows.join(""), local), incidents: [], local }
  App.new(study, Rule { ..above_five, gap_after: study.recording.gap_after }, 1, usual_night)
}

test "a hold of a minute can be chosen if readings come a little over a minute apart" {
  var app = app_at_pace([1, 9], each(60_002ms, 61s))
  app.change_hold(:forward)
  expect app.rule().hold == 1m
}

type Millis = Int where 1000 <= it <= 86_400_000

test "at any pace, the shortest hold ignores one high reading and pages for two" (pace: Millis) {
  var app = app_at_pace([1, 9, 1, 9, 9, 1], 1ms * pace)
  for way in [Way.forward, :forward, :back].first_items(each(1, 3)) { app.change_hold(way) }
  expect app.current.score.pages.map(page => page.at) == [Moment.epoch() + 4ms * pace]
}

test "zooming and panning stay inside the study" {
  var app = app_of("1 ".repeat(120), [])
  app.zoom(:forward)
  expect app.view == minutes(30, 90)
  app.pan(:back)
  expect app.view == minutes(15, 75)

  for _ in 0..9 { app.zoom(:forward) }
  for _ in 0..99 { app.pan(:forward) }
  expect app.view == minutes(105, 120)
  for _ in 0..9 { app.zoom(:back) }
  expect app.view == minutes(0, 120)
}

test "jumps visit every miss and go round, even if two begin together" {
  var app = app_of("9 " + "1 ".repeat(500), [(0, 1), (200, 210), (200, 220), (400, 410)])
  var visited = List<Focus>()
  for way in [Way.forward, :forward, :forward, :forward, :back] {
    app.jump_to_miss(way)
    visited.push(app.focus)
  }

  expect visited == [:incident(1), :incident(2), :incident(3), :incident(1), :incident(3)]
  expect app.view == minutes(375, 435)
}

test "a jump brings a needless page into the middle, and zooming keeps it there" {
  var app = app_of("1 ".repeat(100) + "9 " + "1 ".repeat(499), [])
  app.jump_to_needless_page(:forward)
  expect app.view == minutes(70, 130)
  app.pan(:forward)
  app.zoom(:forward)
  expect app.view == minutes(85, 115)
}

fn App.search_to_end(edit self) {
  @start_search()
  while @finder is :searching(_) { @continue_search() }
}

// A hold of 1m is listed first, since it ignores the spike. The current rule is second.
fn app_with_spike() -> App { app_of("1 9 " + "1 ".repeat(130) + "9 9 9 1", [(132, 135)]) }

test "choosing another rule pins the old one, unless there's a pin already" {
  var app = app_with_spike()
  (has_pin, row, hold, pinned) =
    each((false, 0, 1m, "5"), (false, 1, 0s, "-"), (true, 0, 1m, "7"), (true, 1, 0s, "7"))
  if has_pin {
    app.move_threshold(2)
    app.pin()
    app.move_threshold(-2)
  }

  app.search_to_end()
  app.selected = row
  app.choose_selected()
  expect app.finder is :closed and app.rule() == Rule { ..above_five, hold }
  expect (app.pinned.map(other => words.number(other.rule.threshold)) else "-") == pinned
}

test "each new list starts at its first row" {
  var app = app_with_spike()
  app.search_to_end()
  app.selected = 1
  app.close_finder()
  app.search_to_end()
  expect app.finder is :listing(_) and app.selected == 0
}

test "with no incidents, or no rule that detects one, there's a message and no list" {
  var app = app_of("1 _ _ _ 1", [(2, 3)].first_items(each(0, 1)))
  app.search_to_end()
  expect app.finder is :closed and app.rule() == above_five and app.pinned is none
  expect app.notice.starts_with(
    if app.study.incidents.is_empty() {
      "There are no incidents"
    } else {
      "No rule detects an incident, with thresholds -25 to 35."
    }
  )
}
