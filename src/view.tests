// The main screen, from its keys to what it shows.
import system { FakeDisk }
import ./helpers {
  above_five, afternoon_of, afternoon_with_highs, app_of, high_if, is_flapping_high, is_in_outage,
  minute, outage, study_of,
}
import ./night { usual_night }
import ./replay { Span }
import ./rule
import ./rule_file
import ./screen_helpers { Tuner, down, escape, gaps_shown, left, right, shows, up }
import ./study { Study, Trial }
import ./verdict { Incident }

with Fs, Disk = FakeDisk.new()

// There's a harmless spike, a long incident, a mild one, and one with no readings.
fn small_app() -> App {
  app_of("1 9 1 1 9 9 9 1 5 5 1 _ _ _ _ 1", [(3, 7), (8, 10), (12, 14)])
}

test "the screen has the rule, the totals and each incident's outcome" {
  var tuner = Tuner(small_app())
  expect shows(
    tuner.press(""),
    each(
      "load above 5",
      "Caught 1/3",
      "Missed 2",
      "Needless pages 1",
      "at night 1",
      "1 Outage 3 1m late",
      "2 Outage 8 missed",
      "3 Outage 12 missed, no data",
    ),
  )
}

test "each key changes the rule, and the score follows" {
  var tuner = Tuner(small_app())
  (keys, phrase) = each(
    (down, "Outage 8 0s late"),
    (up.repeat(4), "Caught 0/3"),
    ("h", "Outage 3 2m late"),
    ("h", "Needless pages 0"),
    ("w", "Outage 8 missed"),
    ("w", "window 2m"),
    ("whWH", "window off w/W hold 0s"),
    ("[" + down, "above 4.9"),
    ("b", "Outage 3 already firing"),
    ("bb", "load above 5"),
    ("\x1b[5~", "load above 15"),
    ("\x1b[6~", "load above -5"),
    ("]" + up, "load above 15"),
  )
  expect shows(tuner.press(keys), phrase)
}

test "a jump says why things turned out as they did" {
  var tuner = Tuner(small_app())
  (keys, phrase) = each(
    ("", "2 pages in all. Night is 22:00-07:00. A silence over 1m30s is a gap."),
    ("i", "#1 Jan 01 00:03, 4m: paged 1m after it began"),
    ("m", "#2 Jan 01 00:08, 2m: missed, as it only reached 5"),
    ("M", "#3 Jan 01 00:12, 2m: missed, as there are no readings at all"),
    ("hhhm", "missed, as the breach held 2m of 3m"),
    ("bi", "already firing, from 1m before"),
    ("n", "Jan 01 00:01: a needless page, at night"),
    ("nh", "this rule doesn't page at that moment"),
    ("hn", "This rule sends no needless pages."),
    ("hn0", "1 page in all"),
  )
  expect shows(tuner.press(keys), phrase)
}

test "jumps go both ways, and pass over a repeat page" {
  var tuner = Tuner(app_of("9 1 9 1 9 1 9 1 1", [(2, 5), (7, 8), (8, 9)]))
  (keys, phrase) = each(
    ("nn", "00:06: a needless"),
    ("N", "00:06: a needless"),
    ("NN", "00:00: a needless"),
    ("I", "#3 "),
    ("iiI", "#1 "),
  )
  expect shows(tuner.press(keys), phrase)
}

test "one lost reading stays on the screen at every zoom, until it's panned out of sight" {
  var tuner = Tuner(app_of("1 ".repeat(5000) + "_ " + "1 ".repeat(4999), []))
  _ = tuner.press(each("", "p"))
  for _ in 0..10 { expect gaps_shown(tuner.press("+")).size > 0 }

  // The chart is now 15 minutes across 71 columns, and a press pans it by a quarter of that.
  expect gaps_shown(tuner.press(right)) == [20, 21, 22]
  expect gaps_shown(tuner.press(right + right)).is_empty()
  expect gaps_shown(tuner.press(left + left + left)) == [37, 38, 39, 40]
  for _ in 0..10 { expect gaps_shown(tuner.press("-")).size > 0 }
  expect tuner.app.view == tuner.app.study.span()
}

test "= zooms in as + does, and Esc brings back the whole chart" {
  var tuner = Tuner(afternoon_with_highs(is_in_outage))
  whole = tuner.screen()
  expect shows(whole, "1 page in all. Night is 22:00-07:00. A silence over 1m30s is a gap.")
  expect tuner.press("i") != whole and tuner.press(escape) == whole

  zoomed = tuner.press("+")
  expect zoomed != whole and tuner.press("0=") == zoomed
}

test "a jump with nowhere to go says so" {
  var tuner = Tuner(afternoon_with_highs(is_in_outage))
  expect shows(tuner.press("m"), "This rule misses nothing.")

  var without_incidents = Tuner(afternoon_of(120, [], _ => 10))
  expect shows(without_incidents.press("i"), "No incidents are listed.")
}

test "q in the help closes it, and doesn't quit" {
  var tuner = Tuner(afternoon_with_highs(is_in_outage))
  before = tuner.screen()
  expect shows(tuner.press("?"), "Keys (Esc closes)")
  expect tuner.press("q") == before and not tuner.session.has_quit()
}

test "an incident that's listed twice counts twice, and its page once" {
  var tuner = Tuner(afternoon_of(120, [outage, outage], minute => high_if(is_in_outage(minute))))
  expect shows(
    tuner.screen(),
    each("Caught 2/2", "1 Outage 0s late", "2 Outage 0s late", "1 page in all", "Repeat pages 0"),
  )
}

test "a long list scrolls to the incident that was jumped to" {
  var tuner = Tuner(app_of("1 1", List.filled_by(30, i => (i, i + 1))))
  screen = tuner.press("M")
  expect shows(screen, "23-30 of 30") and shows(screen, "30 Outage 29 missed")
  tuner.session.resize((80, 60))
  expect shows(tuner.screen(), "11-30 of 30")
}

test "a list that has scrolled still says which incidents have no data" {
  var tuner = Tuner(app_of("1 ".repeat(28) + "_ _", List.filled_by(30, i => (i, i + 2))))
  expect shows(
    tuner.press("M"),
    each(
      "Outage 26 missed ☾",
      "Outage 27 missed ░",
      "Outage 28 missed, no data",
      "Outage 29 missed, no data",
    ),
  )
}

test "a pinned rule keeps its score while the other is tuned" {
  var tuner = Tuner(small_app())
  (keys, phrase) = each(
    ("ph", "pinned: page when a reading is above 5 (x swap"),
    ("ph", "Needless pages 0 1"),
    ("ph", "Outage 3 2m late 1m late"),
    ("phx", "Outage 3 1m late 2m late"),
    ("phx", "pinned: page when a reading is above 5 for 1m"),
    ("phu", "now Incidents now ▲"),
    ("x", "Press p to pin a rule first."),
  )
  expect shows(tuner.press(keys), phrase)
}

test "a threshold and night hours can be typed, and a mistake changes nothing" {
  var tuner = Tuner(small_app())
  (keys, phrase) = each(
    ("t4.25\r", "load above 4.25"),
    ("thigh\r", "That isn't a number"),
    ("t7\x1b", "load above 5 "),
    ("pz9-17\r", "at night 0 0"),
    ("z9-17\r", "Night is 09:00-17:00"),
    ("z9-71\r", "Those aren't hours"),
    ("?", "set your night hours"),
    ("??w", "window 2m"),
  )
  expect shows(tuner.press(keys), phrase)
}

fn saved_rule() -> rule.Rule { rule_file.decode(Fs.files["rule.json"].utf8_lossy()).0 }

test "the rule on the screen is saved, and a pinned one after a swap" {
  var tuner = Tuner(small_app())
  (keys, hold) = each(("hs", 1m), ("phs", 1m), ("phxs", 0s), ("shhsy", 2m))
  expect shows(tuner.press(keys), "Saved to rule.json: page when")
  expect saved_rule() == tuner.app.rule() and tuner.app.rule().hold == hold
}

test "a file is replaced only after y" {
  Fs.files["rule.json"] = copy "precious".bytes
  var tuner = Tuner(small_app())
  expect shows(tuner.press("s"), "rule.json is there already")
  _ = tuner.press(each("n", escape, "\r", "s", "ny"))
  expect Fs.files["rule.json"] == "precious"
}

test "a save that fails says so" {
  Fs.free_bytes = 0
  var tuner = Tuner(small_app())
  expect shows(tuner.press("s"), "Not saved") and not Fs.files.has("rule.json")
}

test "whatever is pressed, each score belongs to its rule and the chart stays in the study" (
  choices: List<u8>,
  columns: u8,
  rows: u8,
) {
  var tuner = Tuner(small_app(), (columns / 2, rows / 6))
  _ = tuner.screen()
  for choice in choices.first_items(25) {
    events = tuner.session.active_events()
    tuner.session.send_event(events[choice % events.size])
    _ = tuner.screen()

    app = tuner.app
    whole = app.study.span()
    expect whole.from <= app.view.from < app.view.until <= whole.until
    for (_, trial) in app.trials() {
      expect trial.score == Trial.new(app.study.value, trial.rule, app.night).score
    }
  }
}

// A rule file can be edited by hand to hold any lengths of time.
test "any rule can be shown and explored" (start: rule.Rule) {
  var tuner = Tuner(App.new(study_of("1 9 _ _ 9 1 9", [(1, 3), (9, 10)]), start, 1, usual_night))
  for keys in ["", "n", "m", "i+", "pwhr", "WHR-"] {
    expect shows(tuner.press(keys), "Time firing")
  }
}

// Gives the times at which each alert paged and cleared.
fn alert_times(app: App) -> Text {
  var times = List<Text>(), was_firing = false
  for sample in app.current.replay.samples {
    is_firing = sample.phase is :firing(_)
    if is_firing != was_firing {
      times.push(app.study.local.format("%H:%M", sample.span.from))
    }

    was_firing = is_firing
  }

  times.chunks(2).map(pair => pair.join("-")).join(" ")
}

test "r rides out a flapping incident's dips, and R brings the repeats back" {
  var tuner = Tuner(afternoon_with_highs(is_flapping_high))
  flapping = "13:30-13:33 13:34-13:37 13:38-13:40"
  (keys, recovery, alerts, pages, repeats, firing) = each(
    ("", "0s", flapping, "3 pages", 2, "6.7%"),
    ("r", "1m", "13:30-13:41", "1 page", 0, "9.2%"),
    ("rr", "2m", "13:30-13:42", "1 page", 0, "10.0%"),
    ("rrRR", "0s", flapping, "3 pages", 2, "6.7%"),
    ("rrRRR", "0s", flapping, "3 pages", 2, "6.7%"),
  )
  screen = tuner.press(keys)
  expect screen.lines()[0].ends_with("hold 0s h/H   recovery {recovery} r/R")
  expect alert_times(tuner.app) == alerts and shows(screen, "{pages} in all")
  expect shows(screen, "Repeat pages {repeats}") and shows(screen, "Time firing {firing}")
  expect shows(screen, "Outage 0s late")
}

test "a dip that lasts for the recovery clears the alert" {
  var tuner = Tuner(afternoon_with_highs(minute => is_in_outage(minute) and minute is not 93 | 94))
  (keys, alerts, repeats, firing) =
    each(("r", "13:30-13:34 13:35-13:41", 1, "8.3%"), ("rr", "13:30-13:42", 0, "10.0%"))
  screen = tuner.press(keys)
  expect alert_times(tuner.app) == alerts
  expect shows(screen, "Repeat pages {repeats}") and shows(screen, "Time firing {firing}")
}

test "the recovery doesn't help a breach to last for the hold" {
  var tuner = Tuner(afternoon_with_highs(is_flapping_high))
  (keys, settings, pages, outcome, firing) = each(
    ("hhhrrrrr", "hold 3m h/H recovery 5m", "0 pages", "missed", "0.0%"),
    ("hhr", "hold 2m h/H recovery 1m", "1 page", "2m late", "7.5%"),
  )
  screen = tuner.press(keys)
  expect shows(screen, settings) and shows(screen, "{pages} in all")
  expect shows(screen, "Outage {outcome}") and shows(screen, "Time firing {firing}")
}

test "an alert that's still recovering when an incident begins is already firing" {
  var tuner = Tuner(afternoon_with_highs(minute => minute == 85))
  (minutes, alerts, outcome, needless, firing) =
    each((4, "13:25-13:30", "missed", 1, "4.2%"), (5, "13:25-13:31", "already firing", 0, "5.0%"))
  screen = tuner.press("r".repeat(minutes))
  expect alert_times(tuner.app) == alerts and shows(screen, "Outage {outcome}")
  expect shows(screen, "Needless pages {needless}") and shows(screen, "Time firing {firing}")
}

test "it's the average that has to recover, in either direction" {
  (keys, usual, during) = each(("wwrr", 10, 50), ("bwwrr", 50, 10))
  var tuner =
    Tuner(afternoon_of(120, [outage], minute => if is_in_outage(minute) { during } else { usual }))
  screen = tuner.press(keys)
  expect shows(screen, "window 3m w/W hold 0s h/H recovery 2m")
  expect alert_times(tuner.app) == "13:31-13:43" and shows(screen, "Time firing 10.0%")
}

test "the recovery is pinned and swapped with its rule, and put into words unless it's 0s" {
  var tuner = Tuner(afternoon_with_highs(is_flapping_high))
  (keys, phrase) = each(
    ("pr", "Repeat pages 0 2"),
    ("pr", "pinned: page when a reading is above 30 (x swap"),
    ("prx", "recovery 0s r/R pinned: page when a reading is above 30, recovery 1m (x swap"),
    ("prx", "Repeat pages 2 0"),
    ("?", "r R longer or shorter recovery"),
  )
  expect shows(tuner.press(keys), phrase)
}

test "a long rule doesn't push its recovery off the screen" {
  var tuner = Tuner(afternoon_with_highs(is_flapping_high))
  _ = tuner.press("w".repeat(14) + "h".repeat(16) + "r".repeat(16) + "t1260000000\r")
  (keys, rows) = each(("", 1), ("]]]]]]]]]", 2))
  expect tuner.press(keys).lines()[rows - 1].ends_with("recovery 2h r/R")

  screen = tuner.press("ps")
  sentence = "page when the 1h30m average is above 1260000000 for 2h, recovery 2h"
  expect shows(screen, "pinned: {sentence}") and shows(screen, "Saved to rule.json: {sentence}")
}

table Row | text: Str {
  healthy | "1"
  high    | "9"
  absent  | "_"
}

type Quarters = Int where 1 <= it <= 24

test "an incident has no data just when it's missed and no reading arrived during it" (
  later: List<Row>,
  start: Quarters,
  length: Quarters,
  gap_after: Quarters,
  has_hold: Bool,
) {
  // These count quarters of a minute, so an incident may begin or end between two readings.
  rows = [Row.healthy] + later.first_items(12)
  (from, until) = (start - 2, start - 2 + length)
  span = Span { from: minute(0) + 15s * from, until: minute(0) + 15s * until }
  study = Study {
    ..study_of(rows.map(row => row.text).join(" "), []),
    incidents: [Incident { span, name: "Outage" }],
  }

  hold = if has_hold { 2m } else { 0s }
  tried = rule.Rule { ..above_five, hold, gap_after: 15s * gap_after }
  var tuner = Tuner(App.new(study, tried, 1, usual_night))
  screen = tuner.press("i")
  var has_arrival = false
  for i, row in rows {
    if row is not :absent and from <= 4 * i < until { has_arrival = true }
  }

  has_no_data = shows(screen, "Missed 1") and not has_arrival
  expect shows(screen, "Outage missed, no data") == has_no_data
  expect shows(screen, "no data") == has_no_data and shows(screen, "no readings") == has_no_data
}
