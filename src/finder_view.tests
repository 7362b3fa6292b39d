// The search, from its keys to its screens.
import system { FakeDisk }
import ./demo
import ./helpers { afternoon_of, afternoon_with_highs, is_flapping_high, is_in_outage, outage }
import ./night { usual_night }
import ./rule_file
import ./screen_helpers { Tuner, down, escape, shows, squeezed, up }
import ./study { Study }

with Fs, Disk = FakeDisk.new()

// Returns the table's rows: threshold, window, hold, detected, already firing, lag, noise,
// needless, at night, repeats and time firing.
fn rows_of(screen: Str) -> List<Text> {
  screen.lines().filter(line => line.contains("%")).map(line => squeezed(line))
}

// There's a harmless spike at 12:20, and then the incident.
fn usual_tuner() -> Tuner {
  Tuner(afternoon_with_highs(minute => minute == 20 or is_in_outage(minute)))
}

test "the list has the quietest rule, and then a quicker one" {
  var tuner = usual_tuner()
  expect tuner.press("f") == """
    The best rules that page above a threshold, quietest first
    Tried 12,810 rules, with thresholds 0 to 60.

                                  already        needless    at           time
    threshold window hold detected firing lag noise pages night repeats firing
    now    30    off   0s      1/1      0  0s     1     1     0       0   9.2%
    >      30    off   1m      1/1      0  1m     0     0     0       0   7.5%
           30    off   0s      1/1      0  0s     1     1     0       0   9.2%












    Noise: needless pages plus repeats. A needless page at night counts twice.
    Detected: caught, by a page that came at most 1h before the incident began.
    Lag: the mean time between a detected incident's start and page, late or early.
    Rule 1 of 2  ↑↓ move  Enter use it  Esc close
    """
}

test "a needless page at night counts twice" {
  var tuner = usual_tuner()
  expect rows_of(tuner.press("z12-13\rf")) == [
    "now 30 off 0s 1/1 0 0s 2 1 1 0 9.2%",
    "> 30 off 1m 1/1 0 1m 0 0 0 0 7.5%",
    "30 off 0s 1/1 0 0s 2 1 1 0 9.2%",
  ]
}

test "Esc closes the list and changes nothing" {
  var tuner = usual_tuner()
  before = tuner.press(each("", "i+", "t45\rpt30\r"))
  _ = tuner.press("f")
  expect tuner.press(down + escape) == before
}

test "Enter makes the rule current, and pins the old one" {
  var tuner = usual_tuner()
  _ = tuner.press("f")
  screen = tuner.press("\rs")
  expect shows(screen, "above 30 ↑↓ by 1 window off w/W hold 1m")
  expect shows(screen, "Outage 1m late 0s late") and shows(screen, "Needless pages 0 1")
  expect shows(screen, "pinned: page when a reading is above 30 (x swap")
  expect rule_file.decode(Fs.files["rule.json"].utf8_lossy()).0.hold == 1m
}

test "an existing pin stays" {
  var tuner = usual_tuner()
  _ = tuner.press("t45\rpt30\rf")
  screen = tuner.press("\r")
  expect shows(screen, "hold 1m") and shows(screen, "pinned: page when a reading is above 45 (x")
}

test "choosing the rule that I have pins nothing" {
  var tuner = usual_tuner()
  before = tuner.press("")
  _ = tuner.press("f")
  expect rows_of(tuner.press(down + down))[2].starts_with("> 30 off 0s")
  expect tuner.press("\r") == before
}

test "repeats are noise, and a window can end them" {
  var tuner = Tuner(afternoon_with_highs(is_flapping_high))
  expect rows_of(tuner.press("f"))
    == ["now 30 off 0s 1/1 0 0s 2 0 0 2 6.7%", "> 29 2m 0s 1/1 0 0s 0 0 0 0 9.2%"]
}

test "every rule that's tried has the current recovery, and the list says so" {
  var tuner = Tuner(afternoon_with_highs(is_flapping_high))
  list = tuner.press("rf")
  expect shows(list, "The recovery is 1m")
  expect rows_of(list)
    == ["now 30 off 0s 1/1 0 0s 0 0 0 0 9.2%", "> 30 off 0s 1/1 0 0s 0 0 0 0 9.2%"]
  expect shows(tuner.press("\r"), "recovery 1m r/R") and tuner.app.pinned is none
}

test "choosing another rule keeps the recovery, and r does nothing in the list" {
  var tuner = usual_tuner()
  _ = tuner.press("rrf")
  screen = tuner.press("r\r")
  expect shows(screen, "hold 1m h/H recovery 2m")
  expect shows(screen, "pinned: page when a reading is above 30, recovery 2m")
}

test "an early page has a lag too" {
  var tuner = Tuner(afternoon_with_highs(minute => 87 <= minute < 100))
  expect rows_of(tuner.press("f"))
    == ["now 30 off 0s 1/1 1 3m 0 0 0 0 10.8%", "> 30 off 3m 1/1 0 0s 0 0 0 0 8.3%"]
}

test "it keeps the direction, and a gap earns no credit" {
  var tuner = Tuner(afternoon_of(120, [(50, 55), outage], minute => {
    if 45 <= minute < 60 { return none }
    if minute == 20 or is_in_outage(minute) { 10 } else { 50 }
  }))

  screen = tuner.press("bf")
  expect shows(screen, "page below a threshold")
  expect rows_of(screen)[1..]
    == ["> 30 off 1m 1/2 0 1m 0 0 0 0 8.5%", "30 off 0s 1/2 0 0s 1 1 0 0 10.4%"]
}

test "a rule that always fires detects an incident only within an hour of its page" {
  var late = Tuner(afternoon_of(180, [(121, 130)], _ => 10))
  var in_time = Tuner(afternoon_of(180, [(120, 130)], _ => 10))
  screen = late.press("f")
  expect shows(screen, "No rule detects an incident") and shows(screen, "Needless pages")
  expect rows_of(in_time.press("f"))[1..] == ["> 9 off 1h 1/1 1 1h 0 0 0 0 66.7%"]
}

test "it says so if there are no incidents" {
  var tuner = Tuner(afternoon_of(180, [], _ => 10))
  screen = tuner.press("f")
  expect shows(screen, "There are no incidents") and shows(screen, "Needless pages")
}

test "it says that better rules may lie beyond a listed one at the edge" {
  var tuner = usual_tuner()
  screen = tuner.press("t79\rf")
  expect shows(screen, "thresholds 49 to 109") and shows(screen, "better ones may lie beyond")
  expect rows_of(screen) == [
    "now 79 off 0s 0/1 0 - 0 0 0 0 0.0%",
    "> 49 off 1m 1/1 0 1m 0 0 0 0 7.5%",
    "49 off 0s 1/1 0 0s 1 1 0 0 9.2%",
  ]
}

test "it says so too if a rule at the edge only ties with a listed one" {
  var tuner = usual_tuner()
  (keys, may_lie_beyond) = each(("f", false), ("[f", true))
  screen = tuner.press(keys)
  expect rows_of(screen)[1..]
    == ["> 30 off 1m 1/1 0 1m 0 0 0 0 7.5%", "30 off 0s 1/1 0 0s 1 1 0 0 9.2%"]
  expect shows(screen, "better ones may lie beyond") == may_lie_beyond
}

test "it doesn't send me past a rule that can't be bettered, even one at the edge" {
  var tuner = Tuner(afternoon_with_highs(is_in_outage))
  screen = tuner.press("t79\rf")
  expect rows_of(screen)[1..] == ["> 49 off 0s 1/1 0 0s 0 0 0 0 8.3%"]
  expect not shows(screen, "beyond")
}

// It starts from the rule and the step that the program suggests.
fn opened(study: Study) -> Tuner {
  (rule, step) = study.first_guess()
  Tuner(App.new(study, rule, step, usual_night))
}

test "on a count that's nearly always 0, it says to look further until it finds a quiet rule" {
  // It starts on a Monday. Each Tuesday has a harmless rise, and each Thursday an incident.
  (day, week) = (1440, 7 * 1440)
  incidents = List.filled_by(4, i => (i * week + 3 * day, i * week + 3 * day + 30))
  errors = afternoon_of(4 * week, incidents, minute => {
    if 0 <= minute % week - day < 40 { return 20 }
    if 0 <= minute % week - 3 * day < 30 { 500 } else { 0 }
  })

  var tuner = opened(errors.study.value)
  expect shows(tuner.press(""), "above 0 ↑↓ by 0.1")

  near = tuner.press("f")
  expect rows_of(near)[1..] == ["> 0 off 0s 4/4 0 0s 4 4 0 0 0.7%"]
  expect shows(near, "better ones may lie beyond")

  _ = tuner.press(escape)
  far = tuner.press("]]f")
  expect rows_of(far)[1..] == ["> 20 off 0s 4/4 0 0s 0 0 0 0 0.3%"] and not shows(far, "beyond")
}

fn demo_tuner() -> Tuner { opened(demo.made_up_month()) }

test "the made-up month has a rule that catches six with no noise" {
  var tuner = demo_tuner()
  rows = rows_of(tuner.press("f")).map(row => row.words().map(word => Text(word)))
  expect rows[0][7..11] == ["72", "37", "22", "13"] and (rows[1][4], rows[1][7]) == ("6/7", "0")
  expect shows(
    tuner.press("\r"),
    each("Caught 6/7 5/7", "Needless pages 0 37", "Repeat pages 0 13"),
  )
}

test "a search shows its progress, takes no other key, and can be canceled" {
  var tuner = demo_tuner()
  before = tuner.press(each("", "phi"))
  tuner.session.send_keys("f")
  expect shows(tuner.screen(), "Tried 0 of 12,810 rules")
  tuner.session.advance(1ms)
  expect shows(tuner.screen(), "Tried 720 of 12,810 rules")
  tuner.session.send_keys("\ruwxsq" + down)
  expect shows(tuner.screen(), "Esc cancel") and not tuner.session.has_quit()
  expect tuner.press(escape) == before
}

// Each lower threshold detects another incident, and sends another needless page. The quietest rule
// never stops firing.
fn tuner_with_long_list() -> Tuner {
  incidents = List.filled_by(25, i => (200 * i + 100, 200 * i + 101))
  app = afternoon_of(5000, incidents, minute => if minute % 100 == 0 {
    60 - minute / 200
  } else {
    10
  })

  Tuner(app)
}

test "a long list scrolls below the current rule" {
  var tuner = tuner_with_long_list()
  first = tuner.press("z0-0\rf")
  expect shows(first, "> 9 off 1h 1/25 1 40m 0 0 0 0 98.8%") and not shows(first, " 36 off")

  last = tuner.press(down.repeat(99))
  expect shows(last, "> 30 off 0s 25/25 0 0s 25 25 0 0 1.0%") and not shows(last, " 59 off")
  expect rows_of(last)[0] == rows_of(first)[0] and shows(last, "Rule 26 of 26")
  expect shows(tuner.press(up + "\r"), "above 36")
}

test "the scroll bar hides no figure, at any width" {
  var tuner = tuner_with_long_list()
  _ = tuner.press("z0-0\rf")
  for columns in 70..100 {
    tuner.session.resize((columns, 24))
    expect shows(tuner.screen(), "1/25 1 40m 0 0 0 0 98.8%")
  }
}

test "whatever is pressed, a search keeps the pin, and only Enter changes the rule" (
  choices: List<u8>,
  columns: u8,
  rows: u8,
  has_pin: Bool,
) {
  var tuner = usual_tuner()
  _ = tuner.press(if has_pin { "pw" } else { "w" })
  tuner.session.resize((columns / 2, rows / 6))
  for choice in choices.first_items(12) {
    if tuner.app.finder is :closed { tuner.session.send_keys("f") }
    if choice % 3 == 0 { tuner.session.advance(1ms) }
    (rule, pinned) = (tuner.app.rule(), tuner.app.pinned?.rule)
    _ = tuner.screen()
    if tuner.app.finder is :closed { continue }

    key = ["\r", escape, down, up, "\x1b[6~", "u", "x", "p", "h", "\t", " "][choice % 11]
    tuner.session.send_keys(key)
    _ = tuner.screen()
    expect key == "\r" or tuner.app.rule() == rule
    expect tuner.app.pinned?.rule
      == if pinned is none and tuner.app.rule() != rule { rule } else { pinned }
  }
}

test "f is in the help and on the bottom line" {
  var tuner = usual_tuner()
  expect tuner.press("").lines()[23]
    == "m miss i incident n needless +-←→ zoom 0 all f find p pin s save ? help q quit"
  expect shows(tuner.press("?"), "f find the best rules")
}
