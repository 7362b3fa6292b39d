// These tests run the real main on a fake terminal. Time is simulated, so waiting takes no time.
import sockets { FakeSignals }
import system { FakeDisk, FakeEnv, FakeLog, FakeStdin, FakeStdout }
import unix { FakeTerminal }
import extra/tui
import ./helpers {
  afternoon_incidents, afternoon_readings, high_if, is_flapping_high, noon, outage,
}
import ./screen_helpers { gaps_shown, shows }

fn disk_with_files() -> FakeDisk {
  var disk = FakeDisk.new()
  disk.files["load.csv"] = copy "time,load\n0,10\n60,90\n120,10\n300,10\n".bytes
  disk.files["incidents.csv"] = copy "0,120,Disk full\n".bytes
  disk
}

with Env = FakeEnv { vars: Map(), arguments: ["load.csv", "incidents.csv"] },
  Fs, Disk, FileInfo = disk_with_files(),
  Log = FakeLog.new(),
  Signals = FakeSignals.new(),
  Stdin = FakeStdin { input: [], stays_open: true },
  Stdout, Console = FakeStdout.new(),
  Terminal = FakeTerminal.new()

fn write(name: Str, text: Str) { Fs.files[name] = copy text.bytes }

// Its time is in Unix seconds.
fn row(at: Int, value: Int) -> Text { "{at},{value}\n" }

// Writes rows that are `step` seconds apart, and all have this value.
fn rows(from: Int, count: Size, step: Int, value: Int) -> Text {
  List.filled_by(count, i => row(from + i * step, value)).join("")
}

fn add_options(options: Str) {
  Env.arguments.extend(options.words().map(word => Text(word)))
}

fn has_logged(message: Str) -> Bool { Log.lines.any(line => line.contains(message)) }

// Plays what was drawn on a terminal emulator, up to where the program gave the screen back.
fn last_screen() -> Text {
  var pane = tui.Pane.new(80, 24, 0)
  _ = pane.push(Stdout.out.cut_bytes("\x1b[?1049l").0)
  pane.frame(0).text()
}

// Runs the program, types these keys and later q, and returns the screen from just before the q.
fn screen_after(keys: Str) -> Text {
  Stdout.out.clear()
  if not keys.is_empty() { Stdin.after(1s, keys) }
  Stdin.after(2s, "q")
  expect main() == 0
  last_screen()
}

// The README's example

const example_readings: [u8] = embed "../example/readings.csv"
const example_incidents: [u8] = embed "../example/incidents.csv"

test "the example gives the score and the saved rule that the README shows" {
  run_as_written()
  Fs.files["load.csv"] = copy example_readings
  Fs.files["incidents.csv"] = copy example_incidents
  expect screen_after("t500\rphs").contains("""
                         now pinned  Incidents     now              pinned
    ▲ Caught             1/1    1/1  1 DB failover 1m late          0s late
       already firing      0      0
      Missed               0      0
      Worst delay         1m     0s
    ! Needless pages       0      1
    ☾  at night            0      1
    △ Repeat pages         0      0
    ━ Time firing      25.0%  41.7%
    """)
  expect Fs.files["alert-rule.json"].utf8_lossy().trim_end() == """
    \{
      "direction": "above",
      "threshold": 500.000000,
      "window_seconds": 0,
      "hold_seconds": 60,
      "recovery_seconds": 0,
      "gap_after_seconds": 90,
      "night": "22:00-07:00"
    }
    """
}

// Starting and stopping

test "q quits, and the terminal is put back" {
  // If the q were lost, the program would rightly keep running.
  run_as_written()
  Stdin.after(1s, "\x1b[Bh")
  Stdin.after(2s, "q")
  expect main() == 0 and Terminal.mode is :normal
  expect last_screen().contains("Disk full")
  expect Stdout.out.ends_with("Last rule: page when a reading is above 89 for 1m\n")
}

test "Ctrl-C isn't a success" {
  run_as_written()
  Stdin.after(1s, "\x03")
  expect main() == 130
}

test "the terminal is put back after SIGTERM" {
  run_as_written()  // If the signal were lost, the program would rightly keep running.
  Signals.after(1s, :term)
  _ = main()
  expect Terminal.mode is :normal and Signals.exit_signal == :term
}

test "it says so if there's no terminal" {
  Terminal.attached = false
  expect main() == 1 and has_logged("can't use the terminal")
}

// The command line and the files

test "a wrong command line is refused" {
  run_as_written()
  Env.arguments.clear()
  add_options(each("load.csv", "--night late", "--gap 0s"))
  expect main() == 2
}

test "a file that's missing or wrong is named" {
  run_as_written()
  write("incidents.csv", "0,120\nlater,300")
  expect main() == 1 and has_logged("incidents.csv: line 2: expected a time")

  Env.arguments = ["nowhere.csv", "incidents.csv"]
  expect main() == 1 and has_logged("nowhere.csv: no such file")
}

const tokyo = "JST-9"

test "both files are read by the local clock" {
  run_as_written()
  Env.vars["TZ"] = tokyo
  write("load.csv", "2026-06-01 12:00,1\n2026-06-01 12:01,9")
  write("incidents.csv", "2026-06-01 12:00,2026-06-01 12:02")
  expect screen_after("t5\ri").contains("#1 Jun 01 12:00, 2m: paged 1m after it began")
}

test "the made-up month is in UTC, whatever the local zone" {
  run_as_written()
  Env.arguments.clear()
  Env.vars["TZ"] = "UTC0"
  in_utc = screen_after("")
  expect shows(in_utc, "UTC ╵") and shows(in_utc, "Needless pages 37")
  expect shows(in_utc, "at night 22")

  Env.vars["TZ"] = tokyo
  expect screen_after("") == in_utc
}

// The hour that came twice

const new_york = "EST5EDT,M3.2.0,M11.1.0"

// Returns a row for each minute from midnight, on the day when the clocks go back, up to `last`.
// The readings from 01:20 to 01:29 are high.
fn rows_into_repeated_hour(last: Int) -> List<Text> {
  List.filled_by(last + 1, m => {
    "2026-11-01 0{m / 60}:{(m % 60).zero_pad(2)},{high_if(80 <= m < 90)}\n"
  })
}

test "an empty row beside a reading, in the hour that came twice, moves nothing" {
  run_as_written()
  Env.vars["TZ"] = new_york
  var lines = rows_into_repeated_hour(100)
  for place in each([], [70], [71]) { lines.insert(place, "2026-11-01 01:10,\n") }
  if each(false, true) { lines.reverse() }
  write("load.csv", lines.join(""))
  write("incidents.csv", "2026-11-01 01:20,2026-11-01 01:30")
  screen = screen_after("t30\r")
  expect shows(screen, "0s late") and shows(screen, "Needless pages 0")
  expect shows(screen, "Time firing 9.9%") and gaps_shown(screen).is_empty()
}

test "a last row that's doubled, in the hour that came twice, is dropped" {
  run_as_written()
  Env.vars["TZ"] = new_york
  write("load.csv", rows_into_repeated_hour(60).join("") + "2026-11-01 01:00,10\n")
  write("incidents.csv", "")
  expect gaps_shown(screen_after("")).is_empty()
}

test "hourly readings have both of the hours that came twice" {
  run_as_written()
  Env.vars["TZ"] = new_york
  lines = ["00:00,10", "01:00,10", "01:00,50", "02:00,10", "03:00,10"]
  write("load.csv", lines.map(line => "2026-11-01 {line}\n").join(""))
  write("incidents.csv", "2026-11-01T01:00:00-05:00,2026-11-01T02:00:00-05:00")
  screen = screen_after("t30\r")
  expect shows(screen, "0s late") and shows(screen, "Time firing 20.0%")
}

// Saving a rule, and opening it again

// Runs the program, and saves and quits straight after these keys.
fn save_after(keys: Str) {
  Stdin.after(1s, keys + "sq")
  expect main() == 0
}

test "a saved rule can be opened again, and an option overrides it" {
  run_as_written()
  add_options("--night 1-2 --gap 5m")
  save_after("t42\rwh")

  Env.arguments = ["load.csv", "incidents.csv", "--rule", "alert-rule.json", "--night", "3-4"]
  screen = screen_after("0")  // Any key clears the warning about the saved gap limit.
  expect screen.contains("Night is 03:00-04:00. A silence over 5m is a gap.")
  expect Stdout.out.ends_with("page when the 2m average is above 42 for 1m\n")
}

test "a saved rule keeps its night, and --gap overrides its limit" {
  run_as_written()
  save_after("z1-2\r")

  add_options("--rule alert-rule.json --gap 7m")
  expect screen_after("").contains("Night is 01:00-02:00. A silence over 7m is a gap.")
}

test "a saved recovery opens again, a missing one is 0s, and a negative one is refused" {
  run_as_written()
  write("load.csv", afternoon_readings(120, minute => high_if(is_flapping_high(minute))))
  write("incidents.csv", afternoon_incidents([outage]))
  save_after("t30\rpr")
  expect Stdout.out.ends_with("page when a reading is above 30, recovery 1m\n")

  (saved, field) = (Fs.files["alert-rule.json"].utf8_lossy(), `"recovery_seconds": 60,`)
  expect saved.contains(field)

  add_options("--rule alert-rule.json")
  write("alert-rule.json", saved.replace(field, `"recovery_seconds": -1,`))
  expect main() == 1 and has_logged("a length of time is too short")

  (kept, recovery, repeats) = each((field, "1m", 0), ("", "0s", 2))
  write("alert-rule.json", saved.replace(field, kept))
  screen = screen_after("")
  expect screen.contains("recovery {recovery} r/R") and shows(screen, "Repeat pages {repeats}")
}

test "it won't save over the incidents" {
  run_as_written()
  add_options("--save incidents.csv")
  expect main() == 1 and has_logged("saving would replace incidents.csv")
}

test "it won't save over an input, or start from a file that isn't a rule" {
  run_as_written()
  (option, message) = each(("--save", "saving would replace load.csv"), ("--rule", "load.csv: "))
  add_options("{option} load.csv")
  expect main() == 1 and has_logged(message)
}

test "a save that fails says why, even if the path is long" {
  run_as_written()
  add_options("--save monitoring/alerts/production/checkout/latency/threshold.json")
  expect screen_after("s").contains("no such file or folder")
}

test "a full disk is reported in full, whatever the length of the name" {
  run_as_written()
  Fs.free_bytes = 0
  add_options("--save " + "r".repeat(each(1, 40, 60, 80, 200)))
  screen = screen_after("s")
  expect screen.contains("Not saved") and screen.contains("the disk is full")
}

// Gaps and the score

test "readings that come later, and faster, don't change an earlier page" {
  run_as_written()
  later = each("", rows(1800, 40, 15, 1))
  write("load.csv", rows(0, 10, 60, 1) + rows(600, 10, 60, 9) + rows(1200, 10, 60, 1) + later)
  write("incidents.csv", "600,1200")

  // The hold's steps start at the usual interval, so it takes more presses to reach 2m.
  screen = screen_after(if later.is_empty() { "t5\rhhi" } else { "t5\rhhhhi" })
  expect Stdout.out.ends_with("above 5 for 2m\n")
  expect screen.contains("paged 2m after it began")
}

test "an incident after the recording has ended isn't caught by its last reading" {
  run_as_written()
  write("load.csv", rows(0, 19, 60, 1) + row(1140, 9))
  write("incidents.csv", "1440,1620")
  add_options("--gap 10m")
  screen = screen_after("t5\ri")
  expect screen.contains("missed, as there are no readings at all")
  expect screen.contains(" 5.0%")
}

test "rows with no value are a gap, even within the gap limit" {
  run_as_written()
  lost = List.filled_by(30, i => "{18_010 + i * 10},NaN\n").join("")
  write("load.csv", rows(0, 61, 300, 1) + lost + rows(18_310, 5, 10, 1))
  write("incidents.csv", "18020,18280")
  expect screen_after("m").contains("missed, as there are no readings at all")
}

test "each word for no value is a gap, and not a low reading" {
  run_as_written()
  var text = afternoon_readings(120, minute => if 30 <= minute < 34 { none } else { 10 })
  for i, word in ["None", "NA", "n/a", "-"] { text.add("{noon + 60 * (30 + i)},{word}\n") }
  write("load.csv", text)
  write("incidents.csv", afternoon_incidents([(30, 34)]))
  expect shows(screen_after("t30\r"), "Outage missed, no data")

  below = screen_after("t30\rb")
  expect shows(below, "Outage missed, no data") and shows(below, "Needless pages 1 ")
  expect shows(below, "Time firing 100.0%")
}

test "a miss that has readings can be explained by one from just before it began" {
  run_as_written()
  write("load.csv", afternoon_readings(120, minute => if minute == 89 { 29 } else { 10 }))
  write("incidents.csv", "2026-06-01 13:29:30,2026-06-01 13:40")
  expect shows(screen_after("t30\ri"), "missed, as it only reached 29")
  expect shows(screen_after("t28\ri"), "already firing, from 30s before")
}

test "a miss during which no reading arrived has no data, however short it is" {
  run_as_written()
  (last, from, until, outcome, reason) = each(
    (10, "13:30", "14:30", "missed, no data", "missed, as there are no readings at all"),
    (10, "12:10:10", "12:10:50", "missed, no data", "missed, as there are no readings at all"),
    (10, "13:29", "14:30", "missed ░", "missed, as it only reached 10 (has a gap)"),
    (50, "13:30", "14:30", "already firing ░", "already firing, from 1m before (has a gap)"),
  )

  // The host is silent after its reading at 13:29, until 14:30.
  before = rows(noon, 89, 60, 10) + row(noon + 89 * 60, last)
  write("load.csv", before + rows(noon + 9000, 30, 60, 10))
  write("incidents.csv", "2026-06-01 {from},2026-06-01 {until},Dead host")
  screen = screen_after("t30\ri")
  expect shows(screen, "Dead host {outcome} already firing") and shows(screen, ": {reason} now")
}

// The warnings about the gap limit

fn start_from_rule(gap_after: Interval) {
  saved = Rule { threshold: 5, window: 0s, hold: 0s, gap_after }
  write("old.json", rule_file.encode(saved, usual_night))
  add_options("--rule old.json")
}

// Writes 40 rows from 600s on. They're `step` seconds apart, except that every eighth comes early.
fn mostly_at_pace(step: Int) -> Text {
  List.filled_by(5, i => rows(600 + i * (7 * step + 1), 8, step, 1)).join("")
}

fn sparse_warning(from: Str, limit: Str) -> Text {
  "From Jun 01 {from}, readings come further apart than the gap limit of {limit}, so holds and recoveries can't run there. Raise the limit with --gap."
}

// There's a reading each minute until 13:00, and then `slow` more that are 5 minutes apart, with
// spikes at 13:10 and 13:30.
fn write_slowing_file(slow: Size) {
  later: List<Text> = List.filled_by(slow, i => row(noon + 3900 + 300 * i, high_if(i is 1 | 5)))
  write("load.csv", rows(noon, 61, 60, 10) + later.join(""))
  write("incidents.csv", "")
}

test "it warns if the gap limit doesn't suit most of the file, unless the user chose it" {
  run_as_written()
  (step, options, is_warned) =
    each((60, "", false), (90, "", false), (91, "", true), (45, "", true), (15, "--gap 90s", false))
  write("load.csv", rows(0, 10, 60, 1) + mostly_at_pace(step))
  add_options(options)
  expect screen_after("").contains("apart, but the gap limit is 1m30s.") == is_warned
}

test "it warns if a saved rule's gap limit would hide this file's gaps" {
  run_as_written()
  write("load.csv", rows(0, 40, 10, 1) + rows(800, 40, 10, 1))
  start_from_rule(450s)
  expect screen_after("").contains("Most rows are 10s apart, but the gap limit is 7m30s.")
}

test "a limit that hides a lost reading or invents a gap gets a warning, if guessed or saved" {
  run_as_written()
  step = each(10, 45, 46, 60, 90, 91, 300)
  is_saved = each(false, true)
  is_steady = each(false, true)
  later = if is_steady { rows(600, 40, step, 1) } else { mostly_at_pace(step) }
  write("load.csv", rows(0, if is_saved { 0 } else { 10 }, 60, 1) + later)
  if is_saved { start_from_rule(90s) }
  screen = screen_after("")
  (invents_gap, hides_loss) = (step > 90, 2 * step <= 90)
  is_sparse = invents_gap and is_steady
  expect shows(screen, "holds and recoveries can't run") == is_sparse
  expect shows(screen, "Set it with --gap.") == ((invents_gap or hides_loss) and not is_sparse)
}

test "it warns where readings slow down, at first and after h or r, and the scores stay" {
  run_as_written()
  write_slowing_file(10)
  add_options(each("", "--gap 90s"))
  (keys, phrase, is_warned) = each(
    ("", "No incidents", true),
    ("t30\r", "Needless pages 2", false),
    ("t30\rr", "Needless pages 1", true),
    ("t30\rph", "Needless pages 0 2", true),
    ("t30\rr0r", "recovery 2m", true),
  )
  screen = screen_after(keys)
  expect shows(screen, phrase) and shows(screen, sparse_warning("13:00", "1m30s")) == is_warned
}

test "the warning doesn't come back after H or R" {
  run_as_written()
  write_slowing_file(10)
  (keys, is_warned) = each(("h", true), ("hH", false), ("hHr", true), ("hHrR", false))
  screen = screen_after("t30\r" + keys)
  expect shows(screen, sparse_warning("13:00", "1m30s")) == is_warned
  expect screen.lines().any(line => line.starts_with("2 pages in all.")) == not is_warned
}

test "readings that come just at the gap limit get no such warning, and can recover" {
  run_as_written()
  write_slowing_file(10)
  add_options("--gap 5m")
  expect not shows(screen_after(""), "can't run")

  screen = screen_after("t30\rr")
  expect shows(screen, "Needless pages 2") and not shows(screen, "can't run")
}

test "nine slow readings get no warning, and nor does the made-up month" {
  run_as_written()
  write_slowing_file(9)
  if each(false, true) { Env.arguments.clear() }
  screen = screen_after(each("", "h"))
  expect shows(screen, "A silence over 1m30s is a gap.") and not shows(screen, "--gap")
}

test "empty rows between the readings don't hide how far apart those are" {
  run_as_written()
  pairs = List.filled_by(60, i => "{noon + 60 * i},10\n{noon + 60 * i + 30},\n")
  write("load.csv", pairs.join(""))
  expect shows(screen_after(""), sparse_warning("12:00", "45s"))

  add_options("--gap 90s")
  expect not shows(screen_after(""), "can't run")
}

type LimitSource = guessed | saved | option
type Count = Int where 1 <= it <= 12

table Wait  | seconds: Int {
  usual     | 60
  at_limit  | 90
  just_over | 91
  slow      | 300
}

test "the first stretch that's too slow to hold or recover in is named, whatever set the limit" (
  stretches: List<(Count, Wait, Bool)>,
  source: LimitSource,
) {
  run_as_written()

  // The opening rows suggest a limit of 90s. There's a mark for each wait from the last of them on.
  var text = rows(noon - 540, 10, 60, 1), times: List<Int> = [noon], marks = ""
  for (count, wait, has_empty_rows) in stretches.first_items(6) {
    for _ in 0..count {
      at = times[times.size - 1] + wait.seconds
      if has_empty_rows { text.add("{at - wait.seconds / 2},\n") }
      text.add(row(at, 1))
      times.push(at)
      marks.add(if wait is :just_over | :slow { "x" } else { "." })
    }
  }

  write("load.csv", text)
  if source is :saved { start_from_rule(90s) }
  if source is :option { add_options("--gap 90s") }
  key = each("", "h", "r")
  screen = screen_after(key)
  if marks.find_bytes("x".repeat(10)) is some(first) {
    from = zone.format("%H:%M", Moment.from_seconds(times[first]))
    expect shows(screen, sparse_warning(from, "1m30s")) and not shows(screen, "Most rows")
  } else {
    expect not shows(screen, "can't run")
  }
}
