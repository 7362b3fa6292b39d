import zone { Zone }
import ./helpers { above_five, app_of, minute, minutes, noon, study_of }
import ./input
import ./night { usual_night }
import ./rule { Rule }
import ./steps { Way }
import ./study { Study }
import ./series { Value }

fn chart_of(app: App, columns: Int, rows: Int = 6) -> Frame {
  var frame = Frame.new((usual_margin + columns, rows))
  draw(edit frame, app)
  frame
}

// Returns one row, without its label.
fn lane(frame: Frame, row: Int) -> Text {
  letters = frame.text().lines()[row].char_list()
  letters[min(usual_margin, letters.size)..].map(letter => "{letter}").join("").trim_end()
}

test "incidents, gaps and pages line up with the readings" {
  frame = chart_of(app_of("1 9 1 1 9 9 1 9 _ _ _ 1", [(3, 8)]), 12)
  expect lane(frame, 0) == "   1━━━━"
  expect lane(frame, 3) == "────────░░░─"
  expect lane(frame, 4) == " ☾  ▲━ △━"
}

test "an alert that's recovering is drawn as firing" {
  var app = app_of("1 9 1 1 9 9 1 9 _ _ _ 1", [(3, 8)])
  app.change_recovery(:forward)
  expect lane(chart_of(app, 12), 4) == " ☾━ ▲━━━━  ━"
}

test "no curve is drawn across a gap" {
  expect lane(chart_of(app_of("1 1 _ _ _ 1", []), 6), 2) == "⣀⣀⡀░░⣀"
}

test "an incident is shaded" {
  runs = chart_of(app_of("1 1 1 1 1 1", [(2, 4)]), 6).runs()[2]
  expect runs.filter(run => run.style.background == styles.shade).map(run => run.text) == ["⣀⣀"]
}

test "one lost reading, one spike and one short incident each show in a whole day" {
  values = "1 ".repeat(500) + "_ " + "1 ".repeat(500) + "9 " + "1 ".repeat(438)
  frame = chart_of(app_of(values, [(100, 101)]), each(1, 7, 71, 200))
  expect lane(frame, 0).contains("1")
    and lane(frame, 3).contains("░")
    and lane(frame, 4).contains("!")
  expect frame.runs()[1].any(run => run.style.color == styles.firing.color)
}

test "it draws any values, at any size that has room" {
  app = app_of(each("5", "5 5", "-9000000000000 _ 9000000000000"), [(-1_000_000_000, 1)])
  (columns, rows) = (each(-9, 0, 1, 80), each(0, 4, 5, 30))
  expect chart_of(app, columns, rows).text().contains("gaps") == (columns > 0 and rows > 4)
}

test "a pinned rule has its own lane of pages" {
  var app = app_of("1 9 1 9 9 1", [(3, 5)])
  app.pin()
  app.change_hold(:forward)
  frame = chart_of(app, 6, 7)
  expect lane(frame, 4) == "    ▲" and lane(frame, 5) == " ☾ ▲━"
}

type Move = zoom(Way) | pan(Way) | to_incident | to_needless_page
type Moves = List<Move> where it.size <= 12
type Width = Int where 1 <= it <= 100
type Minute = Int where 0 <= it < 240

// Says, for each of the chart's columns, whether it shares any time with one of these spans.
fn columns_touching(spans: [Span], view: Span, width: Size) -> List<Bool> {
  edges = List.filled_by(width + 1, i => view.from + (view.until - view.from) * i / width)
  List.filled_by(
    width,
    i => spans.any(span => max(span.from, edges[i]) < min(span.until, edges[i + 1])),
  )
}

fn columns_marked(frame: Frame, row: Int, marks: Str) -> List<Bool> {
  cells = lane(frame, row).char_list()
  List.filled_by(
    frame.columns - usual_margin,
    i => cells.get(i) is some(cell) and marks.contains("{cell}"),
  )
}

test "after any zooming and panning, each lane marks just the columns that it should" (
  lost: List<Minute>,
  spikes: List<Minute>,
  start: Minute,
  moves: Moves,
  width: Width,
) {
  values =
    List.filled_by(240, m => if lost.has(m) { "_" } else if spikes.has(m) { "9" } else { "1" })
  var app = app_of(values.join(" "), [(start, min(start + 3, 240))])

  // A reading stays current for half of the next minute.
  gaps = lost.map(m => Span {
    from: minute(m) + if m == 0 or lost.has(m - 1) { 0s } else { 30s },
    until: minute(m + 1),
  })

  pages = app.current.score.pages.map(page => Span { from: page.at, until: page.at + 1us })
  for move in [Move.zoom(:forward)] + moves {
    match move {
      :zoom(way) => app.zoom(way)
      :pan(way) => app.pan(way)
      :to_incident => app.jump_to_incident(:forward)
      :to_needless_page => app.jump_to_needless_page(:forward)
    }

    frame = chart_of(app, width)
    expect columns_marked(frame, 0, "1━")
      == columns_touching([minutes(start, start + 3)], app.view, width)
    expect columns_marked(frame, 3, "░") == columns_touching(gaps, app.view, width)
    expect columns_marked(frame, 4, "▲△!☾") == columns_touching(pages, app.view, width)
  }
}

test "where pages share a column, the worst news shows" {
  // Night ends at minute 420.
  (spikes, mark) = each(([419, 421, 425, 427], "☾"), ([421, 425, 427], "!"), ([425, 427], "▲"))
  values = List.filled_by(430, m => if spikes.has(m) { "9" } else { "1" })
  expect lane(chart_of(app_of(values.join(" "), [(425, 430)]), 1), 4) == mark
}

// Returns what's drawn in this color, in one row.
fn colored(frame: Frame, row: Int, style: Style) -> Text {
  frame.runs()[row]
    .filter(run => run.style.color == style.color)
    .map(run => run.text)
    .join("")
    .trim()
}

test "each incident has its own outcome's color" {
  frame = chart_of(app_of("9 1 1 9 9 1", [(0, 1), (2, 3), (4, 5)]), 6)
  expect [styles.good, styles.bad, styles.doubtful].map(style => colored(frame, 0, style))
    == ["1", "2", "3"]
}

test "a pinned rule has its own threshold and its own time firing" {
  var app = app_of("1 7 7 1 9 1", [])
  app.pin()
  app.move_threshold(3)
  frame = chart_of(app, 6, 14)
  expect lane(frame, 11) == "    ☾" and lane(frame, 12) == " ☾━ ☾"

  // The plot has nine rows, from 9 down to 1.
  expect colored(frame, 2, styles.setting).starts_with("8")
  expect colored(frame, 5, styles.pinned).starts_with("5")
}

test "a spike that's averaged away is drawn faintly, above its average" {
  var app = app_of("1 1 9 1 1 1", [])
  app.move_threshold(4)
  app.change_window(:forward)
  frame = chart_of(app, 6, 13)
  expect colored(frame, 2, styles.average) == "" and colored(frame, 2, styles.reading) != ""
  expect colored(frame, 5, styles.average) != ""
}

test "the curve isn't joined to the reading before a gap" {
  // This row has the threshold's line, and then the last reading, with no stroke down to it.
  expect lane(chart_of(app_of("9 _ _ 1", []), 4), 2) == "⠉⠉⠉⣀"
}

test "a missed incident isn't hidden by a caught one in the same column" {
  frame = chart_of(app_of("1 1 9 1", [(0, 1), (2, 3)]), 1)
  expect colored(frame, 0, styles.bad) == "1"
}

test "the numbers of two incidents don't run together" {
  expect lane(chart_of(app_of("1 1 1 1", [(0, 1), (1, 3)]), 4), 0) == "1━2"
}

type Lasting = Int where 1 <= it <= 30

test "however incidents crowd, each miss shows, and each number is on its own incident" (
  starts: List<(Minute, Lasting)>,
  spikes: List<Minute>,
  width: Width,
) {
  // The first nine make sure that the others have two digits.
  spans = List.filled_by(9, i => (i * 5, i * 5 + 1))
    + starts.map(((from, lasting)) => (Int(from), from + lasting))
  app = app_of(List.filled_by(240, m => if spikes.has(m) { "9" } else { "1" }).join(" "), spans)
  frame = chart_of(app, width)
  places = app.study.incidents.map(incident => columns_touching([incident.span], app.view, width))
  colors = frame.runs()[0].flat_map(run => List.filled(run.text.char_count(), run.style.color))
  for i, outcome in app.current.score.outcomes {
    for column in 0..width {
      if outcome is :missed and places[i][column] {
        expect colors[usual_margin + column] == styles.bad.color
      }
    }
  }

  var column = 0
  for word in lane(frame, 0).replace("━", " ").split(' ') {
    if word.to_int() is some(number) {
      expect places.get(number - 1) is some(place)
        and not place[column..column + word.size].has(false)
    }

    column += word.size + 1
  }
}

test "the time axis gives seconds for a minute of readings, and dates for a year of them" {
  (count, seconds_apart, times) = each(
    (60, 1, "12:00:00 12:00:15 12:00:30 12:00:45"),
    (365, 86_400, "2026-06-06 2026-09-04 2026-12-03 2027-03-03"),
  )
  rows = List.filled_by(count, i => "{noon + i * seconds_apart},10\n").join("")
  local = Zone.new_utc()
  study = Study { recording: input.parse_readings(rows, local), incidents: [], local }
  frame = chart_of(App.new(study, study.first_guess().0, 1, usual_night), 71)
  expect lane(frame, 5).replace("╵", "").words().list().join(" ") == times
}

// Returns the labels on the value axis, from the top, each with its color.
fn axis_labels(app: App) -> List<(Text, tui.Color)> {
  frame = chart_of(app, 71, 14)
  lines = frame.text().lines()
  gaps_row = lines.find_where(line => line.contains("gaps")) else panic("there's a lane of gaps")
  width = lines[gaps_row].cut_text("gaps").0.size + "gaps _".size
  var labels = List<(Text, tui.Color)>()
  for row in 1..gaps_row {
    label = lines[row].first_bytes(width).trim()
    if not label.is_empty() { labels.push((label, frame.runs()[row][0].style.color)) }
  }

  labels
}

fn app_at(threshold: Value, values: Str) -> App {
  App.new(study_of(values, []), Rule { ..above_five, threshold }, 1, usual_night)
}

test "the ends of the axis get as many digits as it takes to tell them apart" {
  rising = List.filled_by(60, i => "{1_251_000_000 + 100_000 * i}").join(" ")
  expect axis_labels(app_at(1_260_000_000, rising)).map(label => label.0) == ["1.26G", "1.25G"]
}

test "a label that's too long is rounded, and not cut off" {
  expect axis_labels(app_at(123.456789, "-2540000000")).map(label => label.0)
    == ["123.4568", "-2.5G"]
}

test "the chart moves over for labels that need more room" {
  app = app_at(1_251_000_000, "1251000000 1251000002 _ 1251000000")
  expect chart_of(app, 6).text() == """
      incident
    1251000002  ⡏⠁
    1251000000 ⣀⡇⣀⣀
        gaps ░ ──░─
         pages  ☾━
           UTC
    """
  expect chart_of(app, 2).text().starts_with("The chart")
}

// Returns what a label says, and what its last digit is worth, in millionths.
fn read_label(label: Str) -> (i128, i128) {
  var unit = i128(1_000_000)
  for (letter, size) in [("M", 1_000_000), ("G", 1_000_000_000), ("T", 1_000_000_000_000)] {
    if label.ends_with(letter) { unit *= size }
  }

  digits = label.trim_chars(ascii_set("MGT"))
  for _ in 0..(digits.cut('.').1 else "").size { unit /= 10 }
  (unit * (digits.replace(".", "").to_int() else panic("{label} isn't a number")), unit)
}

type Power = Int where 0 <= it <= 18
type Digits = Int where -999 <= it <= 999

test "each label is right to its last digit, and says more than the one below it" (
  anywhere: Value,
  round: (Digits, Power),
  offsets: [(Digits, Power); 4],
) {
  // The values may differ in any place, down to the last.
  base = each(i128(anywhere.units), i128(round.0) * 10.pow(round.1))
  [first, second, pinned, threshold] = offsets.map(((digits, power)) => {
    units = Int.of(base + i128(digits) * 10.pow(power)) else anywhere.units
    Value.units(units)
  }) else panic("there are four")

  var app = app_at(pinned, "{first} {second}")
  app.pin()
  app.typed = "{threshold}"
  app.enter_threshold()
  labels = axis_labels(app)
  values = [first, second, pinned, threshold].sorted()
  expect labels.size >= if values[0] == values[3] { 1 } else { 2 }
  for i, (label, color) in labels {
    value = if color == styles.setting.color {
      threshold
    } else if color == styles.pinned.color {
      pinned
    } else {
      values[if i == 0 { 3 } else { 0 }]
    }

    (said, unit) = read_label(label)
    expect (said - value.units).abs() * 2 <= unit
    expect i == 0 or said < read_label(labels[i - 1].0).0
  }
}
