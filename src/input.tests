import ./helpers { minute, minutes }

fn berlin() -> Zone {
  zone.parse_posix("CET-1CEST,M3.5.0,M10.5.0/3") else panic("that's a zone")
}

fn listed(text: Str) -> List<Text> {
  parse_readings(text, berlin()).series.readings
    .map(each => "{zone.format("%FT%T%.fZ", each.at)} {each.value.text().without_trailing_zeros()}")
}

fn refusal(text: Str) -> Text {
  _ = parse_readings(text, berlin()) catch e { return e.message }
  "accepted"
}

test "a time can be ISO, local, or Unix seconds or milliseconds" {
  when = each(
    "2026-03-02T09:30:00Z",
    "2026-03-02T04:30-05:00",
    "2026-03-02 10:30",
    "1772443800",
    "1772443800000",
  )
  expect listed("{when},1.5") == ["2026-03-02T09:30:00Z 1.5"]
}

test "a header names the metric, and a spreadsheet's habits are fine" {
  recording = parse_readings("\u{feff}Time; Load \r\n120; 2e3\r\n;\r\n60;0.12345678\r\n", berlin())
  expect recording.name == "Load"
  expect recording.series.readings
    == [Reading { at: minute(1), value: 0.123457 }, Reading { at: minute(2), value: 2000 }]
}

test "a row with no value isn't a reading, but still shows when one was due" {
  recording = parse_readings("0,\n60,4\n120,NaN\n180,4\n240,null\n", berlin())
  expect recording.series.readings.map(reading => reading.at) == [minute(1), minute(3)]
  expect recording.interval == 1m and recording.span == minutes(0, 5)
}

test "local times follow the file's order through the hour that comes twice" {
  expect listed("2026-10-25 02:00,1\n2026-10-25 02:30,2\n2026-10-25 02:00,3\n2026-10-25 02:30,4")
    == [
      "2026-10-25T00:00:00Z 1",
      "2026-10-25T00:30:00Z 2",
      "2026-10-25T01:00:00Z 3",
      "2026-10-25T01:30:00Z 4",
    ]
}

test "the hour that comes twice is read whole from a file that has its newest row first" {
  rows = ["03:00", "02:30", "02:00", "02:30", "02:00", "01:30"].map(at => "2026-10-25 {at},1")
  expect listed(rows.join("\n")) == listed(rows.reversed().join("\n"))
}

test "a repeated row doesn't set the clocks back" {
  expect listed("2026-10-25 02:10,1\n2026-10-25 02:10,1\n2026-10-25 02:20,9")
    == ["2026-10-25T00:10:00Z 1", "2026-10-25T00:20:00Z 9"]
}

test "the clocks can go back during a gap of just an hour" {
  expect listed("2026-10-25 02:00,1\n2026-10-25 02:10,2\n2026-10-25 02:10,3")
    == ["2026-10-25T00:00:00Z 1", "2026-10-25T00:10:00Z 2", "2026-10-25T01:10:00Z 3"]
}

test "an empty row between two values for one time doesn't hide the clocks going back" {
  rows = ["02:00,1", "02:10,", "02:10,2", "02:10,", "02:10,3"].map(row => "2026-10-25 {row}")
  expect listed(rows.join("\n"))
    == ["2026-10-25T00:00:00Z 1", "2026-10-25T00:10:00Z 2", "2026-10-25T01:10:00Z 3"]
}

test "in an hourly file, two rows for the time that came twice are an hour apart" {
  (first, second, hours) = each(("1", "1", [0, 1]), ("", "1", [1]), ("1", "", [0]))
  rows = ["01:00,1", "02:00,{first}", "02:00,{second}", "03:00,1"].map(row => "2026-10-25 {row}")
  read = listed(rows.join("\n"))
  expect read[1..read.size - 1] == hours.map(hour => "2026-10-25T0{hour}:00:00Z 1")
}

test "a time that came twice is refused if its row is out of order" {
  rows = ["01:00", "01:30", "03:00", "03:30", "02:30"].map(at => "2026-10-25 {at},1")
  expect refusal(rows.join("\n")).starts_with("line 5: this time came twice")
}

test "an incident can end in the repeat of the hour that it began in" {
  incidents = parse_incidents("2026-10-25 02:40,2026-10-25 02:10", berlin())
  expect incidents.map(incident => incident.span.length()) == [30m]
}

test "the gap limit comes from the earliest rows, even if they're last in the file or repeated" {
  times = List.filled_by(10, i => i * 60) + List.filled_by(40, i => 600 + i * 15)
  recording = parse_readings(times.reversed().map(at => "{at},1\n{at},1\n").join(""), berlin())
  expect (recording.gap_after, recording.interval) == (90s, 15s)
}

test "a bad row is refused, with its line" {
  expect refusal("0,1\n60,{each("high", "inf", "1e13", "5%")}")
    .starts_with("line 2: expected a number")
  expect refusal("0,1\n\n{each("soon", "-5", "1e30", "nan")},1")
    .starts_with("line 3: expected a time")
  expect refusal("2026-13-01,1\n60,1").starts_with("line 1: expected a time")
  expect refusal("0,1\n60,1,5").starts_with("line 2: expected two columns")
  expect refusal("2026-03-29 02:30,1").starts_with("line 1: the clocks skipped")
}

test "a file needs readings, and they mustn't disagree" {
  expect refusal(each("", "time,value\n", "0,\n")) == "it has no readings"
  expect refusal("60,1\n60,2") == "it has two different values for 1970-01-01T00:01:00.000Z"
}

test "incidents are sorted, and may have no name" {
  expect parse_incidents("start,end,name\n300,360\n60,120,\"Disk full, again\"\n", berlin()) == [
    Incident { span: minutes(1, 2), name: "Disk full, again" },
    Incident { span: minutes(5, 6), name: "(line 2)" },
  ]
  expect parse_incidents("", berlin()).is_empty()
}

test "a first incident with no start isn't taken for a header" {
  expect parse_incidents("unknown,300,DB down\n600,700,Disk full", berlin()) fails Problem { .. }
}

test "a semicolon or a bar in a name isn't taken for the separator" {
  name = each("DB down; failover", "SEV1 | api | down")
  expect parse_incidents("60,120,{name}", berlin()) == [Incident { span: minutes(1, 2), name }]
}

test "an incident has to end after it starts" {
  expect parse_incidents(each("60,60", "60,0"), berlin()) fails Problem {
    message: "line 1: an incident has to end after it starts",
  }
}

test "no text makes a parser panic" (cells: List<(Text, Text)>) {
  text = cells.map(((first, second)) => "{first},{second}").join("\n")
  _ = refusal(text)
  _ = parse_incidents(text, berlin()) catch _ { [] }
}

type Minute = Int where 0 <= it <= 9

test "a file's readings are the ones that were written, in any order" (
  rows: List<(Minute, Value?)>,
) {
  text = rows
    .map(((number, value)) => "{number * 60},{value.map(each => each.text()) else ""}\n")
    .join("")
  var written =
    rows.filter_map(((number, value)) => Reading { at: minute(number), value: try value })
  written.sort_by(reading => reading.at)
  written.dedup()
  if written.is_empty() {
    expect refusal(text) == "it has no readings"
  } else if Set.of(written.map(reading => reading.at)).size < written.size {
    expect refusal(text).starts_with("it has two different values")
  } else {
    expect parse_readings(text, berlin()).series.readings == written
  }
}

type RowsAnHour = Int where 1 <= it <= 6
type Position = Int where 0 <= it <= 24

test "local times are read as their true moments, oldest or newest first, with any repeats" (
  rows_an_hour: RowsAnHour,
  high: List<Position>,
  repeated: List<Position>,
  is_newest_first: Bool,
) {
  // The clocks go back halfway through these four hours.
  start = time.Date { year: 2026, month: 10, day: 24 }.start_of_day() + 23h
  written = List.filled_by(4 * rows_an_hour + 1, i => Reading {
    at: start + 1h * i / rows_an_hour,
    value: if high.any(each => each == i) { 9 } else { 1 },
  })

  var rows = List<Text>()
  for i, reading in written {
    row = "{berlin().format("%F %T", reading.at)},{reading.value}\n"
    rows.push(row.repeat(1 + repeated.count(each => each == i)))
  }

  if is_newest_first { rows.reverse() }
  expect parse_readings(rows.join(""), berlin()).series.readings == written
}

table Start | cell: Str {
  unix      | "60"
  iso       | "1970-01-01T00:01Z"
  word      | "TBD"
  mark      | "?"
  blank     | ""
  typo      | "6o"
}

test "every incident is listed, or else the file is refused" (
  starts: List<Start>,
  has_header: Bool,
) {
  rows = starts.map(start => "{start.cell},120,Outage\n").join("")
  text = if has_header { "start,end,name\n" + rows } else { rows }
  if starts.all(start => start is :unix | :iso) {
    expect parse_incidents(text, berlin()).size == starts.size
  } else {
    expect parse_incidents(text, berlin()) fails Problem { .. }
  }
}

table Mark  | symbol: Str {
  comma     | ","
  semicolon | ";"
  tab       | "\t"
  bar       | "|"
}

test "incidents read back as written, with any separator and any marks in their names" (
  separator: Mark,
  punctuation: List<List<Mark>>,
  has_header: Bool,
) {
  names = punctuation.map(marks => "a" + marks.map(mark => "{mark.symbol} b").join(""))
  between = separator.symbol
  var text = ""
  if has_header { text.add("start{between}end{between}name\n") }
  for name in names {
    quote = if name.contains(between) { "\"" } else { "" }
    text.add("60{between}120{between}{quote}{name}{quote}\n")
  }

  expect parse_incidents(text, berlin())
    == names.map(name => Incident { span: minutes(1, 2), name })
}

table Step | length: Duration {
  short    | 1m
  half     | 30m
  hour     | 1h
  long     | 70m
}

table Cell | text: Str {
  low      | "1"
  high     | "9"
  empty    | ""
}

type Extra = repeat | empty_before | empty_after
type HalfHours = Int where 0 <= it <= 5

// Returns all that a page or a score can depend on, or none if the file is refused.
fn substance(take rows: List<Text>, is_newest_first: Bool) -> Recording? {
  if is_newest_first { rows.reverse() }
  read = parse_readings(rows.join(""), berlin()) catch _ { return none }

  // An empty row doesn't stop a reading that has the same time.
  readings = read.series.readings
  var stops = read.series.stops.filter(stop => not readings.any(reading => reading.at == stop))
  stops.dedup()
  series = Series.new(readings, stops) catch _ { panic("they were read once already") }
  Recording { ..read, series }
}

test "if readings usually come under an hour apart, no repeated or empty row beside one matters" (
  start: HalfHours,
  rows: List<(Step, Cell, List<Extra>)>,
  is_newest_first: Bool,
) {
  // The file may start, stop or fall silent in either of the two hours, which begin at midnight.
  var at = time.Date { year: 2026, month: 10, day: 25 }.start_of_day() + 30m * (start - 1)
  var plain = List<Text>(), padded = List<Text>(), reading_times = List<Moment>()
  for (step, cell, extras) in rows.first_items(each(2, 4, 8, 30)) {
    when = berlin().format("%F %T", at)
    (row, empty_row) = ("{when},{cell.text}\n", "{when},\n")
    plain.push(row)
    padded.push(
      empty_row.repeat(extras.count(extra => extra is :empty_before))
        + row.repeat(1 + extras.count(extra => extra is :repeat))
        + empty_row.repeat(extras.count(extra => extra is :empty_after))
    )
    if cell is not :empty { reading_times.push(at) }
    at += step.length
  }

  if pace.usual_interval(reading_times) < 1h {
    expect substance(padded, is_newest_first) == substance(plain, is_newest_first)
  }
}
