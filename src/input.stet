// Reads the CSV files of readings and incidents.
import csv
import time
import zone { Zone }
import ./pace
import ./repeated_hour { Row }
import ./replay { Span }
import ./rule { Interval }
import ./series { Reading, Series, Value }
import ./verdict { Incident }

pub data Recording {
  // The heading of the values' column.
  name: Text,
  series: Series,
  // From the first row to the end of the last one, even if those have no value.
  span: Span,
  // The usual time from one row to the next.
  interval: Duration,
  // The gap limit that its opening rows suggest.
  gap_after: Interval,
} where not series.readings.is_empty() and series.stops.has(span.until)

pub data Problem { message: Text }

fn problem_at(line: Size, message: Str) -> Problem { Problem { message: "line {line}: {message}" } }

// As seconds, a Unix time this large would be after the year 5000, so it's taken as milliseconds.
const first_unix_ms = 100_000_000_000.0

// Exports write these where they have no reading.
const no_value: List<Text> = ["", "nan", "null", "none", "na", "n/a", "-"]

// A time with no offset is local. If the clocks went back and it came twice, this returns both.
fn parse_time(cell: Str, local: Zone, line: Size) -> (Moment, Moment?) {
  unreadable = "expected a time such as 2026-03-02T09:30:00Z, or Unix seconds"
  if cell.to_float() is some(number) {
    ms = if number < first_unix_ms { number * 1000.0 } else { number }
    whole_ms = ms.round().to_int(0, time.max_millis) else fail problem_at(line, unreadable)
    return (Moment.from_ms(whole_ms), none)
  }

  parsed = zone.parse_iso8601(cell) else fail problem_at(line, unreadable)
  match parsed.moment_in(local) {
    :unique(at) => (at, none)
    :ambiguous(first, second) => (first, second)
    :skipped(_, _) =>
      fail problem_at(line, "the clocks skipped this time, so add its offset, or set TZ")
  }
}

// Places after the sixth are rounded.
pub fn parse_value(text: Str) -> Value? {
  Value.read(text) else Value.from_float(try text.to_float(), :half_even)
}

// Punctuation in a name can mislead the library's guess, so the separator has to set off a time.
fn separator_of(text: Str) -> csv.Separator {
  guess = csv.guess_separator(text)
  choices: List<csv.Separator> = [guess, ',', ';', '\t', '|']
  choices.first_where(separator => starts_with_time(text, separator)) else guess
}

// Looks at two rows, since the first may be a header.
fn starts_with_time(text: Str, separator: csv.Separator) -> Bool {
  var reader = csv.reader(text, separator)
  for _ in 0..2 {
    has_row = reader.next() catch _ { false }
    if not has_row { return false }
    cell = reader.row[0].trim()
    if cell.to_float() is not none or zone.parse_iso8601(cell) is not none { return true }
  }

  false
}

fn has_digit(cell: Str) -> Bool { cell.bytes.any(byte => byte.is_digit()) }

// Passes on each row's line number and cells, and returns the header, which is a first row with no
// digit in the columns that hold times. Those come first.
fn each_row(text: Str, time_columns: Size, handle: fn(Size, [Text]) fails Problem) -> List<Text> {
  var reader = csv.reader(text, separator_of(text)), header = List<Text>(), is_first = true
  loop {
    has_row = reader.next() catch e { fail Problem { message: "{e}" } }
    if not has_row { return header }
    if reader.row.all(cell => cell.is_blank()) { continue }

    if is_first
        and not reader.row.first_items(time_columns).any(cell => has_digit(cell))
        and not reader.row[0].is_blank() {
      header = reader.row
    } else {
      handle(reader.line, reader.row)
    }

    is_first = false
  }
}

fn parse_row(line: Size, cells: [Text], local: Zone) -> Row {
  [when, amount] = cells else fail problem_at(line, "expected two columns, a time and a value")
  (at, again) = parse_time(when.trim(), local, line)
  value = parse_value(amount.trim())
  if value is none and not no_value.has(amount.trim().lower_ascii()) {
    fail problem_at(line, "expected a number within 9.2e12 of zero, or nothing for no reading")
  }

  Row { line, at, again, value }
}

pub fn parse_readings(text: Str, local: Zone) -> Recording {
  var rows = List<Row>()
  header =
    each_row(text, time_columns: 1, (line, cells) => rows.push(parse_row(line, cells, local)))
  repeated_hour.resolve(edit rows, local) catch e {
    fail problem_at(e.line, "this time came twice, so add its offset, or put the rows in order")
  }

  readings = rows.filter_map(row => Reading { at: row.at, value: try row.value })
  if readings.is_empty() { fail Problem { message: "it has no readings" } }

  var times = rows.map(row => row.at)
  times.sort()
  times.dedup()
  interval = pace.usual_interval(times)
  span = Span { from: times[0], until: times[times.size - 1] + interval }
  stops = rows.filter(row => row.value is none).map(row => row.at) + [span.until]
  series = Series.new(readings, stops) catch conflict {
    fail Problem { message: "it has two different values for {conflict.at}" }
  }

  name = (header.get(1) else "value").trim()
  Recording { name, series, span, interval, gap_after: pace.guess_gap_limit(times) }
}

// Returns the incidents in the order that they began.
pub fn parse_incidents(text: Str, local: Zone) -> List<Incident> {
  var incidents = List<Incident>()
  _ = each_row(text, time_columns: 2, (line, cells) => {
    [start, end, ..] =
      cells else fail problem_at(line, "expected a start, an end and perhaps a name")
    (from, _) = parse_time(start.trim(), local, line)
    (first_end, second_end) = parse_time(end.trim(), local, line)
    until = if first_end <= from and second_end is some(later) { later } else { first_end }
    if until <= from {
      fail problem_at(line, "an incident has to end after it starts")
    }

    name = cells[2..].join(",")
    incidents.push(Incident {
      span: Span { from, until },
      name: if name.is_blank() { "(line {line})" } else { name.trim() },
    })
  })

  incidents.sort_by(incident => incident.span.from)
  incidents
}
