// When the clocks go back, an hour of local times comes twice. Only the order of a file's rows says
// which of the two each one means.
import zone { Zone }
import ./pace
import ./series { Value }

// If its time came twice, `at` starts as the first, and `again` is the second.
pub data Row { line: Size, at: Moment, again: Moment?, value: Value? }

pub data OutOfOrder { line: Size }

// Sets `at` to the moment that each row means. It may reverse the rows.
pub fn resolve(edit rows: List<Row>, local: Zone) {
  if is_newest_first(rows) { rows.reverse() }

  // The interval is slow to find in a large file, and seldom needed.
  var end = 0, interval: Duration? = none
  while rows[end..].find_where(row => row.again is not none) is some(skipped) {
    start = end + skipped
    end = start + (rows[start..].find_where(row => row.again is none) else (rows.size - start))
    turn = start + count_before_turn(rows[start..end], () => {
      usual = interval else usual_interval_by_clock(rows, local)
      interval = usual
      usual >= 1h
    })

    for edit row in rows[turn..end] { row.at = row.again else panic("its time came twice") }

    if not rows[max(start - 1, 0)..min(end + 1, rows.size)].map(row => row.at).is_sorted() {
      fail OutOfOrder { line: rows[start].line }
    }
  }
}

// It goes by the majority, since the clocks' own step back points the other way.
fn is_newest_first(rows: [Row]) -> Bool {
  var balance = 0
  for i in 1..rows.size { balance += (rows[i].at - rows[i - 1].at).micros().sign() }

  balance < 0
}

// How far apart the readings usually are. It goes by the local clock, so it doesn't depend on which
// hour any row is in, or on how many rows a time has.
fn usual_interval_by_clock(rows: [Row], local: Zone) -> Duration {
  var times = rows.filter_map(row => if row.value is none {
    none
  } else {
    row.at + 1s * local.offset_at(row.at).seconds
  })

  times.sort()
  times.dedup()
  pace.usual_interval(times)
}

// Says how many of that hour's rows came before the clocks went back.
fn count_before_turn(hour: [Row], is_hourly: fn() -> Bool) -> Size {
  require not hour.is_empty()

  for i in 1..hour.size {
    if hour[i].at < hour[i - 1].at { return i }
  }

  // Two readings that are just an hour apart show no step back, but their values may differ.
  var last_reading: Row? = none
  for i, row in hour {
    if row.value is none { continue }
    if last_reading is some(last) and row.at == last.at and row.value != last.value { return i }
    last_reading = row
  }

  // The rows can't settle it. A second row for one time is a repeat, unless that's the file's pace.
  if hour.any(row => row.at != hour[0].at) or not is_hourly() { return hour.size }
  hour.find_where(row => row.value != hour[0].value) else 1
}
