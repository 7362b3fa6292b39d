// When the clocks go back, an hour of local times comes twice. The rows in it are split at a turn:
// those before it are in the first hour, and the rest in the second. The turn is at the first of
// these that applies:
// 1. Where the time steps back.
// 2. Where one time has a second value.
// 3. Between the rows for the hour's only time, if readings usually come an hour or more apart.
// Otherwise there's no turn, and a second row for one time is a repeat.
import zone { Zone }
import ./pace
import ./series { Value }

// If its time came twice, `at` starts as the first, and `again` is the second.
pub data Row { line: Size, at: Moment, again: Moment?, value: Value? }

pub data OutOfOrder { line: Size }

// Sets `at` to the moment that each row means. It may reverse the rows.
pub fn resolve(edit rows: List<Row>, local: Zone) {
  if is_newest_first(rows) { rows.reverse() }

  hours = find_hours(rows)

  // The pace is slow to find in a large file, so it's only asked for if some hour depends on it.
  is_hourly = hours.any(((start, end)) => depends_on_pace(rows[start..end]))
    and usual_interval_by_clock(rows, local) >= 1h

  for (start, end) in hours {
    turn = start + count_before_turn(rows[start..end], is_hourly)
    for edit row in rows[turn..end] { row.at = row.again else panic("its time came twice") }

    if not rows[max(start - 1, 0)..min(end + 1, rows.size)].map(row => row.at).is_sorted() {
      fail OutOfOrder { line: rows[start].line }
    }
  }
}

// Returns the start and end of each run of rows whose times came twice.
fn find_hours(rows: [Row]) -> List<(Int, Int)> {
  var hours = List<(Int, Int)>(), end = 0
  while rows[end..].find_where(row => row.again is not none) is some(skipped) {
    start = end + skipped
    end = start + (rows[start..].find_where(row => row.again is none) else (rows.size - start))
    hours.push((start, end))
  }

  hours
}

// It goes by the majority, since the clocks' own step back points the other way.
fn is_newest_first(rows: [Row]) -> Bool {
  var balance = 0
  for i in 1..rows.size { balance += (rows[i].at - rows[i - 1].at).micros().sign() }

  balance < 0
}

// How far apart the readings usually are. It goes by the local clock, so it doesn't depend on which
// hour any row is in, or on how many rows a time has.
fn usual_interval_by_clock(rows: [Row], local: Zone) -> Duration {
  var times = rows.filter_map(row => if row.value is none {
    none
  } else {
    row.at + 1s * local.offset_at(row.at).seconds
  })

  times.sort()
  times.dedup()
  pace.usual_interval(times)
}

// Says how many of that hour's rows came before the clocks went back.
fn count_before_turn(hour: [Row], is_hourly: Bool) -> Size {
  if find_step_back(hour) is some(turn) { return turn }
  if find_second_value(hour) is some(turn) { return turn }
  if is_hourly and has_one_time(hour) { hourly_turn(hour) } else { hour.size }
}

// Rows that have only one time can't step back, so only a second value would settle them.
fn depends_on_pace(hour: [Row]) -> Bool { has_one_time(hour) and find_second_value(hour) is none }

fn has_one_time(hour: [Row]) -> Bool { hour.all(row => row.at == hour[0].at) }

fn find_step_back(hour: [Row]) -> Size? {
  for i in 1..hour.size {
    if hour[i].at < hour[i - 1].at { return i }
  }

  none
}

// Two readings that are just an hour apart show no step back, but their values may differ.
fn find_second_value(hour: [Row]) -> Size? {
  var last_reading: Row? = none
  for i, row in hour {
    if row.value is none { continue }
    if last_reading is some(last) and row.at == last.at and row.value != last.value { return i }
    last_reading = row
  }

  none
}

// At this pace, each of the two hours has a row for the one time. If an empty row and a reading
// tell them apart, the turn is between those.
fn hourly_turn(hour: [Row]) -> Size {
  if hour.find_where(row => row.value != hour[0].value) is some(turn) { return turn }

  // The rows are all alike, so one is enough for the first hour. Any others are the second hour's
  // row and its repeats.
  1
}
