// When the clocks go back, an hour of local times comes twice. Only the order of a file's rows says
// which of the two each one means.
import ./series { Value }

// If its time came twice, `at` starts as the first, and `again` is the second.
pub data Row { line: Size, at: Moment, again: Moment?, value: Value? }

pub data OutOfOrder { line: Size }

// Sets `at` to the moment that each row means. It may reverse the rows.
pub fn resolve(edit rows: List<Row>) {
  if is_newest_first(rows) { rows.reverse() }

  var end = 0
  while rows[end..].find_where(row => row.again is not none) is some(skipped) {
    start = end + skipped
    end = start + (rows[start..].find_where(row => row.again is none) else (rows.size - start))
    turn = start + count_before_turn(rows[start..end])
    for edit row in rows[turn..end] { row.at = row.again else panic("its time came twice") }

    if not rows[max(start - 1, 0)..min(end + 1, rows.size)].map(row => row.at).is_sorted() {
      fail OutOfOrder { line: rows[start].line }
    }
  }
}

// It goes by the majority, since the clocks' own step back points the other way.
fn is_newest_first(rows: [Row]) -> Bool {
  var balance = 0
  for i in 1..rows.size { balance += (rows[i].at - rows[i - 1].at).micros().sign() }

  balance < 0
}

// Says how many of that hour's rows came before the clocks went back.
fn count_before_turn(hour: [Row]) -> Size {
  require not hour.is_empty()

  for i in 1..hour.size {
    if hour[i].at < hour[i - 1].at { return i }
  }

  // Two readings that are just an hour apart show no step back. They look like a repeated row,
  // unless their values differ, or the hour has no other time in it.
  for i in 1..hour.size {
    if hour[i].at == hour[i - 1].at and hour[i].value != hour[i - 1].value { return i }
  }

  if hour.all(row => row.at == hour[0].at) { 1 } else { hour.size }
}
