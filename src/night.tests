fn is_night(hours: Str, hour: Int, minute: Int) -> Bool {
  night = Night.parse(hours) else panic("not hours")
  night.has(TimeOfDay.of(hour, minute, 0) else panic("not a time"))
}

test "a night includes its start and not its end" {
  expect is_night("22-7", 22, 0) and is_night("22-7", 0, 0) and is_night("22-7", 6, 59)
  expect not is_night("22-7", 21, 59) and not is_night("22-7", 7, 0)
}

test "someone on shifts can sleep by day, or not at all" {
  expect is_night("08:30-16:00", 8, 30) and not is_night("08:30-16:00", 3, 0)
  expect not is_night("0-0", each(0..24), 0)
}

expect "{usual_night}" == "22:00-07:00"

test "other text is refused" {
  expect Night.parse(each("", "22", "22-", "25-7", "22:60-7", "ten-six", "1-2-3")) is none
}
