// The hours at which a page wakes the engineer, on their own clock.
import time { TimeOfDay }

// It includes `from`, but not `until`, and may run past midnight. If they're equal, it's empty.
pub data Night { from: TimeOfDay, until: TimeOfDay }

pub const usual_night = Night.parse("22-7") else panic("those are hours")

pub fn Night.has(self, clock: TimeOfDay) -> Bool {
  // Going forward from the start of the night, this time comes before its end.
  claim result == (ms_forward(@from, clock) < ms_forward(@from, @until))

  (from, now, until) =
    (@from.ms_since_midnight(), clock.ms_since_midnight(), @until.ms_since_midnight())
  if from <= until { from <= now < until } else { now >= from or now < until }
}

spec fn ms_forward(from: TimeOfDay, to: TimeOfDay) -> Int {
  (to.ms_since_midnight() - from.ms_since_midnight() + 86_400_000) % 86_400_000
}

// Reads hours such as 22-7 or 23:30-06:00.
pub fn Night.parse(text: Str) -> Night? {
  (from, until) = text.cut('-')
  Night { from: try parse_clock(from), until: try parse_clock(try until) }
}

fn parse_clock(text: Str) -> TimeOfDay? {
  (hour, minute) = text.trim().cut(':')
  TimeOfDay.of(try hour.to_int(), try (minute else "0").to_int(), 0)
}

fn clock_text(clock: TimeOfDay) -> Text { "{clock.hour.zero_pad(2)}:{clock.minute.zero_pad(2)}" }

pub Night is Shown {
  fn text(self) -> Text { "{clock_text(@from)}-{clock_text(@until)}" }
}

pub Night is FromText {
  misfit = "must be hours such as 22-7 or 23:30-06:00"
  fn read(text: Str) -> Night? { Night.parse(text) }
}
