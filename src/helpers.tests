// Shorthand that the tests share.
import zone { Zone }
import ./app { App }
import ./input { Recording }
import ./night { usual_night }
import ./replay { Span }
import ./rule { Rule }
import ./series { Reading, Series, Value }
import ./study { Study }
import ./verdict { Incident }

pub fn minute(number: Int) -> Moment { Moment.epoch() + 1m * number }

pub fn minutes(from: Int, until: Int) -> Span { Span { from: minute(from), until: minute(until) } }

// Reads a value for each minute, as in "1 9 _ 9", where _ is a missing reading.
pub fn by_minute(values: Str, stops: [Moment] = []) -> Series {
  var readings = List<Reading>()
  for number, word in values.words().list() {
    if word == "_" { continue }
    readings.push(Reading {
      at: minute(number),
      value: Value.read(word) else panic("not a number"),
    })
  }

  Series.new(readings, stops) catch _ { panic("each minute has one reading") }
}

// Pages at the first reading above 5, on a series that has one each minute.
pub const above_five = Rule { threshold: 5, window: 0s, hold: 0s, gap_after: 90s }

// Each incident is given by the minutes at which it starts and ends.
pub fn study_of(values: Str, incidents: [(Int, Int)]) -> Study {
  span = minutes(0, values.words().count())
  series = by_minute(values, [span.until])
  Study {
    recording: Recording { name: "load", series, span, interval: 1m, gap_after: 90s },
    incidents: incidents.map(((from, until)) => Incident {
      span: minutes(from, until),
      name: "Outage {from}",
    }),
    local: Zone.new_utc(),
  }
}

pub fn app_of(values: Str, incidents: [(Int, Int)]) -> App {
  App.new(study_of(values, incidents), above_five, 1, usual_night)
}

// 12:00 on 2026-06-01, in UTC and Unix seconds. An afternoon's minutes all count from here.
pub const noon = 1_780_315_200

fn time_at(number: Int) -> Moment { Moment.from_seconds(noon) + 1m * number }

// Writes a file of readings, with a row for each minute that has a value.
pub fn afternoon_readings(minutes: Int, value_at: fn(Int) -> Int?) -> Text {
  var readings = ""
  for number in 0..minutes {
    if value_at(number) is some(value) { readings.add("{time_at(number)},{value}\n") }
  }

  readings
}

// Writes a file of incidents, which are all called Outage.
pub fn afternoon_incidents(incidents: [(Int, Int)]) -> Text {
  incidents.map(((from, until)) => "{time_at(from)},{time_at(until)},Outage\n").join("")
}

// It starts at a threshold of 30, with a step of 1.
pub fn afternoon_of(minutes: Int, incidents: [(Int, Int)], value_at: fn(Int) -> Int?) -> App {
  local = Zone.new_utc()
  study = Study {
    recording: input.parse_readings(afternoon_readings(minutes, value_at), local),
    incidents: input.parse_incidents(afternoon_incidents(incidents), local),
    local,
  }

  App.new(study, Rule { ..study.first_guess().0, threshold: 30 }, 1, usual_night)
}

// The usual incident runs from 13:30 to 13:40.
pub const outage: (Int, Int) = (90, 100)

pub fn is_in_outage(number: Int) -> Bool { outage.0 <= number < outage.1 }

// When it flaps, the readings dip at 13:33 and 13:37.
pub fn is_flapping_high(number: Int) -> Bool { is_in_outage(number) and number is not 93 | 97 }

// A value on one side or the other of the threshold.
pub fn high_if(is_high: Bool) -> Int {
  if is_high { 50 } else { 10 }
}

// It has the usual incident, and a reading each minute until 13:59.
pub fn afternoon_with_highs(is_high: fn(Int) -> Bool) -> App {
  afternoon_of(120, [outage], number => high_if(is_high(number)))
}
