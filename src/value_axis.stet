// The chart's value axis: its scale, and the labels beside it.
import extra/tui { Style }
import ./plot { Column, Range, Scale }
import ./series { Value }
import ./styles
import ./words

// A label takes no more columns than this, unless it has to be told from another.
pub const usual_width = 8

// A value that's marked on the axis, such as a threshold.
pub data Level { value: Value, style: Style }

// Its row counts from the top of the plot.
pub data Label { row: Int, text: Text, style: Style }

pub data ValueAxis { scale: Scale, labels: List<Label> }

// The scale just holds the thresholds and the columns' curves.
pub fn ValueAxis.new(thresholds: [Level], columns: [Column], rows: Size) -> ValueAxis {
  require not thresholds.is_empty()

  var range = Range.of(thresholds[0].value)
  for threshold in thresholds { range = range.including(threshold.value) }
  for column in columns { range = column.widen(range) }

  scale = Scale { range, rows }
  ends: List<Level> = [range.low, range.high].map(value => Level { value, style: styles.quiet })
  ValueAxis { scale, labels: labels_for(ends + thresholds, scale) }
}

pub fn ValueAxis.width(self) -> Size { @labels.map(label => label.text.size).max() else 0 }

// Where levels share a row, the last of them has it.
fn labels_for(levels: [Level], scale: Scale) -> List<Label> {
  var by_row = Map<Int, Level>()
  for level in levels { by_row[scale.row(level.value)] = level }

  shown = by_row.values().sorted_by(level => scale.row(level.value))
  texts = label_texts(shown.map(level => level.value))
  List.filled_by(shown.size, i => Label {
    row: scale.row(shown[i].value),
    text: texts[i],
    style: shown[i].style,
  })
}

// A value as it's written. `units` is what the text says, in a Value's smallest units.
data Numeral { text: Text, units: i128 }

// Returns a label for each value, with enough digits that each says more than the next.
fn label_texts(values: [Value]) -> List<Text> {
  require every i in 1..values.size { values[i - 1] > values[i] }

  // With enough places every label is exact, so this ends.
  var extra_places = 0
  loop {
    tried = values.map(value => numeral(value, extra_places))
    if are_descending(tried) { return tried.map(each => each.text) }
    extra_places += 1
  }
}

fn are_descending(tried: [Numeral]) -> Bool {
  for i in 1..tried.size {
    if tried[i - 1].units <= tried[i].units { return false }
  }

  true
}

// A Value counts millionths, so 1 is 10 to this power in its units.
const value_places = 6

// A long value is written in the largest of these that it reaches, with its SI prefix.
table Multiple | letter: Str | zeros: Int {
  trillion     | "T"         | 12
  billion      | "G"         | 9
  million      | "M"         | 6
}

// The power of 10 that it is in a Value's units.
fn Multiple.power(self) -> Int { @zeros + value_places }

// A value is rounded only if it's long, and that makes it shorter.
fn numeral(value: Value, extra_places: Size) -> Numeral {
  exact = Numeral { text: words.number(value), units: value.units }
  if exact.text.size <= usual_width { return exact }

  size = i128(value.units).abs()
  reached = Multiple.all.first_where(each => size >= i128(10.pow(each.power())))
  short = if reached is some(multiple) {
    rounded(value, multiple.power(), min(1 + extra_places, multiple.power()), multiple.letter)
  } else {
    places_that_fit = usual_width - 1 - exact.text.cut('.').0.size
    rounded(value, value_places, min(max(places_that_fit, extra_places), value_places), "")
  }

  if short.text.size < exact.text.size { short } else { exact }
}

// Writes it in multiples of 10 to the `power` units, to so many places. A half rounds away from 0.
fn rounded(value: Value, power: Int, places: Int, letter: Str) -> Numeral {
  last_digit = 10.pow(power - places)
  digits = (i128(value.units).abs() + last_digit / 2) / last_digit
  sign = if value < 0 and digits > 0 { "-" } else { "" }
  (whole, fraction) = (digits / 10.pow(places), Int(digits % 10.pow(places)))
  point = if places > 0 { ".{fraction.zero_pad(places)}" } else { "" }
  Numeral { text: "{sign}{whole}{point}{letter}", units: digits * last_digit * value.units.sign() }
}
