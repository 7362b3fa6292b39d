// The labels on the chart's value axis.
import ./series { Value }
import ./words

// A label takes no more columns than this, unless it has to be told from another.
pub const usual_width = 8

// `units` is what the text says, in a Value's smallest units.
data Label { text: Text, units: i128 }

// Returns a label for each value, with enough digits that each says more than the next.
pub fn labels(values: [Value]) -> List<Text> {
  require every i in 1..values.size { values[i - 1] > values[i] }

  // With enough places every label is exact, so this ends.
  var extra_places = 0
  loop {
    tried = values.map(value => label(value, extra_places))
    if are_descending(tried) { return tried.map(each => each.text) }
    extra_places += 1
  }
}

fn are_descending(tried: [Label]) -> Bool {
  for i in 1..tried.size {
    if tried[i - 1].units <= tried[i].units { return false }
  }

  true
}

// A value is rounded only if it's long, and that makes it shorter.
fn label(value: Value, extra_places: Size) -> Label {
  exact = Label { text: words.number(value), units: value.units }
  if exact.text.size <= usual_width { return exact }

  size = i128(value.units).abs()
  multiple =
    [(18, "T"), (15, "G"), (12, "M")].first_where(((power, _)) => size >= i128(10.pow(power)))
  short = if multiple is some((power, letter)) {
    rounded(value, power, min(1 + extra_places, power), letter)
  } else {
    places_that_fit = usual_width - 1 - exact.text.cut('.').0.size
    rounded(value, 6, min(max(places_that_fit, extra_places), 6), "")
  }

  if short.text.size < exact.text.size { short } else { exact }
}

// Writes it in multiples of 10 to the `power` units, to so many places. A half rounds away from 0.
fn rounded(value: Value, power: Int, places: Int, letter: Str) -> Label {
  last_digit = 10.pow(power - places)
  digits = (i128(value.units).abs() + last_digit / 2) / last_digit
  sign = if value < 0 and digits > 0 { "-" } else { "" }
  (whole, fraction) = (digits / 10.pow(places), Int(digits % 10.pow(places)))
  point = if places > 0 { ".{fraction.zero_pad(places)}" } else { "" }
  Label { text: "{sign}{whole}{point}{letter}", units: digits * last_digit * value.units.sign() }
}
