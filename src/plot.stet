// The curves in the chart. They're drawn in braille, which has 2 by 4 dots in each cell.
import extra/tui { Frame, Style }
import ./replay { Replay, Sample, Span, parts_cover }
import ./series { Value }
import ./styles

// The bit for each dot in a braille character, by its column and then its row.
const dot_bits: [[u8; 4]; 2] = [[0x01, 0x02, 0x04, 0x40], [0x08, 0x10, 0x20, 0x80]]

pub data Range { low: Value, high: Value }

pub fn Range.of(value: Value) -> Range { Range { low: value, high: value } }

pub fn Range.including(self, value: Value) -> Range {
  Range { low: min(@low, value), high: max(@high, value) }
}

// Where values fall on a plot of this many rows.
pub data Scale { range: Range, rows: Size } where rows >= 1

// Counts dots from the top. The value has to be in the range.
fn Scale.dot_row(self, value: Value) -> Int {
  last = @rows * 4 - 1
  spread = i128(@range.high.units) - @range.low.units
  if spread == 0 { return last / 2 }
  Int(((i128(@range.high.units) - value.units) * last + spread / 2) / spread)
}

pub fn Scale.row(self, value: Value) -> Int { @dot_row(value) / 4 }

// Returns the character that draws a level line at this value, in its row.
pub fn Scale.level_line(self, value: Value) -> Text {
  dot = @dot_row(value) % 4
  braille(dot_bits[0][dot] | dot_bits[1][dot])
}

fn braille(dots: u8) -> Text {
  "{Char.of(0x2800 + u32(dots)) else panic("braille has 256 characters")}"
}

// Returns the samples to draw in one column of dots. That includes the one before them, so that the
// curve is joined up, unless a gap lies between.
fn joined_samples(replay: Replay, slot: Span) -> [Sample] {
  (first, end) = replay.positions_during(slot)
  is_joined =
    0 < first < end and replay.samples[first - 1].span.until == replay.samples[first].span.from
  starts_here = is_joined and replay.samples[first].span.from == slot.from
  replay.samples[if starts_here { first - 1 } else { first }..end]
}

// The extremes in one column of dots. Drawing these means that zooming out loses no spike.
data Extent { readings: Range, averages: Range }

spec fn is_range_of(range: Range, values: [Value]) -> Bool {
  values.has(range.low)
    and values.has(range.high)
    and every value in values { range.low <= value <= range.high }
}

fn extent_of(samples: [Sample]) -> Extent? {
  claim (result is none) == samples.is_empty()
  claim if result is some(extent) {
    is_range_of(extent.readings, samples.map(sample => sample.value))
      and is_range_of(extent.averages, samples.map(sample => sample.average))
  }

  first = try samples.first()
  var readings = Range.of(first.value), averages = Range.of(first.average)
  for sample in samples {
    readings = readings.including(sample.value)
    averages = averages.including(sample.average)
  }

  Extent { readings, averages }
}

// All that the chart needs to know about one column of cells. It's worked out in one go, since
// reading a long recording from memory is most of the cost of a frame.
pub type Column { sides: [Extent?; 2], pub readonly is_firing: Bool, pub readonly has_gap: Bool }

fn Column.new(replay: Replay, slot: Span) -> Column {
  Column {
    sides: [
      extent_of(joined_samples(replay, slot.part(0, 2))),
      extent_of(joined_samples(replay, slot.part(1, 2))),
    ],
    is_firing: replay.is_firing_during(slot),
    has_gap: replay.has_gap(slot),
  }
}

// Returns the columns of a chart that shows `view`.
pub fn columns_across(replay: Replay, view: Span, width: Size) -> List<Column> {
  require width >= 1
  claim result.size == width

  // However short a gap is, and however much time a column covers, the column that it's in says so.
  claim every at: Moment {
    if view.has(at) and replay.is_gap(at) {
      any i, column in result { view.part(i, width).has(at) and column.has_gap }
    }
  } by {
    parts_cover(view, width, at)
  }

  // No other column does.
  claim every i, column in result {
    if column.has_gap {
      any at: Moment { view.part(i, width).has(at) and replay.is_gap(at) }
    }
  }

  List.filled_by(width, i => Column.new(replay, view.part(i, width)))
}

pub fn Column.is_empty(self) -> Bool { @sides.all(side => side is none) }

// Returns a range that holds this column as well.
pub fn Column.widen(self, take range: Range) -> Range {
  for side in @sides {
    extent = side else continue
    for part in [extent.readings, extent.averages] {
      range = range.including(part.low).including(part.high)
    }
  }

  range
}

// Returns the dots of one curve, for each row.
fn Column.dots(self, scale: Scale, curve: fn(Extent) -> Range) -> List<u8> {
  var cells = List.filled(scale.rows, u8(0))
  for side, extent in @sides {
    range = curve(extent else continue)
    for dot in scale.dot_row(range.high)..=scale.dot_row(range.low) {
      cells[dot / 4] = cells[dot / 4] | dot_bits[side][dot % 4]
    }
  }

  cells
}

// Draws the readings faintly, and their average over them.
pub fn Column.draw(self, edit frame: Frame, at: (Int, Int), scale: Scale, background: tui.Color) {
  readings = @dots(scale, extent => extent.readings)
  averages = @dots(scale, extent => extent.averages)
  average_style = if @is_firing { styles.firing } else { styles.average }
  for row in 0..scale.rows {
    (dots, style) = if averages[row] != 0 {
      (averages[row], average_style)
    } else {
      (readings[row], styles.reading)
    }

    if dots != 0 {
      frame.put(at.0, at.1 + row, braille(dots), Style { ..style, background })
    }
  }
}
