// The curves in the chart. They're drawn in braille, which has 2 by 4 dots in each cell.
import extra/tui { Frame, Style }
import ./replay { Replay, Sample, Span }
import ./series { Value }
import ./styles

// The bit for each dot in a braille character, by its column and then its row.
const dot_bits: [[u8; 4]; 2] = [[0x01, 0x02, 0x04, 0x40], [0x08, 0x10, 0x20, 0x80]]

pub data Range { low: Value, high: Value }

pub fn Range.including(self, value: Value) -> Range {
  Range { low: min(@low, value), high: max(@high, value) }
}

// Where values fall on a plot of this many rows.
pub data Scale { range: Range, rows: Size } where rows >= 1

// Counts dots from the top. The value has to be in the range.
fn Scale.dot_row(self, value: Value) -> Int {
  last = @rows * 4 - 1
  spread = i128(@range.high.units) - @range.low.units
  if spread == 0 { return last / 2 }
  Int(((i128(@range.high.units) - value.units) * last + spread / 2) / spread)
}

pub fn Scale.row(self, value: Value) -> Int { @dot_row(value) / 4 }

// Returns the character that draws a level line at this value, in its row.
pub fn Scale.level_line(self, value: Value) -> Text {
  dot = @dot_row(value) % 4
  braille(dot_bits[0][dot] | dot_bits[1][dot])
}

fn braille(dots: u8) -> Text {
  "{Char.of(0x2800 + u32(dots)) else panic("braille has 256 characters")}"
}

// Returns the samples to draw in one column of dots. That includes the one before them, so that the
// curve is joined up, unless a gap lies between.
fn joined_samples(replay: Replay, slot: Span) -> [Sample] {
  (first, end) = replay.positions_during(slot)
  is_joined =
    0 < first < end and replay.samples[first - 1].span.until == replay.samples[first].span.from
  starts_here = is_joined and replay.samples[first].span.from == slot.from
  replay.samples[if starts_here { first - 1 } else { first }..end]
}

// Returns the dots for each row of one column. Every reading is inside them, so no spike is lost by
// zooming out.
fn column_dots(replay: Replay, slot: Span, scale: Scale, pick: fn(Sample) -> Value) -> List<u8> {
  var cells = List.filled(scale.rows, u8(0))
  for side in 0..2 {
    samples = joined_samples(replay, slot.part(side, 2))
    start = pick(samples.first() else continue)
    var range = Range { low: start, high: start }
    for sample in samples { range = range.including(pick(sample)) }
    for dot in scale.dot_row(range.high)..=scale.dot_row(range.low) {
      cells[dot / 4] = cells[dot / 4] | dot_bits[side][dot % 4]
    }
  }

  cells
}

// Widens `range` to hold all that can be drawn for this time.
pub fn range_during(replay: Replay, view: Span, take range: Range) -> Range {
  for sample in joined_samples(replay, view) {
    range = range.including(sample.value).including(sample.average)
  }

  range
}

// Draws the readings faintly, and their average over them.
pub fn draw_column(
  edit frame: Frame,
  at: (Int, Int),
  replay: Replay,
  slot: Span,
  scale: Scale,
  background: tui.Color,
) {
  readings = column_dots(replay, slot, scale, sample => sample.value)
  averages = column_dots(replay, slot, scale, sample => sample.average)
  is_firing = replay.during(slot).any(sample => sample.phase is :firing(_))
  average_style = if is_firing { styles.firing } else { styles.average }
  for row in 0..scale.rows {
    (dots, style) = if averages[row] != 0 {
      (averages[row], average_style)
    } else {
      (readings[row], styles.reading)
    }

    if dots != 0 {
      frame.put(at.0, at.1 + row, braille(dots), Style { ..style, background })
    }
  }
}
