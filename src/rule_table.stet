// Lays out the current rule and the listed ones as a table.
import ./figures { Figures }
import ./shortlist { Candidate }
import ./study { Trial }
import ./words

// To fit in 80 columns, the upper word of a heading may reach over the column to its left.
table Column     | upper: Str | lower: Str {
  threshold      | ""         | "threshold"
  window         | ""         | "window"
  hold           | ""         | "hold"
  detected       | ""         | "detected"
  already_firing | "already"  | "firing"
  lag            | ""         | "lag"
  noise          | ""         | "noise"
  needless       | "needless" | "pages"
  at_night       | "at"       | "night"
  repeats        | ""         | "repeats"
  firing         | "time"     | "firing"
}

// Each row leaves this much blank on its left, for a mark such as "now".
pub const mark_width = 4

// A row has one line, or two if the screen is too narrow.
pub data RuleTable { headings: List<Text>, now: List<Text>, rows: List<List<Text>> }

// The incidents and the time with data are the same for every rule, so they come from `current`.
fn cell(column: Column, row: Candidate, current: Trial) -> Text {
  figures = row.figures
  match column {
    :threshold => words.number(row.rule.threshold)
    :window => words.window(row.rule.window)
    :hold => words.duration(row.rule.hold)
    :detected => "{figures.detected}/{current.score.outcomes.size}"
    :already_firing => "{figures.already_firing}"
    :lag => figures.lag().map(lag => words.rough_duration(lag)) else "-"
    :noise => "{figures.noise()}"
    :needless => "{figures.needless}"
    :at_night => "{figures.at_night}"
    :repeats => "{figures.repeats}"
    :firing => words.percent(figures.firing_time, current.score.known_time)
  }
}

// Returns each column and its right edge, as widely spaced as they can be within `width`.
fn place(columns: [Column], rows: [Candidate], current: Trial, width: Size) -> List<(Column, Int)> {
  var placed = List<(Column, Int)>(), right = 0
  for i, column in columns {
    margin = if i == 0 { mark_width } else { 0 }
    var widest = column.lower.size
    for row in rows {
      widest = max(widest, margin + cell(column, row, current).size)
    }

    right += widest
    placed.push((column, right))
  }

  gap = ((width - right) / (columns.size - 1)).clamp(1, 3)
  for i in 0..placed.size { placed[i].1 += i * gap }
  placed
}

fn line(placed: [(Column, Int)], text_of: fn(Column) -> Text) -> Text {
  var text = ""
  for (column, right) in placed {
    word = text_of(column)
    if not word.is_empty() { text.add(word.pad_start(right - text.size)) }
  }

  text
}

pub fn RuleTable.new(listed: [Candidate], current: Trial, width: Size) -> RuleTable {
  rows = [Candidate { rule: current.rule, figures: Figures.new(current.score) }] + listed
  together = place(Column.all, rows, current, width)

  // Rather than cut off a number, each rule goes on a line above its figures.
  is_split = together.any(((_, right)) => right > width)
  placed = if is_split {
    place(Column.all[Int(Column.detected)..], rows, current, width)
  } else {
    together
  }

  lines: List<List<Text>> = rows.map(row => {
    cells = line(placed, column => cell(column, row, current))
    if is_split { [rule_line(row, current), cells] } else { [cells] }
  })

  RuleTable {
    headings: [line(placed, column => column.upper), line(placed, column => column.lower)],
    now: lines[0],
    rows: lines[1..],
  }
}

fn rule_line(row: Candidate, current: Trial) -> Text {
  settings =
    Column.all[..Int(Column.detected)].map(column => "{column.lower} {cell(column, row, current)}")
  " ".repeat(mark_width) + settings.join(", ")
}
