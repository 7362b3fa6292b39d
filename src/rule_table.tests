import ./helpers { above_five, app_of }
import ./rule { Rule }
import ./series { Value }

// No two figures are the same, so none can stand in another's column.
fn table_text(threshold: Value, width: Size) -> Text {
  current = app_of("1 ".repeat(100), List.filled_by(12, i => (i, i + 1))).current.value
  figures = Figures {
    detected: 10,
    already_firing: 2,
    total_lag_micros: 20_529_000_000,
    needless: 37,
    at_night: 22,
    repeats: 13,
    firing_time: 90s,
  }

  rule = Rule { ..above_five, threshold, window: 45m, hold: 90m }
  laid_out = RuleTable.new([Candidate { rule, figures }], current, width)
  (laid_out.headings + laid_out.now + laid_out.rows[0]).join("\n")
}

test "each figure is under its heading, and a rule that detects nothing has no lag" {
  expect table_text(420.5, 80) == """
                                   already           needless    at           time
    threshold window  hold detected firing    lag noise pages night repeats firing
            5    off    0s     0/12      0      -     0     0     0       0   0.0%
        420.5    45m 1h30m    10/12      2 34m12s    72    37    22      13   1.5%
    """
}

test "a long threshold goes above its figures" {
  expect table_text(-9_000_000_000_000.000001, 80) == """
               already                 needless      at               time
     detected   firing      lag   noise   pages   night   repeats   firing
        threshold 5, window off, hold 0s
         0/12        0        -       0       0       0         0     0.0%
        threshold -9000000000000.000001, window 45m, hold 1h30m
        10/12        2   34m12s      72      37      22        13     1.5%
    """
}

test "no threshold pushes a figure off the screen" (threshold: Value, extra: u8) {
  text = table_text(threshold, 80 + Int(extra))
  expect text.lines().all(each => each.size <= 80 + Int(extra))
  expect text.words().has(words.number(threshold))
    or text.contains("threshold {words.number(threshold)},")
  expect text.words().list().last_items(8).join(" ") == "10/12 2 34m12s 72 37 22 13 1.5%"
}
