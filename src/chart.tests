import ./helpers { app_of }

fn chart_of(app: App, columns: Int, rows: Int = 6) -> Frame {
  var frame = Frame.new((margin + columns, rows))
  draw(edit frame, app)
  frame
}

// Returns one row, without its label.
fn lane(frame: Frame, row: Int) -> Text {
  frame.text()
    .lines()[row]
    .char_list()
    .map(letter => "{letter}")
    .split_off(margin)
    .join("")
    .trim_end()
}

test "incidents, gaps and pages line up with the readings" {
  frame = chart_of(app_of("1 9 1 1 9 9 1 9 _ _ _ 1", [(3, 8)]), 12)
  expect lane(frame, 0) == "   1━━━━"
  expect lane(frame, 3) == "────────░░░─"
  expect lane(frame, 4) == " ☾  ▲━ △━"
}

test "no curve is drawn across a gap" {
  expect lane(chart_of(app_of("1 1 _ _ _ 1", []), 6), 2) == "⣀⣀⡀░░⣀"
}

test "an incident is shaded" {
  runs = chart_of(app_of("1 1 1 1 1 1", [(2, 4)]), 6).runs()[2]
  expect runs.filter(run => run.style.background == styles.shade).map(run => run.text) == ["⣀⣀"]
}

test "one lost reading, one spike and one short incident each show in a whole day" {
  values = "1 ".repeat(500) + "_ " + "1 ".repeat(500) + "9 " + "1 ".repeat(438)
  frame = chart_of(app_of(values, [(100, 101)]), each(1, 7, 71, 200))
  expect lane(frame, 0).contains("1")
    and lane(frame, 3).contains("░")
    and lane(frame, 4).contains("!")
  expect frame.runs()[1].any(run => run.style.color == styles.firing.color)
}

test "it draws any values, at any size that has room" {
  app = app_of(each("5", "5 5", "-9000000000000 _ 9000000000000"), [(-1_000_000_000, 1)])
  (columns, rows) = (each(-9, 0, 1, 80), each(0, 4, 5, 30))
  expect chart_of(app, columns, rows).text().contains("gaps") == (columns > 0 and rows > 4)
}

test "a pinned rule has its own lane of pages" {
  var app = app_of("1 9 1 9 9 1", [(3, 5)])
  app.pin()
  app.change_hold(:forward)
  frame = chart_of(app, 6, 7)
  expect lane(frame, 4) == "    ▲" and lane(frame, 5) == " ☾ ▲━"
}
