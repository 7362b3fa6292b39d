import ./helpers { above_five, by_minute, minute, minutes }

// Returns a letter for each reading: . is healthy, w is waiting, P is a page and f is still firing.
fn phases(values: Str, rule: Rule, stops: [Moment] = []) -> Text {
  Replay.new(by_minute(values, stops), rule).samples
    .map(sample => match sample.phase {
      :healthy => "."
      :pending(_) => "w"
      :firing(_) => if sample.is_page() { "P" } else { "f" }
    })
    .join("")
}

test "one unbroken breach is one page" { expect phases("1 9 9 9 1 9", above_five) == ".Pff.P" }

test "a breach has to last, and a healthy reading starts the wait again" {
  expect phases("9 9 1 9 9 9 9", Rule { ..above_five, hold: 2m }) == "ww.wwPf"
}

test "a wider window smooths a spike away, and is late for a real rise" {
  expect phases("1 1 9 1 1 9 9 9", Rule { ..above_five, window: 3m }) == "......Pf"
}

test "sitting on the threshold isn't a breach" {
  on_the_line = Rule { ..above_five, threshold: 0.1, window: 3m, direction: each(:above, :below) }
  expect phases("0.1 0.1 0.1 0.1", on_the_line) == "...."
}

test "an average that's over by less than the last decimal place is a breach" {
  expect phases("5 5 5.000001", Rule { ..above_five, window: 3m }) == "..P"
}

test "a rule can watch for a drop, and a gap isn't one" {
  expect phases("9 _ _ 9 1 1", Rule { ..above_five, direction: :below, window: 1m }) == "..Pf"
}

test "a gap doesn't end a breach" { expect phases("9 _ _ _ 9 1", above_five) == "Pf." }

test "a gap neither restarts the wait nor counts toward it" {
  expect phases("9 9 _ _ _ 9 9", Rule { ..above_five, hold: 2m }) == "wwwP"
}

test "an alert clears once it has been healthy for the recovery, from the first healthy reading" {
  (recovery, expected) = each((0s, "P...."), (1s, "Pf..."), (1m, "Pf..."), (2m, "Pff.."))
  expect phases("9 1 1 1 1", Rule { ..above_five, recovery }) == expected
}

test "a breach during the recovery sends no page, and the recovery starts over" {
  expect phases("9 1 1 9 1 1 1 9", Rule { ..above_five, recovery: 2m }) == "Pfffff.P"
}

test "before a page one healthy reading resets the hold, and after it any breach will do" {
  expect phases("9 1 9 9 1 9 1 1 9 9", Rule { ..above_five, hold: 1m, recovery: 1m })
    == "w.wPfff.wP"
}

test "a gap neither restarts the recovery nor counts toward it" {
  rule = Rule { ..above_five, recovery: 2m }
  expect phases("9 1 1 _ _ _ 1 1", rule) == "Pfff."
  expect phases("9 _ _ _ 1 1 1", rule) == "Pff."
  expect phases("9 1 _ _ _ 1 9", rule) == "Pfff"
}

test "rows with no value don't count toward the recovery, even within the gap limit" {
  rule = Rule { ..above_five, recovery: 3m, gap_after: 10m }
  expect phases("9 1 _ _ _ 1 1 1", rule) == "Pf..."
  expect phases("9 1 _ _ _ 1 1 1", rule, [minute(2), minute(3), minute(4)]) == "Pfff."
}

test "a reading goes stale" {
  expect Replay.new(by_minute("1 1 _ 1"), above_five).samples.map(sample => sample.span.length())
    == [1m, 90s, 90s]
}

test "a row with no value starts a gap, but changes no page" {
  rule = Rule { ..above_five, hold: 2m, gap_after: 5m }
  samples = Replay.new(by_minute("9 _ 9", [minute(1), minute(2)]), rule).samples
  expect samples.map(sample => sample.span) == [minutes(0, 1), minutes(2, 7)]
  expect samples[1].is_page()
}

test "there may be no readings" { expect phases("", above_five) == "" }

test "a gap is found inside the recording, before it and after it" {
  replay = Replay.new(by_minute("1 1 _ 1 1"), above_five)
  expect not replay.has_gap(minutes(0, 2)) and not replay.has_gap(minutes(3, 5))
  expect replay.has_gap(
    each(minutes(0, 3), minutes(1, 4), minutes(-1, 1), minutes(4, 6), minutes(8, 9))
  )
}
