import ./helpers { app_of }

test "the threshold moves by a step that can be made finer, down to the last place" {
  var app = app_of("1 9", [])
  app.move_threshold(2)
  app.change_step(:back)
  app.move_threshold(-1)
  expect app.rule().threshold == 6.9

  for _ in 0..30 { app.change_step(:back) }
  expect app.step == 0.000001
}

test "the threshold stops at the end of its range" {
  var app = app_of("1 9", [])
  for _ in 0..30 { app.change_step(:forward) }
  for _ in 0..30 { app.move_threshold(1) }
  expect app.rule().threshold == 9_000_000_000_005
}

test "windows and holds skip lengths that are too short to matter, and stop at each end" {
  var app = app_of("1 9", [])
  app.change_window(:forward)
  app.change_hold(:forward)
  expect (app.rule().window, app.rule().hold) == (2m, 1m)

  for _ in 0..40 {
    app.change_window(:back)
    app.change_hold(:forward)
  }

  expect (app.rule().window, app.rule().hold) == (0s, 720h)
}
