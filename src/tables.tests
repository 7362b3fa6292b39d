import ./helpers { app_of }

// The pinned rule's totals all differ, so none can stand in another's row. Of the 422 minutes that
// have data, it fires for 14, and the other rule for 2.
test "each total is drawn beside its title, under its own rule" {
  night = "9 1 ".repeat(5) + "9 9 1 1 1 9 9 1 9 1 9 1 1 9 1 _ _ _ "
  var app = app_of(night + "1 ".repeat(392) + "9 1 ".repeat(2), [
    (11, 12),
    (13, 21),
    (22, 24),
    (25, 26),
    (26, 27),
    (27, 28),
    (30, 31),
    (40, 41),
    (50, 51),
  ])
  app.pin()
  app.change_hold(:forward)
  var frame = Frame.new((80, 10))
  draw(edit frame, app)
  expect frame.text() == """
                         now pinned  Incidents     now              pinned
    ▲ Caught             2/9    3/9  1 Outage 11   0s late          already firing
       already firing      0      1  2 Outage 13   3m late          2m late
      Missed               7      6  3 Outage 22   missed           1m late
      Worst delay         3m     2m  4 Outage 25   missed, no data  missed, no data
    ! Needless pages       0      7  5 Outage 26   missed, no data  missed, no data
    ☾  at night            0      5  6 Outage 27   missed, no data  missed, no data
    △ Repeat pages         0      2  7 Outage 30   missed           missed
    ━ Time firing       0.5%   3.3%  8 Outage 40   missed           missed
                                     9 Outage 50   missed           missed
    """
}
