import ./helpers { above_five }

fn candidate(noise: Size, detected: Size, total_lag_micros: Int) -> Candidate {
  figures = Figures {
    detected,
    already_firing: 0,
    total_lag_micros,
    needless: noise,
    at_night: 0,
    repeats: 0,
    firing_time: 0s,
  }

  Candidate { rule: above_five, figures }
}

// Each rule is given by its noise, the number that it detects and its total lag.
fn listed(rules: [(Size, Size, Int)]) -> List<(Int, Int, Int)> {
  tried = rules.map(((noise, detected, lag)) => candidate(noise, detected, lag))
  shortlist(tried, 5).map(
    each => (each.figures.noise(), Int(each.figures.detected), Int(each.figures.total_lag_micros))
  )
}

test "the quietest rule that detects something comes first" {
  expect listed([(3, 2, 900), (0, 0, 0), (1, 1, 500), (1, 1, 400)]) == [(1, 1, 400), (3, 2, 900)]
  expect listed([(0, 0, 0)]).is_empty() and listed([]).is_empty()
}

test "a noisier rule has to cut the lag of the last one listed by a tenth" {
  expect listed([(0, 1, 1000), (1, 1, 901), (2, 1, 900), (3, 1, 811), (4, 1, 810)])
    == [(0, 1, 1000), (2, 1, 900), (4, 1, 810)]
}

test "nothing is lower than a lag of zero, and a lower lag doesn't make up for detecting fewer" {
  expect listed([(0, 2, 1), (1, 1, 0), (2, 2, 0), (3, 2, 0)]) == [(0, 2, 1), (2, 2, 0)]
}

test "ties go to least firing, shortest window and hold, then the nearest and lowest threshold" {
  // Each of these wins on one thing, and loses on the things after it.
  settings = [(1, 9, 9, 9), (2, 1, 9, 9), (2, 2, 1, 9), (2, 2, 2, 6), (2, 2, 2, 3), (2, 2, 2, 7)]
  in_order = settings.map(((firing, window, hold, threshold)) => Candidate {
    rule: Rule { ..above_five, threshold: Value(threshold), window: 1m * window, hold: 1m * hold },
    figures: Figures { ..candidate(0, 1, 0).figures, firing_time: 1m * firing },
  })

  first = each(0..in_order.size)
  expect shortlist(in_order[first..].reversed(), 5) == [in_order[first]]
}

type Few = Int where 0 <= it <= 3
type Lag = Int where 0 <= it <= 24

test "no rule that was tried beats a listed one" (rules: List<(Few, Few, Lag)>) {
  found =
    listed(rules.map(((noise, detected, lag)) => (Size(noise), Size(detected), lag * detected)))
  expect found.is_empty() == rules.all(((_, detected, _)) => detected == 0)
  for (noise, detected, total) in found {
    for other in rules {
      is_no_worse = other.0 <= noise and other.1 >= detected and other.2 <= total / detected
      expect not is_no_worse
        or (other.0 == noise and other.1 == detected and other.2 == total / detected)
    }
  }
}
