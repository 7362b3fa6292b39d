import ./demo
import ./helpers { above_five, study_of }
import ./night { usual_night }
import ./rule { Direction }

fn search_from(study: Study, rule: Rule, step: Value) -> Search {
  Search.new(Frozen.of(study), Trial.new(study, rule, usual_night), step, usual_night)
}

fn finished(study: Study, rule: Rule, step: Value) -> Search {
  var search = search_from(study, rule, step)
  while not search.is_finished() { search.advance() }
  search
}

fn replayed(study: Study, rule: Rule) -> Candidate {
  Candidate { rule, figures: Figures.new(Trial.new(study, rule, usual_night).score) }
}

test "every combination is tried once, and scores as it would on the main screen" {
  study = study_of("1 9 3 3 8 _ _ 9 7 1 6 9 9 2 _ 4 4 9", [(3, 9), (8, 13), (14, 15), (17, 30)])
  start = Rule {
    ..above_five,
    direction: each(Direction.all),
    window: 7m,
    recovery: each(0s, 2m),
    gap_after: each(90s, 3m),
  }

  search = finished(study, start, 0.2)
  var expected = List<Candidate>()
  for window in search.grid.windows {
    for threshold in search.grid.thresholds {
      for hold in search.grid.holds {
        expected.push(replayed(study, Rule { ..start, threshold, window, hold }))
      }
    }
  }

  expect search.tried.flat_map(found => found.value) == expected
  expect search.rules_tried() == 61 * 15 * 15
}

test "the made-up month is searched in many steps, and its rows score as they say" {
  study = demo.made_up_month()
  (start, step) = study.first_guess()
  var search = search_from(study, start, step), steps = 0
  while not search.is_finished() {
    search.advance()
    steps += 1
  }

  rows = search.findings().rows
  expect steps == 28 and (rows[0].figures.noise(), rows[0].figures.detected) == (0, 6)
  for row in rows { expect row == replayed(study, row.rule) }
}

test "it notices a tie at either end of the thresholds, unless the listed rule is flawless" {
  // Only thresholds from 1 to 8 tell the first incident from the rest. The second has no readings.
  (threshold, best, is_tied) = each(
    (38, 8, true),
    (37, 8, true),
    (31, 8, true),
    (30, 8, false),
    (-29, 1, true),
    (-28, 1, true),
    (-22, 1, true),
    (-21, 1, false),
  )
  incidents = [(130, 131), (200, 201)].first_items(each(1, 2))
  study = study_of("1 ".repeat(130) + "9 1", incidents)
  findings = finished(study, Rule { ..above_five, threshold: Value(threshold) }, 1).findings()
  expect findings.rows.map(row => row.rule.threshold) == [Value(best)]
  expect findings.may_lie_beyond == (is_tied and incidents.size == 2)
}
