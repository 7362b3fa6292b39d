import ./helpers { above_five, minutes, study_of }
import ./night { usual_night }

fn guess(values: Str) -> (Value, Value) {
  (rule, step) = study_of(values, []).first_guess()
  (rule.threshold, step)
}

test "the first threshold and its step suit the metric's scale" {
  expect guess("120 180 457") == (450, 10)
  expect guess("0.001 0.0042") == (0.0042, 0.0001)
  expect guess("-9000000000000 9000000000000") == (9_000_000_000_000, 1_000_000_000_000)
}

test "a flat metric still gets a step" {
  expect guess("0 0") == (0, 0.1) and guess("500") == (500, 10)
}

test "the span takes in an incident that's outside the recording" {
  expect study_of("1 1", [(-5, 1), (7, 9)]).span() == minutes(-5, 9)
}

table Row | cell: Str {
  healthy | "1"
  high    | "9"
  empty   | ""
}

type Limit = Int where 1 <= it <= 20

test "a file's minutes are known just if their rows have values, whatever the gap limit" (
  before: List<Row>,
  after: List<Row>,
  limit: Limit,
) {
  rows = before + [Row.high] + after
  text = List.filled_by(rows.size, i => "{i * 60},{rows[i].cell}\n").join("")
  local = Zone.new_utc()

  // Each minute is an incident, and so are a few on either side of the file.
  incidents = List.filled_by(rows.size + 6, i => Incident { span: minutes(i - 3, i - 2), name: "" })
  study = Study { recording: input.parse_readings(text, local), incidents, local }
  trial = Trial.new(study, Rule { ..above_five, gap_after: 1m * limit }, usual_night)
  for i, incident in incidents {
    row = rows.get(i - 3) else :empty
    expect trial.replay.has_gap(incident.span) == (row is :empty)
    expect (trial.score.outcomes[i] is not :missed) == (row is :high)
  }

  expect trial.score.known_time == 1m * rows.count(row => row is not :empty)
}
