import ./night { usual_night }
import ./rule { Rule }
import ./study { Trial }

test "the first guess wakes someone for nothing, and tuning can stop that" {
  month = made_up_month()
  (guess, _) = month.first_guess()
  eager = Trial.new(month, guess, usual_night).score
  expect eager.needless_at_night() >= 15

  tuned =
    Trial.new(month, Rule { ..guess, threshold: 330, window: 5m, hold: 8m }, usual_night).score
  expect (tuned.caught(), tuned.already_firing(), tuned.needless()) == (6, 1, 0)
  expect tuned.outcomes[Int(Trouble.network)] is :missed
}
