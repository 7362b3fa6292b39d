// The state of the tuner, and what the user can do to it. It knows nothing about the screen.
part finder, navigation

import ./figures { Figures }
import ./findings { Findings }
import ./gap_warning
import ./input
import ./night { Night }
import ./replay { Span }
import ./rule { Rule }
import ./search { Search }
import ./series { Value }
import ./steps { Way, moved_threshold, next_hold_or_recovery, next_window }
import ./study { Study, Trial }
import ./verdict { Outcome }
import ./words

// What the user last jumped to.
pub type Focus = nothing | incident(Size) | page(Moment)

pub type Dialog = closed | help | threshold | night | replace

// Unless it's closed, this has the whole screen.
pub type Finder = closed | searching(Search) | listing(Findings)

// The state is copied at each key, so the large parts are shared.
pub type App {
  pub readonly study: Frozen<Study>,
  pub readonly night: Night,
  pub readonly current: Frozen<Trial>,
  pub readonly pinned: Frozen<Trial>? = none,
  pub readonly finder: Finder = :closed,
  // The row of the finder's list that Enter would choose.
  pub selected: Size = 0,
  // How far one press moves the threshold.
  pub step: Value,
  // The time that the chart shows.
  pub view: Span,
  pub focus: Focus = :nothing,
  // A message that stays until the next key.
  pub notice: Text = "",
  pub dialog: Dialog = :closed,
  // What has been typed into the dialog.
  pub typed: Text = "",
}
  // Neither score is ever out of date.
  claim @current.is_for(@study.value, @night)
  claim if @pinned is some(other) { other.is_for(@study.value, @night) }

  // Nor is a search, or its list.
  claim if @finder is :searching(search) {
    identical(search.study, @study) and search.night == @night
  }
  claim if @finder is :listing(findings) { findings.is_for(@study.value, @night) }

pub fn App.new(take study: Study, rule: Rule, step: Value, night: Night) -> App {
  current = Frozen.of(Trial.new(study, rule, night))
  view = study.span()
  App { study: Frozen.of(study), night, current, step, view }
}

pub fn App.rule(self) -> Rule { @current.rule }

fn App.try_rule(edit self, rule: Rule) {
  @current = Frozen.of(Trial.new(@study.value, rule, @night))
}

// The threshold stays where it is if it would leave a Value's range.
pub fn App.move_threshold(edit self, steps: Int) {
  threshold = moved_threshold(@rule().threshold, @step, steps) else return
  @try_rule(Rule { ..@rule(), threshold })
}

pub fn App.change_step(edit self, way: Way) {
  units = if way is :forward { @step.units.checked_mul(10) else return } else { @step.units / 10 }
  if units > 0 { @step = Value.units(units) }
}

pub fn App.change_window(edit self, way: Way) {
  @try_rule(Rule { ..@rule(), window: next_window(@rule().window, way, @study.recording.interval) })
}

pub fn App.change_hold(edit self, way: Way) {
  hold = next_hold_or_recovery(@rule().hold, way, @study.recording.interval)
  @try_rule(Rule { ..@rule(), hold })
  if way is :forward { @warn_of_sparse_readings() }
}

pub fn App.change_recovery(edit self, way: Way) {
  recovery = next_hold_or_recovery(@rule().recovery, way, @study.recording.interval)
  @try_rule(Rule { ..@rule(), recovery })
  if way is :forward { @warn_of_sparse_readings() }
}

fn App.warn_of_sparse_readings(edit self) {
  warning = gap_warning.for_sparse_readings(@study.value, @rule().gap_after) else return
  @notice = warning
}

pub fn App.flip_direction(edit self) {
  @try_rule(Rule {
    ..@rule(),
    direction: if @rule().direction is :above { :below } else { :above },
  })
}

pub fn App.pin(edit self) { @pinned = @current }
pub fn App.unpin(edit self) { @pinned = none }

// Brings the pinned rule back, to tune or save it, and pins the current one in its place.
pub fn App.swap_with_pinned(edit self) {
  other = @pinned else return @notice.add("Press p to pin a rule first.")
  (@current, @pinned) = (other, @current)
}

// Returns the rules to show side by side, with a heading for each.
pub fn App.trials(self) -> List<(Text, Frozen<Trial>)> {
  if @pinned is some(other) { [("now", @current), ("pinned", other)] } else { [("now", @current)] }
}

pub fn App.close_dialog(edit self) { (@dialog, @typed) = (:closed, "") }

pub fn App.enter_threshold(edit self) {
  threshold = input.parse_value(@typed.trim())
    else return @notice.add("That isn't a number within 9.2e12 of zero.")
  @try_rule(Rule { ..@rule(), threshold })
  @close_dialog()
}

// Both rules are scored again, so that they're still compared on equal terms. A search for other
// hours would be out of date.
pub fn App.enter_night(edit self) {
  night = Night.parse(@typed) else return @notice.add("Those aren't hours from 0 to 23.")
  current = Frozen.of(Trial.new(@study.value, @rule(), night))
  pinned = @pinned.map(other => Frozen.of(Trial.new(@study.value, other.rule, night)))
  (@night, @current, @pinned, @finder) = (night, current, pinned, :closed)
  @close_dialog()
}
