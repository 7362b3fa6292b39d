// Moving around the chart.
part of app

// The chart zooms in until it's this many readings wide.
const fewest_readings = 15

// Shows this much time around `middle`, without leaving the study.
fn App.look_at(edit self, middle: Moment, wanted: Duration) {
  whole = @study.span()
  length = min(max(wanted, @study.recording.interval * fewest_readings), whole.length())
  from = min(max(middle - length / 2, whole.from), whole.until - length)
  @view = Span { from, until: from + length }
}

fn App.focus_time(self) -> Moment? {
  match @focus {
    :nothing => none
    :incident(i) => @study.incidents[i].span.from
    :page(at) => at
  }
}

// Zooms in (forward) or out, around the focus if that's in sight.
pub fn App.zoom(edit self, way: Way) {
  middle = if @focus_time() is some(at) and @view.from <= at < @view.until {
    at
  } else {
    @view.middle()
  }

  @look_at(middle, if way is :forward { @view.length() / 2 } else { @view.length() * 2 })
}

pub fn App.pan(edit self, way: Way) {
  distance = @view.length() / 4
  @look_at(@view.middle() + if way is :forward { distance } else { -distance }, @view.length())
}

pub fn App.show_everything(edit self) { (@view, @focus) = (@study.span(), :nothing) }

// Returns the nearest of the sorted `choices` that's past `here`, going round at the ends.
fn next_of<T: Ordered + Plain>(choices: [T], here: T?, way: Way) -> T? {
  match way {
    :forward => choices.first_where(each => here is some(at) and each > at) else choices.first()
    :back => choices.last_where(each => here is some(at) and each < at) else choices.last()
  }
}

fn App.jump_among(edit self, positions: [Size], way: Way, if_none: Str) {
  here: Size? = if @focus is :incident(i) { i } else { none }
  next = next_of(positions, here, way) else return @notice.add(if_none)
  span = @study.incidents[next].span
  @focus = :incident(next)
  @look_at(span.middle(), max(span.length() * 3, @study.recording.interval * 60))
}

fn App.incidents_where(self, is_wanted: fn(Outcome) -> Bool) -> List<Size> {
  var positions = List<Size>()
  for i, outcome in @current.score.outcomes {
    if is_wanted(outcome) { positions.push(i) }
  }

  positions
}

pub fn App.jump_to_incident(edit self, way: Way) {
  @jump_among(@incidents_where(_ => true), way, "No incidents are listed.")
}

pub fn App.jump_to_miss(edit self, way: Way) {
  @jump_among(@incidents_where(outcome => outcome is :missed), way, "This rule misses nothing.")
}

pub fn App.jump_to_needless_page(edit self, way: Way) {
  times =
    @current.score.pages.filter_map(page => if page.kind is :needless { page.at } else { none })
  at = next_of(times, @focus_time(), way)
    else return @notice.add("This rule sends no needless pages.")
  @focus = :page(at)
  @look_at(at, max((@rule().window + @rule().hold) * 4, @study.recording.interval * 60))
}
