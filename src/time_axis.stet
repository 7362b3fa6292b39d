// The ticks on the chart's time axis.
import zone { Zone }
import ./durations
import ./replay { Span }

// The room for each tick, with its label.
const tick_width = 14

// How far apart the ticks may be.
const units =
  durations.parse_list("1s 5s 15s 1m 5m 15m 30m 1h 2h 3h 6h 12h 1d 2d 4d 7d 14d 30d 90d 365d")

pub data Tick { column: Size, text: Text }

// Each slot is the time that one column covers. A tick that has no room is left out.
pub fn ticks(slots: [Span], local: Zone) -> List<Tick> {
  room = slots[0].length() * tick_width
  unit = units.first_where(each => each >= room) else room
  var found = List<Tick>(), free_from = 0
  for column, slot in slots {
    // A tick falls on a round time by the local clock.
    since_epoch = slot.from - Moment.epoch() + 1s * local.offset_at(slot.from).seconds
    at = slot.from + 1us * (-since_epoch.micros()).floor_mod(unit.micros())
    if at >= slot.until or column < free_from { continue }

    label = local.format(pattern_for(unit), at)
    free_from = column + label.size + 2
    if free_from - 1 <= slots.size { found.push(Tick { column, text: "╵{label}" }) }
  }

  found
}

fn pattern_for(unit: Duration) -> Str {
  if unit >= 24h * 30 { return "%F" }
  if unit >= 24h { return "%b %d" }
  if unit >= 1m { "%b %d %H:%M" } else { "%T" }
}
