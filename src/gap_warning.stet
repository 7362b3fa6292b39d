// The two warnings that the gap limit doesn't suit the readings, and which of them is shown.
import ./pace
import ./study { Study }
import ./words

// The first screen has room for one. Sparse readings come first, since they stop holds and
// recoveries whatever set the limit. The other only doubts a limit that the user didn't just give.
pub fn at_start(study: Study, limit: Duration, is_from_option: Bool) -> Text? {
  if for_sparse_readings(study, limit) is some(warning) { return warning }
  if is_from_option { none } else { for_other_pace(study, limit) }
}

// Where every silence is a gap, a hold or a recovery removes pages just because it never ends. So
// this one is also shown whenever either is lengthened.
pub fn for_sparse_readings(study: Study, limit: Duration) -> Text? {
  readings = study.recording.series.readings[..]
  first = try pace.find_sparse_stretch(readings, limit)
  from = words.local_time(readings[first].at, study.local)
  "From {from}, readings come further apart than the gap limit of {words.duration(limit)}, so holds and recoveries can't run there. Raise the limit with --gap."
}

// The limit was guessed from the opening rows, or saved from what may be another file. If most rows
// come at another pace, it may take every silence for a gap, or overlook a lost reading.
fn for_other_pace(study: Study, limit: Duration) -> Text? {
  usual = study.recording.interval
  if usual <= limit < usual * 2 { return none }
  "Most rows are {words.duration(usual)} apart, but the gap limit is {words.duration(limit)}. Set it with --gap."
}
