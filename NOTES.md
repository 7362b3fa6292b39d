# Notes

## Open questions
- **Should `--gap` be required?** Without it or `--rule`, the gap limit is guessed from the times of the ten earliest rows. So a page among those ten can depend on when the rest of them came, which falls short of rule 1. No later row can change a page. A guess that never looked ahead would have to trust the first interval, and would hide gaps in a file that opens with an outage, against rule 5. Any one limit also hides short gaps in a stretch whose rows come faster, and there's no warning unless that stretch has most of the rows.
- **Does a gap break a breach?** The spec says that one unbroken breach is one page, and that a gap is never healthy. So here a gap pauses a breach: it can't end one or cause a second page, and a silence over the gap limit doesn't count toward the wait. That's so however long the gap is, so a page before three days of silence counts as already firing for an incident just after them. A pager that resolves an alert when the data stops would send more pages than this shows.
- **Should a row with no value pause the hold?** Here it's always a gap on the chart and in the scores, but the hold runs on if the readings on each side are within the gap limit. Otherwise a file with an empty row between every two readings could never page with a hold, even with `--gap`.
- **Is the alert firing during a gap?** Here nobody knows, so it gets no credit. An incident that lies wholly in a gap is missed, and marked "no data". But where rows are simply absent, the gap only starts at the gap limit, so an incident that begins before then still gets the last reading's state.
- **Is an incident caught if the alert was already firing?** Here it is, but it's flagged, counted on a line of its own, and has no delay.

## What must always hold
1. The rule never peeks: whether I'm paged at some moment depends only on the readings up to that moment.
2. One unbroken breach pages me once, as soon as it has lasted long enough, and never sooner.
3. An incident is caught only if the alert was firing during it.
4. An alert that was already firing never passes for instant detection.
5. A gap is never taken for healthy readings, and I can see it at every zoom.
6. A page is needless just when its alert fired during no incident, and those that came in my night are counted apart.
7. The rule that I save is the rule on the screen, and saving replaces no file of mine without asking.

## Other rules
- An average that equals the threshold is healthy.
- The window ends at the latest reading, and leaves out one that's exactly a window old. At the start, or after a gap, it averages however few readings it has.
- The rule is only checked when a reading arrives, so a page always comes at the time of one.
- The keys step through round windows and holds from 1s to 30d, and skip the short ones that would change nothing at the usual interval. A rule file can give any others.
- An incident includes its start and not its end, and so does the night. A page at the very start is caught with no delay. A night that ends when it starts is empty.
- A page whose alert runs on into an incident isn't needless, however early it came. "Time firing" exposes a rule that abuses this. It's a share of the time that has data.
- A repeat page is one whose alert fired during an incident that an earlier page had caught. It isn't counted as needless, and it's a catch instead if it was the first for another incident.
- A needless page counts as at night by when it was sent, and not by how long it fired.
- An outcome is followed by ░ if part of its incident has no data. Time before and after the recording is a gap, whatever the gap limit. The recording ends one usual interval after its last row.
- Where pages share a column of the chart, a needless one at night shows first, then a needless one, a catch and a repeat.
- Where incidents share a column, a miss shows first, then one that was already firing. A number is left out if it has no room.
- The first threshold and its step are suggested from the whole file, and the gap limit from the times of its ten earliest rows. They're then plain settings, and the gap limit is saved with the rule, as are the night hours. `--gap` and `--night` override a saved rule's.
- The first screen warns if a guessed or saved gap limit is below the whole file's usual interval, or is twice that or more.
- A row with no value helps to set the usual interval, the gap limit and the chart's ends. If another row has a value for the same time, that one counts.
- The first row is a header if it starts with some text, and has no digit where a time belongs.
- Rows may be in any order. A repeated reading is dropped, but two values for one time are refused, as is any row that can't be read.
- A local time that the clocks skipped is refused. Readings in an hour that came twice are told apart by the order of their rows, oldest or newest first, and are refused if they're out of order. If nothing shows the clocks going back, they're in the first of the two. So is an incident's time, unless it would then not end after it starts.
- Delays are rounded down: to the second from 1s, to the minute from 1h, and to the hour from 1d.
- The made-up month is in UTC, whatever the local zone.
- Quitting doesn't save, but prints the last rule. The program won't start if it would save over its readings or incidents.
