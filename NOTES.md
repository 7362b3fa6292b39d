# Notes

## Open questions
None.

## What must always hold
1. The rule never peeks: whether I'm paged at some moment depends only on the readings up to that moment, missing ones included, and on the rule, which includes its gap limit.
2. One unbroken breach pages me once, as soon as it has lasted long enough, and never sooner. Once it has paged, it's over only when the average has stayed healthy for the recovery time.
3. An incident is caught only if the alert was firing during it.
4. An alert that was already firing never passes for instant detection.
5. A gap is never taken for healthy readings, and I can see it at every zoom.
6. A page is needless just when its alert fired during no incident, and those that came in my night are counted apart.
7. The rule that I save is the rule on the screen, and saving replaces no file of mine without asking.
8. A row's figures in the list of best rules are exactly what that rule scores once I choose it.
9. No rule that was tried beats a listed one, by being better in noise, detected or lag and no worse in the other two.
10. Searching never loses my pinned rule, and changes my rule only when I press Enter.
11. With a recovery of 0s, every page and score is what it would be if rules had no recovery.
12. Lengthening the recovery can only remove pages. It never adds or moves one.
13. Where readings usually come under an hour apart, repeating a row next to itself, or putting an empty row for the same time beside it, changes no page or score.

## Other rules
- `--gap` is optional. Without it or `--rule`, the gap limit is guessed from the times of the ten earliest rows, so a page among those ten can depend on when the rest of them came. No later row can change a page.
- No gap ends a breach, however long it is. So a page before three days of silence is already firing for an incident just after them.
- An empty row alone doesn't pause the hold. It's a gap on the chart and in the scores, but the hold runs on if the readings on each side are within the gap limit.
- A recovery is counted from the first healthy reading after a page, and the alert clears at the first healthy reading where it has lasted that long. Until then the alert is firing, on the chart and in every score. A reading in breach meanwhile sends no page, and starts the recovery over. Before a page, one healthy reading resets the hold.
- A gap pauses a recovery. None of a silence over the gap limit counts toward it. Nor does the time from an empty row to the next reading, even within the limit, where the hold would run on.
- The recovery starts at 0s, and steps through the same lengths as the hold. It's pinned, swapped and saved with the rule, as `recovery_seconds`. A saved rule without that opens with 0s, and a negative one is refused.
- The recovery is shown at the top, after the hold. A rule that's put into words gives its recovery, and so does the list of best rules, unless it's 0s. The top line, the pinned rule's line and a notice take another row if they need it, so that the recovery isn't cut off.
- A gap earns no credit. An incident that lies wholly in one is missed. Where rows are simply absent, the gap only starts at the gap limit, and until then the last reading's state stands.
- A missed incident during which no reading arrived is "missed, no data", however short it is, and is explained as having no readings. One that an earlier reading's alert caught is still "already firing".
- An incident whose alert was already firing is caught, but it's flagged, counted on a line of its own, and has no delay.
- An average that equals the threshold is healthy.
- The window ends at the latest reading, and leaves out one that's exactly a window old. At the start, or after a gap, it averages however few readings it has.
- The rule is only checked when a reading arrives, so a page always comes at the time of one.
- The keys step through round windows and holds from 1s to 30d, and skip the short ones that would change nothing at the usual interval. A rule file can give any others.
- An incident includes its start and not its end, and so does the night. A page at the very start is caught with no delay. A night that ends when it starts is empty.
- A page whose alert runs on into an incident isn't needless, however early it came. "Time firing" exposes a rule that abuses this. It's a share of the time that has data.
- A repeat page is one whose alert fired during an incident that an earlier page had caught. It isn't counted as needless, and it's a catch instead if it was the first for another incident.
- A needless page counts as at night by when it was sent, and not by how long it fired.
- Any other outcome than "missed, no data" is followed by ░ if part of its incident has no data. Time before and after the recording is a gap, whatever the gap limit. The recording ends one usual interval after its last row.
- Different values never share a label on the value axis, and a higher label always says more. Each is rounded to the last digit that it shows. Labels fit in eight columns, with M, G or T for long ones, and get more digits as they need them, for which the chart moves over.
- Where pages share a column of the chart, a needless one at night shows first, then a needless one, a catch and a repeat.
- Where incidents share a column, a miss shows first, then one that was already firing. A number is left out if it has no room.
- The first threshold and its step are suggested from the whole file. They and a guessed gap limit are then plain settings, and the gap limit is saved with the rule, as are the night hours. `--gap` and `--night` override a saved rule's.
- If ten readings in a row each come more than the gap limit after the one before, a warning says that holds and recoveries can't run there, and names `--gap`. It gives the local time, to the minute, of the reading that the first such stretch starts from. Empty rows aren't readings, and it doesn't matter what set the limit. It's shown whole on the first screen and after each `h` or `r`, but not `H` or `R`, and stays until the next key.
- Otherwise, the first screen warns if a guessed or saved gap limit is below the whole file's usual interval, or is twice that or more.
- A row with no value helps to set the usual interval, the gap limit and the chart's ends. If another row has a value for the same time, that one counts.
- The first row is a header if it starts with some text, and has no digit where a time belongs.
- Rows may be in any order. A repeated reading is dropped, but two values for one time are refused, as is any row that can't be read.
- A local time that the clocks skipped is refused. Readings in an hour that came twice are told apart by the order of their rows, oldest or newest first, and are refused if they're out of order. The clocks went back where the time steps back, or else where one time has two different values. An empty row isn't a value. If nothing shows it, the rows are all in the first of the two hours, except that where readings usually come an hour or more apart by the local clock, and that hour has only one time in it, two rows for that time are an hour apart.
- An incident's time in an hour that came twice is in the first of the two, unless it would then not end after it starts.
- An incident that's listed twice counts twice.
- Delays are rounded down: to the second from 1s, to the minute from 1h, and to the hour from 1d.
- The made-up month is in UTC, whatever the local zone.
- Quitting doesn't save, but prints the last rule. The program won't start if it would save over its readings or incidents.
- `f` tries every combination of these, with the current direction, recovery, gap limit and night hours: the current threshold and 30 steps on each side, less any that's out of range; and the current window and hold, with all that their keys step through from off and 0s, up to 1h or 60 usual intervals, whichever is longer.
- Noise is needless pages plus repeats, and a needless page at night counts twice. An incident is detected if it's caught, unless the page that caught it came over 1h before it began. Its lag is the time between its start and that page, late or early, and a rule's lag is the mean over those that it detects, shown rounded like a delay.
- The list's "already firing" counts only detected incidents, so it can be lower than the main screen's.
- The rules that detect something are ordered by least noise, most detected and least lag, all unrounded, and then by least time firing, shortest window, shortest hold, threshold nearest the current one and lowest threshold. The first is listed. A later one is listed just if it detects more than the last one listed, or as many with a lag that's lower by a tenth or more. Nothing is lower than zero.
- In the search, time firing only breaks ties. So a rule that pages once, within 1h before an incident, and then never stops firing has no noise, and can come first.
- The list says that better rules may lie beyond if any rule at the highest or lowest threshold that was tried has exactly the noise, detected and unrounded lag of a listed one. It never says so if a listed rule detects every incident with no noise and no lag. With no incidents, or no rule that detects one, there's a message and no list.
- Enter makes the selected rule current. If that changes the rule and nothing is pinned, the old rule is pinned. Esc closes the list or cancels the search, and changes nothing. The main screen's keys do nothing meanwhile.
- A search takes under 2 seconds on the made-up month, and under 20 on 90 days of 15-second readings. It shows its progress, and Esc cancels it within a second.
