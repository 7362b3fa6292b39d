# Notes

## Open questions
None.

## What must always hold
1. The rule never peeks: whether I'm paged at some moment depends only on the readings up to that moment, missing ones included, and on the rule, which includes its gap limit.
2. One unbroken breach pages me once, as soon as it has lasted long enough, and never sooner. Once it has paged, it's over only when the average has stayed healthy for the recovery time.
3. An incident is caught only if the alert was firing during it.
4. An alert that was already firing never passes for instant detection.
5. A gap is never taken for healthy readings, and I can see it at every zoom.
6. A page is needless just when its alert fired during no incident, and those that came in my night are counted apart.
7. The rule that I save is the rule on the screen, and saving replaces no file of mine without asking.
8. A row's figures in the list of best rules are exactly what that rule scores once I choose it.
9. No rule that was tried beats a listed one, by being better in noise, detected or lag and no worse in the other two.
10. Searching never loses my pinned rule, and changes my rule only when I press Enter.
11. A recovery can only remove pages. With 0s, every page and score is what it would be if rules had no recovery, and lengthening it never adds or moves a page.
12. Where readings usually come under an hour apart, repeating a row next to itself, or putting an empty row for the same time beside it, changes no page or score.

## Other rules
These are the ones that neither SPEC.md nor README.md gives.

### The files
- The first row is a header if it starts with some text, and has no digit where a time belongs.
- Rows may be in any order. A repeated reading is dropped, but an incident that's listed twice counts twice. A row that can't be read is refused, and so is a local time that the clocks skipped.
- A row with no value helps to set the usual interval, the gap limit and the chart's ends. If another row has a value for the same time, that one counts. The recording ends one usual interval after its last row.
- Rows in an hour that came twice must be in order, oldest or newest first, or they're refused. A step back in time outranks two values for one time, and an empty row isn't a value. Whether readings come an hour or more apart goes by the local clock.
- The made-up month is in UTC, whatever the local zone.

### The rule
- The rule is only checked when a reading arrives, and that reading's state stands until the next one or a gap. An average that equals the threshold is healthy.
- The window ends at the latest reading, and leaves out one that's exactly a window old. At the start, or after a gap, it averages however few readings it has.
- The keys step through round windows, holds and recoveries from 1s to 30d, and skip the short ones that would change nothing at the usual interval. The recovery starts at 0s, and has the same steps as the hold. A rule file can give any other lengths, but no negative one.
- The first threshold's step is suggested from the whole file, as the threshold is. They and a guessed gap limit are then plain settings. The gap limit is saved with the rule, and `--gap` and `--night` override a saved rule's.
- Quitting doesn't save, but prints the last rule. The program won't start if it would save over its readings or incidents.

### The score
- An incident includes its start and not its end, and so does the night. A page at the very start is caught with no delay. A night that ends when it starts is empty.
- An alert is still firing after a gap of any length. So a page before three days of silence is already firing for an incident just after them, and isn't needless. "Time firing", which is a share of the time that has data, exposes a rule that pages early and fires on.
- Any other outcome than "missed, no data" is followed by ░ if part of its incident has no data.
- A miss that has readings can be explained by one from just before it began, if that was still current.
- Delays and lags are shown rounded down: to the second from 1s, to the minute from 1h, and to the hour from 1d.

### The screen
- The first screen has at most one warning about the gap limit, and both kinds name `--gap`.
  - The one about ten slow readings wins, whatever set the limit. Empty rows aren't readings. It gives the local time, to the minute, of the reading that the stretch starts from. It's shown whole, stays until the next key, and doesn't come back after `H` or `R`.
  - The other is for a guessed or saved limit that's below the whole file's usual interval, or is twice that or more.
- A rule that's put into words gives its recovery, and so does the list of best rules, unless it's 0s. The top line, the pinned rule's line and a notice take another row if they need it, so that the recovery isn't cut off.
- Different values never share a label on the value axis, and a higher label always says more. Each is rounded to the last digit that it shows. Labels fit in eight columns, with M, G or T for long ones, and get more digits as they need them, for which the chart moves over.
- Where pages share a column of the chart, a needless one at night shows first, then a needless one, a catch and a repeat. Where incidents share one, a miss shows first, then one that was already firing. An incident's number is left out if it has no room.

### The search
- `f` tries the windows and holds that their keys step through from off and 0s, and the current ones too. It skips a threshold that's out of range. With no incidents, or no rule that detects one, there's a message and no list.
- Rules are ordered by least noise, most detected and least lag, and then by least time firing, shortest window, shortest hold, threshold nearest the current one and lowest threshold. Each is listed just if it gains enough on the last one listed, and no lag is lower than zero. Figures are always compared unrounded, also for a tie at the edge.
- The list's "already firing" counts only detected incidents, so it can be lower than the main screen's.
- A search takes under 2 seconds on the made-up month, and under 20 on 90 days of 15-second readings. It shows its progress, and Esc cancels it within a second.
