# Reviews

The owner has answered every question in the two reviews of 2027-01-06, and NOTES.md has the rules that stand.

## 2027-01-06, at 265f533: no bug found

### What I tried
All of it was on the built program, in a terminal.
- 300 random recordings, against a scorer that I wrote apart from the program. They had uneven, empty, shuffled and repeated rows, four zones with their clock changes, and every setting of a rule. The counts and time firing all agreed, as did a row chosen from each list that `f` gave.
- Files that were cut short, doubled, empty, piped in or in another encoding, with odd quotes, names, times and values. Rule files with missing, unknown, negative and huge fields.
- Saving twice, over the `--rule` file, over a file that appeared meanwhile, and through both kinds of link to an input. Pinning, swapping, stray keys in each dialog, and screens from 1 by 1 to 400 by 100.
- `f` on 90 days of 15-second readings that flap at every reading, or have 5,000 incidents, or 200 week-long ones: 1.5 to 5.2 s. A month of one-second readings took 51 s.

### For the owner to decide
README.md or NOTES.md allows each of these, or leaves it open, but they could hurt a user. The worst is first. The threshold is 30, and a reading is 10, or 50 where it spikes.

1. **Where values come further apart than the gap limit, an alert with any recovery never clears, and a hold never ends.** The chart shows ░ there, but the first screen's warning about `--gap` doesn't appear in either of these cases.
   - There's a row every 30s for 12 hours, with a value only on the minute, as in an export that was joined with a faster metric. It has three one-minute spikes, and later a 30-minute incident at 50. That gives 3 needless pages and "0s late". After one `r`, there are **0 needless pages**, the incident is "already firing, from 9h50m before", and time firing is 98.6%. After one `h` in its place, the incident is "missed, as the breach held 0s of 30s". With `--gap 90s` and a recovery of 1m, the 3 needless pages and "0s late" are back.
   - There are 12 hours of readings each minute, and then 24 hours of one each 5 minutes, with three spikes and an hour's incident. One `r` again takes the needless pages from 3 to 0, and one `h` misses the incident. Time firing is only 36.2%, since gaps aren't counted.

   Should the program warn when much of a recording can't count toward a hold or a recovery?
2. **A recovery that an outage interrupts can catch an incident days later.** There's a spike at 12:58, a healthy reading at 12:59, and then no rows for three days. An incident begins as the readings come back, and they're all healthy. With no recovery, it's missed and the page is needless. With 1m, it's caught 1/1, as "already firing, from 2d23h before", with no needless page, no ░ after the outcome, and time firing at 2.9%. Starting the recovery over after a gap, as NOTES.md asks about, wouldn't change this. Should a long outage end an alert, or should such a page still be needless?
3. **A local time in the hour that came twice can be placed an hour early, with no warning.** In New York on 2026-11-01, with no offsets in the files, the readings spike from 01:10 to 01:20 in the second of the two hours, and the incident has those times. It's "missed, as it only reached 10", and its page is needless, at night. Readings are misplaced in the same way if an outage hides the change, as from 01:20 EDT to 01:30 EST. Should such a time be refused, as a skipped one is?
4. **Very small values become 0, with no warning.** Readings from 0 to 1.19e-7, as an error rate might be, all read as 0, so the rule that it opens with never pages. Should the program say when rounding to six places has flattened a file?
5. **An incident that's listed twice counts twice,** though a repeated reading is dropped. The same row twice gives "Caught 0/2". Should an exact repeat be dropped?

## 2027-01-06, at 6d81bb6: one narrow bug

### What I tried
I looked where the last review didn't. All of it was on the built program, in a terminal.
- About 3,900 jumps with `m`, `i`, `n` and their capitals, on 120 random recordings. Each landed on the right incident or page, and its sentence agreed with a model of my own. Random keys and resizing then caused no panic. Scrolling and resizing the list from `f`, and pressing Enter, always chose the marked row.
- 150 recordings across a night when the clocks went back, in five zones, once in local time and once in Unix time. Some were newest first, or had each row twice. One pair differed, which led to the bug below.
- What other tools export: byte-order marks, decimal commas, microseconds, leap seconds, incidents from the year 1 or until 9999, and names with line breaks, escapes or wide letters. Odd values of `TZ`.
- Saving and reopening the extreme thresholds and gap limits. Saving to a folder, a pipe, a dangling link and a private file. Bursts of keys, pastes, Ctrl-C on each kind of screen, and Ctrl-Z.
- `f` on 90 days of 15-second readings with recoveries up to 30d, empty rows, or incidents that never end: at most 2.3 s, and Esc answered in about 0.1 s.

### Bug
1. **A second row for one time, in the hour that came twice, can move readings an hour later, with no warning.** It's rare: the times have no offsets, and the file has only one of the two hours. With `TZ=America/New_York`, readings.csv has a row each minute from `2026-11-01 00:00` to `2026-11-01 01:40`. Each is 10, except for 50s from 01:20 to 01:29. The incident is `2026-11-01 01:20,2026-11-01 01:30`, and the threshold is 30. That gives Caught 1/1, "0s late" and no needless page. Now put the empty row `2026-11-01 01:10,` just before `2026-11-01 01:10,10`.
   - **Right answer:** the same as before, as it is with these rows on 2026-11-02. NOTES.md says of an empty row, "If another row has a value for the same time, that one counts", and of that hour, "If nothing shows the clocks going back, they're in the first of the two". No time in this file goes back.
   - **What it did:** Caught 0/1, "missed, no data", and 1 needless page, at night. The chart has an hour's gap from 01:10, with the rest of the readings after it.
   - **Likewise,** end the file at `2026-11-01 01:00,10`, and give that row twice. NOTES.md says "A repeated reading is dropped", but the chart has an extra reading an hour later. (In an hourly file, two rows for 01:00 really are an hour apart, and those were read correctly.)

### For the owner to decide
NOTES.md allows each of these, but they could hurt a user. The worst is first. The last review's five are still open.

1. **On a metric that's nearly always 0, `f` can call a noisy rule the best, without saying that better ones may lie beyond.** There are four weeks of error counts, one each minute. Each week has a harmless 40 minutes at 20 and a 30-minute incident at 500, and the rest are 0. It opens at 0 with a step of 0.1, so `f` tries -3 to 3, and lists only the current rule, with noise 4. The threshold 3 scores the same, but loses the tie, so no listed rule is at the edge. After `]` twice, `f` finds 20, with noise 0 and all four detected. Should it also warn when a rule at the edge ties with a listed one?
2. **An incident with no readings in it can be explained by a healthy reading from before it.** Readings of 10 come each minute until 13:29, and then there are no rows until 14:30, as when the host dies. The incident is 13:30 to 14:30. It's "missed, as it only reached 10 (has a gap)", and not "no data", since the 13:29 reading stands for its first 30s. That suggests a lower threshold, which can't help. With hourly readings that stop after 07:00, an incident from 07:05 to 08:20 is "missed, as it only reached 10", with no ░ or "has a gap" at all. Should it say when no reading arrived during an incident?
3. **Under a generous `--gap`, empty rows count toward the hold.** There are 50s at 13:30 and 13:39, with eight empty rows between, and the threshold is 30. With `--gap 10m` and a hold of 5m, it pages at 13:39, though the chart shows a gap and only two readings were in breach. Should an empty row pause the hold, as it does the recovery?
