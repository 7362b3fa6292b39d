# Reviews

## 2027-01-06, at 265f533: no bug found

### What I tried
All of it was on the built program, in a terminal.
- 300 random recordings, against a scorer that I wrote apart from the program. They had uneven, empty, shuffled and repeated rows, four zones with their clock changes, and every setting of a rule. The counts and time firing all agreed, as did a row chosen from each list that `f` gave.
- Files that were cut short, doubled, empty, piped in or in another encoding, with odd quotes, names, times and values. Rule files with missing, unknown, negative and huge fields.
- Saving twice, over the `--rule` file, over a file that appeared meanwhile, and through both kinds of link to an input. Pinning, swapping, stray keys in each dialog, and screens from 1 by 1 to 400 by 100.
- `f` on 90 days of 15-second readings that flap at every reading, or have 5,000 incidents, or 200 week-long ones: 1.5 to 5.2 s. A month of one-second readings took 51 s.

### For the owner to decide
README.md or NOTES.md allows each of these, or leaves it open, but they could hurt a user. The worst is first. The threshold is 30, and a reading is 10, or 50 where it spikes.

1. **Where values come further apart than the gap limit, an alert with any recovery never clears, and a hold never ends.** The chart shows ░ there, but the first screen's warning about `--gap` doesn't appear in either of these cases.
   - There's a row every 30s for 12 hours, with a value only on the minute, as in an export that was joined with a faster metric. It has three one-minute spikes, and later a 30-minute incident at 50. That gives 3 needless pages and "0s late". After one `r`, there are **0 needless pages**, the incident is "already firing, from 9h50m before", and time firing is 98.6%. After one `h` in its place, the incident is "missed, as the breach held 0s of 30s". With `--gap 90s` and a recovery of 1m, the 3 needless pages and "0s late" are back.
   - There are 12 hours of readings each minute, and then 24 hours of one each 5 minutes, with three spikes and an hour's incident. One `r` again takes the needless pages from 3 to 0, and one `h` misses the incident. Time firing is only 36.2%, since gaps aren't counted.

   Should the program warn when much of a recording can't count toward a hold or a recovery?
2. **A recovery that an outage interrupts can catch an incident days later.** There's a spike at 12:58, a healthy reading at 12:59, and then no rows for three days. An incident begins as the readings come back, and they're all healthy. With no recovery, it's missed and the page is needless. With 1m, it's caught 1/1, as "already firing, from 2d23h before", with no needless page, no ░ after the outcome, and time firing at 2.9%. Starting the recovery over after a gap, as NOTES.md asks about, wouldn't change this. Should a long outage end an alert, or should such a page still be needless?
3. **A local time in the hour that came twice can be placed an hour early, with no warning.** In New York on 2026-11-01, with no offsets in the files, the readings spike from 01:10 to 01:20 in the second of the two hours, and the incident has those times. It's "missed, as it only reached 10", and its page is needless, at night. Readings are misplaced in the same way if an outage hides the change, as from 01:20 EDT to 01:30 EST. Should such a time be refused, as a skipped one is?
4. **Very small values become 0, with no warning.** Readings from 0 to 1.19e-7, as an error rate might be, all read as 0, so the rule that it opens with never pages. Should the program say when rounding to six places has flattened a file?
5. **An incident that's listed twice counts twice,** though a repeated reading is dropped. The same row twice gives "Caught 0/2". Should an exact repeat be dropped?
