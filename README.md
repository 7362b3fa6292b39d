# Alert Threshold Tuner
This program helps an on-call engineer to choose an alert rule. You give it a metric's recorded readings and a list of the real incidents. It replays the readings against a rule in your terminal, and shows which incidents the rule catches, how late, and who gets woken for nothing. You change the rule with single keys, and save the one that you like.

## A first example
The folder example has two small files. The first, readings.csv, has a time and a value in each row. The latency spikes harmlessly at 03:02, and then stays high from 03:06.

    time,latency ms
    2026-06-01 03:00,210
    2026-06-01 03:01,205
    2026-06-01 03:02,640
    2026-06-01 03:03,215
    2026-06-01 03:04,208
    2026-06-01 03:05,220
    2026-06-01 03:06,610
    2026-06-01 03:07,680
    2026-06-01 03:08,655
    2026-06-01 03:09,630
    2026-06-01 03:10,230
    2026-06-01 03:11,210

The second, incidents.csv, has a start, an end and perhaps a name for each incident.

    start,end,name
    2026-06-01 03:06,2026-06-01 03:10,DB failover

From the top of the project, in a terminal of 80 by 24 or more, build the program and open them:

    stet build
    tmp/main example/readings.csv example/incidents.csv --save tmp/rule.json

1. Press `t`, type `500` and press Enter. The rule now pages when a reading is above 500. It catches the incident at once, but the spike sends a needless page in the night.
2. Press `p` to pin that rule, so that you can compare it with the next.
3. Press `h`, so that a breach has to last for a minute before it pages.

The score below the chart shows that the needless page has gone, and that the real one comes a minute later:

                         now pinned  Incidents     now              pinned
    ▲ Caught             1/1    1/1  1 DB failover 1m late          0s late
       already firing      0      0
      Missed               0      0
      Worst delay         1m     0s
    ! Needless pages       0      1
    ☾  at night            0      1
    △ Repeat pages         0      0
    ━ Time firing      25.0%  41.7%

Press `s` to save the rule, and `q` to quit. The file tmp/rule.json now holds this:

    {
      "direction": "above",
      "threshold": 500.000000,
      "window_seconds": 0,
      "hold_seconds": 60,
      "recovery_seconds": 0,
      "gap_after_seconds": 90,
      "night": "22:00-07:00"
    }

To start from that rule next time, add `--rule tmp/rule.json` to the command.

## The screen and the keys
If you run `tmp/main` with no files, it opens a made-up month, which has more to explore. Here its rule has been tuned, and `m` has jumped to a miss. The rule is on the top line, the chart has lanes for incidents, gaps in the data and pages, and the score is below.

    checkout ms above 420 ↑↓ by 10   window 5m w/W   hold 2m h/H   recovery 0s r/R
    incident                        5━━━━━━━━━━━━━━━━━━━━━━━━
         420 ⠉⠉⠉⠉⠉⠉⠉⠉⠉⠉⠉⠉⠉⠉⠉⠉⠉⠉⠉⠉⠉⠉⠉⠉⠉⠉⠉⠉⠉⠉⠉⠉⠉⠉⠉⠉⠉⠉⠉⠉⠉⠉⠉⠉⠉⠉⠉⠉⠉⠉⠉⠉⠉⠉⠉⠉⠉⠉⠉⠉⠉⠉⠉⠉⠉⠉⠉⠉⠉⠉⠉
                                   ░░░░░░░░░░░░░░░░░░░░░░░░░░░░░░░░░░
                                   ░░░░░░░░░░░░░░░░░░░░░░░░░░░░░░░░░░
                                   ░░░░░░░░░░░░░░░░░░░░░░░░░░░░░░░░░░
                                   ░░░░░░░░░░░░░░░░░░░░░░░░░░░░░░░░░░
                 ⢀⡀ ⣀  ⣤     ⢰⡆    ░░░░░░░░░░░░░░░░░░░░░░░░░░░░░░░░░░
             ⠴⠦⣄⣀⣀⣠⠤⠖⠒⠒⠒⠒⠦⢤⡤⢤⣠⠴⠒⠲⠤⠄░░░░░░░░░░░░░░░░░░░░░░░░░░░░░░░░░░⠤⢤⣀⣀⣀    ⣀ ⡖⣆⣀⣀
         158  ⠈⠉ ⠉       ⠓⠃ ⠉  ⠈⠉  ░░░░░░░░░░░░░░░░░░░░░░░░░░░░░░░░░░ ⠸⠈⠉⠉⠉⠉⠓⠒⠒⠒⠋⠉⠁⠉
      gaps ░ ─────────────────────░░░░░░░░░░░░░░░░░░░░░░░░░░░░░░░░░░░░──────────────
       pages
         UTC      ╵Jun 19 20:30     ╵Jun 19 21:00     ╵Jun 19 21:30
    #5 Jun 19 21:00, 40m: missed, as there are no readings at all
                         now  Incidents            now
    ▲ Caught             5/7  1 DB failover        4m late ░
       already firing      1  2 Memory leak        3h24m late
      Missed               2  3 Bad deploy         5m late
      Worst delay      3h24m  4 Flapping cache     4m late
    ! Needless pages       0  5 Network outage     missed, no data
    ☾  at night            0  6 Flash sale         already firing
    △ Repeat pages         8  7 Slow region        missed
    ━ Time firing       0.7%
    m miss i incident n needless +-←→ zoom 0 all f find p pin s save ? help q quit

An incident is *caught* if the alert was firing during it, and it's flagged "already firing" if the page came before it began. A page is *needless* if its alert fired during no incident, and a *repeat* if it fired only during incidents that had been caught already.

| Key | What it does |
|-|-|
| ↑ ↓, PgUp PgDn | Move the threshold by one step, or ten. `[` and `]` change the step, and `t` takes a number |
| `w` `W` | Lengthen or shorten the averaging window |
| `h` `H` | Lengthen or shorten the hold, which is how long a breach must last before it pages |
| `r` `R` | Lengthen or shorten the recovery, which is how long the average must stay healthy before an alert clears |
| `b` | Switch between paging above and below the threshold |
| `f` | Find the best rules, and choose one |
| `m` `i` `n` | Jump to the next miss, incident or needless page, and say what happened there. Capitals go back |
| `+` `-` ← → `0` | Zoom, pan, and show everything |
| `p` `x` `u` | Pin this rule for comparison, swap with the pinned one, and unpin |
| `z` | Set the night hours |
| `s` | Save the current rule as JSON, to alert-rule.json or the `--save` file |
| `?` `q` | Help, and quit |

Times and night hours are local, so set `TZ` for another zone. Night is 22-7, unless you change it with `z` or with an option such as `--night 23-6:30`.

## Using your own files
Write them as in the example. An empty value, `NaN`, `null`, `None`, `NA`, `n/a` or `-` is a missing reading.

Headers are optional, and semicolons, tabs or bars may stand for the commas. A time is ISO 8601, or Unix seconds or milliseconds. A plain number is always Unix time, so write 2026-06-01 and not 20260601. Values are kept to six decimal places, and must be within 9.2e12 of zero.

### Gaps in the data
A silence of more than 1.5 times the usual interval of the first ten rows is a gap, drawn as ░. If your readings come irregularly or change pace, set that limit yourself, as in `--gap 10m`. Such a silence pauses a breach: it doesn't end it, and doesn't count toward the hold or the recovery. A row with no value starts a gap at once, whatever the limit, but only the limit decides whether the hold is paused. The recovery is paused from that row until the next reading, since a gap is never healthy time.

So where readings keep coming further apart than the limit, no hold is met and no recovery ends, and either can hide needless pages. If ten readings in a row come that way, a warning says where the first such stretch starts. It's on the first screen, and comes back after each `h` or `r`.

### The hour that comes twice
When the clocks go back, an hour of local times comes twice. The second hour starts where the rows' time steps back, or where one time has two different values. If the rows show neither, they're all taken to be in the first hour, and a second row for one time is a repeat. The exception is a file whose readings usually come an hour or more apart: if that hour has just one time in it, two rows for that time are an hour apart. **This can put readings an hour out,** as when a file starts in the second hour, an outage hides the change, or an hourly file has a doubled row there. An incident's time is in the first hour, unless it would then not end after it starts. Times with offsets, such as `2026-11-01T01:10:00-05:00`, avoid all of this, and so do Unix times.

## Riding out a dip
With a recovery of 0s, one healthy reading clears an alert, so a flapping incident pages again and again. A longer recovery removes those repeats without making any page later. It's counted from the first healthy reading, and the alert clears at the first healthy reading where it has lasted that long. Until then the alert is still firing, on the chart and in every score. A reading in breach meanwhile sends no page, and the recovery starts over. Before a page, one healthy reading still resets the hold.

It has a cost: an incident that begins during a recovery gets no page of its own, and shows as "already firing".

The recovery is pinned and swapped with its rule, and saved as `recovery_seconds`. A saved rule without that opens with 0s.

## Finding the best rules
`f` tries the current threshold and 30 steps on each side, with the windows and holds up to 1h, or up to 60 usual intervals if that's longer. It keeps your direction, recovery, gap limit and night hours. This is what it lists for the made-up month, if you run `tmp/main` and press `f`:

                                  already           needless    at           time
    threshold window hold detected firing    lag noise pages night repeats firing
    now   420    off   0s      5/7      1    43m    72    37    22      13   1.0%
    >     260    30m   0s      6/7      1 21m10s     0     0     0       0   1.7%
          260    15m   0s      6/7      1    19m    28    21     6       1   2.0%
          260     5m   0s      6/7      1    17m   101    82    16       3   2.1%
          240     4m   1m      6/7      1 15m10s   904   883    21       0  12.6%
          240    off   0s      6/7      3 12m50s  3510  3472    24      14  17.0%

- *Noise* is needless pages plus repeats. A needless page at night counts twice.
- An incident is *detected* if it's caught, by a page that came at most 1h before it began.
- *Lag* is the mean time between a detected incident's start and its page, late or early.

The quietest rule that detects something comes first. Each later row detects more than the one above, or as many with a lag that's lower by a tenth or more.

**`f` needs several incidents and long quiet stretches.** Time firing only breaks ties, and a rule that pages once and keeps firing can have no noise. So on a few hours around one incident, a rule that hardly stops firing often comes first. Look at its time firing before you choose it.

↑ ↓ move, and Enter makes that rule current. If that changes your rule and nothing is pinned, the old one is pinned for comparison. Esc closes the list or cancels the search, and changes nothing. The list says that better rules may lie beyond if a rule at the highest or lowest threshold tried has the same noise, detected and lag as a listed one, unless a listed rule detects every incident with no noise and no lag. Then make the step coarser or move the threshold, and press `f` again.

**These rules are fitted to this recording.** Out of thousands, some will suit a few incidents by luck, and do worse on the next ones. So before you rely on a rule, choose it with Enter and save it with `s`. Then open a recording that the search hasn't seen, with `--rule` and the saved file, and see how it scores there.

## What's proved
A test tries some inputs, but a proof covers them all. The rules below are proved for any readings, incidents and rule. The proofs don't rule out a crash, since arithmetic and indexes that aren't proved safe are checked as the program runs.

Three jobs are only tested, throughout:
- The first is reading the files, the options and what you type. That includes placing local times, finding the empty rows and the recording's end, and choosing the rule that you start with.
- The second is what each key does, apart from the limits on Enter and `y` below.
- The third is drawing and wording the results, including percentages, zooming and panning.

### When it pages
- Every reading that was read is replayed, in order, and none is made up. Two values for one moment are refused.
- The rule never peeks. The alert's state at a reading depends only on the rule and the rows up to then. The gap limit is part of the rule, and a guessed one comes from the ten earliest rows. So without `--gap` or `--rule`, a page among those ten can depend on when the rest of them came. The first threshold is suggested from the whole file.
- The average is exactly that of the real readings in the window.
- A breach pages at the first reading where it has lasted the hold, unless an alert is still firing. A silence over the gap limit doesn't count toward the hold.
- One unbroken breach pages once at most, even across a gap.
- An alert clears at the first healthy reading where the average has stayed healthy for the recovery. Time in a gap never counts toward that, so if every reading is followed by a silence over the gap limit, an alert with a recovery never clears.
- With a recovery of 0s, the alert behaves just as if rules had no recovery. Lengthening the recovery never adds or moves a page.

### Gaps and the chart
- A gap begins at an empty row, at the recording's end, or when the gap limit has passed with no reading. It lasts until the next reading, and counts as neither healthy nor firing. Time before the first reading is a gap too.
- The first stretch of ten readings that each come more than the gap limit after the one before is always found, and nothing else is taken for one. Showing the warning is only tested.
- At any zoom, a column of the chart is marked as having a gap just when some of its time is in one.
- The chart finds the true highest and lowest value and average among a column's readings. The reason for a miss finds the longest that a breach had lasted, or else the average that came nearest. Picking out the readings for each is only tested.

### The score
- An incident is caught just when the alert was firing during it.
- It's flagged "already firing" just when that alert paged before it began. Otherwise its delay is the time until the first page during it.
- It's found to have no data just when it was missed and no reading arrived during it. Showing that, as "missed, no data" and in the reason for the miss, is only tested.
- Every page is counted. It's a catch if its alert was the first to fire during some incident, needless if it fired during none, and otherwise a repeat.
- A page is at night just when its local time is in your night hours. Finding that local time is only tested.
- Each count in the totals is right, as are the time firing and the time with data. "Caught" includes incidents that were already firing. "Worst delay" is the longest delay, so it leaves out those and the missed ones.
- The current and the pinned score always belong to their own rules, and use the current night hours.

### The search
- A row's detected count, noise and total lag are exactly what its rule scores on the main screen, and choosing a row makes its rule current. The row's other columns come from that same score, but filling them in is only tested: already firing, needless pages, at night, repeats and time firing. So are the mean lag and the "now" row.
- A search that finishes has tried every combination of its thresholds, windows and holds. That it finishes, that it picks the right ones to try, and that it keeps your direction, recovery and gap limit are only tested.
- No rule that was tried beats a listed one, by being better in noise, detected or lag and no worse in the other two. The list is empty just when no rule detects anything. The order of the rows, breaking ties and leaving out gains of under a tenth are only tested.
- A search never finds that better rules may lie beyond if a listed rule detects every incident with no noise and no lag. Otherwise it does whenever a rule at the first or last threshold tried ties with a listed one. That it does so at no other time, and showing the note, are only tested.
- A search and its list change your rule only when you press Enter, and never replace a pin. If you choose another rule and nothing is pinned, the old one is pinned. That the main screen's keys do nothing meanwhile is only tested.

### Saving
- It's the current rule and night hours that are saved. That the JSON gives each setting correctly, reads back the same and goes to the file you named is only tested.
- A file is replaced only straight after you press `y`, and nothing but saving changes a file. That you're asked first, and that it won't save over an input, are only tested.

## What else is tested
Scoring is compared with two slow models, which both vary the recovery. One has a reading each minute. The other has uneven readings and empty rows, and varies the gap limit, the night and the zone, and it checks repeats and every total. The chart's lanes of incidents, gaps and pages are checked column by column, after random zooming and panning. The value axis's labels are read back on random values, to check that they differ and that each is right to its last digit. Files around a change of the clocks are read with and without repeated and empty rows. The first example above is run as a test too.

A test tunes a month of one-second readings, or 2.6 million. At that size a key takes about a third of a second, or twice that if the axis needs wider labels, and it needs about 500 MB.

Another test times the search, and how soon Esc cancels it. The made-up month takes under half a second. 90 days of noisy 15-second readings take about 4 seconds on four cores, or 13 on one, with or without a recovery. By hand, the month of one-second readings took about 50 seconds on four cores, and Esc still answered in under half a second.
