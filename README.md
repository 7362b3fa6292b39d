# Alert Threshold Tuner
Replays recorded metrics against an alert rule in your terminal, and shows which incidents it catches, how late, and who gets woken for nothing.

    checkout ms above 420 ↑↓ by 10   window 5m w/W   hold 2m h/H   recovery 0s r/R
    incident                        5━━━━━━━━━━━━━━━━━━━━━━━━
         420 ⠉⠉⠉⠉⠉⠉⠉⠉⠉⠉⠉⠉⠉⠉⠉⠉⠉⠉⠉⠉⠉⠉⠉⠉⠉⠉⠉⠉⠉⠉⠉⠉⠉⠉⠉⠉⠉⠉⠉⠉⠉⠉⠉⠉⠉⠉⠉⠉⠉⠉⠉⠉⠉⠉⠉⠉⠉⠉⠉⠉⠉⠉⠉⠉⠉⠉⠉⠉⠉⠉⠉
                                   ░░░░░░░░░░░░░░░░░░░░░░░░░░░░░░░░░░
                                   ░░░░░░░░░░░░░░░░░░░░░░░░░░░░░░░░░░
                                   ░░░░░░░░░░░░░░░░░░░░░░░░░░░░░░░░░░
                                   ░░░░░░░░░░░░░░░░░░░░░░░░░░░░░░░░░░
                 ⢀⡀ ⣀  ⣤     ⢰⡆    ░░░░░░░░░░░░░░░░░░░░░░░░░░░░░░░░░░
             ⠴⠦⣄⣀⣀⣠⠤⠖⠒⠒⠒⠒⠦⢤⡤⢤⣠⠴⠒⠲⠤⠄░░░░░░░░░░░░░░░░░░░░░░░░░░░░░░░░░░⠤⢤⣀⣀⣀    ⣀ ⡖⣆⣀⣀
         158  ⠈⠉ ⠉       ⠓⠃ ⠉  ⠈⠉  ░░░░░░░░░░░░░░░░░░░░░░░░░░░░░░░░░░ ⠸⠈⠉⠉⠉⠉⠓⠒⠒⠒⠋⠉⠁⠉
      gaps ░ ─────────────────────░░░░░░░░░░░░░░░░░░░░░░░░░░░░░░░░░░░░──────────────
       pages
         UTC      ╵Jun 19 20:30     ╵Jun 19 21:00     ╵Jun 19 21:30
    #5 Jun 19 21:00, 40m: missed, as there are no readings at all
                         now  Incidents            now
    ▲ Caught             5/7  1 DB failover        4m late ░
       already firing      1  2 Memory leak        3h24m late
      Missed               2  3 Bad deploy         5m late
      Worst delay      3h24m  4 Flapping cache     4m late
    ! Needless pages       0  5 Network outage     missed, no data
    ☾  at night            0  6 Flash sale         already firing
    △ Repeat pages         8  7 Slow region        missed
    ━ Time firing       0.7%
    m miss i incident n needless +-←→ zoom 0 all f find p pin s save ? help q quit

## Running it
    stet build
    tmp/main                                # a made-up month
    tmp/main readings.csv incidents.csv --night 23-6:30 --save latency.json
    tmp/main readings.csv incidents.csv --rule latency.json

It's laid out for 80 by 24 or more. Times and night hours are local, so set `TZ` for another zone. Night is 22-7 unless you change it.

| Key | What it does |
|-|-|
| ↑ ↓, PgUp PgDn | Move the threshold by one step, or ten. `[` and `]` change the step, and `t` takes a number |
| `w` `W` | Lengthen or shorten the averaging window |
| `h` `H` | Lengthen or shorten the hold, which is how long a breach must last before it pages |
| `r` `R` | Lengthen or shorten the recovery, which is how long the average must stay healthy before an alert clears |
| `b` | Switch between paging above and below the threshold |
| `f` | Find the best rules, and choose one |
| `m` `i` `n` | Jump to the next miss, incident or needless page, and say what happened there. Capitals go back |
| `+` `-` ← → `0` | Zoom, pan, and show everything |
| `p` `x` `u` | Pin this rule for comparison, swap with the pinned one, and unpin |
| `z` | Set the night hours |
| `s` | Save the current rule as JSON, to alert-rule.json or the `--save` file |
| `?` `q` | Help, and quit |

## Riding out a dip
With a recovery of 0s, one healthy reading clears an alert, so a flapping incident pages again and again. A longer recovery removes those repeats without making any page later. It's counted from the first healthy reading, and the alert clears at the first healthy reading where it has lasted that long. Until then the alert is still firing, on the chart and in every score. A reading in breach meanwhile sends no page, and the recovery starts over. Before a page, one healthy reading still resets the hold.

It has a cost: an incident that begins during a recovery gets no page of its own, and shows as "already firing".

The recovery is pinned and swapped with its rule, and saved as `recovery_seconds`. A saved rule without that opens with 0s.

## Finding the best rules
`f` tries the current threshold and 30 steps on each side, with the windows and holds up to 1h, or up to 60 usual intervals if that's longer. It keeps your direction, recovery, gap limit and night hours. This is what it lists for the made-up month:

                                  already           needless    at           time
    threshold window hold detected firing    lag noise pages night repeats firing
    now   420    off   0s      5/7      1    43m    72    37    22      13   1.0%
    >     260    30m   0s      6/7      1 21m10s     0     0     0       0   1.7%
          260    15m   0s      6/7      1    19m    28    21     6       1   2.0%
          260     5m   0s      6/7      1    17m   101    82    16       3   2.1%
          240     4m   1m      6/7      1 15m10s   904   883    21       0  12.6%
          240    off   0s      6/7      3 12m50s  3510  3472    24      14  17.0%

- *Noise* is needless pages plus repeats. A needless page at night counts twice.
- An incident is *detected* if it's caught, by a page that came at most 1h before it began.
- *Lag* is the mean time between a detected incident's start and its page, late or early.

The quietest rule that detects something comes first. Each later row detects more than the one above, or as many with a lag that's lower by a tenth or more.

**`f` needs several incidents and long quiet stretches.** Time firing only breaks ties, and a rule that pages once and keeps firing can have no noise. So on a few hours around one incident, a rule that hardly stops firing often comes first. Look at its time firing before you choose it.

↑ ↓ move, and Enter makes that rule current. If that changes your rule and nothing is pinned, the old one is pinned for comparison. Esc closes the list or cancels the search, and changes nothing. If the list says that better rules may lie beyond, move the threshold that way or make the step coarser, and press `f` again.

**These rules are fitted to this recording.** Out of thousands, some will suit a few incidents by luck, and do worse on the next ones. So before you rely on a rule, save it, and try it on a recording that the search hasn't seen:

    tmp/main june.csv june-incidents.csv --save found.json     # press f, Enter, s and q
    tmp/main july.csv july-incidents.csv --rule found.json     # see how it scores

## The files
readings.csv has a time and a value in each row. An empty value, `NaN` or `null` is a missing reading.

    time,latency ms
    2026-06-01T03:00:00Z,212
    2026-06-01T03:01:00Z,
    2026-06-01T03:02:00Z,640.5

incidents.csv has a start, an end and perhaps a name.

    start,end,name
    2026-06-01T03:01:00Z,2026-06-01T03:20:00Z,Database failover

Headers are optional, and semicolons, tabs or bars may stand for the commas. A time is ISO 8601, or Unix seconds or milliseconds. A plain number is always Unix time, so write 2026-06-01 and not 20260601. Values are kept to six decimal places, and must be within 9.2e12 of zero.

A silence of more than 1.5 times the usual interval of the first ten rows is a gap, drawn as ░. If your readings come irregularly or change pace, set that limit yourself, as in `--gap 10m`. Such a silence pauses a breach: it doesn't end it, and doesn't count toward the hold or the recovery. A row with no value starts a gap at once, whatever the limit, but only the limit decides whether the hold is paused. The recovery is paused from that row until the next reading, since a gap is never healthy time.

## What's proved
These hold for any readings, rule and incidents, once they've been read. The proofs cover the calls that return: arithmetic and indexes that aren't proved safe are checked at run time.

| Proved | Where the proof stops |
|-|-|
| The readings that are replayed are just those that were read, in order. Two that disagree about one moment are refused. | Reading the CSV files, and placing local times in an hour that came twice, are only tested. |
| Whether the alert is healthy, waiting or firing at a reading depends only on the rule and the readings up to then, and with a recovery, on the empty rows before then. A guessed gap limit depends only on the times of the ten earliest rows. | The gap limit is part of the rule. So without `--gap` or `--rule`, a page among the first ten rows can depend on when the rest of those ten came. The first threshold is suggested from the whole file. That the program starts with the guessed limit is only tested. |
| The average is exactly that of the real readings in the window. A breach pages at the first reading where it has lasted the hold, not counting silences over the gap limit, unless an alert is still firing. Between two pages there's always a real reading with a healthy average, so a gap never splits a breach. | |
| An alert clears at the first healthy reading where the average has stayed healthy for the recovery, not counting silences over the gap limit or the time from an empty row to the next reading. So it never clears before there's been that much time with data since the last reading in breach. | |
| With a recovery of 0s, the alert is healthy, waiting or firing at each reading just as if rules had no recovery. Lengthening the recovery never adds or moves a page. | That a rule starts with 0s, and that a saved one without a recovery opens with 0s, are only tested. |
| A moment is in a gap just when no reading came within the gap limit before it, or an empty row or the recording's end has come since, and then the alert is neither healthy nor firing. At any zoom and width, a column of the chart is flagged just when some of its time is in a gap. | Finding the empty rows and the end, drawing that flag as ░, and zooming and panning, are only tested. |
| An incident is caught just when the alert was firing during it, and flagged just when that alert had paged before it began, with the time since that page. Otherwise its delay is the time until the first page during it. | Putting these into words is only tested. |
| Every page is listed. It's a catch just when its alert was the first to fire during some incident, needless just when it fired during none, and otherwise a repeat. It's marked as at night just when its local time is in your night hours. | Finding that local time is only tested. |
| Each count in the totals is of what its title says, the worst delay is the longest, and the time firing and the time with data are exact sums. | The percentage, the wording of the delay and where each total is drawn are only tested. |
| The current and the pinned score are always those of their own rules, with the current night hours. | What each key does to the rule is only tested. |
| A row's figures are exactly what its rule scores on the main screen, and choosing a row makes its rule current. Its detected count, total lag and noise come from that score as defined above. | Dividing that lag into a mean, counting those already firing, the "now" row, and drawing the table and the selection are only tested. |
| A search that finishes has tried every combination of its thresholds, windows and holds. None of them beats a listed rule, by being better in noise, detected or lag and no worse in the other two. The list is empty just when none detects anything. | Choosing those thresholds, windows and holds, starting from your direction, recovery and gap limit, the order of the rows, breaking ties, leaving out gains of under a tenth and the warning that better rules may lie beyond are only tested. So is that a search ever finishes. |
| Starting, running and closing a search leave the current and the pinned rule alone, and its screens change the rule only straight after you press Enter. They never replace a pin. Choosing another rule pins the old one if nothing was pinned. | That `f` starts a search and does nothing else, that Esc ends one, that Enter chooses, and that the main screen's keys don't change the rule meanwhile, are only tested. |
| The chart and the reason for a miss are given each reading's own value, and its average cut to six places. Of the readings that they look at, the chart finds the true extremes, and the reason finds the longest breach, or else the nearest average. | Choosing a column's readings, drawing the curves and wording the reason are only tested. |
| Saving writes the current rule and night hours. It replaces a file only straight after you press `y`, and nothing else changes a file. | That you're shown the question first, that it writes to the file you named, that the JSON reads back the same, and that it won't save over an input are only tested. |

Scoring is also compared with two slow models, which both vary the recovery. One has a reading each minute. The other has uneven readings and empty rows, and varies the gap limit, the night and the zone, and it checks repeats and every total. The chart's lanes of incidents, gaps and pages are checked column by column, after random zooming and panning.

A test tunes a month of one-second readings, or 2.6 million. At that size a key takes about a third of a second, and it needs about 500 MB.

Another times the search, and how soon Esc cancels it. The made-up month takes under half a second. 90 days of noisy 15-second readings take about 4 seconds on four cores, or 13 on one, with or without a recovery. By hand, the month of one-second readings took about 50 seconds on four cores, and Esc still answered in under half a second.
