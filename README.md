# Alert Threshold Tuner
Replays recorded metrics against an alert rule in your terminal, and shows which incidents it catches, how late, and who gets woken for nothing.

    checkout ms above 420 ↑↓ by 10   window 5m w/W   hold 2m h/H
    incident                        5━━━━━━━━━━━━━━━━━━━━━━━━
         420 ⠉⠉⠉⠉⠉⠉⠉⠉⠉⠉⠉⠉⠉⠉⠉⠉⠉⠉⠉⠉⠉⠉⠉⠉⠉⠉⠉⠉⠉⠉⠉⠉⠉⠉⠉⠉⠉⠉⠉⠉⠉⠉⠉⠉⠉⠉⠉⠉⠉⠉⠉⠉⠉⠉⠉⠉⠉⠉⠉⠉⠉⠉⠉⠉⠉⠉⠉⠉⠉⠉⠉
                                   ░░░░░░░░░░░░░░░░░░░░░░░░░░░░░░░░░░
                                   ░░░░░░░░░░░░░░░░░░░░░░░░░░░░░░░░░░
                                   ░░░░░░░░░░░░░░░░░░░░░░░░░░░░░░░░░░
                                   ░░░░░░░░░░░░░░░░░░░░░░░░░░░░░░░░░░
                 ⢀⡀ ⣀  ⣤     ⢰⡆    ░░░░░░░░░░░░░░░░░░░░░░░░░░░░░░░░░░
             ⠴⠦⣄⣀⣀⣠⠤⠖⠒⠒⠒⠒⠦⢤⡤⢤⣠⠴⠒⠲⠤⠄░░░░░░░░░░░░░░░░░░░░░░░░░░░░░░░░░░⠤⢤⣀⣀⣀    ⣀ ⡖⣆⣀⣀
         158  ⠈⠉ ⠉       ⠓⠃ ⠉  ⠈⠉  ░░░░░░░░░░░░░░░░░░░░░░░░░░░░░░░░░░ ⠸⠈⠉⠉⠉⠉⠓⠒⠒⠒⠋⠉⠁⠉
      gaps ░ ─────────────────────░░░░░░░░░░░░░░░░░░░░░░░░░░░░░░░░░░░░──────────────
       pages
         UTC      ╵Jun 19 20:30     ╵Jun 19 21:00     ╵Jun 19 21:30
    #5 Jun 19 21:00, 40m: missed, as there are no readings at all
                         now  Incidents            now
    ▲ Caught             5/7  1 DB failover        4m late ░
       already firing      1  2 Memory leak        3h24m late
      Missed               2  3 Bad deploy         5m late
      Worst delay      3h24m  4 Flapping cache     4m late
    ! Needless pages       0  5 Network outage     missed, no data
    ☾  at night            0  6 Flash sale         already firing
    △ Repeat pages         8  7 Slow region        missed
    ━ Time firing       0.7%
    m miss  i incident  n needless  +-←→ zoom  0 all  p pin  s save  ? help  q quit

## Running it
    stet build
    tmp/main                                # a made-up month
    tmp/main readings.csv incidents.csv --night 23-6:30 --save latency.json
    tmp/main readings.csv incidents.csv --rule latency.json

It's laid out for 80 by 24 or more. Times and night hours are local, so set `TZ` for another zone. Night is 22-7 unless you change it.

| Key | What it does |
|-|-|
| ↑ ↓, PgUp PgDn | Move the threshold by one step, or ten. `[` and `]` change the step, and `t` takes a number |
| `w` `W` | Lengthen or shorten the averaging window |
| `h` `H` | Lengthen or shorten the hold, which is how long a breach must last before it pages |
| `b` | Switch between paging above and below the threshold |
| `m` `i` `n` | Jump to the next miss, incident or needless page, and say what happened there. Capitals go back |
| `+` `-` ← → `0` | Zoom, pan, and show everything |
| `p` `x` `u` | Pin this rule for comparison, swap with the pinned one, and unpin |
| `z` | Set the night hours |
| `s` | Save the current rule as JSON, to alert-rule.json or the `--save` file |
| `?` `q` | Help, and quit |

## The files
readings.csv has a time and a value in each row. An empty value, `NaN` or `null` is a missing reading.

    time,latency ms
    2026-06-01T03:00:00Z,212
    2026-06-01T03:01:00Z,
    2026-06-01T03:02:00Z,640.5

incidents.csv has a start, an end and perhaps a name.

    start,end,name
    2026-06-01T03:01:00Z,2026-06-01T03:20:00Z,Database failover

Headers are optional. A time is ISO 8601, or Unix seconds or milliseconds. Values are kept to six decimal places, and must be within 9.2e12 of zero.

A silence of more than 1.5 times the usual interval of the first ten rows is a gap, drawn as ░. If your readings come irregularly or change pace, set that limit yourself, as in `--gap 10m`. A gap pauses a breach: it doesn't end it, and doesn't count toward the hold.

## What's proved
These hold for any readings, rule and incidents, once they've been read.
- Whether the alert is healthy, waiting or firing at a reading depends only on the rule and the readings up to then.
- The average is exactly that of the real readings in the window. A breach pages at the first reading where it has lasted the hold, not counting gaps.
- Between two pages there's always a real reading with a healthy average, so a gap never splits a breach. Once the latest reading is older than the gap limit, the alert counts as neither healthy nor firing.
- An incident is caught just when the alert was firing during it, and flagged just when that alert had paged before it began. Otherwise its delay is the time until the first page during it.
- Every page is listed, and is needless just when its alert fired during no incident. It's marked as at night just when its local time is in your night hours. Finding that local time is only tested.
- The function that saves a rule replaces a file only if it's told that it may. Asking you first is only tested.

The rest is only tested: reading the files, adding up the totals, repeat pages, the chart with its marks for gaps, the keys, and that a saved rule reads back the same. Scoring is also compared with a minute-by-minute model. Arithmetic and indexes that aren't proved safe are checked at run time.

A test tunes a month of one-second readings, or 2.6 million. At that size a key takes about a third of a second, and it needs about 500 MB.
