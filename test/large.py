#!/usr/bin/env python3
"""Tunes a month of one-second readings in the built program, $PROGRAM, and saves the rule."""
import json
import sys

sys.dont_write_bytecode = True
from tuner import ESCAPE, Tuner

START = 1_780_272_000  # midnight on 2026-06-01, in UTC
DAY = 86_400

# Each day has a harmless minute at 03:00 and a ten-minute incident at noon, by New York's clock.
SPIKE, OUTAGE = 7 * 3600, 16 * 3600
with open("load.csv", "w") as file:
    file.write("time,load\n")
    for second in range(30 * DAY):
        of_day = second % DAY
        is_high = 0 <= of_day - SPIKE < 60 or 0 <= of_day - OUTAGE < 600
        file.write(f"{START + second},{900 if is_high else 100 + second % 50}\n")
with open("incidents.csv", "w") as file:
    for day in range(30):
        start = START + day * DAY + OUTAGE
        file.write(f"{start},{start + 600},Outage\n")

with Tuner("load.csv", "incidents.csv", "--night", "2-4") as tuner:
    tuner.type_and_see(b"", "Caught")
    tuner.type_and_see(b"t500\r", "Caught 30/30", "Needless pages 30", "at night 30")
    tuner.type_and_see(b"f", "Finding the best rules")
    tuner.type_and_see(ESCAPE, "Caught 30/30")
    tuner.type_and_see(b"p" + b"h" * 7, "Worst delay 1m 0s", "Needless pages 0 30")
    tuner.type_and_see(b"w", "window 2s")
    tuner.type_and_see(b"r" * 7, "recovery 1m", "Caught 30/30")
    tuner.type_and_see(b"sq", "Last rule")
    assert tuner.program.wait(60) == 0

with open("alert-rule.json") as file:
    assert json.load(file) == {
        "direction": "above",
        "threshold": 500,
        "window_seconds": 2,
        "hold_seconds": 60,
        "recovery_seconds": 60,
        "gap_after_seconds": 1.5,
        "night": "02:00-04:00",
    }
