#!/usr/bin/env python3
"""Times a search of the made-up month, and of 90 days of 15-second readings."""
import random
import sys

sys.dont_write_bytecode = True
from tuner import ESCAPE, Tuner

with Tuner() as tuner:
    tuner.type_and_see(b"", "Caught")
    assert tuner.type_and_see(b"f", "Enter use it") < 2
    tuner.type_and_see(b"\r", "Caught 6/7 5/7")
    assert tuner.type_and_see(b"rrrrrf", "Enter use it", "The recovery is 5m") < 2

START = 1_790_812_800  # midnight on 2026-10-01, in UTC, so the clocks go back along the way
INTERVAL, READINGS = 15, 90 * 5760

# The thresholds are all inside the noise, so that every rule has many breaches. Every 12 hours
# there's a ten-minute incident.
noise = random.Random(1)
with open("load.csv", "w") as file:
    for i in range(READINGS):
        value = 2000 if i % 2880 >= 2840 else noise.randrange(1000)
        file.write(f"{START + i * INTERVAL},{value}\n")
with open("incidents.csv", "w") as file:
    for i in range(2840, READINGS, 2880):
        file.write(f"{START + i * INTERVAL},{START + (i + 40) * INTERVAL}\n")

with Tuner("load.csv", "incidents.csv") as tuner:
    tuner.type_and_see(b"", "Caught")
    tuner.type_and_see(b"[[t500\r", "above 500 ↑↓ by 1 ")
    tuner.type_and_see(b"f", "of 16,592 rules")
    assert tuner.type_and_see(ESCAPE, "Caught") < 1
    assert tuner.type_and_see(b"f", "Enter use it") < 20

    # The same limits hold with a recovery.
    tuner.type_and_see(ESCAPE, "Caught")
    tuner.type_and_see(b"rr", "recovery 30s")
    tuner.type_and_see(b"f", "of 16,592 rules")
    assert tuner.type_and_see(ESCAPE, "Caught") < 1
    assert tuner.type_and_see(b"f", "Enter use it", "The recovery is 30s") < 20
