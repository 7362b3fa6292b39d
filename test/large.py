#!/usr/bin/env python3
"""Tunes a month of one-second readings in the built program, $PROGRAM, and saves the rule."""
import fcntl
import json
import os
import pty
import re
import select
import struct
import subprocess
import termios
import time

START = 1_780_272_000  # midnight on 2026-06-01, in UTC
DAY = 86_400

# Each day has a harmless minute at 03:00 and a ten-minute incident at noon, by New York's clock.
SPIKE, OUTAGE = 7 * 3600, 16 * 3600
with open("load.csv", "w") as file:
    file.write("time,load\n")
    for second in range(30 * DAY):
        of_day = second % DAY
        is_high = 0 <= of_day - SPIKE < 60 or 0 <= of_day - OUTAGE < 600
        file.write(f"{START + second},{900 if is_high else 100 + second % 50}\n")
with open("incidents.csv", "w") as file:
    for day in range(30):
        start = START + day * DAY + OUTAGE
        file.write(f"{start},{start + 600},Outage\n")

keyboard, terminal = pty.openpty()
fcntl.ioctl(terminal, termios.TIOCSWINSZ, struct.pack("4H", 40, 160, 0, 0))
program = subprocess.Popen(
    [os.environ["PROGRAM"], "load.csv", "incidents.csv", "--night", "2-4"],
    stdin=terminal,
    stdout=terminal,
    env={**os.environ, "TZ": "EST5EDT,M3.2.0,M11.1.0"},
)
os.close(terminal)


def type_and_see(keys, *phrases):
    """Types the keys and then Ctrl-L, which draws everything again, and waits for the phrases."""
    started, output = time.monotonic(), b""
    os.write(keyboard, keys + b"\x0c" if keys else b"")
    while True:
        text = re.sub(r"(\x1b\[[0-9;?]*[a-zA-Z]|\s)+", " ", output.decode(errors="ignore"))
        if all(phrase in text for phrase in phrases):
            return print(f"{keys}: {time.monotonic() - started:.2f} s")
        assert select.select([keyboard], [], [], 60)[0], f"it didn't show {phrases}: {text[-900:]}"
        output += os.read(keyboard, 1 << 16)


try:
    type_and_see(b"", "Caught")
    type_and_see(b"t500\r", "Caught 30/30", "Needless pages 30", "at night 30")
    type_and_see(b"p" + b"h" * 7, "Worst delay 1m 0s", "Needless pages 0 30")
    type_and_see(b"w", "window 2s")
    type_and_see(b"sq", "Last rule")
    assert program.wait(60) == 0
finally:
    program.kill()

with open("alert-rule.json") as file:
    assert json.load(file) == {
        "direction": "above",
        "threshold": 500,
        "window_seconds": 2,
        "hold_seconds": 60,
        "gap_after_seconds": 1.5,
        "night": "02:00-04:00",
    }
