"""Runs the built program, $PROGRAM, on a terminal of its own, by New York's clock."""
import fcntl
import os
import pty
import re
import select
import struct
import subprocess
import termios
import time

ESCAPE = b"\x1b"


class Tuner:
    def __init__(self, *arguments):
        self.keyboard, terminal = pty.openpty()
        fcntl.ioctl(terminal, termios.TIOCSWINSZ, struct.pack("4H", 40, 160, 0, 0))
        self.program = subprocess.Popen(
            [os.environ["PROGRAM"], *arguments],
            stdin=terminal,
            stdout=terminal,
            env={**os.environ, "TZ": "EST5EDT,M3.2.0,M11.1.0"},
        )
        os.close(terminal)

    def __enter__(self):
        return self

    def __exit__(self, *_):
        self.program.kill()

    def type_and_see(self, keys, *phrases):
        """Types the keys, waits for the phrases, and returns how many seconds that took."""
        started, output = time.monotonic(), b""

        # Ctrl-L draws everything again, but straight after Esc it would be read as one key with Alt.
        os.write(self.keyboard, keys if keys in (b"", ESCAPE) else keys + b"\x0c")
        while True:
            text = re.sub(r"(\x1b\[[0-9;?]*[a-zA-Z]|\s)+", " ", output.decode(errors="ignore"))
            if all(phrase in text for phrase in phrases):
                seconds = time.monotonic() - started
                print(f"{keys}: {seconds:.2f} s")
                return seconds
            is_ready = select.select([self.keyboard], [], [], 60)[0]
            assert is_ready, f"it didn't show {phrases}: {text[-900:]}"
            output += os.read(self.keyboard, 1 << 16)
