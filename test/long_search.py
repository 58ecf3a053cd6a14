#!/usr/bin/env python3
"""Presses n in the built program, where the next party takes seconds to find. Only the real clock
can show that the game still answers."""
import fcntl
import os
import select
import signal
import struct
import subprocess
import termios
import time

LOOKING = "Looking for a party that suits this music…"
RIGHT = "\x1b[C"
REDRAW = "\x0c"  # Otherwise only the changed part of a line may be sent.


class Game:
    def __init__(self, level, party, music):
        self.terminal, self.program_end = os.openpty()
        fcntl.ioctl(self.terminal, termios.TIOCSWINSZ, struct.pack("HHHH", 24, 80, 0, 0))
        self.usual_modes = termios.tcgetattr(self.program_end)
        self.output = b""
        self.program = subprocess.Popen(
            [os.environ["PROGRAM"], "-l", str(level), "-p", str(party), "-m", music],
            stdin=self.program_end,
            stdout=self.program_end,
            stderr=subprocess.PIPE,
            env={**os.environ, "TERM": "xterm-256color"},
        )

    def __enter__(self):
        return self

    def __exit__(self, *_):
        self.program.kill()

    def press(self, keys):
        os.write(self.terminal, keys.encode())

    def shows(self, text, within):
        deadline = time.monotonic() + within
        while text.encode() not in self.output:
            left = deadline - time.monotonic()
            if left <= 0 or not select.select([self.terminal], [], [], left)[0]:
                return False
            self.output += os.read(self.terminal, 65536)
        return True

    def wait_for(self, text, within):
        assert self.shows(text, within), f"it didn't show {text} within {within} s"

    def start_looking(self):
        self.wait_for("Stop every", within=20)
        self.press("n")
        self.wait_for(LOOKING, within=1)

    def check_it_is_untouched(self):
        # Space is only refused on beat 0, with no help showing and no other search under way.
        self.press(" " + REDRAW)
        self.wait_for("The music hasn't started yet.", within=20)
        self.press("h" + REDRAW)
        self.wait_for("Hint: try stop 1 on beat", within=20)

    def check_it_ends(self, status):
        start = time.monotonic()
        self.wait_for("\x1b[?1049l", within=1)  # This leaves the full screen.
        assert self.program.wait(timeout=1) == status
        assert time.monotonic() - start < 1, "it took a second or more to end"
        assert termios.tcgetattr(self.program_end) == self.usual_modes

        # The scripts get a development build, which also reports each step that takes over 100 ms.
        errors = self.program.stderr.read()
        assert b"grace period" not in errors and b"panic" not in errors, f"it printed {errors}"


for key, status in [("q", 0), ("\x03", 130)]:
    with Game(6, 4900, "3-4") as game:
        game.start_looking()
        game.press(key)
        game.check_it_ends(status)

with Game(6, 4900, "3-4") as game:
    game.start_looking()
    game.program.terminate()
    game.check_it_ends(-signal.SIGTERM)

with Game(6, 4900, "3-4") as game:
    game.start_looking()
    game.press("n" + RIGHT + " ?")
    game.wait_for("Skipped on to party 5729, the next that suits this music.", within=60)
    game.check_it_is_untouched()
    game.press("q")
    game.check_it_ends(0)

# Ctrl-L draws the whole screen again, and the search goes on.
with Game(6, 4900, "3-4") as game:
    game.start_looking()
    game.output = b""
    game.press(REDRAW)
    game.wait_for("level 6, party 4900", within=1)
    game.wait_for(LOOKING, within=1)
    game.wait_for("Skipped on to party 5729, the next that suits this music.", within=60)

# For each music of two lengths, these parties are followed by the longest search.
for party, music in [(56, "1-2"), (8058, "2-3"), (4900, "3-4"), (5000, "4-5"), (3927, "5-6")]:
    with Game(6, party, music) as game:
        game.start_looking()
        game.press("nxh\r ?" * 20 + "q")
        game.check_it_ends(0)

# This search has one long step left when its line appears. A key that's pressed during that step
# isn't read until the party has been found. On a busy machine, we may be too late to press one.
for attempt in range(10):
    with Game(6, 462, "3-5") as game:
        game.start_looking()
        time.sleep(0.01)
        game.press("?")
        if not game.shows("party 468", within=0.005):
            game.wait_for("party 468", within=20)
            game.check_it_is_untouched()
            break
else:
    raise AssertionError("the search always ended before the key was pressed")
