#!/usr/bin/env python3
"""Wins a party of eight, with two watchers, in the built program, on a real pseudo-terminal."""
import fcntl
import os
import select
import struct
import subprocess
import termios

RIGHT = b"\x1b[C"
MUSIC_LENGTHS = [3, 3, 4, 2, 3, 4, 2, 2]

terminal, program_end = os.openpty()
fcntl.ioctl(terminal, termios.TIOCSWINSZ, struct.pack("HHHH", 24, 80, 0, 0))
program = subprocess.Popen(
    [os.environ["PROGRAM"], "--level", "6", "--party", "1"],
    stdin=program_end,
    stdout=program_end,
    env={**os.environ, "TERM": "xterm-256color"},
)


def wait_for(text):
    output = b""
    while text not in output:
        assert select.select([terminal], [], [], 20)[0], f"it didn't show {text}, but {output}"
        output += os.read(terminal, 65536)


try:
    wait_for(b"level 6, party 1")
    os.write(terminal, b"".join(RIGHT * length + b" " for length in MUSIC_LENGTHS))
    wait_for(b"HOORAY!")
    os.write(terminal, b"q")
    wait_for(b"\x1b[?1049l")  # This leaves the full screen.
    assert program.wait(timeout=20) == 0
finally:
    program.kill()
