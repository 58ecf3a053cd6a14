#!/usr/bin/env python3
"""Asks the built program for a hint at a party of eight, with the widest music that's allowed."""
import fcntl
import os
import select
import struct
import subprocess
import termios
import time

terminal, program_end = os.openpty()
fcntl.ioctl(terminal, termios.TIOCSWINSZ, struct.pack("HHHH", 24, 80, 0, 0))
program = subprocess.Popen(
    [os.environ["PROGRAM"], "--level", "6", "--party", "1", "--music", "1-6"],
    stdin=program_end,
    stdout=program_end,
    env={**os.environ, "TERM": "xterm-256color"},
)


def wait_for(text):
    output = b""
    while text not in output:
        assert select.select([terminal], [], [], 20)[0], f"it didn't show {text}, but {output}"
        output += os.read(terminal, 65536)


try:
    wait_for(b"Stop every 1 to 6 beats")
    start = time.monotonic()
    os.write(terminal, b"h")
    wait_for(b"Hint: try stop 1")
    assert time.monotonic() - start < 1, "the hint took a second or more"
    os.write(terminal, b"q")
    wait_for(b"\x1b[?1049l")  # This leaves the full screen.
    assert program.wait(timeout=20) == 0
finally:
    program.kill()
