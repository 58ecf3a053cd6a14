"""Runs the built program, PROGRAM, on a real pseudo-terminal, for the scripts in this folder."""
import fcntl
import os
import select
import struct
import subprocess
import termios
import time

RIGHT = "\x1b[C"
CTRL_C = "\x03"
CTRL_L = "\x0c"
LEAVE_FULL_SCREEN = "\x1b[?1049l"

# The seconds to wait for something whose speed isn't being checked.
PATIENCE = 20


class Game:
    def __init__(self, arguments):
        self.terminal, self.program_end = os.openpty()
        fcntl.ioctl(self.terminal, termios.TIOCSWINSZ, struct.pack("HHHH", 24, 80, 0, 0))
        self.usual_modes = termios.tcgetattr(self.program_end)
        self.output = b""
        self.program = subprocess.Popen(
            [os.environ["PROGRAM"], *arguments.split()],
            stdin=self.program_end,
            stdout=self.program_end,
            stderr=subprocess.PIPE,
            env={**os.environ, "TERM": "xterm-256color"},
        )

    def __enter__(self):
        return self

    def __exit__(self, *_):
        self.program.kill()

    def press(self, keys):
        os.write(self.terminal, keys.encode())

    def forget_output(self):
        self.output = b""

    def shows(self, text, within):
        """Whether the program has written this text, or does so within this many seconds."""
        deadline = time.monotonic() + within
        while text.encode() not in self.output:
            left = deadline - time.monotonic()
            if left <= 0 or not select.select([self.terminal], [], [], left)[0]:
                return False
            self.output += os.read(self.terminal, 65536)
        return True

    def wait_for(self, text, within=PATIENCE):
        assert self.shows(text, within), f"it didn't show {text} in {within} s, but {self.output}"

    def check_it_ends(self, status, within=PATIENCE):
        start = time.monotonic()
        self.wait_for(LEAVE_FULL_SCREEN, within)
        assert self.program.wait(timeout=within) == status
        assert time.monotonic() - start < within, f"it took {within} s or more to end"
        assert termios.tcgetattr(self.program_end) == self.usual_modes

        # The scripts get a development build, which also reports each step that takes over 100 ms.
        errors = self.program.stderr.read()
        assert b"grace period" not in errors and b"panic" not in errors, f"it printed {errors}"
