"""Runs the built program on a pseudo-terminal, for the scripts in this folder."""
import fcntl
import os
import pty
import re
import select
import struct
import termios
import time

ESCAPE_CODE = re.compile(r"\x1b\[[0-9;?<>=]*[ -/]*[@-~]")
CTRL_K, CTRL_P, CTRL_Q, CTRL_T = "\x0b", "\x10", "\x11", "\x14"


def set_rows(terminal, rows):
    fcntl.ioctl(terminal, termios.TIOCSWINSZ, struct.pack("HHHH", rows, 100, 0, 0))


class Program:
    def __init__(self, plant, output):
        """Starts `isolate PLANT > OUTPUT`."""
        program = os.environ["PROGRAM"]
        self.pid, self.terminal = pty.fork()
        if self.pid == 0:
            set_rows(0, 24)
            os.dup2(os.open(output, os.O_WRONLY | os.O_CREAT | os.O_TRUNC, 0o644), 1)
            os.execve(program, [program, plant], {**os.environ, "TERM": "xterm"})
        self.drawn = b""

    def read(self, deadline):
        """Takes in more output, and returns False at its end."""
        if not select.select([self.terminal], [], [], max(deadline - time.monotonic(), 0))[0]:
            os.kill(self.pid, 9)
            raise AssertionError(f"timed out, having drawn {self.text()[-2000:]!r}")
        try:
            output = os.read(self.terminal, 65536)
        except OSError:  # Linux reports a closed terminal as an error.
            return False
        self.drawn += output
        return bool(output)

    def text(self):
        return ESCAPE_CODE.sub("", self.drawn.decode(errors="replace"))

    def wait_for(self, text):
        deadline = time.monotonic() + 60
        while text not in self.text():
            assert self.read(deadline), f"it ended without showing {text!r}: {self.text()!r}"

    def press(self, keys):
        self.drawn = b""
        os.write(self.terminal, keys.encode())

    def resize(self, rows):
        self.drawn = b""
        set_rows(self.terminal, rows)

    def finish(self):
        """Waits for the program to end, and returns its exit code."""
        deadline = time.monotonic() + 60
        while self.read(deadline):
            pass
        os.close(self.terminal)
        return os.waitstatus_to_exitcode(os.waitpid(self.pid, 0)[1])
