"""Runs the built program, PROGRAM, on a terminal of its own."""
import os
import pty
import re
import select
import subprocess
import termios
import time

ESCAPE = re.compile(rb"\x1b\[[0-9;?<=>]*[ -/]*[@-~]")
REDRAW = "\x0c"

# The seconds in which the program has to start, show a scan or turn an order OVERDUE.
PROMPTLY = 5


class Program:
    def __init__(self, *arguments):
        self.terminal, theirs = pty.openpty()
        termios.tcsetwinsize(theirs, (24, 80))
        self.process = subprocess.Popen(
            [os.environ["PROGRAM"], *arguments],
            stdin=theirs,
            stdout=theirs,
            stderr=theirs,
            env={"TERM": "xterm-256color", "TZ": "UTC"},
            start_new_session=True,
        )
        os.close(theirs)

    def __enter__(self):
        return self

    def __exit__(self, *_):
        self.process.kill()
        self.process.wait()

    def press(self, keys):
        os.write(self.terminal, keys.encode())

    def read(self):
        """Returns the words that are drawn before the next pause, with single spaces."""
        output = b""
        while select.select([self.terminal], [], [], 0.1)[0]:
            output += os.read(self.terminal, 65536)
        return " ".join(ESCAPE.sub(b" ", output).decode(errors="replace").split())

    def wait_for(self, text, seconds=40):
        """Only changed cells are sent, so this asks for the whole screen until it has the text."""
        deadline = time.monotonic() + seconds
        while text not in (screen := self.read()):
            assert time.monotonic() < deadline, f"in {seconds:.0f} s it didn't show {text!r}, but {screen!r}"
            self.press(REDRAW)

    def quit(self):
        self.read()
        self.press("q")
        assert self.process.wait(10) == 0, "it didn't end cleanly"
