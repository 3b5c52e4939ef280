"""Runs the built program, $PROGRAM, on a pseudo-terminal."""
import fcntl
import os
import pty
import re
import select
import struct
import subprocess
import termios
import time

filters = ["name", "kind", "faintest", "unbroken", "start", "end"]


def tab_to(wanted, focus="name"):
    """Returns the keys that move to this filter. After the last, Tab goes to the first."""
    return "\t" * ((filters.index(wanted) - filters.index(focus)) % len(filters))


class Terminal:
    def __init__(self, *arguments, rows=24):
        self.keyboard, screen = pty.openpty()
        fcntl.ioctl(screen, termios.TIOCSWINSZ, struct.pack("4H", rows, 80, 0, 0))
        command = [os.environ["PROGRAM"], *arguments]
        self.program = subprocess.Popen(command, stdin=screen, stdout=screen, stderr=screen)
        self.output = b""
        os.close(screen)

    def __enter__(self):
        return self

    def __exit__(self, *_):
        self.program.kill()
        self.program.wait()

    def drawn(self):
        """Returns the text that was drawn since the last key, with a space for each escape code."""
        text = re.sub(r"\x1b\[[0-?]*[@-~]", " ", self.output.decode(errors="replace"))
        return re.sub(" +", " ", text)

    def expect(self, pattern, seconds=20):
        """Reads until text that matches this regular expression has been drawn."""
        deadline = time.monotonic() + seconds
        while not re.search(pattern, self.drawn(), re.DOTALL):
            is_ready = select.select([self.keyboard], [], [], max(deadline - time.monotonic(), 0))[0]
            assert is_ready, f"it didn't draw {pattern!r}, but {self.drawn()[-4000:]!r}"
            self.output += os.read(self.keyboard, 65536)

    def press(self, keys, expected, seconds=20):
        # Only what has changed is drawn, so Ctrl-L asks for the whole screen. It can't follow
        # Escape, since a terminal sends the same two bytes for Alt-Ctrl-L.
        self.output = b""
        os.write(self.keyboard, keys.encode() + (b"" if keys.endswith("\x1b") else b"\x0c"))
        self.expect(expected, seconds)

    def screen_after(self, keys, seconds):
        """Returns the whole of the list's screen, which has to be drawn within this time."""
        if keys.endswith("\x1b"):
            # Ctrl-L has to wait until Escape has been read as a key of its own.
            self.press(keys, r"\w", seconds)
            keys = ""
        whole = "Targets from the balloon.*quit"
        self.press(keys, whole, seconds)
        return re.search(whole, self.drawn(), re.DOTALL)[0]

    def quit(self, key="\x11", exit_code=0, seconds=20):
        deadline = time.monotonic() + seconds
        os.write(self.keyboard, key.encode())
        try:
            while os.read(self.keyboard, 65536):
                pass
        except OSError:
            pass  # On Linux, this is how a read says that the program has closed the terminal.
        assert self.program.wait() == exit_code
        assert time.monotonic() < deadline, "it was slow to exit"
