"""Runs the built program, $PROGRAM, on a pseudo-terminal."""
import fcntl
import os
import pty
import re
import select
import struct
import subprocess
import termios
import time


class Terminal:
    def __init__(self, *arguments):
        self.keyboard, screen = pty.openpty()
        fcntl.ioctl(screen, termios.TIOCSWINSZ, struct.pack("4H", 24, 80, 0, 0))
        command = [os.environ["PROGRAM"], *arguments]
        self.program = subprocess.Popen(command, stdin=screen, stdout=screen, stderr=screen)
        os.close(screen)

    def __enter__(self):
        return self

    def __exit__(self, *_):
        self.program.kill()
        self.program.wait()

    def expect(self, text, seconds=20):
        """Reads until this text is drawn. Spaces are ignored, since the cursor may skip them."""
        output, deadline = b"", time.monotonic() + seconds
        while text.replace(" ", "").encode() not in re.sub(rb"\x1b\[[0-?]*[@-~]| ", b"", output):
            is_ready = select.select([self.keyboard], [], [], max(deadline - time.monotonic(), 0))[0]
            assert is_ready, f"it didn't draw {text!r}, but {output[-4000:]!r}"
            output += os.read(self.keyboard, 65536)

    def press(self, keys, expected):
        # Only what has changed is drawn, so Ctrl-L asks for the whole screen.
        os.write(self.keyboard, keys.encode() + b"\x0c")
        self.expect(expected)

    def quit(self):
        os.write(self.keyboard, b"\x11")
        try:
            while os.read(self.keyboard, 65536):
                pass
        except OSError:
            pass  # On Linux, this is how a read says that the program has closed the terminal.
        assert self.program.wait() == 0
