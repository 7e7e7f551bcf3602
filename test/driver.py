"""Runs the built program, $PROGRAM, on a pseudo-terminal, with its output going to a pipe."""
import fcntl
import os
import pty
import select
import struct
import subprocess
import termios


class Picker:
    def __init__(self, *arguments, stdin=None):
        self.keyboard, self.terminal = pty.openpty()
        fcntl.ioctl(self.terminal, termios.TIOCSWINSZ, struct.pack("4H", 24, 100, 0, 0))
        self.process = subprocess.Popen(
            [os.environ["PROGRAM"], *arguments],
            stdin=self.terminal if stdin is None else stdin,
            stdout=subprocess.PIPE,
            stderr=subprocess.PIPE,
            start_new_session=True,
            preexec_fn=lambda: fcntl.ioctl(self.terminal, termios.TIOCSCTTY, 0),
        )

    def press(self, keys, until):
        """Types the keys, and reads what's drawn until that includes the bytes `until`."""
        os.write(self.keyboard, keys)
        drawn = b""
        while until not in drawn:
            if not select.select([self.keyboard], [], [], 60)[0]:
                self.process.kill()
                raise AssertionError(f"it didn't show {until}, but {drawn}")
            drawn += os.read(self.keyboard, 65536)

    def finish(self, keys):
        """Types the last keys, and returns the exit code, the output and the messages."""
        self.press(keys, until=b"\x1b[?1049l")
        output, messages = self.process.communicate(timeout=60)
        return self.process.returncode, output, messages
