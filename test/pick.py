#!/usr/bin/env python3
"""Picks a command with the built program, and checks that only the command reaches the pipe."""
import os
import subprocess

from driver import Picker

with open("history", "wb") as file:
    file.write(b"touch  'caf\xe9 1'\n")

picker = Picker("history")
picker.press(b"", until=b"touch")
assert picker.finish(b"\r\r") == (0, b"touch  'caf\xe9 1'\n", b"")
assert os.listdir(b".") == [b"history"], "the command was run"
with open("history", "rb") as file:
    assert file.read() == b"touch  'caf\xe9 1'\n", "the history was changed"

# A command that nobody received isn't reported as printed.
picker = Picker("history")
picker.press(b"", until=b"touch")
picker.process.stdout.close()
picker.press(b"\r\r", until=b"\x1b[?1049l")
assert picker.process.wait(timeout=60) == 2
assert b"can't print the command" in picker.process.stderr.read()

# At a terminal, as in `echo ls | histpick history` and `histpick history < /dev/null`.
for stdin, piped in [(subprocess.PIPE, b"ls\n"), (subprocess.DEVNULL, None)]:
    picker = Picker("history", stdin=stdin)
    output, messages = picker.process.communicate(piped, timeout=60)
    assert (picker.process.returncode, output) == (2, b""), messages
    assert b"standard input" in messages, messages

# The limits let it read the file, wherever that comes among the options.
with open("history", "w") as file:
    file.write("ls\nls\ndf -h\n")
for arguments in ["--last 1 history", "history --last 1", "--shell bash --last 1 history"]:
    picker = Picker(*arguments.split())
    picker.press(b"", until=b"Patterns in the last 1 command")
    assert picker.finish(b"\r\r") == (0, b"df -h\n", b"")

# The help ends the program itself, so it's tested here.
helped = subprocess.run([os.environ["PROGRAM"], "--help"], capture_output=True, timeout=60)
assert helped.returncode == 0 and b"--last N" in helped.stdout, helped
