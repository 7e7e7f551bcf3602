#!/usr/bin/env python3
"""Has bash itself write a history, and checks that each command comes back as it was typed."""
import os
import shutil
import subprocess
import sys

from driver import Picker

if not shutil.which("bash"):
    with open(os.environ["SKIP_FILE"], "w") as file:
        file.write("bash isn't installed")
    sys.exit(0)

commands = {
    b"first": b"echo  \"it's first\" $'a\\' b' c\\ d ",
    b"two": b"echo 'two\nlines'",
    b"three": b"for x in three\ndo echo $x\ndone",
    b"four": b"echo \"$(echo \"four )\")\" 2>&1|cat # it's a note",
}
subprocess.run(
    ["bash", "--norc", "--noediting", "-i", "-O", "lithist"],
    input=b"\n".join(commands.values()) + b"\n",
    env={"PATH": os.environ["PATH"], "HISTFILE": "history", "HISTTIMEFORMAT": "%s"},
    capture_output=True,
    start_new_session=True,
    check=True,
)

for word, command in commands.items():
    picker = Picker("history")
    picker.press(b"", until=b"Filter")
    result = picker.finish(word + b"\r\r")
    assert result == (0, command + b"\n", b""), result
