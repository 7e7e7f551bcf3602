#!/usr/bin/env python3
"""Has bash itself write a history, and checks that each command comes back as it was typed."""
import os
import shutil
import subprocess
import sys

from driver import Picker

if not shutil.which("bash"):
    with open(os.environ["SKIP_FILE"], "w") as file:
        file.write("bash isn't installed")
    sys.exit(0)


def run_session(commands, **variables):
    """Types the commands into a bash, which adds them to the history as it exits."""
    subprocess.run(
        ["bash", "--norc", "--noediting", "-i", "-O", "lithist", "-O", "histappend"],
        input=b"\n".join(commands.values()) + b"\n",
        env={"PATH": os.environ["PATH"], "HISTFILE": "history", **variables},
        capture_output=True,
        start_new_session=True,
        check=True,
    )


# Each command is found by a word that only it has.
timed = {
    b"first": b"echo  \"it's first\" $'a\\' b' c\\ d ",
    b"two": b"echo 'two\nlines'",
    b"three": b"for x in three\ndo echo $x\ndone",
    b"four": b"echo \"$(echo \"four )\")\" 2>&1|cat # it's a note",
    b"five": b"five()\n{ echo a; }",
    b"six": b"cat <<-'END' | cat\n\tit's six\n\tEND",
    b"seven": b"cd . && (echo seven\necho b)",
}
untimed = {b"eight": b": eight", b"nine": b"true nine"}
run_session(timed, HISTTIMEFORMAT="%s")
run_session(untimed)

# Each of these looks open, and has an untimed command after it. No two commands share a pattern.
finished = {
    b"insert": b"ops=(select insert update)",
    b"mask": b"(( mask = 1 << 4 ))",
    b"256": b"for ((i=1; i<256; i<<=1)); do echo $i; done",
    b"pid": b"printf $$'pid\\'",
    b"note2": b"test \"$(cat <<END\n1) it's note2\nEND\n)\"",
}
for word, command in finished.items():
    run_session({word: command}, HISTTIMEFORMAT="%s")
    run_session(untimed)

# bash saves a blank line after a here-document, which is kept if it's inside the command.
finished[b"note2"] = finished[b"note2"].replace(b"END\n)", b"END\n\n)")

for word, command in (timed | untimed | finished).items():
    picker = Picker("history")
    picker.press(b"", until=b"Filter")
    result = picker.finish(word + b"\r\r")
    assert result == (0, command + b"\n", b""), result
