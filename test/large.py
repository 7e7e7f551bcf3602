#!/usr/bin/env python3
"""Puts a command together from a history of 100,000, some of which are slow to fold."""
import random

from driver import Picker

rng = random.Random(1)
lines = [f"rsync -avz 'report {i}.pdf' admin@host{i % 300}:/srv" for i in range(70_000)]
lines += ["echo " + " ".join(str(rng.randrange(10**9)) for _ in range(8)) for _ in range(20_000)]
lines += ["sweep " + " ".join(str(rng.randrange(10)) for _ in range(12)) for _ in range(10_000)]
lines += ["touch " + " ".join(map(str, range(50_000))), "echo " + "$(" * 100_000]
rng.shuffle(lines)
with open("history", "w") as file:
    file.write("\n".join(lines))

picker = Picker("history")
picker.press(b"", until=b"70,000")
picker.press(b"rsync\r'report 64321.\rhost299:\r", until=b"NEW")
assert picker.finish(b"\r") == (
    0,
    b"rsync -avz 'report 64321.pdf' admin@host299:/srv\n",
    b"histpick: NEW: you have never used this combination\n",
)

# The recent commands are put in order again, which is most work if only one is left out.
picker = Picker("--last", str(len(lines) - 1), "history")
picker.press(b"", until=b"Patterns in the last 100,001 commands")
picker.press(b"rsync\r'report 64321.\rhost121:\r", until=b"Used 1 time before")
assert picker.finish(b"\r") == (0, b"rsync -avz 'report 64321.pdf' admin@host121:/srv\n", b"")

# Each of 100,000 values is too wide, and the latest has to show where it parts from the rest.
folder = "s3://company-prod-backups-eu-west-1/databases/postgres/shop/daily/full/compressed/2026/12"
with open("history", "w") as file:
    file.writelines(f"restore {folder}/shop-{i:06}.dump\n" for i in range(100_000))

picker = Picker("history")
picker.press(b"", until=b"100,000")
picker.press(b"\r", until=b"-099998.dump")
assert picker.finish(b"\x1b[B\r\r") == (0, f"restore {folder}/shop-099998.dump\n".encode(), b"")

# A rename gives each of 100,000 values a carried row, and one of those is then edited.
with open("history", "w") as file:
    file.write("scp db02:/tmp/ /srv/db02/old.tgz\n")
    file.writelines(f"scp web01:/tmp/ /srv/web01/{i:06}.tgz\n" for i in range(100_000))

picker = Picker("history")
picker.press(b"", until=b"100,001")
picker.press(b"\r\t\x15web13:/tmp/\r", until=b"200,001")
assert picker.finish(b"064321\t.new\r\r") == (
    0,
    b"scp web13:/tmp/ /srv/web13/064321.tgz.new\n",
    b"histpick: NEW: you have never used this combination\n",
)

# A value of 200 KB can be edited, and a name is carried to each of its places in another.
with open("history", "wb") as file:
    file.write(b"cp a b\ncp " + b"\xe9/" * 100_000 + b"old " + b"old/" * 50_000)

picker = Picker("history")
picker.press(b"", until=b"Filter")
picker.press(b"\r\t\x7f\x7f\x7fnew\r", until=b"carried")
assert picker.finish(b"\r\r")[:2] == (0, b"cp " + b"\xe9/" * 100_000 + b"new " + b"new/" * 50_000 + b"\n")

# Each of 100,000 values went with one of two picks, and is searched for each of 200 names.
names = ",".join(f"tag{i}" for i in range(200))
with open("history", "w") as file:
    file.write(f"push {names} old /srv/tag7/first.tgz\n")
    file.writelines(f"push none web01 /srv/tags/{i:06}.tgz\n" for i in range(100_000))

picker = Picker("history")
picker.press(b"", until=b"100,001")
assert picker.finish(b"\rtag\rweb01\r\r\r")[:2] == (0, f"push {names} web01 /srv/tag7/first.tgz\n".encode())

# A here-document of 100,000 lines has no gaps, and substitutions that nest as deep are one word.
document = "cat > {} <<EOF\n" + "".join(f"it's line {i}\n" for i in range(100_000)) + "EOF"
nested = "echo " + "$(a[" * 100_000 + "]=1)" * 100_000 + "'$" + "\\\n" * 400_000 + "'"
with open("history", "w") as file:
    file.writelines(f"#1\n{text}\n" for text in [nested, document.format("a"), document.format("b")])

picker = Picker("history")
picker.press(b"", until=b"2 of 2")
assert picker.finish(b"\r\t\x15c\r\r")[:2] == (0, (document.format("c") + "\n").encode())
