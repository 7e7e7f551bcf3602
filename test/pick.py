#!/usr/bin/env python3
"""Picks a command with the built program, and checks that only the command reaches the pipe."""
import os

from driver import Picker

with open("history", "wb") as file:
    file.write(b"touch  'caf\xe9 1'\n")

picker = Picker("history")
picker.press(b"", until=b"touch")
assert picker.finish(b"\r\r") == (0, b"touch  'caf\xe9 1'\n", b"")
assert os.listdir(b".") == [b"history"], "the command was run"
