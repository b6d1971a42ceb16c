#!/usr/bin/env python3
"""Runs the built program on a keymap for each of 10,000 boards, and on very long and deep makefiles."""
import os
import random
import subprocess
from pathlib import Path

PROGRAM = os.environ["PROGRAM"]


def write(file, contents):
    os.makedirs(Path(file).parent, exist_ok=True)
    Path(file).write_bytes(os.fsencode(contents))


boards = [f"kb/maker{number // 10}/pad({number})" for number in range(10_000)]
for board in boards:
    write(f"{board}/rules.mk", "MCU = avr\nMCU = arm\n")
    write(f"{board}/keymaps/default/rules.mk", "# Overrides the board's rules.mk\nVIA = yes\n")

# Each board but the last is named once, so that one alone may be edited.
paths = [f"{board}/rules.mk" for board in boards]
write("kb/keymaps/all.mk", "include " + " ".join(paths[3:-1]))
write("kb/keymaps/sources.mk", "include " + "lib/a.mk " * 1_000_000 + paths[0])
write("kb/keymaps/junk.mk", random.Random(1).randbytes(5_000_000) + f"\ninclude {paths[1]}".encode())
write("kb/keymaps/" + "d/" * 500 + "deep.mk", f"include {paths[2]}")

assert subprocess.check_output([PROGRAM, "propose", "kb"], text=True, timeout=60) == """\
MCU
  - maker999/pad(9999)/rules.mk:1: MCU = avr  (not needed)

20,000 lines would become 19,999, with the same settings for 10,000 boards.
"""
