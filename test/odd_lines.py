#!/usr/bin/env python3
"""Writes random files of awkward characters. Wherever the survey reads one, its value has to be
GNU make's, byte for byte, and has to stay so when the line is lifted. `show` leaves off the space
at a value's end, so each maker's board `a/more` appends a word to bring that space into view.
"""
import os
import random
import re
import subprocess
from pathlib import Path

PROGRAM = os.environ["PROGRAM"]
STARTS = ["A = ", "A=", "\tA += ", "A ?= x", "A := x", "A", ""]
PIECES = [*"xy  \t\\#\r\n\f\v=:;+'\"(%\xa0", "\\\n", "\\\n", "\\\r\n", "\r\n"]


def shown():
    """The value of A for each board, unless that's unknown."""
    printed = subprocess.run([PROGRAM, "show", "kb"], capture_output=True).stdout.decode()
    values = {}
    for section in printed.split("\n\n"):
        if "unknown: " not in section:
            setting = re.search(r"^  A \S?=(.*?)(  \(m\d+/.*\))?$", section, re.M)
            values[section.split("\n")[0]] = setting and setting[1].removeprefix(" ")
    return values


def made(board):
    files = [f"{folder}/rules.mk" for folder in [*reversed(Path("kb", board).parents), Path("kb", board)]]
    makefile = f"-include {' '.join(files)}\n$(info $(origin A) $(A))\nall: ;@:\n"
    printed = subprocess.check_output(
        ["make", "-rsf", "-"], input=makefile.encode(), env={"PATH": os.environ["PATH"]})
    origin, value = printed.decode().removesuffix("\n").split(" ", 1)
    return None if origin == "undefined" else value


def as_printed(value):
    return value and re.sub("[\r\f\v]", "\ufffd", value.rstrip(" \t\r\f\v").replace("\t", " "))


rng, texts = random.Random(1), {}
for number in range(3000):
    maker = f"m{number}"
    texts[maker] = rng.choice(STARTS) + "".join(rng.choices(PIECES, k=rng.randint(0, 7)))
    for board in "ab":
        Path("kb", maker, board).mkdir(parents=True)
        Path("kb", maker, board, "rules.mk").write_bytes(texts[maker].encode())
    Path("kb", maker, "a/more").mkdir()
    Path("kb", maker, "a/more/rules.mk").write_text("A += z\n")

values = shown()
before = {board: made(board) for board in values}
for board, value in values.items():
    assert value == as_printed(before[board]), (texts[board.split("/")[0]], value, before[board])

patch = subprocess.run([PROGRAM, "patch", "kb"], capture_output=True).stdout
subprocess.run(["patch", "-sp1", "--binary", "--batch"], cwd="kb", input=patch, check=True)
for board in values:
    assert made(board) == before[board], texts[board.split("/")[0]]

lifted = list(Path("kb").glob("*/rules.mk"))
assert len(lifted) > 1300, len(lifted)

# An editor that trims lines mustn't find any part of a value to trim.
for file in lifted:
    for line in file.read_bytes().split(b"\n"):
        assert b"#" in line or line == line.rstrip(), texts[file.parent.name]
