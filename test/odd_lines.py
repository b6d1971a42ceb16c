#!/usr/bin/env python3
"""Writes random files of awkward characters. Wherever the survey reads one, its value has to be
GNU make's, byte for byte apart from trailing space, and has to stay so when the line is lifted.
"""
import os
import random
import re
import subprocess
from pathlib import Path

PROGRAM = os.environ["PROGRAM"]
STARTS = ["A = ", "A=", "\tA += ", "A ?= x", "A := x", "A", ""]
PIECES = [*"xy  \t\\#\r\n\f\v=:;+'\"(%\xa0", "\\\n", "\\\n", "\\\r\n", "\r\n"]


def shown():
    """The value of A for each maker's first board, unless that's unknown."""
    printed = subprocess.run([PROGRAM, "show", "kb"], capture_output=True).stdout.decode()
    values = {}
    for section in printed.split("\n\n"):
        maker, board = section.split("\n")[0].split("/")
        if board == "a" and "unknown: " not in section:
            setting = re.search(r"^  A \S?=(.*?)(  \(m\d+/.*\))?$", section, re.M)
            values[maker] = setting and setting[1].removeprefix(" ")
    return values


def made(maker):
    makefile = f"-include kb/{maker}/rules.mk kb/{maker}/a/rules.mk\n$(info $(origin A) $(A))\nall: ;@:\n"
    printed = subprocess.check_output(
        ["make", "-rsf", "-"], input=makefile.encode(), env={"PATH": os.environ["PATH"]})
    origin, value = printed.decode().split(" ", 1)
    return None if origin == "undefined" else value.rstrip(" \t\r\n\f\v")


def as_printed(value):
    return value and re.sub("[\r\f\v]", "\ufffd", value.replace("\t", " "))


rng, texts = random.Random(1), {}
for number in range(3000):
    maker = f"m{number}"
    texts[maker] = rng.choice(STARTS) + "".join(rng.choices(PIECES, k=rng.randint(0, 7)))
    for board in "ab":
        Path("kb", maker, board).mkdir(parents=True)
        Path("kb", maker, board, "rules.mk").write_bytes(texts[maker].encode())

values = shown()
before = {maker: made(maker) for maker in values}
for maker, value in values.items():
    assert value == as_printed(before[maker]), (texts[maker], value, before[maker])

patch = subprocess.run([PROGRAM, "patch", "kb"], capture_output=True).stdout
subprocess.run(["patch", "-sp1", "--binary", "--batch"], cwd="kb", input=patch, check=True)
for maker in values:
    assert made(maker) == before[maker], texts[maker]

lifted = len(list(Path("kb").glob("*/rules.mk")))
assert lifted > 1300, lifted
