#!/usr/bin/env python3
"""Writes random conditions and references of awkward characters. Wherever the survey reads one, GNU
make has to read it without complaint, take the same branch and store the same bytes.
"""
import os
import random
import re
import subprocess
from collections import Counter
from pathlib import Path

PROGRAM = os.environ["PROGRAM"]
GAPS = ["", "", "", " ", " ", "\t", "\f", "\r", " \\\n "]
PIECES = [*"xx(),#=:\\}$\v\xa0", "$(X)", "$(X)", "${S}", "$(NONE)", "$(strip ", "()", *GAPS]
KEYS = "X = x\nS := $(NONE) x\f\t\nE =\n"


def gap():
    return rng.choice(GAPS)


def text():
    pieces = "".join(rng.choices(PIECES, k=rng.randint(0, 3)))
    return f"$(strip{gap()}{text()}){pieces}" if rng.random() < 0.2 else pieces


def condition():
    if rng.random() < 0.2:
        return f"{rng.choice(['ifdef', 'ifndef'])}{gap()}{gap()}{rng.choice(['X', 'E', 'NONE', text()])}"
    left = text()
    return f"{rng.choice(['ifeq', 'ifneq'])} {gap()}({gap()}{left}{gap()},{gap()}{rng.choice([left, text()])}{gap()})"


def file():
    if rng.random() < 0.4:
        return f"A := {text()}\nA += {text()}\n"
    start = rng.choice(["", f"ifdef NONE\nelse {gap()}"])
    end = rng.choice(["", "", "# why", text()])
    return f"{start}{gap()}{condition()}{end}\nA := yes\n{gap()}else{gap()}\nA := no\nendif{gap()}\n"


rng, texts = random.Random(1), {}
for number in range(6000):
    # The last line brings the space at the value's end into view.
    texts[f"b{number}"] = f"{KEYS}{file()}\nA := [$(A)]\n"
    Path(f"kb/b{number}").mkdir(parents=True)
    Path(f"kb/b{number}/rules.mk").write_bytes(texts[f"b{number}"].encode())

shown = subprocess.run([PROGRAM, "show", "kb"], capture_output=True)
assert shown.returncode == 1, shown.returncode

reached = Counter()
for section in shown.stdout.decode().split("\n\n"):
    board = section.split("\n")[0]
    if "unknown: a settings file" in section:
        continue

    value = re.search(r"^  A := (.*)  \(b\d+/rules.mk:\d+\)$", section, re.M)[1]
    made = subprocess.run(["make", "-rRsf", "-"], capture_output=True, env={"PATH": os.environ["PATH"]},
                          input=f"include kb/{board}/rules.mk\n$(info $(A))\nall: ;@:\n".encode())
    as_printed = re.sub("[\r\f\v]", "\ufffd", made.stdout.decode().removesuffix("\n").replace("\t", " "))
    assert not made.stderr and value == as_printed, (texts[board], value, made)
    reached[value if value in ["[yes]", "[no]"] else "a value"] += 1

assert len(reached) == 3 and min(reached.values()) > 600, reached
