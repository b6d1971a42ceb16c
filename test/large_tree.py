#!/usr/bin/env python3
"""Surveys 20,000 boards, several times as many as QMK has, and applies the proposal, whole and by makers."""
import os
import random
import re
import subprocess
from pathlib import Path

PROGRAM = os.environ["PROGRAM"]
rng = random.Random(1)

# With a file at the top, the whole tree is planned as one piece, which is the slowest case.
Path("kb").mkdir()
Path("kb/rules.mk").write_text("# Every board\n")
for maker in range(1000):
    habits = {f"FEATURE_{key}": rng.choice(["yes", "no"]) for key in range(12)}
    habits[f"MAKER_{maker}"] = "yes"
    habits[f"DRIVER_{rng.randrange(200)}"] = "yes"
    for model in range(5):
        for revision in range(4):
            folder = Path(f"kb/maker{maker}/model{model}/rev{revision}")
            folder.mkdir(parents=True)
            lines = [f"{key} = {value if rng.random() < 0.9 else 'odd'}\n" for key, value in habits.items()]
            (folder / "rules.mk").write_text("".join(lines) + f"SRC += matrix.c\nSRC += model{model}.c\n")
    if maker % 10 == 1:
        Path(f"kb/maker{maker}/clone").symlink_to(f"../maker{maker - 1}/model0")


def run(command, *names):
    return subprocess.check_output([PROGRAM, command, "kb", *names], text=True, timeout=60)


def apply(patch, *options):
    subprocess.run(["patch", "-sp1", "--batch", *options], cwd="kb", input=patch, text=True, check=True)


def settings():
    return re.sub(r"^      .*\n|  \(.*\)$", "", run("show"), flags=re.M)


before = settings()
summary = run("propose").splitlines()[-1]
had, has, boards = (int(number.replace(",", "")) for number in re.findall(r"\d[\d,]*", summary))
assert had == 320_001 and has < had / 5 and boards == 20_400, summary

# Each clone leads from an odd maker's folder to an even one's.
halves = [run("patch", *(f"maker{maker}" for maker in range(first, 1000, 2))) for first in [0, 1]]
whole = run("patch")
for patch in halves:
    apply(patch)
assert all(halves) and settings() == before
for patch in halves:
    apply(patch, "-R")

apply(whole)
assert settings() == before
assert sum(len(Path(folder, "rules.mk").read_text().splitlines())
           for folder, _, names in os.walk("kb") if "rules.mk" in names) == has
