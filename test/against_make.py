#!/usr/bin/env python3
"""Builds random trees with real links, and asks GNU make for every board's settings.

They have to match what `show` prints, and be the same after the patch is applied.
"""
import os
import random
import re
import subprocess
from pathlib import Path

PROGRAM = os.environ["PROGRAM"]
KEYS = ["MCU", "LED", "SRC"]
LINES = [
    "MCU = avr", "MCU := arm", "MCU ?= risc", "LED = yes", "LED=no", "LED =", "# note",
    "SRC += a.c", "SRC += b.c", "SRC = a.c", "SRC = a.c \\\n\tb.c", "SRC +=",
]


def grow(rng, folder, depth, folders):
    folder.mkdir()
    folders.append(folder)
    if depth == 0:
        return

    copied = rng.choices(LINES, k=2)
    for number in range(rng.randint(1, 3)):
        child = folder / f"f{number}"
        grow(rng, child, rng.choice([depth - 1, depth - 1, 0]), folders)
        lines = [line for line in copied if rng.random() < 0.8] + rng.choices(LINES, k=rng.randint(0, 2))
        if rng.random() < 0.8:
            (child / "rules.mk").write_text("\n".join(lines) + rng.choice(["\n", ""]))
        if rng.random() < 0.2:
            (child / "keyboard.json").touch()


def add_links(rng, folders):
    for number in range(rng.randint(0, 3)):
        inside, target = rng.choice(folders), rng.choice(folders)
        (inside / f"alias{number}").symlink_to(os.path.relpath(target, inside))

    copy, original = (rng.choice(folders) / "rules.mk" for _ in range(2))
    if original.exists() and not copy.exists():
        rng.choice([os.link, os.symlink])(original.absolute(), copy)


def run(command, top):
    done = subprocess.run([PROGRAM, command, top], capture_output=True, text=True)
    assert done.returncode == (1 if done.stderr else 0), done
    assert all(line.endswith("part of a loop") for line in done.stderr.splitlines()), done
    return done.stdout


def shown(top):
    boards = {}
    for section in filter(None, run("show", top).split("\n\n")):
        settings = re.findall(r"^  (\w+) \S?= ?(.*?)(?: *\(.*\))?$", section, re.M)
        boards[section.split()[0]] = {key: value.split() for key, value in settings}
    return boards


def ask_make(top, board):
    folders = [top / folder for folder in [*reversed(Path(board).parents), board]]
    makefile = "".join(f"-include {folder}/rules.mk\n" for folder in folders)
    makefile += "".join(f"$(info {key} $(origin {key}) $({key}))\n" for key in KEYS) + "all: ;@:\n"
    printed = subprocess.check_output(
        ["make", "-rsf", "-"], input=makefile, text=True, env={"PATH": os.environ["PATH"]})
    rows = [line.split() for line in printed.splitlines()]
    return {key: words for key, origin, *words in rows if origin != "undefined"}


def line_count(folders):
    files = [folder / "rules.mk" for folder in folders]
    return sum(len(file.read_text().splitlines()) for file in files if file.exists())


shortened = 0
for seed in range(150):
    rng, top, folders = random.Random(seed), Path(f"tree{seed}"), []
    grow(rng, top, 3, folders)
    add_links(rng, folders)
    boards, lines_before = shown(top), line_count(folders)
    assert boards == {board: ask_make(top, board) for board in boards}, seed

    patch = run("patch", top)
    if not patch:
        continue

    tool = ["git", "apply", "--whitespace=nowarn"] if seed % 2 else ["patch", "-sp1", "--batch"]
    subprocess.run(tool, cwd=top, input=patch, text=True, check=True)
    assert boards == {board: ask_make(top, board) for board in boards}, seed
    assert shown(top) == boards, seed
    assert line_count(folders) < lines_before, seed
    assert run("patch", top) == "", seed
    shortened += 1

assert shortened > 100, shortened
