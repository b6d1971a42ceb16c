#!/usr/bin/env python3
"""Makes a patch for each of several sets of folders, on random trees with aliases between them.

Each patch has to stay in its own folders. They're then merged and taken back in a random order,
until every mix of them has been tried. Each time the boards have to be the same ones, and GNU make
has to give each the same values, in several builds.
"""
import os
import random
import re
import subprocess
from collections import Counter
from pathlib import Path

PROGRAM = os.environ["PROGRAM"]
LINES = ["A = x", "A = x", "A = x", "A = y", "A := x", "A = x y", "A += y", "A ?= x", "B = x", "B = x", "B += x"]
HOLDING = ["ifeq ($(A),x)\nC = yes\nendif", "C := $(B)", "ifdef C\nB += c\nendif"]
BUILDS = ["", "A = given\nB := given\n", "override A = y\nC = given\n"]


def grow(rng, folder, depth, common, folders):
    folder.mkdir()
    folders.append(folder)
    lines = rng.choices(common, k=rng.randint(0, 3))
    if rng.random() < 0.05:
        lines.insert(rng.randint(0, len(lines)), rng.choice(HOLDING))
    if lines or depth == 0:
        (folder / "rules.mk").write_text("".join(f"{line}\n" for line in lines))
    if rng.random() < 0.1:
        (folder / "keyboard.json").touch()
    for number in range(3 if depth == 3 else rng.randint(1, 2) if depth else 0):
        grow(rng, folder / f"f{number}", rng.choice([depth - 1, depth - 1, 0]), common, folders)


def add_aliases(rng, folders):
    for number in range(rng.randint(1, 4)):
        inside, target = rng.sample(folders[1:], 2)
        if not inside.is_relative_to(target):
            (inside / f"alias{number}").symlink_to(os.path.relpath(target, inside))


def share_out(rng, folder, name_lists, top):
    """Names each folder for one of the patches, or else shares out its subfolders."""
    for child in sorted(folder.glob("f?")):
        if rng.random() < 0.8:
            rng.choice(name_lists).append(str(child.relative_to(top)))
        else:
            share_out(rng, child, name_lists, top)


def run(command, top, names=()):
    done = subprocess.run([PROGRAM, command, top, *names], capture_output=True, text=True)
    assert done.returncode == bool(done.stderr), done
    assert all(line.endswith("it's part of a loop") for line in done.stderr.splitlines()), done
    return done.stdout


def made(top):
    """Each board's name, and the values that make gives it in each build."""
    makefile = ""
    for board in re.findall(r"^\S+", run("show", top), re.M):
        parts = Path(board).parts
        files = " ".join(str(Path(*parts[:depth], "rules.mk")) for depth in range(len(parts) + 1))
        for build in BUILDS:
            makefile += "".join(f"override undefine {key}\n" for key in "ABC") + f"{build}-include {files}\n"
            makefile += "".join(f"$(info {board}|{key}|$(flavor {key})|$(value {key}))\n" for key in "ABC")
    return subprocess.check_output(["make", "-rRsf", "-"], input=makefile + "all: ;@:\n", text=True, cwd=top,
                                   env={"PATH": os.environ["PATH"]})


def texts(folders):
    return {folder: (folder / "rules.mk").read_text() for folder in folders if (folder / "rules.mk").exists()}


reached = Counter()
for seed in range(500):
    rng, top, folders = random.Random(seed), Path(f"tree{seed}").resolve(), []
    # With few different lines, makers are likelier to repeat each other's.
    grow(rng, top, 3, rng.sample(LINES, rng.choice([2, 3, len(LINES)])), folders)
    add_aliases(rng, folders)
    name_lists = [[], [], []]
    share_out(rng, top, name_lists, top)
    patches = [(names, patch) for names in name_lists if names and (patch := run("patch", top, names))]
    rng.shuffle(patches)
    before, is_merged = made(top), [False] * len(patches)

    # In a Gray code, each mix differs from the one before by a single patch.
    for step in range(1, 2 ** len(patches)):
        at = (step & -step).bit_length() - 1
        (names, patch), had = patches[at], texts(folders)
        tool = ["git", "apply"] if seed % 2 else ["patch", "-sp1", "--force"]
        subprocess.run(tool + ["-R"] * is_merged[at], cwd=top, input=patch, text=True, check=True)
        is_merged[at] = not is_merged[at]

        for folder, _ in had.items() ^ texts(folders).items():
            assert any(folder.is_relative_to(top / name) for name in names), (seed, folder)
        assert made(top) == before, (seed, is_merged)
    reached[len(patches)] += 1

assert reached[2] > 100 and reached[3] > 10, reached
