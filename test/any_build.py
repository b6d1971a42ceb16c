#!/usr/bin/env python3
"""Builds random trees with conditions, references and aliases, and has GNU make build their boards.

With the same `--set` values, `show` has to print what make stores, and name just the lines that
make followed to get it. Once the patch is applied, make has to give every board the same values as
before, whatever the build sets, and no line for a held key may have come or gone.
"""
import os
import random
import re
import subprocess
from collections import Counter
from pathlib import Path

PROGRAM = os.environ["PROGRAM"]
KEYS = ["A", "B", "C", "D", "E"]
OPERATORS = ["=", "=", ":=", "+=", "+=", "?="]
PLAIN = ["", "x", "x", "y", "x ", "x  y"]
DOLLARS = ["$(@)", "${@}", "$(strip $(@))", "$(@) x", "$(strip  y ${@} (,) )$(@)"]


def text_of(rng, chance_of_dollar):
    text = rng.choice(DOLLARS if rng.random() < chance_of_dollar else PLAIN)
    return re.sub("@", lambda _: rng.choice(KEYS), text)


def assignment(rng, chance_of_dollar):
    return f"{rng.choice(KEYS)} {rng.choice(OPERATORS)} {text_of(rng, chance_of_dollar)}"


def condition(rng):
    if rng.random() < 0.4:
        return f"{rng.choice(['ifdef', 'ifndef'])} {rng.choice(KEYS)}"
    return f"{rng.choice(['ifeq', 'ifneq'])} ({text_of(rng, 0.8)},{rng.choice(['', ' '])}{text_of(rng, 0.2)})"


def conditional(rng, depth):
    heads = [condition(rng)] + [f"else {condition(rng)}" for _ in range(rng.choice([0, 0, 1, 2]))]
    lines = []
    for head in heads + rng.choice([[], ["else"]]):
        lines.append(head + rng.choice(["", " # why"]))
        for _ in range(rng.randint(0, 2)):
            inner = conditional(rng, depth + 1) if depth < 2 and rng.random() < 0.2 else [assignment(rng, 0.3)]
            lines += [rng.choice(["  ", "\t"]) + line for line in inner]
    return lines + ["endif"]


def grow(rng, folder, depth, chance):
    copied = [assignment(rng, 0) for _ in range(3)]
    for number in range(rng.randint(2, 3) if depth else 0):
        child = folder / f"f{number}"
        child.mkdir(parents=True)
        parts = [[line] for line in copied if rng.random() < 0.85]
        while rng.random() < chance:
            parts.insert(rng.randint(0, len(parts)), rng.choice([conditional(rng, 0), [assignment(rng, 1)]]))
        lower = rng.choice([depth - 1, 0])
        if lower == 0 or rng.random() < 0.7:
            (child / "rules.mk").write_text("\n".join(sum(parts, [])) + rng.choice(["\n", ""]))
        grow(rng, child, lower, chance)


def boards_below(folder):
    children = [child for child in folder.iterdir() if child.is_dir()]
    return [board for child in children for board in boards_below(child)] or [folder]


def files_of(top, board):
    folders = [folder for folder in [*reversed(board.parents), board] if folder.is_relative_to(top)]
    return [folder.resolve() / "rules.mk" for folder in folders]


def lines_of(file):
    """Each line's number, its text, its key if it assigns one, and the line that it's under."""
    branches = []
    for number, line in enumerate(file.read_text().splitlines() if file.exists() else [], 1):
        line = line.lstrip()
        if line.startswith(("else", "endif")):
            branches.pop()
        yield number, line, line[0] if line[:1] in KEYS else None, branches[-1] if branches else None
        if line.startswith(("if", "else")):
            branches.append(number)


def held_by(file):
    held = set()
    for _, line, key, under in lines_of(file):
        held.update(re.findall(r"(?:\$[({]|def )([A-E])", line))
        if key and (under or "$" in line):
            held.add(key)
    return held


def make(text, overrides):
    """What the makefile prints, then each key's kind and stored value, which are None if make stops."""
    text += "".join(f"$(info {key}|$(flavor {key})|$(value {key}))\n" for key in KEYS) + "all: ;@:\n"
    done = subprocess.run(["make", "-rRsf", "-", *overrides], input=text, text=True, capture_output=True,
                          env={"PATH": os.environ["PATH"]})
    rows = done.stdout.splitlines()
    if done.returncode:
        assert "references itself" in done.stderr, done
        return rows, None
    assert not done.stderr, done
    return rows[:-len(KEYS)], [row.split("|") for row in rows[-len(KEYS):]]


def expected_rows(top, board, overrides):
    """What `show` should print. make says which assignments it reaches, and where it stops."""
    text, written = "", {}
    for file in files_of(top, board):
        for number, line, key, under in lines_of(file):
            place = f"{file.relative_to(top)}:{number}"
            if key:
                written[place] = (line.rstrip(), f"{place}, under line {under}" if under else place)
                text += f"$(info {place})\n"
            text += f"{line}\n"

    followed, values = make(text, overrides)
    if values is None:
        return None

    rows, given = [], {override[0] for override in overrides}
    for key, flavor, value in values:
        sources = []
        for line, place in (written[place] for place in followed if written[place][0][0] == key):
            operator = line.split()[1]
            if operator in ["=", ":="] or not sources:
                sources = [(line, place)]
            elif operator == "+=":
                sources.append((line, place))
        if key in given:
            sources = [(f"{key} =", "--set")]
        assert bool(sources) == (flavor != "undefined")
        if not sources:
            continue

        operator = sources[0][0].split()[1]
        assert (operator == ":=") == (flavor == "simple")
        whole = f"  {key} {operator} {value}".rstrip()
        if len(sources) == 1:
            rows.append(f"{whole}  ({sources[0][1]})")
        else:
            rows += [whole] + [f"      {line}  ({place})" for line, place in sources]
    return rows


def check_show(top, boards, overrides):
    options = [word for override in overrides for word in ["--set", override]]
    done = subprocess.run([PROGRAM, "show", top, *options], capture_output=True, text=True)
    shown = {}
    for heading, *rows in (section.splitlines() for section in done.stdout.split("\n\n")):
        is_stuck = len(rows) == 1 and re.fullmatch(r"  unknown: \S+:\d+ can't be expanded", rows[0])
        shown[top / heading.split()[0]] = None if is_stuck else rows
    assert shown == {board: expected_rows(top, board, overrides) for board in boards}, (top, overrides)
    assert done.returncode == (None in shown.values()) and not done.stderr, done
    reached["a loop"] += done.returncode
    reached["a line in a branch"] += "under line" in done.stdout


def given(rng, operators):
    return [f"{key}{rng.choice(operators)}{rng.choice(PLAIN + [' x'])}" for key in rng.choices(KEYS, k=rng.randint(0, 3))]


def made(top, boards, builds):
    return [make("".join(f"{line}\n" for line in beforehand + [f"-include {file}" for file in files_of(top, board)]),
                 overrides)
            for board in boards for beforehand, overrides in builds]


def held_lines(top, boards):
    """For each file on each board's path, its conditions and its lines for that board's held keys."""
    found = []
    for board in boards:
        held = set().union(*map(held_by, files_of(top, board)))
        found += [[line for _, line, key, _ in lines_of(file) if key in held or (line and not key)]
                  for file in files_of(top, board)]
    return found


reached = Counter()
for seed in range(200):
    rng, top = random.Random(seed), Path(f"tree{seed}").resolve()
    grow(rng, top, 3, rng.choice([0.1, 0.2, 0.5]))
    holders = sorted(file.parent.relative_to(top).parts for file in top.rglob("rules.mk") if held_by(file))
    if seed % 2:
        (top / "f0" / "alias").symlink_to(rng.choice([top / "f1", *sorted(top.glob("f1/f?"))]))
    boards = boards_below(top)
    check_show(top, boards, [])
    check_show(top, boards, given(rng, ["="]))

    proposal = subprocess.check_output([PROGRAM, "propose", top], text=True)
    files = [Path(*parts, "rules.mk") for parts in holders]
    assert proposal.endswith(tuple(
        ending + "".join(f"{file} holds {', '.join(sorted(held_by(top / file)))}.\n" for file in files)
        for ending in ["boards.\n", "lines.\n"])), seed

    builds = [([], [])] + [(given(rng, ["=", ":="]), given(rng, ["=", ":="])) for _ in range(3)]
    before = made(top, boards, builds), held_lines(top, boards)
    patch = subprocess.check_output([PROGRAM, "patch", top], text=True)
    if patch:
        subprocess.run(["patch", "-sp1", "--batch"], cwd=top, input=patch, text=True, check=True)
        assert (made(top, boards, builds), held_lines(top, boards)) == before, seed
        assert subprocess.check_output([PROGRAM, "patch", top]) == b"", seed
        reached["shortened beside a held key"] += bool(holders)

assert reached["a line in a branch"] > 120 and reached["a loop"] > 8, reached
assert reached["shortened beside a held key"] > 100, reached
