#!/usr/bin/env python3
"""Builds random trees with real links and unreadable files, and finds their boards by itself.

`show` has to list just those boards, with the settings that GNU make gives them. Once the patch is
applied they have to be the same in kind and byte for byte, even for a board that only make can
read, and no file above or below an unreadable branch may differ.
"""
import os
import random
import re
import subprocess
from collections import Counter
from pathlib import Path

PROGRAM = os.environ["PROGRAM"]
KEYS = ["MCU", "LED", "SRC"]
LINES = [
    "MCU = avr", "MCU := arm", "MCU ?= risc", "LED = yes", "LED=no", "LED =", "# note",
    "SRC += a.c", "SRC += b.c", "SRC = a.c", "SRC = a.c \\\n\tb.c", "SRC +=", "LED = yes   # why",
    "LED = yes   ", "LED = yes# why", "SRC += a.c  # why", "MCU = arm", "SRC := a.c",
]
UNREADABLE = [b"ifeq 'a' 'a'\nMCU = avr\nendif\n", b"SRC += $(MCU:=.c)\n", b"# caf\xe9\n", b"# \0\n"]
OUTSIDE = Path("outside").absolute()


def grow(rng, folder, depth, folders):
    folder.mkdir()
    folders.append(folder)
    if depth == 0:
        return

    copied = rng.choices(LINES, k=2)
    for number in range(rng.randint(1, 3)):
        child = folder / f"f{number}"
        grow(rng, child, rng.choice([depth - 1, depth - 1, 0]), folders)
        lines = [line for line in copied if rng.random() < 0.8] + rng.choices(LINES, k=rng.randint(0, 2))
        if rng.random() < 0.8:
            mark = "\ufeff" if rng.random() < 0.1 else ""
            (child / "rules.mk").write_text(mark + "\n".join(lines) + rng.choice(["\n", ""]), "utf-8")
        if rng.random() < 0.2:
            (child / "keyboard.json").touch()


def add_links(rng, folders):
    for number in range(rng.randint(0, 3)):
        inside, target = rng.choice(folders), rng.choice(folders)
        (inside / f"alias{number}").symlink_to(rng.choice([os.path.relpath(target, inside), target]))

    copy, original = (rng.choice(folders) / "rules.mk" for _ in range(2))
    if original.exists() and not copy.exists():
        rng.choice([os.link, os.symlink])(original, copy)


def add_trouble(rng, folders):
    folder = rng.choice(folders)
    file = folder / "rules.mk"
    missing = [other / "rules.mk" for other in folders if not os.path.lexists(other / "rules.mk")]
    kind = rng.choice(["text", "broken file", "foreign file", "bad alias", "not surveyed"])
    if kind == "text":
        file.write_bytes(rng.choice(UNREADABLE))
    elif kind == "broken file" and missing:
        # It's most dangerous if it leads to a file that the proposal would otherwise create.
        patch = subprocess.run([PROGRAM, "patch", folders[0]], capture_output=True, encoding="utf-8").stdout
        created = [folders[0] / name for name in re.findall(r"^--- /dev/null\n\+\+\+ b/(.*)", patch, re.M)]
        file.unlink(missing_ok=True)
        file.symlink_to(rng.choice(created or missing))
    elif kind == "foreign file":
        file.unlink(missing_ok=True)
        file.symlink_to(OUTSIDE / "rules.mk")
    elif kind == "bad alias":
        (folder / "bad").symlink_to(rng.choice(["nothing", OUTSIDE]))
    elif kind == "not surveyed":
        skipped = folder / rng.choice(["keymaps", ".hidden"])
        skipped.mkdir()
        (skipped / "rules.mk").write_text("MCU = keymap\n")


def add_odd_marker(rng, folders):
    marker = rng.choice(folders) / "keyboard.json"
    marker.unlink(missing_ok=True)
    target = rng.choice([None, "nothing", OUTSIDE / "rules.mk", rng.choice(folders)])
    if target:
        marker.symlink_to(target)
    else:
        grow(rng, marker, 1, folders)


def patched_files(top):
    patch = subprocess.run([PROGRAM, "patch", top], capture_output=True, encoding="utf-8").stdout
    return [top / name for name in re.findall(r"^\+\+\+ b/(.*)", patch, re.M)]


def add_include(rng, folders, by_second_name):
    """Adds a board that includes a file which the proposal would otherwise edit or create."""
    top = folders[0]
    board = top / "includer" / "v1"
    target = rng.choice(patched_files(top) or [top / "rules.mk"])
    board.mkdir(parents=True)
    folders += [board.parent, board]

    if by_second_name:
        second_name = rng.choice(folders) / rng.choice(["common.mk", ".common.mk"])
        rng.choice([os.symlink, os.link] if target.exists() else [os.symlink])(target, second_name)
        target = second_name

    path = os.path.relpath(target)
    line = rng.choice([
        f"-include {path}",
        f"-include {target}# why",
        f"-include nothing.mk \\\n\t{path}\\\n",
        f"-include $(CURDIR)/{path}",
        f"-include $(dir $(lastword $(MAKEFILE_LIST))){os.path.relpath(target, board)}",
        f"-include {os.path.relpath(board)}/../../{target.relative_to(top)}",
        f"BASE={path}\n-include $(wildcard $(BASE))",
        f"ifndef NOTHING\n  -include $(wildcard {path})\nendif",
    ])
    (board / "rules.mk").write_bytes(rng.choice([b"", b"# caf\xe9\n"]) + line.encode() + b"\n")


def contents(file):
    return file.read_bytes() if file.exists() else None


class Walk:
    """The boards and unreadable branches, as NOTES.md defines them. It never runs the program."""

    def __init__(self, top):
        self.top = top
        self.boards = {}  # each board's heading, and the path to it
        self.unknown = set()  # the headings of those whose settings the survey can't know
        self.problems = set()
        self.frozen = set()  # the folders above or in an unreadable branch
        self.visit(top, [top])

    def is_inside(self, path):
        return path.exists() and Path(os.path.realpath(path)).is_relative_to(self.top)

    def is_unreadable(self, file):
        return os.path.lexists(file) and (
            not self.is_inside(file) or contents(file) in UNREADABLE or b"include " in contents(file))

    def note(self, path, chain):
        self.problems.add(str(path.relative_to(self.top)))
        self.frozen.update(chain)

    def visit(self, path, chain):
        folder, found_before = chain[-1], len(self.boards)
        for entry in folder.iterdir():
            if entry.name == "rules.mk":
                if self.is_unreadable(entry):
                    self.note(entry, chain)
            elif entry.name not in ["keymaps", ".hidden", ".common.mk"] and not entry.is_file():
                if self.is_inside(entry) and entry.resolve() not in chain:
                    self.visit(path / entry.name, chain + [entry.resolve()])
                else:
                    self.note(entry, chain)

        is_deepest = len(self.boards) == found_before
        if (folder / "keyboard.json").is_file() or (is_deepest and os.path.lexists(folder / "rules.mk")):
            alias = "" if path == folder else f" (alias of {folder.relative_to(self.top)})"
            heading = f"{path.relative_to(self.top)}{alias}"
            self.boards[heading] = path
            if any(self.is_unreadable(above / "rules.mk") for above in chain):
                self.unknown.add(heading)
                self.frozen.update(chain)


def run(command, walk):
    done = subprocess.run([PROGRAM, command, walk.top], capture_output=True, encoding="utf-8")
    reported = [re.match("settings-tree: can't read (.*?): ", line)[1] for line in done.stderr.splitlines()]
    assert sorted(reported) == sorted(walk.problems), (done, walk.problems)
    assert done.returncode == (1 if walk.problems else 0), done
    return done.stdout


def shown(walk):
    boards = {}
    for section in filter(None, run("show", walk).split("\n\n")):
        heading, *rows = section.splitlines()
        assert heading not in boards, heading
        settings = re.findall(r"^  (\w+) (\S?=) ?(.*?)(?: *\(.*\))?$", section, re.M)
        is_known = rows != ["  unknown: a settings file can't be read"]
        boards[heading] = {key: (kind, value) for key, kind, value in settings} if is_known else None
    return boards


def ask_make(top, board):
    """Each key's kind and value. The kind shows in what the files do to a value that the build gave."""
    folders = [folder for folder in [*reversed(board.parents), board] if folder.is_relative_to(top)]
    build = "".join(f"-include {os.path.relpath(folder)}/rules.mk\n" for folder in folders)
    build += "".join(f"$(info $(flavor {key}) $({key}))\n" for key in KEYS)
    makefile = build + "".join(f"{key} = given\n" for key in KEYS) + build + "all: ;@:\n"
    printed = subprocess.check_output(
        ["make", "-rsf", "-"], input=makefile, text=True, stderr=subprocess.DEVNULL,
        env={"PATH": os.environ["PATH"]})
    rows = [line.split(" ", 1) for line in printed.splitlines()]
    return {key: (kind_of(flavor, value, with_given), value)
            for key, (flavor, value), (_, with_given) in zip(KEYS, rows, rows[len(KEYS):])
            if flavor != "undefined"}


def kind_of(flavor, value, with_given):
    if with_given == value:
        return ":=" if flavor == "simple" else "="
    return "+=" if with_given == "given" + (value and f" {value}") else "?="


def as_shown(settings):
    return {key: (kind, value.rstrip()) for key, (kind, value) in settings.items()}


def made(walk):
    return {heading: ask_make(walk.top, path) for heading, path in walk.boards.items()}


def line_count(folders):
    files = [contents(folder / "rules.mk") or b"" for folder in folders]
    return sum(len(file.removeprefix("\ufeff".encode()).splitlines()) for file in files)


OUTSIDE.mkdir()
(OUTSIDE / "rules.mk").write_text("MCU = foreign\n")
reached = Counter()
for seed in range(640):
    rng, top, folders = random.Random(seed), Path(f"tree{seed}").resolve(), []
    grow(rng, top, 3, folders)
    add_links(rng, folders)
    if seed >= 600:
        add_odd_marker(rng, folders)
    elif seed >= 400:
        add_include(rng, folders, by_second_name=seed >= 520)
    elif seed >= 150:
        add_trouble(rng, folders)

    walk = Walk(top)
    boards, lines_before = made(walk), line_count(folders)
    frozen = {folder: contents(folder / "rules.mk") for folder in walk.frozen}
    known = {heading: None if heading in walk.unknown else as_shown(boards[heading]) for heading in boards}
    assert shown(walk) == known, seed

    patch = run("patch", walk)
    if not patch:
        continue

    # Both tools replace a file, which parts it from its hard links. An edit by hand wouldn't.
    assert all(file.stat().st_nlink == 1 for file in patched_files(top) if file.exists()), seed

    tool = ["git", "apply", "--whitespace=nowarn"] if seed % 2 else ["patch", "-sp1", "--batch"]
    subprocess.run(tool, cwd=top, input=patch, encoding="utf-8", check=True)
    assert frozen == {folder: contents(folder / "rules.mk") for folder in frozen}, seed
    assert made(Walk(top)) == boards, seed
    assert shown(walk) == known, seed
    assert line_count(folders) < lines_before, seed
    assert run("patch", walk) == "", seed
    reached["shortened"] += 1
    reached["with an alias"] += any("alias of" in heading for heading in boards)
    reached["with an unknown board"] += bool(walk.unknown)
    reached["with an include"] += any("includer" in heading for heading in boards)

assert reached["shortened"] > 410 and reached["with an include"] > 120, reached
assert reached["with an alias"] > 100 and reached["with an unknown board"] > 50, reached
