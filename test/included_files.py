#!/usr/bin/env python3
"""Has a board include a file that the proposal would otherwise edit or create, in random ways.

The folders' names have any bytes that an include can spell.
GNU make has to give the board the same values once the patch is applied. And all that's printed
has to be what a link to that file gives, so the include adds nothing and holds nothing else back.
"""
import os
import random
import re
import subprocess
from pathlib import Path

PROGRAM = os.environ["PROGRAM"]
TOP = Path("kb")
BOARD = TOP / "x/c"
INCLUDERS = [
    "rules.mk", "post_rules.mk", ".local.mk", "../common.mk", "lib/oled/oled.mk", "keymaps/rules.mk",
    "keymaps/default/rules.mk", "keymaps/team/keymaps/old.mk/extra.mk", "../../keymaps/all.mk",
]

# All of ASCII but NUL, LF and /, and then what has meant something to make or to the survey.
NAME_PARTS = [chr(code) for code in range(1, 128) if chr(code) not in "\n/"] + [
    *"\\\\\\ #$()[]*" * 6, "é", "\udcff", "rules.mk", "rules.mk ", "include ", "$(A)", "x" * 50,
]


def write(file, contents):
    file.parent.mkdir(parents=True, exist_ok=True)
    file.write_bytes(os.fsencode(contents))


def survey():
    runs = {command: subprocess.run([PROGRAM, command, TOP], capture_output=True, timeout=60)
            for command in ["show", "propose", "patch"]}
    return {command: (done.returncode, done.stdout, done.stderr) for command, done in runs.items()}


def odd_name(rng, plain):
    parts = [plain, *rng.choices(NAME_PARTS, k=rng.choice([0, 1, 2, 4]))]
    rng.shuffle(parts)

    # A dot would hide the folder, and make reads the others differently at the start of a path.
    return re.sub(r"^([.~\s]|[:+?!]*=)", r"_\g<0>", "".join(parts))


def escape(rng, path):
    """Spells a path so that make reads just that file."""
    if re.search(r"[*?[]", path) and rng.random() < 0.5:
        path = re.sub(r"[][*?\\]", r"\\\g<0>", path)
    return re.sub(r"(\\*)([ \t#])", r"\1\1\\\2", path).replace("$", "$$")


def grow(rng):
    """Makes a tree in which every file is worth editing, and returns the folders of those files."""
    maker = TOP / odd_name(rng, "acme")
    model = maker / odd_name(rng, "pad")
    boards = [model / odd_name(rng, name) for name in ["v1", "v2", "v3"]] + [maker / odd_name(rng, "slab")]
    write(TOP / "rules.mk", "OLD = 1\nOLD = 2\n")
    for board in boards:
        write(board / "rules.mk", "MCU = avr\n" + "LED = yes\n" * (board.parent == model))
    write(BOARD / "keyboard.json", "")
    return [TOP, maker, model, *boards]


def spell(rng, target, includer):
    """Returns a line that includes the target, and the folder to run make in."""
    start = rng.choice([Path(), TOP, includer.parent])
    path = escape(rng, os.path.relpath(target, start))
    line = rng.choice([
        f"-include {path}",
        f"sinclude {escape(rng, str(target.absolute()))}# why",
        f"-include nothing.mk \\\n\t{path}\\\n",
        f"-include $(CURDIR)/./{path}",
        f"ifndef NOTHING\n  -include nothing.mk {path} other.mk\nendif",
    ])
    return rng.choice(["", "# caf\udce9\n", "SRC += $(wildcard *.c)\n"]) + line + "\n", start


def made(includer, start):
    makefile = f"include {os.path.relpath(includer, start)}\n$(info $(MCU) $(LED) $(OLD) $(PROBE))\nall: ;@:\n"
    return subprocess.check_output(
        ["make", "-rsf", "-"], input=makefile, text=True, cwd=start, env={"PATH": os.environ["PATH"]})


def contents(file):
    return file.read_bytes() if file.exists() else None


scratch = Path().absolute()
for seed in range(600):
    rng = random.Random(seed)
    (scratch / str(seed)).mkdir()
    os.chdir(scratch / str(seed))
    target = rng.choice(grow(rng)) / "rules.mk"
    includer = Path(os.path.normpath(BOARD / rng.choice(INCLUDERS)))
    text, start = spell(rng, target, includer)

    # The board's own file is unreadable whatever it includes.
    if includer == BOARD / "rules.mk":
        write(includer, text.replace("rules.mk", "other.mk"))
    (TOP / ".link").symlink_to(target.absolute())
    expected = survey()
    (TOP / ".link").unlink()

    write(includer, text)
    original, values, printed = contents(target), made(includer, start), survey()
    subprocess.run(["patch", "-sp1", "--batch"], cwd=TOP, input=printed["patch"][1], check=True)
    assert made(includer, start) == values and contents(target) == original, (seed, includer, text)

    # m/rules.mk,2/rules.mk spells out m/rules.mk too, and m,./rules.mk spells out ./rules.mk.
    if not any("rules.mk" in name or name.endswith(".") for name in target.parent.parts):
        assert printed == expected, (seed, includer, text)

    # All of that would show nothing if make didn't read the file.
    write(target, "PROBE = read\n")
    assert "read" in made(includer, start), (seed, text)
