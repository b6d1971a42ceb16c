#!/usr/bin/env python3
"""Has a board include a file that the proposal would otherwise edit or create, in random ways.

GNU make has to give the board the same values once the patch is applied. And all that's printed
has to be what a link to that file gives, so the include adds nothing and holds nothing else back.
"""
import os
import random
import subprocess
from pathlib import Path

PROGRAM = os.environ["PROGRAM"]
TOP = Path("kb")
BOARD = TOP / "x/c"
INCLUDERS = [
    "rules.mk", "post_rules.mk", ".local.mk", "../common.mk", "lib/oled/oled.mk", "keymaps/rules.mk",
    "keymaps/default/rules.mk", "keymaps/team/keymaps/old.mk/extra.mk", "../../keymaps/all.mk",
]


def write(file, contents):
    file.parent.mkdir(parents=True, exist_ok=True)
    file.write_bytes(os.fsencode(contents))


def survey():
    runs = {command: subprocess.run([PROGRAM, command, TOP], capture_output=True, timeout=60)
            for command in ["show", "propose", "patch"]}
    return {command: (done.returncode, done.stdout, done.stderr) for command, done in runs.items()}


def grow():
    """Makes a tree in which every file is worth editing, and returns the folders of those files."""
    maker, model = TOP / "m", TOP / "m/pad"
    boards = [model / "v1", model / "v2", model / "v3", maker / "slab"]
    write(TOP / "rules.mk", "OLD = 1\nOLD = 2\n")
    for board in boards:
        write(board / "rules.mk", "MCU = avr\n" + "LED = yes\n" * (board.parent == model))
    write(BOARD / "keyboard.json", "")
    return [TOP, maker, model, *boards]


def spell(rng, target, includer):
    """Returns a line that includes the target, and the folder to run make in."""
    start = rng.choice([Path(), TOP, includer.parent])
    path = os.path.relpath(target, start)
    line = rng.choice([
        f"-include {path}",
        f"sinclude {target.absolute()}# why",
        f"-include nothing.mk \\\n\t{path}\\\n",
        f"-include $(CURDIR)/./{path}",
        f"ifndef NOTHING\n  -include nothing.mk {path} other.mk\nendif",
    ])
    return rng.choice(["", "# caf\udce9\n", "SRC += $(wildcard *.c)\n"]) + line + "\n", start


def made(includer, start):
    makefile = f"include {os.path.relpath(includer, start)}\n$(info $(MCU) $(LED) $(OLD) $(PROBE))\nall: ;@:\n"
    return subprocess.check_output(
        ["make", "-rsf", "-"], input=makefile, text=True, cwd=start, env={"PATH": os.environ["PATH"]})


def contents(file):
    return file.read_bytes() if file.exists() else None


scratch = Path().absolute()
for seed in range(300):
    rng = random.Random(seed)
    (scratch / str(seed)).mkdir()
    os.chdir(scratch / str(seed))
    target = rng.choice(grow()) / "rules.mk"
    includer = Path(os.path.normpath(BOARD / rng.choice(INCLUDERS)))
    text, start = spell(rng, target, includer)

    # The board's own file is unreadable whatever it includes.
    if includer == BOARD / "rules.mk":
        write(includer, text.replace("rules.mk", "other.mk"))
    (TOP / ".link").symlink_to(target.absolute())
    expected = survey()
    (TOP / ".link").unlink()

    write(includer, text)
    original, values, printed = contents(target), made(includer, start), survey()
    subprocess.run(["patch", "-sp1", "--batch"], cwd=TOP, input=printed["patch"][1], check=True)
    assert made(includer, start) == values and contents(target) == original, (seed, includer, text)
    assert printed == expected, (seed, includer, text)

    # All of that would show nothing if make didn't read the file.
    write(target, "PROBE = read\n")
    assert "read" in made(includer, start), (seed, text)
