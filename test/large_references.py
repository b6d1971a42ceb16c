#!/usr/bin/env python3
"""Runs the built program on the longest expansion that's allowed, and on very deep files."""
import os
import subprocess
from pathlib import Path

PROGRAM = os.environ["PROGRAM"]


def run(*words):
    done = subprocess.run([PROGRAM, *words], capture_output=True, text=True, timeout=60)
    assert not done.stderr, done.stderr
    return done.returncode, done.stdout


def write(folder, text):
    Path(folder).mkdir(parents=True)
    Path(folder, "rules.mk").write_text(text)


write("kb/chain", "".join(f"K{number + 1} = $(K{number})0123456789\n" for number in range(100_000)))
write("kb/chain/fits", "ALL := $(K100000)\n")
write("kb/chain/passes", "ALL := $(K100000).\n")
write("kb/nest", "ifndef A\n" * 100_000 + "B = 1\n" + "endif\n" * 100_000)

# Each of these boards asks for a million million bytes, and could share its MCU with the others.
write("kb/bomb", "B0 = x\n" + "".join(f"B{number + 1} = $(B{number}) $(B{number})\n" for number in range(40)))
for number in range(5000):
    write(f"kb/bomb/b{number}", "MCU = avr\nifeq ($(B40),)\nendif\n")

code, printed = run("show", "kb", "chain/fits")
assert code == 0 and f"  ALL := {'0123456789' * 100_000}  (chain/fits/rules.mk:1)\n" in printed
assert run("show", "kb", "chain/passes") == (1, "chain/passes\n  unknown: chain/passes/rules.mk:1 can't be expanded\n")
assert run("show", "kb", "nest") == (0, "nest\n  B = 1  (nest/rules.mk:100001, under line 100000)\n")

code, printed = run("show", "kb", "bomb")
assert code == 1 and printed.count("rules.mk:2 can't be expanded\n") == 5000

code, printed = run("propose", "kb")
assert code == 0 and "  + bomb/rules.mk: MCU = avr  (replaces 5,000 lines below)\n" in printed
assert printed.count("/rules.mk holds ") == 5005
