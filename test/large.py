#!/usr/bin/env python3
"""Runs a plant of 250,000 items, far more than a real site has, through the built program."""
import time
from pathlib import Path

from terminal import CTRL_P, Program

BRANCHES = 50_000

# One header has no valve along it, so the section at its far end is the whole of its length.
lines = ["source TANK", "valve MAIN", 'equipment H-0 "Start of the header"', "pipe TANK -> MAIN -> H-0"]
for n in range(1, BRANCHES + 1):
    lines += [
        f"junction H-{n}",
        f"drain D-{n}",
        f'valve V-{n} "Branch {n}, leak-tested"',
        f'equipment P-{n} "Pump {n}"',
        f"consumer C-{n}",
        f"pipe H-{n - 1} <-> H-{n} -> V-{n} -> P-{n} -> C-{n}",
        f"pipe H-{n} -> D-{n}",
    ]
Path("large.plant").write_text("\n".join(lines))

started = time.monotonic()
program = Program("large.plant", "draft.txt")
for keys, text in [
    ("", "Start of the header"),
    (f"p-{BRANCHES}\r", "Enclosed by 1 valve"),
    ("\r", f"{BRANCHES:,} valves"),
    (CTRL_P, "Print the draft?"),
    ("y", ""),
]:
    program.press(keys)
    program.wait_for(text)
    print(f"{time.monotonic() - started:.2f} s: {keys!r}")
assert program.finish() == 0
print(f"{time.monotonic() - started:.2f} s: printed")

draft = Path("draft.txt").read_text()
boxes = {line.split()[2] for line in draft.splitlines() if line.startswith("  [ ]")}
valves = {"MAIN"} | {f"V-{n}" for n in range(1, BRANCHES)}
drains = {f"D-{n}" for n in range(1, BRANCHES + 1)}
assert boxes == valves | drains
assert f"Would lose its supply ({2 * (BRANCHES - 1)})" in draft
assert f"{BRANCHES - 1:,} valves to close have descriptions that mention a leak." in draft
assert draft.count("description mentions a leak") == BRANCHES - 1
