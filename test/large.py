#!/usr/bin/env python3
"""Runs plants of 250,000 items, far more than a real site has, through the built program."""
import time
from pathlib import Path

from terminal import CTRL_K, CTRL_P, CTRL_T, Program

BRANCHES = 50_000


def draft_after(lines, steps, question="Print the draft?"):
    """Loads the plant, takes the steps, and prints. A step is keys, and text that they bring up."""
    Path("large.plant").write_text("\n".join(lines))
    started = time.monotonic()
    program = Program("large.plant", "draft.txt")
    for keys, text in steps + [(CTRL_P, question), ("y", "")]:
        program.press(keys)
        program.wait_for(text)
        print(f"{time.monotonic() - started:.2f} s: {keys!r}")
    assert program.finish() == 0
    print(f"{time.monotonic() - started:.2f} s: printed")
    return Path("draft.txt").read_text()


# One header has no valve along it, so the section at its far end is the whole of its length.
lines = ["source TANK", "valve MAIN", 'equipment H-0 "Start of the header"', "pipe TANK -> MAIN -> H-0"]
for n in range(1, BRANCHES + 1):
    lines += [
        f"junction H-{n}",
        f"drain D-{n}",
        f'valve V-{n} "Branch {n}, leak-tested"',
        f'equipment P-{n} "Pump {n}"',
        f"consumer C-{n}",
        f"pipe H-{n - 1} <-> H-{n} -> V-{n} -> P-{n} -> C-{n}",
        f"pipe H-{n} -> D-{n}",
    ]

draft = draft_after(lines, [
    ("", "Start of the header"),
    (f"p-{BRANCHES}\r", "Enclosed by 1 valve"),
    ("\r", f"{BRANCHES:,} valves"),
])
boxes = {line.split()[2] for line in draft.splitlines() if line.startswith("  [ ]")}
valves = {"MAIN"} | {f"V-{n}" for n in range(1, BRANCHES)}
drains = {f"D-{n}" for n in range(1, BRANCHES + 1)}
assert boxes == valves | drains
assert f"Would lose its supply ({2 * (BRANCHES - 1)})" in draft
assert f"{BRANCHES - 1:,} valves to close have descriptions that mention a leak." in draft
assert draft.count("description mentions a leak") == BRANCHES - 1

# Five pumps are kept, and then a leak on the last one's branch puts the whole header in its section.
steps = [("", "Start of the header")]
for n in range(1, 6):
    steps += [(f"p-{n}\r", f"P-{n} (Pump {n})"), (CTRL_K, f"P-{n} is kept")]
steps += [("\r", f"{BRANCHES:,} valves"), ("h-0\r", "H-0 (Start of the header)")]
pages = draft_after(lines, steps, "Print 6 drafts?").split("\f")
assert [page.split("To isolate:  ")[1].split()[0] for page in pages] == ["P-1", "P-2", "P-3", "P-4", "P-5", "H-0"]
assert [f"Valves to close ({BRANCHES})" in page for page in pages] == [False] * 4 + [True] * 2

# Each consumer has its own closed tie to a standby header, which is closed off as well.
lines = [
    "source TANK", "valve IN", 'equipment PUMP "Duty pump"', "valve OUT", "valve STANDBY closed",
    "junction H-0", "junction S-0", "pipe TANK -> IN -> PUMP -> OUT -> H-0", "pipe TANK -> STANDBY -> S-0",
]
for n in range(1, BRANCHES + 1):
    lines += [
        f"junction H-{n}",
        f"junction S-{n}",
        f"valve V-{n}",
        f"valve T-{n} closed",
        f"consumer C-{n}",
        f"pipe H-{n - 1} <-> H-{n} -> V-{n} -> C-{n}",
        f"pipe S-{n - 1} <-> S-{n} -> T-{n} -> C-{n}",
    ]

END, PAGE_UP, PAGE_DOWN = "\x1b[F", "\x1b[5~", "\x1b[6~"
draft = draft_after(lines, [
    ("", "Duty pump"),
    ("pump\r", "could be fed by opening STANDBY, T-1"),
    (END, "COULD OPEN"),
    (PAGE_UP, f"T-{BRANCHES - 20}"),
    (PAGE_DOWN * 3 + CTRL_T, f"T-{BRANCHES} now counts as open."),
])
assert f"Positions to confirm first (1)\n  [ ]  T-{BRANCHES} " in draft
assert f"Could be opened to keep a supply ({BRANCHES})" in draft
offers = [line.split(" could be fed by opening ")[1] for line in draft.splitlines() if "could be fed" in line]
assert offers == [f"STANDBY, T-{n}" for n in range(1, BRANCHES)] + ["STANDBY"]

# The standby header's draft closes all of those valves, so the pump's warns of each.
steps = [("", "Duty pump"), (f"s-0\r{CTRL_K}", "S-0 is kept"), ("pump\r", "could be fed")]
header, pump = draft_after(lines, steps, "Print 2 drafts?").split("\f")
offered = ["STANDBY"] + [f"T-{n}" for n in range(1, BRANCHES + 1)]
warnings = [line for line in pump.splitlines() if line.startswith("Don't open")]
assert warnings == [f"Don't open {valve} while S-0 is isolated." for valve in offered]
assert "Don't open" not in header
