#!/usr/bin/env python3
"""Types into the built program, as the README's example does."""
from pathlib import Path

from terminal import CTRL_K, CTRL_P, CTRL_Q, CTRL_T, Program

PLANT = str(Path(__file__).resolve().parent.parent / "plants" / "feed-unit.plant")


def run(steps, output="draft.txt"):
    """Each step is some keys, and text that they should bring up. Returns the exit code."""
    program = Program(PLANT, output)
    program.wait_for("Feed pump A")
    for keys, text in steps:
        program.press(keys)
        program.wait_for(text)
    return program.finish()


# A leak pushes the boundary out, and the file gets the draft and none of the screen.
assert run([("p101a\r", "4 valves"), ("\r", "V-100"), (CTRL_P, "Print the draft?"), ("y", "")]) == 0
draft = Path("draft.txt").read_text()
assert draft.startswith("DRAFT ISOLATION LIST") and "\x1b" not in draft, draft
boxes = [line.split()[2] for line in draft.splitlines() if line.startswith("  [ ]")]
assert boxes == ["V-103", "V-104", "V-100", "V-111", "V-102", "D-101", "D-102"], draft

# A valve that's switched in the search is on the next draft, and so is what it costs.
steps = [(f"v111{CTRL_T}", "closed today"), ("\r/p101a\r", "4 items outside lose flow")]
assert run(steps + [(CTRL_P, "Print the draft?"), ("y", "")]) == 0
draft = Path("draft.txt").read_text()
assert "Positions to confirm first (1)\n  [ ]  V-111" in draft and "R-130" in draft, draft

# A kept draft comes first, and has a leak that was marked after it was kept.
steps = [(f"p101a\r{CTRL_K}", "1 draft kept"), ("an104\r\r", "V-104 is marked"), ("e120\r", "Feed cooler")]
assert run(steps + [(CTRL_P, "Print 2 drafts?"), ("y", "")]) == 0
pump, cooler = Path("draft.txt").read_text().split("\f")
for page, title in [(pump, "P-101A"), (cooler, "E-120")]:
    assert page.startswith(f"DRAFT ISOLATION LIST - FOR REVIEW\n\nTo isolate:  {title} "), page
    assert page.endswith("Date: __________\n"), page
assert "Valves to close (3)" in pump and "[ ]  V-104" not in pump, pump

# A page that offers another page's valve to close says so.
clash = [(f"p101b\r{CTRL_K}", "1 draft kept"), ("e120\r", "Feed cooler"), (CTRL_P, "Print 2 drafts?")]
assert run(clash + [("y", "")]) == 0
pump, cooler = Path("draft.txt").read_text().split("\f")
assert "\nPrinted with: E-120\n" in pump and "Don't open" not in pump, pump
assert cooler.count("\nDon't open V-122 while P-101B is isolated.\n") == 1, cooler

# Ctrl-Q prints no kept draft, even at the question or after a no.
for question in [[], [(CTRL_P, "Print 2 drafts?")], [(CTRL_P + "n", "nothing is printed")]]:
    assert run(steps + question + [(CTRL_Q, "")]) == 0
    assert Path("draft.txt").read_text() == ""

# With no boundary, nothing is printed.
assert run([("r130\r", "NO BOUNDARY"), (CTRL_P, "no draft"), ("y" + CTRL_Q, "")]) == 0
assert Path("draft.txt").read_text() == ""

# Nor is it for a tag that's typed or pasted on an item's screen.
for keys in ["py-101", "\x1b[200~py-101\r\x1b[201~"]:
    assert run([("p101a\r", "4 valves"), (keys, "Nothing matches."), (CTRL_Q, "")]) == 0
    assert Path("draft.txt").read_text() == ""

# Enter and Ctrl-T do nothing while the terminal is too small. The question shows that they were read.
program = Program(PLANT, "draft.txt")
program.wait_for("Feed pump A")
program.press("p101a\r")
program.wait_for("4 valves")
program.resize(4)
program.wait_for("too small")
program.press("\r" + CTRL_T + CTRL_P)
program.wait_for("Print the draft?")
program.resize(24)
program.wait_for("4 valves")
program.press("y")
assert program.finish() == 0 and "[ ]  V-101" in Path("draft.txt").read_text()
assert "today" not in Path("draft.txt").read_text()

# A draft that can't be written isn't a success.
if Path("/dev/full").exists():
    assert run([(f"p101a\r{CTRL_P}y", "the draft wasn't printed")], "/dev/full") == 1
