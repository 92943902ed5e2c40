#!/usr/bin/env python3
"""Types into the built program, as the README's example does."""
from pathlib import Path

from terminal import Program

PLANT = str(Path(__file__).resolve().parent.parent / "plants" / "feed-unit.plant")

program = Program(PLANT)
program.wait_for("Feed pump A")
program.press("\x11")
assert program.finish() == 0
