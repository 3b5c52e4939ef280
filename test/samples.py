#!/usr/bin/env python3
"""Types into the built program, with the files in samples/ loaded."""
from pathlib import Path

from terminal import Terminal, tab_to

samples = Path(__file__).resolve().parent.parent / "samples"

with Terminal(samples / "catalog.csv", samples / "track.csv", samples / "limits.json") as terminal:
    terminal.expect("of 70 targets")
    terminal.press("ngc253", "Sculptor Galaxy")
    terminal.press(tab_to("unbroken") + "2h\r", "Calibrators within 15°")
    terminal.press("\x1b", "of 70 targets")
    terminal.press("30", "2h30.*Sculptor Galaxy")
    terminal.press("\x1b", "50 of 70 targets")
    period = tab_to("start", "unbroken") + "dec 25 06:00" + tab_to("end", "start") + "dec 25 10:00"
    terminal.press("2h" + period, "23 of 70 targets")
    terminal.quit()

night = [samples / name for name in ("catalog.csv", "night-track.csv", "night-limits.json")]
with Terminal(*night) as terminal:
    terminal.expect("of 70 targets")
    terminal.press("\x14", "near Moon min Moon angle 30°")
    terminal.press("\x14achernar\r", "The longest is 2h 41m")
    terminal.press("\x14", "Total usable time: 10h 10m")
    terminal.press("\x1b", "Windows and gaps")
    terminal.quit()
