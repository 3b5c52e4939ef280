#!/usr/bin/env python3
"""Loads a catalog the size of Hipparcos with a month's flight, and uses each screen."""
import math
import random
import time
from datetime import datetime, timedelta
from pathlib import Path

from terminal import Terminal, tab_to

limits = Path(__file__).resolve().parent.parent / "samples" / "limits.json"
up, down = "\x1b[A", "\x1b[B"
random.seed(1)

with open("catalog.csv", "w") as file:
    print("name,kind,ra,dec,magnitude,calibrator", file=file)
    for number in range(120_000):
        ra, dec = random.uniform(0, 360), math.degrees(math.asin(random.uniform(-1, 1)))
        if number == 119_976:
            ra, dec = 90, -34  # Its windows last for days, but none for the whole flight.
        print(f"Star {number},star,{ra},{dec},{random.uniform(0, 12)},{number % 2}", file=file)

with open("track.csv", "w") as file:
    print("time,latitude,longitude,altitude_m", file=file)
    for minute in range(30 * 24 * 60 + 1):
        at = (datetime(2027, 12, 20) + timedelta(minutes=minute)).isoformat()
        print(f"{at}Z,{-78 + 3 * math.sin(minute / 3000)},{minute / 50 % 360},37000", file=file)

with Terminal("catalog.csv", "track.csv", limits) as terminal:
    start = time.monotonic()
    terminal.expect("of 120,000 targets", seconds=240)

    # Loading judges every target in every minute, and no run of keys needs to do more than that.
    patience = 10 + 2 * (time.monotonic() - start)
    for keys, expected in [
        ("\r", "One window, of 720h 00m"),
        ("+", "Calibrators within 20°"),
        ("+" * 32, "Calibrators within 180°"),
        # Each key is held down. The z that follows shows that the program has caught up.
        ("-" * 18 + "z", "whole flight"),
        ("+-" * 8 + "z", "z zoom"),
        ("\t" + down * 30 + "z", "whole flight"),
        ("\x1b", "of 120,000 targets"),
        (tab_to("unbroken") + "0", "120,000 of 120,000 targets"),
        ("\x0f", "brightest first"),
        ("\x0f", "by name"),
        (tab_to("name", "unbroken") + "119999", " 1 of 120,000 targets"),
        ("\x7f\x7f83\r", "Star 119983 .* windows"),
        ("+" * 33, "Calibrators within 180°"),
        (down * 30 + "z", "whole flight"),
        (up * 30 + "z", "z zoom"),
        ("\x1b", "of 120,000 targets"),
        ("\x7f\x7f76\r", r"Star 119976 .* The longest is \d{3}h"),
        ("+" * 33, "Calibrators within 180°"),
        ("\x14", r"Total usable time: \d{3}h"),
        ("\x1b", "Windows and gaps"),
        ("\x1b", "of 120,000 targets"),
        ("\x1b", "never visible"),
    ]:
        start = time.monotonic()
        terminal.press(keys, expected, seconds=patience)
        print(f"{keys[:12]!r} took {time.monotonic() - start:.2f} s")

    start = time.monotonic()
    period = tab_to("start") + "Dec 23 00:00" + tab_to("end", "start") + "Jan 15 00:00"
    terminal.press(period, "Jan 15.*visible then", seconds=patience)
    searching = time.monotonic() - start

    # If the other filters searched the period again, these 100 keys would take 50 times as long.
    start = time.monotonic()
    keys = tab_to("name", "end") + "1\x7f" * 20 + tab_to("faintest") + "x\x7f" * 15
    keys += tab_to("unbroken", "faintest") + "1\x7f" * 15 + "0"
    terminal.press(keys, "120,000 of 120,000 targets", seconds=patience)
    typing = time.monotonic() - start
    print(f"The period took {searching:.2f} s, and the other filters {typing:.2f} s")
    assert typing < 2 + 10 * searching
    terminal.quit()

# Daylight is allowed, since the Sun never sets on this flight. So every target meets the shield.
with open("gondola.json", "w") as file:
    file.write(limits.with_name("night-limits.json").read_text().replace("-12", "40"))

with Terminal("catalog.csv", "track.csv", "gondola.json") as terminal:
    terminal.expect("of 120,000 targets", seconds=240)
    terminal.press("119976\r", "Star 119976 .* U unshaded", seconds=patience)
    terminal.press("+" * 33, "Calibrators within 180°", seconds=patience)

    # This star is opposite the Sun.
    terminal.press("\x14", "Sun azimuth 90° to 270° 0m 0m", seconds=patience)
    terminal.quit()
