#!/usr/bin/env python3
"""Types periods that take seconds to search, and checks that the keys don't wait for them."""
import math
import random
import re
import time
from contextlib import contextmanager
from datetime import datetime, timedelta
from pathlib import Path

from terminal import Terminal, tab_to

limits = Path(__file__).resolve().parent.parent / "samples" / "limits.json"
launch = datetime(2027, 4, 15)
escape, back_tab, erase = "\x1b", "\x1b[Z", "\x7f"
random.seed(1)

with open("catalog.csv", "w") as file:
    print("name,kind,ra,dec,magnitude,calibrator", file=file)
    for number in range(120_000):
        ra, dec = random.uniform(0, 360), math.degrees(math.asin(random.uniform(-1, 1)))
        print(f"Star {number},star,{ra},{dec},{random.uniform(0, 12)},", file=file)

with open("track.csv", "w") as file:
    print("time,latitude,longitude,altitude_m", file=file)
    for hour in range(45 * 24 + 1):
        print(f"{(launch + timedelta(hours=hour)).isoformat()}Z,-45,{hour % 360},33500", file=file)


@contextmanager
def loaded(limits_file):
    """Gives the terminal, and the time to allow for a second, which is more on a slow machine."""
    start = time.monotonic()
    with Terminal("catalog.csv", "track.csv", limits_file) as terminal:
        terminal.expect("of 120,000 targets.*quit", seconds=240)
        yield terminal, max(1, (time.monotonic() - start) / 10)


def list_on(screen):
    """Returns the targets and their tally, or None if the screen has neither."""
    found = re.search(r"(Star \d.*)?of 120,000 targets.*", screen, re.DOTALL)
    assert found or not re.search(r"Star \d", screen), screen
    assert ("Searching" in screen) != bool(found), screen
    return found and found[0]


def finished_list(terminal, seconds):
    """Waits for the search's answer, with no key to bring it on."""
    if not list_on(terminal.screen_after("", seconds)):
        terminal.expect("of 120,000 targets", seconds)
    return list_on(terminal.screen_after("", seconds))


def any_time():
    at = launch + timedelta(minutes=random.randrange(45 * 24 * 60))
    return random.choice(["", at.strftime("%b %d %H:%M")])


def any_keys():
    """Returns keys that retype a filter, and may change the order. They start and end in Name."""
    periods = [("start", any_time()), ("end", any_time())]
    place, text = random.choice([("name", "7"), ("faintest", "6"), ("unbroken", "2h")] + periods * 3)
    order = random.choice(["", "\x0f"])
    return [tab_to(place) + erase * 12, *text, order, tab_to("name", place)]


with loaded(limits) as (terminal, second):
    whole_flight = list_on(terminal.screen_after("", second))
    assert not list_on(terminal.screen_after(tab_to("start") + "May 01 06:00", second / 2))
    terminal.screen_after(tab_to("end", "start"), second / 2)
    end = "May 01 10:00"
    for at, key in enumerate(end):
        assert re.search(f"│ ?│ ?{end[:at + 1].strip()} ", terminal.screen_after(key, second / 2))
    shift = finished_list(terminal, second)
    assert shift.count("4h 00m May 01 06:00") == 13, shift

    # By now the search that was given up would have finished.
    time.sleep(10)
    assert list_on(terminal.screen_after("", second)) == shift

    assert not list_on(terminal.screen_after(erase * 12, second / 2))
    assert list_on(terminal.screen_after(escape, second)) == whole_flight

    for keys in [back_tab + "May 01 06:00", "\r", tab_to("name", "start") + "119999"]:
        assert not list_on(terminal.screen_after(keys, second / 2))
    start = time.monotonic()
    narrowed = finished_list(terminal, 30 * second)
    assert re.match(r"Star 119999 .* May .* 1 of 120,000", narrowed, re.DOTALL), narrowed
    print(f"The rest of the flight took {time.monotonic() - start:.2f} s")

    assert not list_on(terminal.screen_after(back_tab + "May 29 00:00", second / 2))
    terminal.quit(seconds=second)

# With the shield and the Moon to judge, and daylight allowed, each minute takes the longest.
with open("gondola.json", "w") as file:
    file.write(limits.with_name("night-limits.json").read_text().replace("-12", "90"))

with loaded("gondola.json") as (terminal, second):
    # Whatever is typed, each key is answered in time, by a list or else by Searching.
    waits, searching = [], 0
    for key in [key for _ in range(40) for key in any_keys()] + [escape]:
        start = time.monotonic()
        searching += not list_on(terminal.screen_after(key, second / 2))
        waits.append(time.monotonic() - start)
    print(f"{searching} of {len(waits)} keys met a search, and the slowest took {max(waits):.2f} s")
    assert searching > 20

    assert not list_on(terminal.screen_after(tab_to("start") + "May 01 06:00", second / 2))
    terminal.quit(key="\x03", exit_code=130, seconds=second)
