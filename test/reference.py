#!/usr/bin/env python3
"""Checks the built program's timelines for the sample flight against a plain calculation.

The calculation uses the Astronomical Almanac's short formulas, and shares no code with the program.
"""
import csv
import json
import re
from datetime import datetime, timedelta, timezone
from math import acos, asin, atan2, cos, degrees, hypot, radians, sin, tan
from pathlib import Path

from terminal import Terminal

samples = Path(__file__).resolve().parent.parent / "samples"
limits = json.loads((samples / "limits.json").read_text())
j2000 = datetime(2000, 1, 1, 12, tzinfo=timezone.utc)


def rows(name):
    with open(samples / name) as file:
        return list(csv.DictReader(file))


def sexagesimal(text):
    size = sum(abs(float(part)) / 60**place for place, part in enumerate(text.split(":")))
    return -size if text.startswith("-") else size


def angle(latitude, other_latitude, longitudes_apart):
    along = cos(latitude) * cos(other_latitude) * cos(longitudes_apart)
    return degrees(acos(sin(latitude) * sin(other_latitude) + along))


def positions():
    """Yields each minute's time, latitude and longitude, from a chord between the track's rows."""
    fixes = []
    for row in rows("track.csv"):
        latitude, longitude = radians(float(row["latitude"])), radians(float(row["longitude"]))
        point = (cos(latitude) * cos(longitude), cos(latitude) * sin(longitude), sin(latitude))
        fixes.append((datetime.fromisoformat(row["time"].replace("Z", "+00:00")), point))

    for (start, here), (end, there) in zip(fixes, fixes[1:]):
        count = (end - start) // timedelta(minutes=1)
        for minute in range(count):
            x, y, z = (a + (b - a) * minute / count for a, b in zip(here, there))
            yield start + timedelta(minutes=minute), atan2(z, hypot(x, y)), atan2(y, x)


def label(target, time, latitude, longitude):
    """Returns what the minute should be called, or None if it's within 0.02° of a limit."""
    days = (time - j2000) / timedelta(days=1)
    ra, dec = radians(15 * sexagesimal(target["ra"])), radians(sexagesimal(target["dec"]))
    scale = radians(days / 365.25 / 3600)
    ra, dec = ra + (46.124 + 20.043 * sin(ra) * tan(dec)) * scale, dec + 20.043 * cos(ra) * scale

    sidereal = radians(15 * (18.697374558 + 24.06570982441908 * days))
    elevation = 90 - angle(latitude, dec, sidereal + longitude - ra)

    anomaly = radians(357.528 + 0.9856003 * days)
    sun = radians(280.460 + 0.9856474 * days + 1.915 * sin(anomaly) + 0.020 * sin(2 * anomaly))
    tilt = radians(23.439 - 0.0000004 * days)
    sun_angle = angle(asin(sin(tilt) * sin(sun)), dec, ra - atan2(cos(tilt) * sin(sun), cos(sun)))

    margins = {
        "too low": elevation - limits["min_elevation_deg"],
        "behind balloon": limits["max_elevation_deg"] - elevation,
        "near Sun": sun_angle - limits["min_sun_angle_deg"],
    }
    if any(abs(margin) < 0.02 for margin in margins.values()):
        return None
    return " + ".join(cause for cause, margin in margins.items() if margin < 0) or "window"


def labels_on_screen(terminal, times):
    """Returns what the timeline calls each minute, having checked when each of its rows starts."""
    labels = []
    row = r"(\w{3} \d\d \d\d:\d\d) (?:(\d+)h )?(\d+)m ([A-Za-z +]*[a-z])"

    # A second drawing of the screen may follow the first.
    panel = terminal.drawn().split("Windows and gaps")[1].split("quit")[0]
    for start, hours, minutes, text in re.findall(row, panel):
        assert start == times[len(labels)].strftime("%b %d %H:%M"), start
        labels += [text] * (60 * int(hours or 0) + int(minutes))
    return labels


flight = list(positions())
catalog = {row["name"]: row for row in rows("catalog.csv")}
files = [samples / name for name in ("catalog.csv", "track.csv", "limits.json")]

# Between them, these meet every cause, alone and in pairs.
for name in ["Sirius", "Alnair", "Peacock", "Antares", "Spica", "Vega", "Naos", "Alpha Centauri"]:
    with Terminal(*files, rows=100) as terminal:
        terminal.expect("of 70 targets")
        terminal.press(f"{name}\t\t\t0\r", "Windows and gaps.*quit")
        shown = labels_on_screen(terminal, [time for time, _, _ in flight])
        terminal.quit()

    assert len(shown) == len(flight), (name, len(shown))
    for position, text in zip(flight, shown):
        expected = label(catalog[name], *position)
        assert expected in (text, None), (name, position[0], text, expected)
