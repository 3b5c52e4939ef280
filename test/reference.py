#!/usr/bin/env python3
"""Checks the built program's timelines for the sample flights against a plain calculation.

The calculation uses the Astronomical Almanac's short formulas, and Schlyter's for the Moon. It
shares no code with the program.
"""
import csv
import json
import re
from datetime import datetime, timedelta, timezone
from math import acos, asin, atan2, cos, degrees, hypot, radians, sin, sqrt, tan
from pathlib import Path

from terminal import Terminal, tab_to

samples = Path(__file__).resolve().parent.parent / "samples"
j2000 = datetime(2000, 1, 1, 12, tzinfo=timezone.utc)
earth_radius = 6_371_000


def rows(name):
    with open(samples / name) as file:
        return list(csv.DictReader(file))


def sexagesimal(text):
    size = sum(abs(float(part)) / 60**place for place, part in enumerate(text.split(":")))
    return -size if text.startswith("-") else size


def angle(latitude, other_latitude, longitudes_apart):
    along = cos(latitude) * cos(other_latitude) * cos(longitudes_apart)
    return degrees(acos(sin(latitude) * sin(other_latitude) + along))


def azimuth(latitude, dec, hour_angle):
    """Returns degrees from the south toward the west, which is clockwise from above."""
    south = cos(hour_angle) * sin(latitude) - tan(dec) * cos(latitude)
    return degrees(atan2(sin(hour_angle), south))


def moon_from(latitude, sidereal, altitude, days):
    """Returns the Moon's right ascension and declination, as they're seen from the balloon."""
    days += 1.5
    node, perigee = radians(125.1228 - 0.0529538083 * days), radians(318.0634 + 0.1643573223 * days)
    m, sun_m = radians(115.3654 + 13.0649929509 * days), radians(356.0470 + 0.9856002585 * days)
    eccentric = m
    for _ in range(8):
        eccentric = m + 0.0549 * sin(eccentric)
    along = perigee + atan2(sqrt(1 - 0.0549**2) * sin(eccentric), cos(eccentric) - 0.0549)

    f, inclination = m + perigee, radians(5.1454)
    d = f + node - sun_m - radians(282.9404 + 4.70935e-5 * days)
    radii = 60.2666 * (1 - 0.0549 * cos(eccentric)) - 0.58 * cos(m - 2 * d) - 0.46 * cos(2 * d)
    east = node + atan2(sin(along) * cos(inclination), cos(along)) + radians(
        -1.274 * sin(m - 2 * d) + 0.658 * sin(2 * d) - 0.186 * sin(sun_m)
        - 0.059 * sin(2 * m - 2 * d) - 0.057 * sin(m - 2 * d + sun_m) + 0.053 * sin(m + 2 * d)
        + 0.046 * sin(2 * d - sun_m) + 0.041 * sin(m - sun_m)
        - 0.035 * sin(d) - 0.031 * sin(m + sun_m))
    north = asin(sin(along) * sin(inclination)) + radians(
        -0.173 * sin(f - 2 * d) - 0.055 * sin(m - f - 2 * d) - 0.046 * sin(m + f - 2 * d)
        + 0.033 * sin(f + 2 * d) + 0.017 * sin(2 * m + f))

    tilt, height = radians(23.436), (1 + altitude / earth_radius) / radii
    x = cos(north) * cos(east) - height * cos(latitude) * cos(sidereal)
    y = cos(north) * sin(east) * cos(tilt) - sin(north) * sin(tilt)
    y -= height * cos(latitude) * sin(sidereal)
    z = cos(north) * sin(east) * sin(tilt) + sin(north) * cos(tilt) - height * sin(latitude)
    return atan2(y, x), atan2(z, hypot(x, y))


def positions(track):
    """Yields each minute's time, place and altitude, from a chord between the track's rows."""
    fixes = []
    for row in rows(track):
        latitude, longitude = radians(float(row["latitude"])), radians(float(row["longitude"]))
        point = (cos(latitude) * cos(longitude), cos(latitude) * sin(longitude), sin(latitude))
        time = datetime.fromisoformat(row["time"].replace("Z", "+00:00"))
        fixes.append((time, point, float(row["altitude_m"])))

    for (start, here, low), (end, there, high) in zip(fixes, fixes[1:]):
        count = (end - start) // timedelta(minutes=1)
        half_arc = acos(sum(a * b for a, b in zip(here, there))) / 2
        for minute in range(count):
            # A steady speed along the arc isn't steady along the chord.
            share = (1 + tan(half_arc * (2 * minute / count - 1)) / tan(half_arc)) / 2
            x, y, z = (a + (b - a) * share for a, b in zip(here, there))
            altitude = low + (high - low) * minute / count
            yield start + timedelta(minutes=minute), atan2(z, hypot(x, y)), atan2(y, x), altitude


def label(target, limits, time, latitude, longitude, altitude):
    """Returns what the minute should be called, or None if it's too near a limit to tell.

    That's within 0.02°, or 0.1° for the Moon.
    """
    days = (time - j2000) / timedelta(days=1)
    ra, dec = radians(15 * sexagesimal(target["ra"])), radians(sexagesimal(target["dec"]))
    scale = radians(days / 365.25 / 3600)
    ra, dec = ra + (46.124 + 20.043 * sin(ra) * tan(dec)) * scale, dec + 20.043 * cos(ra) * scale

    sidereal = radians(15 * (18.697374558 + 24.06570982441908 * days))
    elevation = 90 - angle(latitude, dec, sidereal + longitude - ra)

    anomaly = radians(357.528 + 0.9856003 * days)
    sun = radians(280.460 + 0.9856474 * days + 1.915 * sin(anomaly) + 0.020 * sin(2 * anomaly))
    tilt = radians(23.439 - 0.0000004 * days)
    sun_ra, sun_dec = atan2(cos(tilt) * sin(sun), cos(sun)), asin(sin(tilt) * sin(sun))
    sun_angle = angle(sun_dec, dec, ra - sun_ra)

    margins = {
        "too low": elevation - limits["min_elevation_deg"],
        "behind balloon": limits["max_elevation_deg"] - elevation,
        "near Sun": sun_angle - limits["min_sun_angle_deg"],
    }

    local = sidereal + longitude
    sun_elevation = 90 - angle(latitude, sun_dec, local - sun_ra)
    edge = -degrees(acos(earth_radius / (earth_radius + altitude)))
    if "max_sun_elevation_deg" in limits:
        margins["daylight"] = limits["max_sun_elevation_deg"] - sun_elevation
    if "min_altitude_m" in limits:
        margins["below float"] = altitude - limits["min_altitude_m"]
    if "min_sun_azimuth_deg" in limits:
        sun_azimuth = azimuth(latitude, sun_dec, local - sun_ra)
        turn = (azimuth(latitude, dec, local - ra) - sun_azimuth) % 360
        inside = min(turn - limits["min_sun_azimuth_deg"], limits["max_sun_azimuth_deg"] - turn)
        margins["unshaded"] = max(inside, edge - sun_elevation)
    if "min_moon_angle_deg" in limits:
        moon_ra, moon_dec = moon_from(latitude, local, altitude, days)
        clear = angle(moon_dec, dec, ra - moon_ra) - limits["min_moon_angle_deg"]
        margins["near Moon"] = max(clear, edge - 90 + angle(latitude, moon_dec, local - moon_ra))

    if any(abs(margin) < 0.02 for margin in margins.values()):
        return None
    if "near Moon" in margins and abs(margins["near Moon"]) < 0.1:
        return None
    return " + ".join(cause for cause, margin in margins.items() if margin < 0) or "window"


def labels_on_screen(terminal, times):
    """Returns what the timeline calls each minute, having checked when each of its rows starts."""
    labels = []
    row = r"(\w{3} \d\d \d\d:\d\d) (?:(\d+)h )?(\d+)m ([A-Za-z +]*[a-z])"

    # A second drawing of the screen may follow the first.
    panel = terminal.drawn().split("Windows and gaps")[1].split("quit")[0]

    # A row's later lines start with a plus sign.
    panel = re.sub(r" ?│ ?│[^│]*│ │ \+", " +", panel)
    for start, hours, minutes, text in re.findall(row, panel):
        assert start == times[len(labels)].strftime("%b %d %H:%M"), start
        labels += [text] * (60 * int(hours or 0) + int(minutes))
    return labels


def check(track, limits_file, names):
    flight, limits = list(positions(track)), json.loads(limits_file.read_text())
    for name in names:
        with Terminal(samples / "catalog.csv", samples / track, limits_file, rows=200) as terminal:
            terminal.expect("of 70 targets")
            terminal.press(name + tab_to("unbroken") + "0\r", "Windows and gaps.*quit")
            shown = labels_on_screen(terminal, [position[0] for position in flight])
            terminal.quit()

        assert len(shown) == len(flight), (name, len(shown))
        for position, text in zip(flight, shown):
            expected = label(catalog[name], limits, *position)
            assert expected in (text, None), (name, position[0], text, expected)


catalog = {row["name"]: row for row in rows("catalog.csv")}

# Between them, these meet each of the first three causes, alone and in pairs.
check("track.csv", samples / "limits.json",
      ["Sirius", "Alnair", "Peacock", "Antares", "Spica", "Vega", "Naos", "Alpha Centauri"])

check("night-track.csv", samples / "night-limits.json", ["Achernar", "Alphard", "Diphda", "Rigel"])

# A lopsided shield, and a Moon limit that's wide enough for targets to cross.
lopsided = Path("lopsided.json")
lopsided.write_text(json.dumps(json.loads((samples / "limits.json").read_text()) | {
    "min_sun_azimuth_deg": 70, "max_sun_azimuth_deg": 200, "min_moon_angle_deg": 50}))
check("night-track.csv", lopsided, ["Canopus", "Sirius", "Spica"])
check("track.csv", lopsided, ["Naos", "Spica"])
