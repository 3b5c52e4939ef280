# Targets From the Balloon
This program helps the team of a balloon telescope choose what to observe. Hanging beneath a balloon, a telescope can't look straight up, too low or too near the Sun, and what it can see changes as the balloon drifts.

You give the program a sky catalog, a predicted flight track and your pointing limits. It lists the targets that can be seen, and you narrow the list by name, kind, brightness and viewing time. Opening a target shows its height through the flight, and the calibration stars near it. A *window* is a time in which the target can be seen without a break, and a *gap* is a time in which it can't. Every gap names its cause.

## Running it
You need Stet, and a terminal of 80 by 24 or more. From the project's top folder, build the program and give it the three sample files:

    stet build
    tmp/main samples/catalog.csv samples/track.csv samples/limits.json

The samples are an invented 12-day flight around Antarctica and 70 well-known objects. Their positions and magnitudes are approximate, so don't point a telescope by them. All times on the screen are in UTC.

Suppose that you want a nebula that can be watched for four hours without a break. Type `nebula`, press Tab three times to reach Unbroken time, and type `4h`. The top of the screen then gives each target that has such a window, with the length and the start of its longest:

    Targets from the balloon                        Dec 20 03:00 to Jan 01 03:00 UTC
    ╭ Name ─────────────╮╭ Kind ──────────────╮╭ Faintest mag ──╮╭ Unbroken time ──╮
    │nebula             ││‹ any ›             ││any             ││4h               │
    ╰───────────────────╯╰────────────────────╯╰────────────────╯╰─────────────────╯
    ╭ Period start ────────────────────────╮╭ Period end ──────────────────────────╮
    │the flight's start, Dec 20 03:00      ││the flight's end, Jan 01 03:00        │
    ╰──────────────────────────────────────╯╰──────────────────────────────────────╯
    Name                          Kind                 Mag   Unbroken    From (UTC)
    Helix Nebula                  nebula              7.60    13h 29m  Dec 25 09:29
    Carina Nebula                 nebula              1.00    11h 23m  Dec 29 19:14

Press Enter to open the first of them, and then `z` to zoom the chart to that window:

    Helix Nebula                           nebula  mag 7.60  RA 337.41°  Dec -20.84°
    12 windows. The longest is 13h 29m.
     55° ⡀⡀⡀⡀⡀⡀⡀⡀⡀⡀⡀⡀⡀⡀⡀⡀⡀⡀⡀⡀⡀⡀⡀⡀⡀⡀⡀⡀⡀⡀⡀⡀⡀⡀⡀⡀⡀⡀⡀⡀⡀⡀⡀⡀⡀⡀⡀⡀⡀⡀⡀⡀⡀⡀⡀⡀⡀⡀⡀⡀⡀⡀⡀⡀⡀⡀⡀⡀⡀⡀⡀⡀⡀⡀⡀



                                         ⢀⣀⣀⣀⣀⣀⣀⣀⣀⣀⡀
                              ⢀⣀⣠⠤⠤⠖⠒⠚⠉⠉⠉⠉         ⠉⠉⠉⠙⠒⠒⠲⠤⠤⣄⣀⡀
     20° ⠂⠂⠂⠂⠂⠂⠂⠂⠂⠂⠂⠂⢀⣀⣀⡤⠤⠖⠒⠋⠉⠉⠂⠂⠂⠂⠂⠂⠂⠂⠂⠂⠂⠂⠂⠂⠂⠂⠂⠂⠂⠂⠂⠂⠂⠂⠂⠂⠂⠂⠂⠂⠂⠉⠉⠙⠒⠲⠤⠤⣄⣀⣀⠂⠂⠂⠂⠂⠂⠂⠂⠂⠂⠂⠂
     10° ⠤⠤⠤⠤⠤⠤⠖⠒⠒⠚⠉⠉⠉                                                 ⠈⠉⠉⠉⠓⠒⠒⠒⠒⠲⠤⠤⠤
         LLLLLLLLLLLLLLLLLL▒█████████████████████████████████████▒LLLLLLLLLLLLLLLLLL
                           ▔▔▔▔▔▔▔▔▔▔▔▔▔▔▔▔▔▔▔▔▔▔▔▔▔▔▔▔▔▔▔▔▔▔▔▔▔▔▔
         └Dec 25 02:45    └Dec 25 08:51    └Dec 25 14:58    └Dec 25 21:04
           █ window  L too low  B behind balloon  S near Sun  ▒ partly usable
    ╭ Windows and gaps (UTC) ────────────────────────╮╭ Calibrators within 15° ────╮
    │Dec 22 03:21  13h 07m window                    ││Fomalhaut    10.8° mag 1.16 │
    │Dec 22 16:28  12h 57m too low                  ┃││ the whole window           │
    │Dec 23 05:25  13h 13m window                   ┃││                            │
    │Dec 23 18:38  12h 49m too low                   ││                            │
    │Dec 24 07:27  13h 22m window                    ││                            │
    │Dec 24 20:49  12h 40m too low                   ││                            │
    │Dec 25 09:29  13h 29m window                    ││                            │
    ╰────────────────────────────────────────────────╯╰────────────────────────────╯
    z whole flight  + farther  - nearer  escape back  ctrl+t limits  ctrl+q quit

The curve is the target's height, and the strip under it says what blocks the target at each time. The left panel lists the windows and gaps, and the right one has the calibration stars for the window that's selected. Esc goes back to the list, and Ctrl-Q quits.

There's also a two-day night flight from New Zealand, which uses all of the optional limits. Its track has only three rows, so the list warns of a hole in it:

    tmp/main samples/catalog.csv samples/night-track.csv samples/night-limits.json

Before you plan a real flight, read [what the program can miss](#what-it-can-miss).

## The list
The list has six filters. Tab and Shift-Tab move between them, and the list changes as you type.

| Filter | How to use it |
|-|-|
| Name | Every word that you type has to be in the name. Case and spaces don't count. |
| Kind | Left and Right go through the catalog's kinds. Space does as Right does. |
| Faintest mag | Type a magnitude, such as `6.5`. This leaves out targets that have no magnitude. |
| Unbroken time | Type a length of time, such as `90` (minutes), `2h30`, `3d` or `1d12h`. With `0`, targets that are never visible are listed too, so you can see why. |
| Period start, Period end | Type a time in the flight, such as `Dec 25 06:00`. Case, extra spaces and the day's leading zero don't count. An empty one is the flight's own start or end, and the minute at Period end is left out. |

| Key | What it does |
|-|-|
| Up, Down, Page Up, Page Down | These choose a target. |
| Enter | It opens that target, at the window that's listed. |
| Ctrl-O | It orders the list by longest window, brightness or name. |
| Ctrl-T | It shows the limits. |
| Esc | It clears the filters. |

## A target
| Key | What it does |
|-|-|
| Up, Down | These choose a window or a gap. |
| `z` | It zooms the chart to the chosen one, and back. |
| `+`, `-` | These look farther or nearer for calibration stars. `=` does as `+` does. |
| Tab | It moves to the calibration stars, so that you can scroll them, and back. |
| Ctrl-T | It shows the limits, with this target's totals. |
| Esc | It goes back to the list, with the filters, the order, the focus and the row as you left them. |

A target's totals are its usable time in the whole flight, the time that each limit blocks, and the time that it alone blocks. For an optional limit, that last is what you'd gain by leaving it out. **None of them is unbroken time.** Esc or Ctrl-T goes back from the limits to the screen as you left it.

## Planning a shift
Type the shift's times in Period start and Period end. The list's times, order and tally are then for that period alone, and a target that can't be seen in it is `not then`.

A target's chart, windows, gaps and totals still cover the whole flight. But if the selected window is partly inside the period and partly outside, its calibration stars are for the part inside. Their panel then says `in period`, and gives each time with its start and length. A window that's wholly outside the period has its own stars, whose times are outside it too.

## The files
The catalog and the track are CSV files. Each needs a header of one line that names the columns below, in any order. Other columns are ignored.

A file that's wrong is refused with the reason, and the program exits with 1, as it does if there's no terminal. It exits with 2 for a wrong command line, with 0 after Ctrl-Q and with 130 after Ctrl-C.

### The catalog
| Column | What it holds |
|-|-|
| `name`, `kind` | Each is any text on one line. |
| `ra`, `ra_deg` or `ra_hours` | This is the J2000 right ascension. It's a plain number, or hours such as `06:45:09`, with colons or spaces. |
| `dec` | This is the J2000 declination, in degrees. It's a plain number, or written as `-16:42:58`, with colons or spaces. |
| `magnitude` | It's a number, or empty if there's none. A number below -30 or above 40, such as `-99`, also means none. |
| `calibrator` | It's `yes` for a calibration star, and otherwise `no` or empty. |

The right ascension is read from the first of `ra`, `ra_deg` and `ra_hours`, in that order, that the header has, and the others are ignored. A plain number is degrees under `ra_deg`, and hours from 0 to 24 under `ra_hours`. Under `ra` it's degrees, but if that column has plain numbers and none is above 24, they could be hours, so the file is refused until you rename the column. That goes for a real field near 0h too.

### The track
| Column | What it holds |
|-|-|
| `time` | It's written as `2027-12-20T03:00:00Z`, or with an offset. Each row has to be later than the last. |
| `latitude`, `longitude` | These are in degrees north and east. |
| `altitude_m` | This is in meters above sea level. |

If two neighboring rows are more than 24 hours apart, the track has a hole, and the list always shows a warning, such as `The track has no rows from Dec 23 21:00 to Dec 28 03:00`. The track still loads, and the balloon is taken to follow a great circle across each hole, so the windows there may be far from the real ones.

### The pointing limits
The limits are a JSON file, such as samples/limits.json. These three are required, and are in degrees.

| Limit | A minute is marked | If |
|-|-|-|
| `min_elevation_deg` | `too low` | The target is lower than this, which may be negative, or is below the Earth's edge. |
| `max_elevation_deg` | `behind balloon` | The target is higher than this. |
| `min_sun_angle_deg` | `near Sun` | The target is nearer than this to the Sun, even if the Sun has set. |

These are optional, and one that's left out isn't applied.

| Limit | Range | A minute is marked | If |
|-|-|-|-|
| `max_sun_elevation_deg` | -90 to 90 | `daylight` | The Sun's center is higher than this above the horizontal. |
| `min_altitude_m` | -500 to 100000 | `below float` | The balloon is lower than this. |
| `min_sun_azimuth_deg` and `max_sun_azimuth_deg` | 0 to 360 | `unshaded` | The target's azimuth from the Sun is outside this range, while the Sun's center is above the Earth's edge. |
| `min_moon_angle_deg` | 0 to 180 | `near Moon` | The target is nearer than this to the Moon's center, while that's above the Earth's edge. |

Facing the Sun, azimuth 90 is to your right and 180 is behind you. Give both azimuths or neither, with the first under the second. The Moon is placed as seen from the balloon, to 0.1°, and its phase doesn't matter.

An unknown name is refused with that name, and so is a value that's out of range or isn't a number, such as `null` or `30km`. But a number that has a comma in it, such as `30,000` or `0,3`, is refused with only its line and column, and so is a misplaced quote or brace.

## What it can miss
These are the known limits of today's program.

**Some wrong files load without a warning.**
- A CSV file that's cut inside its last cell can still load. If a track's last altitude is cut from `38400` to `384`, it's read as 384 m.
- Ditto marks (`"`) can hide rows that lack their last cells. Two of them make one cell of all that's between them, which is only noticed if those lines have enough commas to be rows.
- A right ascension such as `10:41:05` is hours, even under `ra_deg`.
- Under `ra`, hours that are mixed with larger numbers in degrees are read as degrees.
- A stand-in for an unknown magnitude is taken as real if it's from -30 to 40, as `-9.99` is.
- A hole in the track of 24 hours or less isn't noticed.
- If a target has a second row under another name, that row is taken for another star, and may be offered as its calibrator.

**The answers have no margin, so leave some in your limits.**
- A minute is judged at its start. So in a window's last minute, a target can drift about 0.25° past an elevation limit, and if it's high in the sky, 1° or more past the shield's range.
- The astronomy allows for precession, but not for nutation, aberration, refraction or proper motion. The planets and mountains block nothing.

**The screen and the keys have limits too.**
- Long kinds that differ only near their ends look alike in the list and the Kind filter. A target's own screen has room for a kind of up to 80 columns.
- A calibration star's name may be cut short if it has a tab or a control character in it.
- During a long search, a key that follows Esc within about 0.1 seconds can be read as Alt and that key. The filters then aren't cleared.
- Keys wait while calibration stars are being found, which takes seconds if there are tens of thousands of them.

## How long it takes
Every target is judged in every minute as the files are loaded. For 120,000 targets and a 100-day flight, that took 17 seconds on four cores, and 70 MB. With the shield's and the Moon's limits, and the Sun always up, it took 37 seconds and 85 MB.

A period is searched once, when its time is complete, and the other filters are then as quick as with none. With that catalog and flight, four hours took under 0.1 seconds. A period of months, as when only its start is typed, can take about as long as loading. Until it's done, the list says `Searching` and has no targets or tally, and Enter opens nothing. Keys are still answered, within about 0.1 seconds on four cores, and changing or clearing the period gives up the old search. The answer appears by itself.

Calibration stars are judged as you ask for them. With 60,000 of them and a window of 1,500 hours, widening the search to the whole sky took 8 seconds in all.

## What's proved
Stet's compiler proves the rules below for any catalog and any flight, though they don't rule out a crash. They're about how the program gets from the sky in each minute to its windows, gaps, list and calibration stars. The astronomy, matching names, reading what you type and drawing the answers on the screen are [only tested](#whats-only-tested).

**Minutes and windows**
- A minute is usable exactly when every limit that's set is met at its start. It's judged from the balloon's position in that minute, at the target's own coordinates.
- The optional limits are applied as you set them. The shield's range counts only while the Sun is above the Earth's edge, and the Moon's limit only while the Moon is. **That the elevation and Sun angle limits use your numbers, and that the Earth's edge blocks a target, is only tested.**
- An optional limit that's left out blocks nothing, and setting or tightening one never makes a minute usable. For the Moon, that takes it as given that a wider angle has a smaller cosine. Tightening the three required limits is only tested.
- A target's timeline covers every minute of the flight once. Each row names the limits that are broken throughout it, and no other limit is broken in it.
- A column of the chart's strip is marked as a window only if all of its minutes are usable. If none is, its mark is the first of S, D, F, U, M, B and L that blocks any of them. Which minutes go in a column is only tested.

**The totals**
- An opened target's totals are its own, for the whole flight. Its usable time is the number of its usable minutes.
- The time that an optional limit alone blocks is exactly the usable time that the target gains if that limit is left out. That each of the other totals is counted for the right limit is only tested.

**The list**

These speak of the period that's searched. **That it's the one that you typed is only tested,** unless both of its fields are empty.
- The list is never left over from earlier filters or an earlier period. It's empty until its period has been searched for every target, and each step of that search gets further. A filter that can't be read lists nothing, and so does a period whose end isn't after its start. That filters which are typed rightly are accepted is only tested.
- Each listed target passes the filters, has one window inside the period that's as long as you asked for, and is there once. Once the search is done, no such target is left out.
- A target's listed window is its longest inside the period. With both fields empty, it's the longest in the whole flight, whatever was typed before.
- The target that's opened is the one in the selected row. It opens at the row that holds all of its listed window, or if it has none, at the row in which the period starts.
- No period changes a target's own timeline or totals.

**Calibration stars**
- They're always for the window that's selected now, and the radius that's set now. A gap has none. If the window meets the period that the list was searched for, they're for the minutes that are in both, and that part is the window that the next point speaks of.
- Each is marked as a calibrator, is within the radius, and is offered once, with its own distance. Its time is its longest unbroken spell inside the window. A calibrator within the radius is left out only if it can't be seen in the window at all, or is the target itself.
- The target itself is never offered. That means its own row, and any other that has its name, apart from case and spaces, and is within 0.1° of it.
- A time is worded as "the whole window" exactly when it starts and ends with the window.

**The files**
- A CSV file that's accepted gives one target, or one point of the track, for each row. A quoted cell of several lines counts as part of one row. Catching stray quotes that join rows in that way is only tested.
- Every target has a name and coordinates that are in range, and the track's times only go forward.
- No target has a magnitude below -30 or above 40. A cell with such a number is read as no magnitude, and one with any other number as that number. That the target is given what was read is only tested.
- The flight has each whole minute of the track once, in order, and each is worked out from the two rows on either side of it.

## What's checked as it runs
The ranges of the limits are part of their type, so they're checked as the file is read. Indexes and arithmetic that the compiler can't prove safe are checked too, so that a slip panics and doesn't give a wrong answer.

## What's only tested
- **The astronomy** turns coordinates, positions and limits into the directions, sines and angles that the proofs start from. It's checked against worked examples in Meeus's *Astronomical Algorithms*, and agrees to 0.02° with a separate calculation for the years 2000 to 2050. The Moon is within 0.05° of the Sun in nine total eclipses, and agrees to 0.1° with a separate calculation for the same years. Azimuths from the Sun are checked by examples, and whole timelines for both sample flights against a separate calculation.
- **Reading the files** is tested for what each cell means, that a right file is accepted, and that a wrong one is refused with its place and reason. Generated catalogs and tracks are written in many layouts and read back, and then each column is made wrong in some row. Stray quotes are tried in any cell, and ignored columns are given repeated names. The limits are tried at and beyond each end of their ranges.
- **The unit of a right ascension** is tested on generated catalogs that are written in hours and in degrees, with and without the unit in the header. Each has to be read as it was meant, or refused if its numbers could be either, and a target has to have the same windows in both units.
- **The great circle and the climb** between two rows of the track are compared with a separate calculation.
- **The warning of holes in a track** is tested on generated tracks whose steps tie, or are within a second of 24 hours.
- **Reading what you type** is tested for what a length of time means, which minute a period's start or end names, that the list is searched for that period, and that case and spaces don't count in a name.
- **A long search** is tested to see that it goes on by itself, and that keys don't wait for it. A search that takes one target at a time is compared with a quick one, for generated keys and pauses. The built program's keys are timed with 120,000 targets and 45 days.
- **The screens** are tested to see that keys reach the filters and the selection, that a look at a target leaves those and the focus as they were, and that what's worked out is what's drawn. That takes in the wording of times, the order of the lists, which of two equal windows or spells is listed, when the stars are said to be `in period`, the tally and the chart. The list, a target's screen and its totals are compared with a plain model, for small generated flights, limits, periods and keys. That Ctrl-T shows the right values, and leaves the screen as it was, has examples only. So do the chart's curve and zoom.
- **A target's screen is tested for room.** Long names, gaps with six causes and the full key are tried at 80 by 24, to see that none is cut short. So are generated kinds, to see that one of up to 80 columns shows whole, and that none hides anything else.

## Changing it
AGENTS.md says where things are in the code, and NOTES.md has the rules that it has to keep. `stet prove --thorough` checks the proofs, and `stet test --thorough --scripts` runs the tests.
