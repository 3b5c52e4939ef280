# Targets From the Balloon
Narrows a sky catalog to what a drifting balloon telescope can see, with the Sun, the Moon, the horizon and the balloon itself in the way. Opening a target shows its height through the flight, the cause of each gap, and the nearby calibration stars that share each window.

    stet build
    tmp/main samples/catalog.csv samples/track.csv samples/limits.json

The samples are an invented 12-day flight around Antarctica and 70 well-known objects. Their positions and magnitudes are approximate, so don't point a telescope by them. Type `sirius`, and press Enter and then `z`:

    Sirius                                  star  mag -1.46  RA 101.29°  Dec -16.72°
    11 windows. The longest is 10h 44m.
     55° ⡀⡀⡀⡀⡀⡀⡀⡀⡀⡀⡀⡀⡀⡀⡀⡀⡀⡀⡀⡀⡀⡀⡀⡀⡀⡀⡀⡀⡀⡀⡀⡀⡀⡀⡀⡀⡀⡀⡀⡀⡀⡀⡀⡀⡀⡀⡀⡀⡀⡀⡀⡀⡀⡀⡀⡀⡀⡀⡀⡀⡀⡀⡀⡀⡀⡀⡀⡀⡀⡀⡀⡀⡀⡀⡀


                                           ⣀⣀⣀⣀⣀⣀⣀
                              ⣀⣀⣠⠤⠤⠖⠒⠒⠋⠉⠉⠉⠉⠁     ⠈⠉⠉⠉⠉⠙⠒⠒⠲⠤⠤⣄⣀⣀
     20° ⠂⠂⠂⠂⠂⠂⠂⠂⠂⠂⠂⠂⢀⣀⣠⠤⠤⠖⠒⠋⠉⠁⠂⠂⠂⠂⠂⠂⠂⠂⠂⠂⠂⠂⠂⠂⠂⠂⠂⠂⠂⠂⠂⠂⠂⠂⠂⠂⠂⠂⠂⠂⠂⠈⠉⠙⠒⠒⠦⠤⣄⣀⡀⠂⠂⠂⠂⠂⠂⠂⠂⠂⠂⠂⠂
           ⢀⣀⣀⣠⠤⠤⠖⠒⠚⠉⠉                                                 ⠉⠉⠓⠒⠲⠤⠤⣄⣀⣀⡀
      0° ⠉⠉⠉                                                                     ⠉⠉⠉
         LLLLLLLLLLLLLLLLLL▒█████████████████████████████████████▒LLLLLLLLLLLLLLLLLL
                           ▔▔▔▔▔▔▔▔▔▔▔▔▔▔▔▔▔▔▔▔▔▔▔▔▔▔▔▔▔▔▔▔▔▔▔▔▔▔▔
         └Dec 21 06:03    └Dec 21 10:54    └Dec 21 15:46    └Dec 21 20:38
           █ window  L too low  B behind balloon  S near Sun  ▒ partly usable
    ╭ Windows and gaps (UTC) ────────────────────────╮╭ Calibrators within 15° ────╮
    │Dec 20 03:00   6h 23m too low                  ┃││Wezen        11.1° mag 1.83 │
    │Dec 20 09:23  10h 37m window                   ┃││ the whole window           │
    │Dec 20 20:00  15h 25m too low                   ││Adhara       12.6° mag 1.50 │
    │Dec 21 11:25  10h 44m window                    ││ the whole window           │
    │Dec 21 22:09  15h 23m too low                   ││Mirzam        5.5° mag 1.98 │
    │Dec 22 13:32  10h 40m window                    ││ Dec 21 11:25 for 10h 42m   │
    │Dec 23 00:12  15h 34m too low                   ││                            │
    ╰────────────────────────────────────────────────╯╰────────────────────────────╯
    z whole flight  + farther  - nearer  escape back  ctrl+t limits  ctrl+q quit

There's also a two-day night flight from New Zealand, which uses all of the optional limits. Its track has only three rows, so the list warns of a hole in it:

    tmp/main samples/catalog.csv samples/night-track.csv samples/night-limits.json

## Keys
It's laid out for a terminal of 80 by 24 or more. All times are in UTC, and Ctrl-Q quits.

| In the list | |
|-|-|
| Tab, Shift-Tab | Move between the six filters below |
| Name | Every word that you type has to be in the name. Case and spaces don't count |
| Kind | Left and Right go through the catalog's kinds |
| Faintest mag | Such as `6.5`. This leaves out targets that have no magnitude |
| Unbroken time | Such as `90` (minutes), `2h30`, `3d` or `1d12h`. With `0`, targets that are never visible are listed too, so you can see why |
| Period start, Period end | A time in the flight, such as `Dec 25 06:00`. Case, extra spaces and the day's leading zero don't count. An empty one is the flight's own start or end, and the minute at Period end is left out |
| Up, Down, Page Up, Page Down, Enter | Choose a target and open it, at the window that's listed |
| Ctrl-O | Order by longest window, brightness or name |
| Ctrl-T | Show the limits |
| Esc | Clear the filters |

With a period, the list's times, order and tally are for that period alone, and a target that can't be seen in it is `not then`. A target's chart, windows, gaps and totals still cover the whole flight. But if the selected window is partly inside the period and partly outside, its calibration stars are for the part inside. Their panel then says `in period`, and gives each time with its start and length.

| In a target | |
|-|-|
| Up, Down | Choose a window or a gap |
| `z` | Zoom the chart to that one, and back |
| `+`, `-` | Look farther or nearer for calibration stars |
| Tab | Move to the calibration stars to scroll them, and back |
| Ctrl-T | Show the limits, with this target's totals |
| Esc | Go back to the list, in the filter and at the row where you left it |

Esc or Ctrl-T goes back from the limits. A target's totals are its usable time in the whole flight, the time that each limit blocks, and the time that it alone blocks. For an optional limit, that last is what you'd gain by leaving it out. **None of them is unbroken time.**

## The files
The two CSV files need a header of one line with these columns, in any order. Other columns are ignored.

| Catalog | |
|-|-|
| `name`, `kind` | Any text on one line |
| `ra`, `ra_deg` or `ra_hours` | J2000. A plain number, in the unit that's given below, or hours as `06:45:09`, with colons or spaces |
| `dec` | J2000, in degrees. A plain number, or as `-16:42:58`, with colons or spaces |
| `magnitude` | A number, or empty if there's none. A number below -30 or above 40, such as `-99`, also means none. **A stand-in within that range, such as `-9.99`, can't be noticed** |
| `calibrator` | `yes` for a calibration star, and otherwise `no` or empty |

The right ascension is read from the first of `ra`, `ra_deg` and `ra_hours`, in that order, that the header has, and the others are ignored. A plain number is degrees under `ra_deg`, and hours from 0 to 24 under `ra_hours`. Under `ra` it's degrees, but if that column has plain numbers and none is above 24, they could be hours, so the file is refused until you rename the column. That goes for a real field near 0h too. **Hours that are mixed with larger numbers in degrees can't be noticed,** and are read as degrees.

| Track | |
|-|-|
| `time` | Such as `2027-12-20T03:00:00Z`, or with an offset. Each row has to be later than the last |
| `latitude`, `longitude` | Degrees north and east |
| `altitude_m` | Meters above sea level |

If two neighboring rows are more than 24 hours apart, the list always shows a warning, such as `The track has no rows from Dec 23 21:00 to Dec 28 03:00`. With several such holes, it gives the longest, or the earliest of those that tie, and counts the others, as `(and 2 more)`. The track still loads, and the balloon is taken to follow a great circle across each hole, so the windows there may be far from the real ones. **A hole of 24 hours or less isn't noticed.**

The limits are a JSON file. These three are required, and are in degrees.

| Limit | A minute that breaks it is marked |
|-|-|
| `min_elevation_deg` | `too low`. It may be negative, but anything below the Earth's edge is too low as well |
| `max_elevation_deg` | `behind balloon` |
| `min_sun_angle_deg` | `near Sun` |

These are optional, and one that's left out isn't applied.

| Limit | Range | A minute is marked | If |
|-|-|-|-|
| `max_sun_elevation_deg` | -90 to 90 | `daylight` | The Sun's center is higher than this above the horizontal |
| `min_altitude_m` | -500 to 100,000 | `below float` | The balloon is lower than this |
| `min_sun_azimuth_deg` and `max_sun_azimuth_deg` | 0 to 360 | `unshaded` | The target's azimuth from the Sun is outside this range, while the Sun's center is above the Earth's edge |
| `min_moon_angle_deg` | 0 to 180 | `near Moon` | The target is nearer than this to the Moon's center, while that's above the Earth's edge |

Facing the Sun, azimuth 90 is to your right and 180 is behind you. Give both azimuths or neither, with the first under the second. The Moon is placed as seen from the balloon, to 0.1°, and its phase doesn't matter. A file with an unknown name or a wrong value, `null` included, is refused with that name.

No margin is added to the limits, and a minute is judged at its start. So in a window's last minute, a target can drift about 0.25° past an elevation limit, and if it's high in the sky, 1° or more past the shield's range.

Every target is judged in every minute as the files are loaded. For 120,000 targets and a 100-day flight, that took 17 seconds on four cores, and 70 MB. With the shield's and the Moon's limits, and the Sun always up, it took 37 seconds and 85 MB. Calibration stars are judged as you ask for them. With 60,000 of them and a window of 1,500 hours, widening the search to the whole sky took 8 seconds in all.

A period is searched once, when its time is complete, and the other filters are then as quick as with none. With that catalog and flight, four hours took under 0.1 seconds. A period of months, as when only its start is typed, can take about as long as loading. Until it's done, the list says `Searching` and has no targets or tally, and Enter opens nothing. Keys are still answered, within about 0.1 seconds on four cores, and changing or clearing the period gives up the old search. The answer appears by itself.

## What's proved
These hold for any catalog and any flight, though they don't rule out a crash. They're about the answers that the program works out. The astronomy, matching names, reading what you type and drawing the answers on the screen are only tested, as the last section says.

**Minutes and windows**
- A minute is usable exactly when every limit that's set is met at its start. It's judged from the balloon's position in that minute, at the target's own coordinates.
- The optional limits are applied as you set them. The shield's range counts only while the Sun is above the Earth's edge, and the Moon's limit only while the Moon is. **That the elevation and Sun angle limits use your numbers, and that the Earth's edge blocks a target, is only tested.**
- An optional limit that's left out blocks nothing, and setting or tightening one never makes a minute usable. For the Moon, that takes it as given that a wider angle has a smaller cosine. Tightening the three required limits is only tested.
- A target's timeline covers every minute of the flight once. Each row names the limits that are broken throughout it, and no other limit is broken in it.
- A column of the chart's strip is marked as a window only if all of its minutes are usable. If none is, its mark is the first of S, D, F, U, M, B and L that blocks any of them. Which minutes go in a column is only tested.

**The totals**
- An opened target's totals are its own, for the whole flight. Its usable time is the number of its usable minutes.
- The time that an optional limit alone blocks is exactly the usable time that the target gains if that limit is left out. That each of the other totals is counted for the right limit is only tested.

**The list**

These speak of the period that's searched. **That it's the one that you typed is only tested,** unless both of its fields are empty.
- The list is never left over from earlier filters or an earlier period. It's empty until its period has been searched for every target, and each step of that search gets further. A filter that can't be read lists nothing, and so does a period whose end isn't after its start. That filters which are typed rightly are accepted is only tested.
- Each listed target passes the filters, has one window inside the period that's as long as you asked for, and is there once. Once the search is done, no such target is left out.
- A target's listed window is its longest inside the period. With both fields empty, it's the longest in the whole flight, whatever was typed before.
- The target that's opened is the one in the selected row. It opens at the row that holds all of its listed window, or if it has none, at the row in which the period starts.
- No period changes a target's own timeline or totals.

**Calibration stars**
- They're always for the window that's selected now, and the radius that's set now. A gap has none. If the window meets the period that the list was searched for, they're for the minutes that are in both, and that part is the window that the next point speaks of. **A window that's wholly outside your period has its own stars,** whose times are outside it too.
- Each is marked as a calibrator, is within the radius, and is offered once, with its own distance. Its time is its longest unbroken spell inside the window. A calibrator within the radius is left out only if it can't be seen in the window at all, or is the target itself.
- The target itself is never offered. That means its own row, and any other that has its name, apart from case and spaces, and is within 0.1° of it. Under another name, a star is taken for another star.
- A time is worded as "the whole window" exactly when it starts and ends with the window.

**The files**
- A CSV file that's accepted gives one target, or one point of the track, for each row. A quoted cell of several lines counts as part of one row. Catching stray quotes that join rows in that way is only tested, and can miss rows that have too few cells.
- Every target has a name and coordinates that are in range, and the track's times only go forward.
- No target has a magnitude below -30 or above 40. A cell with such a number is read as no magnitude, and one with any other number as that number. That the target is given what was read is only tested.
- The flight has each whole minute of the track once, in order, and each is worked out from the two rows on either side of it.

## What's checked as it runs
The ranges of the limits are part of their type, so they're checked as the file is read. Indexes and arithmetic that the compiler can't prove safe are checked too, so that a slip panics and doesn't give a wrong answer.

## What's only tested
- **The astronomy,** which turns coordinates, positions and limits into the directions, sines and angles that the proofs start from. It's checked against worked examples in Meeus's *Astronomical Algorithms*, and agrees to 0.02° with a separate calculation for the years 2000 to 2050. It allows for precession, but not for nutation, aberration, refraction or proper motion, so leave some margin in your limits. The Moon is within 0.05° of the Sun in nine total eclipses, and agrees to 0.1° with a separate calculation for the same years. Azimuths from the Sun are checked by examples, and whole timelines for both sample flights against a separate calculation.
- **What a cell means,** that a right file is accepted, and that a wrong one is refused with its place and reason. Generated catalogs and tracks are written in many layouts and read back, and then each column is made wrong in some row. Stray quotes are tried in any cell, and ignored columns are given repeated names. The limits are tried at and beyond each end of their ranges.
- **The unit of a right ascension.** Generated catalogs are written in hours and in degrees, with and without the unit in the header. Each has to be read as it was meant, or refused if its numbers could be either, and a target has to have the same windows in both units.
- **The great circle and the climb** between two rows of the track, against a separate calculation.
- **The warning of holes in a track,** on generated tracks whose steps tie, or are within a second of 24 hours.
- **Reading a typed length of time,** which minute a period's start or end names, that the list is searched for that period, and that case and spaces don't count in a name.
- **That a long search goes on by itself, and that keys don't wait for it.** A search that takes one target at a time is compared with a quick one, for generated keys and pauses. The built program's keys are timed with 120,000 targets and 45 days.
- **The screens:** that keys reach the filters and the selection, that a look at a target leaves those and the focus as they were, that what's worked out is what's drawn, the wording of times, the order of the lists, which of two equal windows or spells is listed, when the stars are said to be `in period`, the tally and the chart. The list, a target's screen and its totals are compared with a plain model, for small generated flights, limits, periods and keys. That Ctrl-T shows the right values, and leaves the screen as it was, has examples only. So do the chart's curve and zoom. Long names, gaps with six causes and the full key are tried at 80 by 24, to see that a target's screen cuts none short. So are generated kinds, to see that one of up to 80 columns shows whole, and that none hides anything else.
