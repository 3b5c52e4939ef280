# Targets From the Balloon
Narrows a sky catalog to what a drifting balloon telescope can see, with the Sun, the horizon and the balloon itself in the way. Opening a target shows its height through the flight, the cause of each gap, and the nearby calibration stars that share each window.

    stet build
    tmp/main samples/catalog.csv samples/track.csv samples/limits.json

The samples are an invented 12-day flight around Antarctica and 70 well-known objects. Their positions and magnitudes are approximate, so don't point a telescope by them. Type `sirius`, and press Enter and then `z`:

    Sirius                                  star  mag -1.46  RA 101.29°  Dec -16.72°
    11 windows. The longest is 10h 44m.
     55° ⡀⡀⡀⡀⡀⡀⡀⡀⡀⡀⡀⡀⡀⡀⡀⡀⡀⡀⡀⡀⡀⡀⡀⡀⡀⡀⡀⡀⡀⡀⡀⡀⡀⡀⡀⡀⡀⡀⡀⡀⡀⡀⡀⡀⡀⡀⡀⡀⡀⡀⡀⡀⡀⡀⡀⡀⡀⡀⡀⡀⡀⡀⡀⡀⡀⡀⡀⡀⡀⡀⡀⡀⡀⡀⡀


                                           ⣀⣀⣀⣀⣀⣀⣀
                              ⣀⣀⣠⠤⠤⠖⠒⠒⠋⠉⠉⠉⠉⠁     ⠈⠉⠉⠉⠉⠙⠒⠒⠲⠤⠤⣄⣀⣀
     20° ⠂⠂⠂⠂⠂⠂⠂⠂⠂⠂⠂⠂⢀⣀⣠⠤⠤⠖⠒⠋⠉⠁⠂⠂⠂⠂⠂⠂⠂⠂⠂⠂⠂⠂⠂⠂⠂⠂⠂⠂⠂⠂⠂⠂⠂⠂⠂⠂⠂⠂⠂⠂⠂⠈⠉⠙⠒⠒⠦⠤⣄⣀⡀⠂⠂⠂⠂⠂⠂⠂⠂⠂⠂⠂⠂
           ⢀⣀⣀⣠⠤⠤⠖⠒⠚⠉⠉                                                 ⠉⠉⠓⠒⠲⠤⠤⣄⣀⣀⡀
      0° ⠉⠉⠉                                                                     ⠉⠉⠉
         LLLLLLLLLLLLLLLLLL▒█████████████████████████████████████▒LLLLLLLLLLLLLLLLLL
                           ▔▔▔▔▔▔▔▔▔▔▔▔▔▔▔▔▔▔▔▔▔▔▔▔▔▔▔▔▔▔▔▔▔▔▔▔▔▔▔
         └Dec 21 06:03    └Dec 21 10:54    └Dec 21 15:46    └Dec 21 20:38
           █ window  L too low  B behind balloon  S near Sun  ▒ partly usable
    ╭ Windows and gaps (UTC) ────────────────────────╮╭ Calibrators within 15° ────╮
    │Dec 20 03:00   6h 23m too low                  ┃││Wezen        11.1° mag 1.83 │
    │Dec 20 09:23  10h 37m window                   ┃││ the whole window           │
    │Dec 20 20:00  15h 25m too low                   ││Adhara       12.6° mag 1.50 │
    │Dec 21 11:25  10h 44m window                    ││ the whole window           │
    │Dec 21 22:09  15h 23m too low                   ││Mirzam        5.5° mag 1.98 │
    │Dec 22 13:32  10h 40m window                    ││ Dec 21 11:25 for 10h 42m   │
    │Dec 23 00:12  15h 34m too low                   ││                            │
    ╰────────────────────────────────────────────────╯╰────────────────────────────╯
    z whole flight  + farther  - nearer  escape back  ctrl+q quit

## Keys
It's laid out for a terminal of 80 by 24 or more. All times are in UTC, and Ctrl-Q quits.

| In the list | |
|-|-|
| Tab, Shift-Tab | Move between the four filters below |
| Name | Every word that you type has to be in the name. Case and spaces don't count |
| Kind | Left and Right go through the catalog's kinds |
| Faintest mag | Such as `6.5`. This leaves out targets that have no magnitude |
| Unbroken time | Such as `90` (minutes), `2h30` or `3d`. With `0`, targets that are never visible are listed too, so you can see why |
| Up, Down, Page Up, Page Down, Enter | Choose a target and open it |
| Ctrl-O | Order by longest window, brightness or name |
| Esc | Clear the filters |

| In a target | |
|-|-|
| Up, Down | Choose a window or a gap |
| `z` | Zoom the chart to that one, and back |
| `+`, `-` | Look farther or nearer for calibration stars |
| Tab | Move to the calibration stars to scroll them, and back |
| Esc | Go back to the list |

## The files
The two CSV files need a header with these columns, in any order. Other columns are ignored.

| Catalog | |
|-|-|
| `name`, `kind` | Any text on one line |
| `ra`, `dec` | J2000. Either degrees, or hours and degrees as `06:45:09` and `-16:42:58`, with colons or spaces |
| `magnitude` | A number, or empty |
| `calibrator` | `yes` for a calibration star, and otherwise `no` or empty |

| Track | |
|-|-|
| `time` | Such as `2027-12-20T03:00:00Z`, or with an offset. Each row has to be later than the last |
| `latitude`, `longitude` | Degrees north and east |
| `altitude_m` | Meters above sea level |

The limits are a JSON file, in degrees, and all three are required.

| Limit | A minute that breaks it is marked |
|-|-|
| `min_elevation_deg` | `too low`. It may be negative, but anything below the Earth's edge is too low as well |
| `max_elevation_deg` | `behind balloon` |
| `min_sun_angle_deg` | `near Sun` |

Every target is judged in every minute as the files are loaded. For 120,000 targets and a 100-day flight, that took 22 seconds on four cores, and 70 MB.

## What's proved
These hold for any catalog and any flight, given the directions of the target, the zenith and the Sun, and the sines and cosine that stand for the limits in each minute.
- A minute is usable exactly when all three limits are met.
- Each target that the search returns passes the other filters, and has one window as long as was asked for. A target that passes them is left out only if it has no such window.
- A target's timeline covers every minute of the flight once. Each row's label names the limits that are broken in every one of its minutes, and no others.
- Each calibration star that's found for a window is marked as one, is within the radius, and is visible throughout its given time, which is inside the window. Such a star is left out only if it shares no minute of the window.

## What's only tested
- **The astronomy,** which supplies those directions and limits. It's checked against worked examples in Meeus's *Astronomical Algorithms*, and agrees to 0.02° with a separate calculation for the years 2000 to 2050. It allows for precession, but not for nutation, aberration, refraction or proper motion, so leave some margin in your limits.
- Reading the files and the typed filters, and placing the balloon between the track's rows.
- The screens: that they show the current search and window, the order of the lists, and the chart.
