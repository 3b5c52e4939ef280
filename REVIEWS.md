# Reviews

## 2027-01-08, at 85fed12
**No bug found.**

### What I tried
All of it was on the built program, in a terminal.
- 30 random flights with random limits and four periods each, some across the new year, Feb 29 or longitude 180. All 3,600 listed times, their order and the 120 rows that Enter opened agreed with a separate calculation.
- About 65 odd files: cut short, doubled, with stray quotes, control characters, other line ends and encodings, coordinates at their edges, a pole, a leap second and a flight of one minute.
- Odd lengths of time, pasted periods, editing a period in place, and Esc, Enter and Ctrl-T in many orders. 1,800 random keys and clicks, with resizing, caused no panic.
- 120,000 targets on a 100-day flight, with and without the shield and the Moon. With a period set, the other filters stayed quick.

### For the owner to decide
These follow from rules or gaps that README.md or NOTES.md names, but could hurt a user. The worst is first.

1. **Calibration stars take no notice of the period.** On the sample flight, set `Dec 25 06:00` to `Dec 25 10:00`, open Ankaa and press `+` three times. Achernar is offered as `Dec 29 08:26 for 13h 10m`, and Diphda as `Dec 28 19:20 for 11h 18m`. Achernar can be seen for the whole shift and Diphda for none of it, and this screen can't tell you that. Should a star's time be given for the period?
2. **Typing a shift in Tab's order stalls a large catalog.** With 120,000 targets and 100 days from Nov 10, Period start `Nov 25 06:00` held every key for 10 s, or 21 s with the shield and the Moon. Nothing on the screen says so, and Ctrl-C waits too. The four-hour period that was wanted then took 0.15 s. Clearing Period end to type the next shift's stalls it again. Should a long search give way to the next key?
3. **A window's last minute can end over 1° outside the shield's range,** where README.md gave about 0.25° for any limit. Hold the balloon at -44.7, 169.2 and 33,500 m from 00:00 to 03:00 on 2027-04-16, with elevations 20 to 80, a Sun angle of 45, and a target at `ra_deg` 24, `dec` -56. Azimuths 90 to 182 and 90 to 183 both give 47m from 00:00. Should a minute have to meet the limits at its end too?
4. **A file that's cut inside its last cell loads without warning.** Drop the last three bytes of samples/track.csv, and the last altitude is 384 m. With `min_altitude_m` 30000, Menkent then has 283h 14m, and not 288h 00m. Should a last line with no line end be warned of?
5. **Some right ascensions in the wrong unit still load.** `10:41:05` under `ra_deg` is read as hours, 160.27°, though the header says degrees. And `6.7525` under `ra` is read as degrees, if another row has `120.9`. Should the first be refused?
6. **Ditto marks can still hide rows, if those rows lack their last cells.** Under the usual header with `,notes,more` added, the three lines `A,star,100,-40,1,yes,"`, `B,star,100,-40,1,yes` and `C,star,100,-40,1,yes,",x` load as the one target A. Should every cell of several lines be refused?

## 2027-01-08, a second review, at 40d2fc7
**Two bugs found,** one in a screen and a small one in a message. I found no wrong window or time.

### Bugs
1. **A long kind takes the chart, and some of a gap's causes, off a target's screen.** At 80 by 24, load this catalog with samples/night-track.csv and samples/night-limits.json. Type `gaia`, and press Enter and then Home.

       name,kind,ra_deg,dec,magnitude,calibrator
       Gaia DR3 5290720695824013440,eclipsing binary of W UMa type (contact binary),101.29,-16.72,9,
       Wezen,star,107.10,-26.39,1.83,yes

   - **Right:** the chart, the whole name and key, and a first gap of 15m `too low + daylight + below float + unshaded`, which is the gap shown when the kind is `star`. README.md allows any text on one line as a kind, and says that it's laid out for 80 by 24. SPEC.md asks for the height through the flight, and NOTES.md for the whole name and each cause of a gap (rule 4).
   - **What it did:** the name runs down the screen, one letter to a line, for 18 lines, and is still cut short. There's no chart, and the key and the declination are cut. Each panel has one line. The gap reads just `too low + daylight`, with no sign of the other two causes, and Down and Page Down go on to the next gap. In the window, Wezen is offered with its time out of sight.
   - On the sample flight, with this name, a kind of 41 characters leaves the curve one line, and 42 leaves no chart. At 120 by 24 it all shows.
2. **A limit that's written with a comma is refused without its name.** In samples/night-limits.json, write `30,000` for `min_altitude_m`, in the way that README.md and the program write that limit's range.
   - **Right:** a refusal that names `min_altitude_m`, as the one for `30km` does. README.md says that a file with a wrong value "is refused with that name".
   - **What it did:** it exits with 1, but says only `must be JSON, but has a syntax error at line 6, column 24`. A decimal comma, as in `"min_moon_angle_deg":0,3`, loses the name too.

### What I tried
All of it was on the built program, in a terminal. The first review checked the list, so I looked mostly elsewhere.
- A target's screen on 40 random flights from 2005 to 2045, with time offsets, rows between minutes, elevation limits below the Earth's edge, and shields that end at 0 or 360. A separate calculation agreed with the causes of 69,603 minutes (176 more were too near a limit to tell), the chart's curve and 658 calibration stars. The 3,000 columns of the strip, and the Ctrl-T totals, agreed with the timelines.
- Long names and kinds, Greek, Chinese and accented names, odd magnitudes, and about 20 odd limits files.
- Scrolling the calibration stars while the radius changes, clicks and pastes under Ctrl-T, and 25 runs of keys sent both at once and one at a time.
- Files reached through links and pipes, a catalog replaced while in use, Ctrl-Z and `fg`, SIGTERM, SIGHUP and SIGINT.
- 2.5 million targets of 3,000 kinds on the night flight, which loaded in about 4 s, and a 12-day track with a row for each second.

### For the owner to decide
These follow from the rules as they're written, but could hurt a user. The first review's six are still open.

1. **Days that are missing from a track are filled in without warning.** Drop the rows of Dec 24 to 27 from samples/track.csv. The great circle then cuts toward the pole, and Wezen is listed with 73h 24m unbroken, and not 19h 56m. Should a long step between two rows be warned of?
2. **A magnitude that stands for "unknown" is taken as real.** A row with `-99` passes Faintest mag `2`, and is listed as the brightest. Should an impossible magnitude be refused?
3. **Kinds that differ only near their ends look alike in the list.** At 80 by 24, `active galactic nucleus type 1` and `active galactic nucleus type 2` are both `active galactic …` in the list, and the Kind filter stops at `active galactic n…`, so you can't see which you chose. Should the chosen kind show in full?
