# Reviews

## 2027-01-08, at 85fed12
**No bug found.**

### What I tried
All of it was on the built program, in a terminal.
- 30 random flights with random limits and four periods each, some across the new year, Feb 29 or longitude 180. All 3,600 listed times, their order and the 120 rows that Enter opened agreed with a separate calculation.
- About 65 odd files: cut short, doubled, with stray quotes, control characters, other line ends and encodings, coordinates at their edges, a pole, a leap second and a flight of one minute.
- Odd lengths of time, pasted periods, editing a period in place, and Esc, Enter and Ctrl-T in many orders. 1,800 random keys and clicks, with resizing, caused no panic.
- 120,000 targets on a 100-day flight, with and without the shield and the Moon. With a period set, the other filters stayed quick.

### For the owner to decide
These follow from rules or gaps that README.md or NOTES.md names, but could hurt a user. The worst is first.

1. **Calibration stars take no notice of the period.** On the sample flight, set `Dec 25 06:00` to `Dec 25 10:00`, open Ankaa and press `+` three times. Achernar is offered as `Dec 29 08:26 for 13h 10m`, and Diphda as `Dec 28 19:20 for 11h 18m`. Achernar can be seen for the whole shift and Diphda for none of it, and this screen can't tell you that. Should a star's time be given for the period?
2. **Typing a shift in Tab's order stalls a large catalog.** With 120,000 targets and 100 days from Nov 10, Period start `Nov 25 06:00` held every key for 10 s, or 21 s with the shield and the Moon. Nothing on the screen says so, and Ctrl-C waits too. The four-hour period that was wanted then took 0.15 s. Clearing Period end to type the next shift's stalls it again. Should a long search give way to the next key?
3. **A window's last minute can end over 1° outside the shield's range,** where README.md gave about 0.25° for any limit. Hold the balloon at -44.7, 169.2 and 33,500 m from 00:00 to 03:00 on 2027-04-16, with elevations 20 to 80, a Sun angle of 45, and a target at `ra_deg` 24, `dec` -56. Azimuths 90 to 182 and 90 to 183 both give 47m from 00:00. Should a minute have to meet the limits at its end too?
4. **A file that's cut inside its last cell loads without warning.** Drop the last three bytes of samples/track.csv, and the last altitude is 384 m. With `min_altitude_m` 30000, Menkent then has 283h 14m, and not 288h 00m. Should a last line with no line end be warned of?
5. **Some right ascensions in the wrong unit still load.** `10:41:05` under `ra_deg` is read as hours, 160.27°, though the header says degrees. And `6.7525` under `ra` is read as degrees, if another row has `120.9`. Should the first be refused?
6. **Ditto marks can still hide rows, if those rows lack their last cells.** Under the usual header with `,notes,more` added, the three lines `A,star,100,-40,1,yes,"`, `B,star,100,-40,1,yes` and `C,star,100,-40,1,yes,",x` load as the one target A. Should every cell of several lines be refused?
