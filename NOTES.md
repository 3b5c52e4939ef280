# Notes

## Open questions
- Should a calibration star's name always show whole if it has a tab or a control character in it? Those aren't counted when its panel decides whether the name needs lines of its own, so such a name can be cut with `…`. Measuring it by `tui.display_width` in `calibrator_rows` would mend that, but would change what's on the screen.

## Rules that must always hold
1. **Usable minutes.** A minute is offered as usable only if, from where the balloon is in that minute, the target is high enough, clear of the balloon and far enough from the Sun, and the limits on daylight, float, the Sun shield and the Moon are met, if they're set. Setting or tightening a limit never makes a minute usable, and a limit that's left out blocks nothing.
2. **A target's windows, gaps and totals.** Every minute of the flight is in a window or a gap, and every gap names each limit that's broken in it, and no other. The time that daylight, float, the shield or the Moon alone blocks is exactly the usable time that the target gains if that limit is left out. A period never changes a target's own windows, gaps or totals.
3. **The list.** It answers for the period that's typed now, which is the whole flight if Period start and Period end are both empty. It never shows targets or times from an earlier period or an unfinished search, and once the search is done, no target that passes my filters is kept from me. When I ask for unbroken time, every target that I'm shown has one window that long inside the period. Separate windows are never added together.
4. **Calibration stars.** A star that's offered for a window is near the target, and can be seen for all of the time that's shown. That time is inside the window, and inside my period too if the window meets it. No nearby calibration star that can be seen then is kept from me, except that no star is offered as its own calibrator.
5. **The files.** A file that's wrong is refused, with the place and the reason. Nothing in it is skipped or guessed. So a catalog whose plain right ascensions could all be hours loads only if its header gives the unit, and a target has the same windows whether its position is written in hours or in degrees.

## Other rules
- The flight's minutes are the UTC minutes that lie wholly within the track.
- Between two rows of the track, the balloon follows a great circle at a steady speed and climbs at a steady rate.
- A track is refused if two neighboring rows are a year or more apart, which is taken for a mistyped year, or at opposite points of the Earth. So is an altitude outside -500 to 100,000 m, which is likely to be in feet.
- A hole in the track is measured by its two rows' exact times, so 24 hours and a second is one. The warning drops their seconds. Of several holes, it gives the longest, or the earliest of those that tie, and counts the others, as `(and 2 more)`.
- A cell in a column that's ignored may run over several lines. But if two of those lines each have enough commas to be a row, they're taken for rows between stray quotes, such as ditto marks, and the file is refused.
- A column's name may be in any case. A message about a cell, in either file, spells it as the header does.
- Two kinds are one if they differ only in case, in the sort or number of spaces between their words, or in how an accent is encoded.
- The lowest elevation has to be under the highest, and the highest has to be under 90°.
- Azimuths 0 and 360 are one direction, so a target that's straight toward the Sun meets a range that has either. With the Sun or the target straight overhead, or the target straight below, there's no azimuth, and the limit is broken.
- A value that's exactly at a limit meets it. An altitude may be a billionth of a meter short, since one between two rows of the track is rounded.
- A gap whose causes change is shown as a row for each set of causes. They come in this order: too low, behind balloon, near Sun, daylight, below float, unshaded, near Moon. A row or the chart's key that's too long for one line is broken between causes.
- The list cuts a long name short, and the target's own screen shows all of it. If the name, kind, magnitude and coordinates don't fit on one line there, the kind gets a line of its own above the chart, and is cut with `…` if it's wider than the screen.
- Of a target's windows that tie for the longest in the period, the list gives the earliest. A window that crosses an end of the period is cut there before it's measured.
- A period's time needs the month's three letters, and two digits each for the hour and the minute, so `Dec 25 6:00` and a half-typed `Dec 25 06:0` can't be read. In a flight of over a year, each field means the first such time, whatever the other holds. The flight's own end can only end a period.
- The list says `not then` and `not visible then` whenever a period is typed, even one that's the whole flight.
- A long search goes on under Ctrl-T, and while another filter can't be read, when the list says both `Searching` and what to type. It rests while the period itself can't be read, and carries on if the same period comes back.
- After Esc from a target, the cursor is at the end of the text of the filter that has the focus.
- If a filter can't be read, the list says what to type. If there are several, it speaks of the first in Tab's order.
- A typed length of time is rounded up to a whole minute. Its last number may leave out the unit only if it's alone or follows hours, so `1d12` can't be read.
- Targets that tie in the list's order stay in the catalog's order. By brightness, those with no magnitude come last.
- Calibration stars are looked for within 15° each time that a target is opened, whatever the list's filters are. Those that last for the whole window come first, and then the nearest. Of a star's spells that tie for the longest, it's given the earliest. If the period cuts the window, that order and that spell go by the part inside it.
- A row with the target's name is taken for the target itself even if it's exactly 0.1° away, or if an accent in the name is encoded another way. It's still listed, and offered for other targets if it's marked as a calibrator.
- The chart's key has the marks of the limits that are set, and no others.
- While Ctrl-T shows the limits, no key reaches the screen under them.
