# Notes

## Open questions
None.

## Rules that must always hold
1. A minute is offered as usable only if, from where the balloon is in that minute, the target is high enough, clear of the balloon and far enough from the Sun, and the limits on daylight, float, the Sun shield and the Moon are met, if they're set.
2. When I ask for unbroken time, every target that I'm shown has one window that long, inside the period if I've set one. Separate windows are never added together.
3. No target that passes my filters is kept from me, once the search for my period is done.
4. Every minute of the flight is in a window or a gap, and every gap names each limit that's broken in it, and no other.
5. A calibration star that's offered for a window is near the target, and can be seen for all of the time that's shown, which is inside that window.
6. A file that's wrong is refused, with the place and the reason. Nothing in it is skipped or guessed.
7. The unit of a right ascension is never guessed: a catalog whose plain numbers could all be hours loads only if its header gives the unit.
8. A target has the same windows whether its position is written in hours or in degrees.
9. No star is offered as its own calibrator, and no other star is lost by that.
10. Setting or tightening a limit never makes a minute usable. A limit that's left out blocks nothing.
11. The time that daylight, float, the shield or the Moon alone blocks is exactly the usable time that the target gains if that limit is left out.
12. With Period start and Period end both empty, the list answers for the whole flight.
13. A period never changes a target's own windows, gaps or totals.
14. If a window meets my period, every star that's offered for it can be seen, inside both, for all of the time shown. No nearby calibration star that can be seen then is kept from me.
15. The list never shows targets or times from an earlier period or an unfinished search.

## Other rules
- The flight's minutes are the UTC minutes that lie wholly within the track. Each is judged at its start, and no margin is added to the limits.
- Between two rows of the track, the balloon follows a great circle at a steady speed and climbs at a steady rate.
- A track is refused if two neighboring rows are a year or more apart, which is taken for a mistyped year, or at opposite points of the Earth. So is an altitude outside -500 to 100,000 m, which is likely to be in feet.
- A hole in the track is measured by its two rows' exact times, so 24 hours and a second is one. The warning drops their seconds.
- A cell in a column that's ignored may run over several lines. But if two of those lines each have enough commas to be a row, they're taken for rows between stray quotes, such as ditto marks, and the file is refused.
- A column's name may be in any case. A message about a cell, in either file, spells it as the header does.
- Two kinds are one if they differ only in case, in the sort or number of spaces between their words, or in how an accent is encoded.
- The lowest elevation has to be under the highest, and the highest has to be under 90°.
- The Sun limit still applies when the Sun has set.
- Azimuths 0 and 360 are one direction, so a target that's straight toward the Sun meets a range that has either. With the Sun or the target straight overhead, or the target straight below, there's no azimuth, and the limit is broken.
- A value that's exactly at a limit meets it. An altitude may be a billionth of a meter short, since one between two rows of the track is rounded.
- The planets and mountains block nothing.
- A gap whose causes change is shown as a row for each set of causes. They come in this order: too low, behind balloon, near Sun, daylight, below float, unshaded, near Moon. A row or the chart's key that's too long for one line is broken between causes.
- The list cuts a long name short, and the target's own screen shows all of it. If the name, kind, magnitude and coordinates don't fit on one line there, the kind gets a line of its own above the chart, and is cut with `…` if it's wider than the screen.
- The list gives a target's longest window in the period, or the earliest of several that tie. A window that crosses an end of the period is cut there before it's measured.
- A target opens at the row that holds its listed window. That row is the whole window, even if the period cut it. With no window listed, it opens at the row in which the period starts.
- A period's time needs the month's three letters, and two digits each for the hour and the minute, so `Dec 25 6:00` and a half-typed `Dec 25 06:0` can't be read. In a flight of over a year, each field means the first such time, whatever the other holds. The flight's own end can only end a period.
- The list says `not then` and `not visible then` whenever a period is typed, even one that's the whole flight.
- A long search goes on under Ctrl-T, and while another filter can't be read, when the list says both `Searching` and what to type. It rests while the period itself can't be read, and carries on if the same period comes back.
- After Esc from a target, the focus is on the filter that had it, and the filters, the order and the selected row are as they were. The cursor is at the end of that filter's text.
- A filter that can't be read lists nothing, and says what to type. If there are several, it speaks of the first in Tab's order. A typed length of time is rounded up to a whole minute. Its last number may leave out the unit only if it's alone or follows hours, so `1d12` can't be read.
- Targets that tie in the list's order stay in the catalog's order. By brightness, those with no magnitude come last.
- Calibration stars are looked for within 15° each time that a target is opened, whatever the list's filters are. Those that last for the whole window come first, and then the nearest. One that shares only part of the window is listed with that part. One that's visible more than once in the window is given its longest spell, or the earliest of several that tie. If the period cuts the window, all of that goes by the part inside it.
- A row isn't offered for a target if it has the target's name and lies within 0.1° of it, or exactly that far. Names are the same if they differ only in case, in spaces or in how an accent is encoded. Both rows stay in the list, and each that's marked as a calibrator is offered for other targets.
- A column of the chart's strip is drawn as a window only if all of its minutes are usable. Where it has several causes, it shows the first of S, D, F, U, M, B and L. The key has the marks of the limits that are set, and no others.
- While Ctrl-T shows the limits, no key reaches the screen that was left, and it comes back with its cursor and its scrolling as they were. The totals are for the whole flight, whichever row is chosen or zoomed. Those for `too low` include the time behind the Earth's edge.
- It exits with 0 after Ctrl-Q, 130 after Ctrl-C, 1 for a wrong file or no terminal, and 2 for a wrong command line.
