# Notes

## Open questions
- **Does the Sun limit still apply when the Sun has set?** The brief says that every limit has to be met, so it does. On a night flight this gives up some sky near the horizon, but it never offers a minute that isn't safe.
- **Does a calibration star have to be visible for all of the window?** A neighbor rises and sets a little before or after its target, so few are. A star that shares only part of the window is listed too, with the part that it shares.

## Rules that must always hold
1. A minute is offered as usable only if, from where the balloon is in that minute, the target is high enough, clear of the balloon and far enough from the Sun.
2. When I ask for unbroken time, every target that I'm shown has one window that long. Separate windows are never added together.
3. No target that passes my filters is kept from me.
4. Every minute of the flight is in a window or a gap, and every gap names each limit that's broken in it, and no other.
5. A calibration star that's offered for a window is near the target, and can be seen for all of the time that's shown, which is inside that window.
6. A file that's wrong is refused, with the place and the reason. Nothing in it is skipped or guessed.
