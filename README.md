# Targets From the Balloon
Narrows a sky catalog to what a drifting balloon telescope can see, with the Sun, the horizon and the balloon itself in the way.
