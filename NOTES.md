# Notes

## Open questions
None.

## What must always hold
1. Hitched carts always stay the same distance apart.
2. The carts keep their order, and only a delivery unhooks one: the last.
3. A delivery counts exactly when the last cart is stopped inside its own bay and lined up, before
   its flight closes.
4. Every bag is delivered, aboard or spilled. None appears or vanishes.
5. No vehicle drives through a wall, a truck or the string.
6. The ghost drives just as I did, and a worse shift never replaces it.
7. Every shift can be finished in time.
8. With nothing in its way, the string can always be pulled forward out of a fold.
9. A best run that's saved with its result keeps that score until it's beaten, and any ghost that's
   seen drives to its saved result.

## Other rules
- The string grows from shift to shift, from one cart to tonight's four, and shrinks within a shift.
  Any of the four shifts can be played at once.
- A missed flight ends the shift, and what's on the carts counts as aboard.
- Drawbars aren't solid, so the corner of a stack or a truck can cross one.
- A cart is inside its bay when all four corners are, and lined up within 15 degrees, tail first.
- The clock starts when a gear is first selected. The flights are 50 (D), 60 (C), 50 (B) and 45 (A)
  seconds apart, so time that's saved carries over.
- A cart that's folded past 60 degrees spills a bag every 0.6 seconds while the string rolls, and
  carts that are folded at once spill together. A bump or a jackknife at more than first gear's forward
  speed spills one from the last cart. Spilled bags can't be picked up, and an empty cart still has to
  be delivered.
- A bump, a jackknife or a delivery puts the lever at stop. A glancing touch scrapes along a wall.
- The marks play the next seven meters in advance, trucks and all, and end early at a bump, a delivery
  or the flight's closing. While the lever is at stop, they show what first reverse gear would do.
- In reverse, the hitches between carts are sprung, so a gentle bend holds and a hard one buckles.
- A hitch's stop is at about 93 degrees. In reverse that's a jackknife. Going forward, the hitch hauls
  its cart round, and only a wall, a stack, a truck or two vehicles that aren't hitched to each other
  stop the string. The bump is named for what the hauled string would hit.
- A string of three or four carts can be wedged against an obstacle so that it can't move either way.
  The dashboard then says to restart. It says nothing of a string that can still rock a little.
- Trucks never hit the string. They stop, honk for two seconds and turn back. Nothing is random.
- Trucks come and go through the building, at the ends of their lanes.
- The best run has the most carts, then the most bags, then the earliest last delivery. A tie keeps
  the old ghost. A missed flight still leaves a ghost, but a shift that's abandoned doesn't.
- A run has old rules if its keys now give any cart another time or other bags, even at the same score.
- A saved result is damaged unless it has each of the shift's carts, with twelve bags each, none of
  them aboard a delivered cart or delivered from a hitched one. Its deliveries have to run from the last
  cart forward, at rising times, each before its flight closes. No time is refused as too quick.
- A ghost file that can't be read stops the game from starting, and is left alone. Games that share
  a file keep each other's better runs.
- If the ghost file is a link, it's the folder of its target that has to exist.
