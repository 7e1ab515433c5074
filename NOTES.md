# Notes

## Open questions
None.

## What must always hold
1. Hitched carts always stay the same distance apart.
2. The carts keep the order that they were hitched in, and only a delivery unhooks one: the last.
3. A delivery counts exactly when the last cart is stopped inside its own bay and lined up, while
   no cart is waiting and no undelivered cart's flight has closed.
4. Every bag is delivered, aboard or spilled. None appears or vanishes, even in a hitching.
5. No vehicle drives through a wall, a truck, a waiting cart or the string.
6. The ghost drives just as I did, and a worse shift never replaces it.
7. Every shift can be finished in time, and Red-eye with no spills, in at least two hitching orders.
8. With nothing in its way, the string can always be pulled forward out of a fold.
9. A best run that's saved with its result keeps that score until it's beaten, and any ghost that's
   seen drives to its saved result.
10. A waiting cart joins the string exactly when I'm stopped in reach of it and it has room. Until
    then it never moves or spills.
11. A bag is picked up only by a press of g, one for each press, and only within reach of the stopped
    tractor.
12. A bag never ends up on another cart than its own.
13. A shift in which I never press g goes exactly as it did before there was a g.
14. While the shift is on, every bag that I could pick up by stopping shows white, and no other does.
15. I'm told to restart when the string can never move again, and never while it can.

## Other rules
- The string grows from shift to shift, from one cart to tonight's four, and shrinks within a shift.
  Any of the five shifts can be played at once. A win at Tonight doesn't lead on to Red-eye.
- The shift ends when any undelivered cart's flight closes, and what's on the carts, hitched or
  waiting, counts as aboard. The traffic and the last call follow the undelivered flight that closes
  first. The lit bay is the last cart's, once none is waiting, and flashes only for its own flight.
- Drawbars aren't solid, so the corner of a stack or a truck can cross one.
- A cart is inside its bay when all four corners are, and lined up within 15 degrees, tail first.
- The clock starts when a gear is first selected. The flights are 50 (D), 60 (C), 50 (B) and 45 (A)
  seconds apart, so time that's saved carries over. In Red-eye they close at 3:00 (C), 3:45 (D),
  4:30 (A) and 5:15 (B).
- Esc does what p does, however soon another key follows, and that key counts too. So Alt with a key may
  pause.
- A cart that's folded past 60 degrees spills a bag every 0.6 seconds while the string rolls, and
  carts that are folded at once spill together. A bump or a jackknife at more than first gear's forward
  speed spills one from the last cart. An empty cart still has to be delivered.
- A bump, a jackknife, a hitching or a delivery puts the lever at stop. A glancing touch scrapes along
  a wall, but not along a truck or a waiting cart.
- The marks play the next seven meters in advance, trucks and all, and end early at a bump, a hitching,
  a delivery or a flight's closing. While the lever is at stop, they show what first reverse gear would
  do. The tractor has marks of its own only while it's bare.
- When the marks foresee a spill, some of the red always shows, unless white bags cover it all. Only if
  none would show is it drawn over what's solid. It spares letters and bags, unless they're all that it
  lies under, and then takes one cell.
- In reverse, the hitches between carts are sprung, so a gentle bend holds and a hard one buckles.
- A hitch's stop is at about 93 degrees. In reverse that's a jackknife. Going forward, the hitch hauls
  its cart round, and only a wall, a stack, a truck, a waiting cart or two vehicles that aren't
  hitched to each other stop the string. The bump is named for what the hauled string would hit.
- Any string, even a bare tractor, can be wedged so that it can't move either way, against an obstacle
  or a truck that it has trapped. The dashboard then says to restart, at once and until the shift ends.
  It says nothing of a string that can still rock a little, or that's going to hitch or deliver a cart.
- A string is wedged by a truck if it would be held until a flight closes. But a truck that would let go
  within five seconds is only passing, even if the flight closes first.
- Trucks never hit the string or a waiting cart. They stop, honk for two seconds and turn back.
  Nothing is random.
- Trucks come and go through the building, at the ends of their lanes.
- The best run has the most carts, then the most bags, then the earliest last delivery. A tie keeps
  the old ghost. A missed flight still leaves a ghost, but a shift that's abandoned doesn't.
- A run has old rules if its keys now give any cart another time or other bags, even at the same score.
  The report of a race against it says "best run" for "ghost" throughout, even if it was beaten.
- A ghost's carts have their letters in lower case, except under what's drawn solid, which includes
  drawbars and the bays' lines. Its waiting carts aren't drawn.
- A saved result is damaged unless it has each of the shift's carts, with twelve bags each, none of
  them aboard a delivered cart or delivered from an undelivered one. No two deliveries are at once, and
  none is made when a closing would have ended the shift. Except in Red-eye, they run from the last
  cart forward. No time is refused as too quick.
- A ghost file that can't be read stops the game from starting, and is left alone. Games that share
  a file keep each other's better runs.
- If the ghost file is a link, it's the folder of its target that has to exist. If that's missing, the
  reason given is "no such file or folder", at the start or at a save.

## Picking up bags
- A bag is in reach within three meters of the middle of the tractor's body, whatever is in between.
  The nearest goes first. A tie goes to the earlier letter, and then to the earlier spill.
- Once a cart is delivered, its spilled bags stay down for good. They're never white, and g passes
  over them for the nearest bag of a cart that's still hitched.
- Standing still is a speed of 0, wherever the lever is. Before the clock starts, in a pause and once
  the shift is over, g does nothing.
- The dashboard's answer to g ranks with the news of a bump, and the later of the two is shown. So
  "Wedged!" and Red-eye's advice on hitching come before it, though the bag is still picked up.
- Every bag in reach is white, even while the string rolls or the game is paused, but none is once the
  shift is over. A white bag shows over whatever shares its cell, and bags in one cell show as one.
- Any other bag can be hidden by a vehicle, a drawbar, a stack, a truck's name, a ghost's letter or the
  only red cell of a warning, but never by a bay's line. A bag that fell inside the wall is drawn at the
  nearest place on the apron, and its reach is measured to where it fell.
- A ghost picks up its own bags, never mine. A g that picks up nothing isn't saved with it.

## Red-eye
- The tractor starts bare, and spills nothing while it is. The four carts wait on fixed stands outside
  the bays, with 1.5 meters free around each. Backing straight from the start reaches none.
- A cart is in reach when the rearmost coupling is within 1.5 meters of its eye, which is four meters
  ahead of its own coupling, and the rearmost vehicle faces within 30 degrees of its way.
- A cart that's hitched slides to its distance and keeps its heading, and nothing else moves. It needs
  room only where it ends up.
- The dashboard has a second line, for how many carts are waiting. It says to hitch the rest whenever
  the rearmost vehicle is inside any bay too early. That, and what it says of a cart in reach, come
  before the news of a bump.
- The hitching order isn't part of a saved result.
