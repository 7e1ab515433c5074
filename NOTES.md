# Notes

## Open questions
None.

## What must always hold
1. Hitched carts always stay the same distance apart.
2. The carts keep the order that they were hitched in, and only a delivery unhooks one: the last.
3. A delivery counts exactly when the last cart is stopped inside its own bay and lined up, while
   no cart is waiting and no undelivered cart's flight has closed.
4. Every bag is delivered, aboard or spilled. None appears, vanishes or ends up on another cart than
   its own, even in a hitching.
5. No vehicle drives through a wall, a truck, a waiting cart or the string.
6. The ghost drives just as I did, and any ghost that's seen drives to its saved result.
7. A best run keeps its saved score until it's beaten. A worse shift never replaces it.
8. Every shift can be finished in time, and Red-eye with no spills, in at least two hitching orders.
9. With nothing in its way, the string can always be pulled forward out of a fold.
10. A waiting cart joins the string exactly when I'm stopped in reach of it and it has room. Until
    then it never moves or spills.
11. A bag is picked up only by a press of g, one for each press, and only within reach of the stopped
    tractor.
12. While the shift is on, even in a pause, every bag that I could pick up by stopping shows white,
    over whatever shares its cell. No other bag is white, and none is once the shift is over.
13. I'm told to restart when the string can never move again, and never while it can.

## Other rules

### Shifts and flights
- Any of the five shifts can be chosen from the start. A win leads on to the shift with one more cart,
  so a win at Tonight doesn't lead on to Red-eye.
- The flights are 50 (D), 60 (C), 50 (B) and 45 (A) seconds apart, so time that's saved carries over.
  In Red-eye they close at 3:00 (C), 3:45 (D), 4:30 (A) and 5:15 (B).
- When a closing ends the shift, what's on the carts, hitched or waiting, counts as aboard.
- The traffic and the last call follow the undelivered flight that closes first. The lit bay is the
  last cart's, once none is waiting, and flashes only for its own flight.
- Esc does what p does, however soon another key follows, and that key counts too. So Alt with a key may
  pause.

### Driving
- In reverse, the hitches between carts are sprung, so a gentle bend holds and a hard one buckles.
- A hitch's stop is at about 93 degrees. In reverse that's a jackknife. Going forward, the hitch hauls
  its cart round, and only a wall, a stack, a truck, a waiting cart or two vehicles that aren't
  hitched to each other stop the string. The bump is named for what the hauled string would hit.
- A bump or a jackknife puts the lever at stop. A glancing touch scrapes along a wall, but not along a
  truck or a waiting cart.
- Trucks come and go through the building, at the ends of their lanes. One whose way is blocked stops,
  honks for two seconds and turns back. Nothing is random.
- Any string, even a bare tractor, can be wedged against an obstacle, or by a truck that would hold it
  until a flight closes. The advice to restart comes at once, and stays until the shift ends. It isn't
  given if the string can still rock a little, if it's going to hitch or deliver a cart, or if the truck
  would let go within five seconds, even if the flight closes first.

### Bags
- Carts that are folded at once spill together. A jackknife spills as a bump does, and a bare tractor
  spills nothing. An empty cart still has to be delivered.
- Whatever is between the tractor and a bag doesn't keep it out of reach. A tie for the nearest goes to
  the earlier letter, and then to the earlier spill.
- Standing still is a speed of 0, wherever the lever is.
- A bag that isn't white can be hidden by a vehicle, a drawbar, a stack, a truck's name, a ghost's letter
  or the only red cell of a warning, but never by a bay's line. Bags in one cell show as one.
- A bag that fell inside the wall is drawn at the nearest place on the apron, and its reach is measured
  to where it fell.

### The marks and the dashboard
- The marks play the next seven meters in advance, trucks and all, and end early at a bump, a hitching,
  a delivery or a flight's closing. While the lever is at stop, they show what first reverse gear would
  do. The tractor has marks of its own only while it's bare.
- When the marks foresee a spill, some of the red always shows, unless white bags cover it all. Only if
  none would show is it drawn over what's solid. It spares letters and bags, unless they're all that it
  lies under, and then takes one cell.
- The dashboard shows the latest news for two seconds: a bump, a hitching, a delivery or the answer to
  g. "Wedged!" and Red-eye's advice on hitching come before it, though g still picks up its bag.

### Red-eye
- The four carts wait on fixed stands. Backing straight from the start reaches none.
- A cart's eye is four meters ahead of its own coupling. A cart that's hitched slides to its distance,
  and needs room only where it ends up.
- The dashboard has a second line, for how many carts are waiting. Its advice on hitching speaks of a
  cart in reach, and says to hitch the rest whenever the rearmost vehicle is inside any bay too early.

### Ghosts and their file
- A missed flight still leaves a ghost, but a shift that's abandoned doesn't.
- A ghost picks up its own bags, never mine. A g that picks up nothing isn't saved with it.
- A ghost's carts have their letters in lower case, except under what's drawn solid, which includes
  drawbars and the bays' lines. Its waiting carts aren't drawn.
- A run has old rules if its keys now give any cart another time or other bags, even at the same score.
  The report of a race against it says "best run" for "ghost" throughout, even if it was beaten.
- A saved result is damaged unless it has each of the shift's carts, with twelve bags each, none of
  them aboard a delivered cart or delivered from an undelivered one. No two deliveries are at once, and
  none is made when a closing would have ended the shift. Except in Red-eye, they run from the last
  cart forward. No time is refused as too quick, and the hitching order isn't part of a result.
- A ghost file that can't be read stops the game from starting, and is left alone. Games that share
  a file keep each other's better runs.
- If the folder of the ghost file or of its link's target is missing, the reason given is "no such file
  or folder", at the start or at a save.
