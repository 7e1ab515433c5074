# Back Up the Baggage

A terminal game. Reverse an airport tractor and up to four luggage carts, and park the last cart at
its loading belt before its flight closes. Each delivery unhooks a cart, sharp folds spill bags, and
service trucks cut closer to the bay as time runs out. Your best run of each shift becomes a ghost to
race.

    stet build
    tmp/main                # ghosts last until you quit
    tmp/main ghosts.json    # ghosts are kept in this file

The file may be new, but the game won't start if its folder is missing, or that of a link's target.

It needs a terminal of 80 by 24 or more, whose font has Braille. A larger one gives a finer picture.

| Key | What it does |
|-|-|
| ← → | Turn the wheel a notch. It stays where you leave it |
| ↑ ↓ | Move the lever through two reverse gears, stop and two forward gears. Tap, don't hold |
| Space | Brake |
| c | Center the wheel |
| g | Pick up a spilled bag, while you're stopped |
| p or Esc | Pause |
| r, m, q | Restart the shift, go to the menu, quit |

The faint marks show where each cart will go if you leave the wheel alone, and turn red where it
would spill. If all the red is under the string, it's drawn on top. The bay turns white when the cart is
inside and lined up, and then you only have to stop.

A truck in your way will usually leave. If no wait would free you, the dashboard says to restart.

A spilled bag turns white within three meters of the tractor's middle, and then shows even under a
vehicle. Stop there and press g, and the nearest goes back on the cart that it fell from, while the
clock runs on. Fetch a cart's bags before you deliver it, since after that they stay down.

In Red-eye, the fifth shift, you start with a bare tractor and hitch the four carts yourself, in any
order. Back along a cart's dashed line toward its eye (○), and stop once the cart turns white. No belt
takes a cart until all four are hitched, and then the last hitched goes first. The shift ends when any
undelivered cart's flight closes, so look at the top line before you choose your order.

Each ghost is saved with its keys and its result: each cart's delivery time, and its bags delivered,
spilled and aboard. If a change to the game means that the keys no longer give that result, the menu
says "old rules" and no ghost drives. The result stays your best until you beat it, and your deliveries
are still timed against it.

A file from before results were saved still opens, but each of its ghosts takes the result that it now
drives to, which may be worse than the one you got. The next save writes that, and from then on those
earlier versions refuse the file. A version from before Red-eye refuses a file that has its ghost, and
one from before g refuses a file with a ghost that picks up a bag.

## What's proved
The proofs cover what one tick (a twentieth of a second) or one driving key does to a shift, and how
runs are scored. That the game passes each key and tick on to these rules, and draws what they say,
is only tested. Within a tenth of a millimeter or a thirtieth of a degree of a limit, a hitching, a
delivery or a pickup may go either way.

- **The string.** Each hitched cart's coupling is four meters from the one that pulls it, to within a
  millimeter, and the carts are always in the order that they were hitched in. Except in Red-eye,
  that's A, B, C, D. Which way a cart swings is only tested.
- **Hitching.** While the shift is on, a waiting cart is hitched exactly when it has room and the string
  is standing still, with its tail within 1.5 meters of the cart's eye and facing the same way to within
  30 degrees. The cart goes last and keeps its heading, the lever goes to stop, and no other cart or bag
  moves, nor does the tractor. Until then a waiting cart stays where it is, with all twelve bags.
- **Bags.** Each cart's twelve bags are always aboard, delivered or spilled, and a shift's totals add
  up. A cart is waiting or hitched until it's delivered, and none of its bags counts as delivered
  before that.
- **Deliveries.** The last cart is delivered exactly when it's standing still, all four of its corners
  are in its own bay, it's within 15 degrees of straight, tail first, no cart is waiting, and every
  undelivered cart's flight is open. The shift ends as soon as one of those flights closes. A delivery
  puts all of the cart's bags that are aboard on the belt, puts the lever at stop, and leaves the rest
  of the string where it is.
- **Collisions.** After every tick, the tractor and the carts are inside the walls, and none of them
  overlaps a stack, a truck, a waiting cart or each other. No truck overlaps a waiting cart either. The
  same goes for the drive that the marks predict. Every move is checked before it's made, and that check
  is proved to find any overlap that reaches a millimeter into both things. Drawbars aren't solid. Only
  tested: the sizes of the trucks and stacks, that an open way isn't refused, and that trucks keep clear
  of each other and of the stacks.
- **Spills.** A hitched cart that has bags loses one in just two cases: it's rolling in a sharp fold and
  it's time for the next spill, or it's the last cart and the string is stopped short from above first
  gear's forward speed. Only tested: that a sharp fold is one of over 60 degrees at the cart's own
  hitch, that spills come 0.6 seconds apart, where the bags land, and that they stay there.
- **Picking up.** While the clock runs, g picks up a bag exactly when the string is standing still and
  a bag of an undelivered cart lies within three meters of the tractor's middle. It takes just one, the
  nearest, and puts it on its own cart, and nothing else in the shift changes. No other driving key and
  no tick puts a bag back, and g does nothing while the clock isn't running. Only tested: when the clock
  starts and pauses, and which bag wins a tie.
- **Records.** When a run is compared with its shift's best, it takes that place exactly when it's the
  first run or a better one: more carts delivered, then more bags, then an earlier last delivery. That
  comparison never loses a best run or makes one worse. A run with a saved result is scored by it, and
  has a ghost exactly when replaying its keys gives that result. Only tested: that each run is compared
  when it ends, that nothing else in the game loses a best run, that a replay gets the result that you
  did, that the ghost on the screen follows it, and that the file keeps the best runs and refuses
  impossible results.

## What's only tested
- How the string steers, that the marks show where it really goes, when they turn red, and that some
  of the red shows.
- That a hitch never stops the string going forward, so that it pulls out of any fold unless
  something is in its way.
- That you're told to restart just when the string is wedged for good, even by a truck that it has
  trapped.
- That the traffic closes in on the next flight's bay, by that flight's clock.
- That a ghost repeats its run exactly, and that runs from an earlier version still end as they did, in
  every gear, if no hitch stopped them going forward.
- That every shift can be won, by a scripted driver who makes two or three decisions a second, and
  Red-eye with no spills, in the orders B, A, D, C and B, A, C, D.
- That a driver can go back for spilled bags in Learner, and still deliver all twelve in time.
- That Red-eye's stands are outside the bays, with 1.5 meters free around each.
- The screen, including which bags show and which are white, the keys and the ghost file. Scripts play
  the built program to a delivery, to a bag that's picked up and to a missed flight, and start it on
  links that lead to missing folders.

The tests judge collisions with geometry of their own (src/testing/referee.tests), and count spills and pickups
against a plain model.

## What's checked at run time
That coordinates and turns stay in the range that the proofs need, and that a shift's starting place
is clear. The program would panic otherwise. The tests try all five starting places.
