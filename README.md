# Back Up the Baggage

This is a game for the terminal. You reverse an airport tractor and up to four luggage carts, and
park the last cart at its loading belt before its flight closes. Each delivery unhooks a cart, sharp
folds spill bags, and service trucks cut closer to the bay as time runs out. Your best run of each
shift becomes a ghost to race.

## Your first delivery
You need a terminal of 80 by 24 or more, whose font has Braille. A larger one gives a finer picture.
Build the game and start it:

    stet build
    tmp/main

Press 1 for Learner, which gives you one cart and 45 seconds. Then drive these four legs. Each ends in
a bump, so wait until the dashboard says STOP before you start the next.

1. Press ↑. The tractor drives to the bottom wall.
2. Press ← five times, and then ↓. The string backs up until it jackknifes.
3. Press c, then ←, and then ↑. The tractor pulls forward to the wall again.
4. Press c, then → twice, and then ↓. The cart backs all the way into bay A, at the top.

If the dashboard says "You hit a truck!", press that leg's last arrow again once the truck has moved
off. The report then says "Every cart made its flight." This route needs no timing, but it spills
three or four bags. Press r to race its ghost, and try steering as you roll.

## How to play
| Key | What it does |
|-|-|
| ← → | Turn the wheel a notch. It stays where you leave it |
| ↑ ↓ | Move the lever through two reverse gears, stop and two forward gears. Tap, don't hold |
| Space | Brake |
| c | Center the wheel |
| g | Pick up a spilled bag, while you're stopped |
| p or Esc | Pause |
| r, m, q | Restart the shift, go to the menu, quit |

**Delivering.** The first four shifts start with one to four carts hitched. The clock starts when you
first select a gear, and the top line counts down to each flight. Back the last cart into the bay that
has its letter. The bay turns white when the cart is inside and lined up, and then you only have to
stop. The shift ends when every cart is in, or when an undelivered cart's flight closes.

**Steering.** In reverse, turn away from where you want the tail to go, and then turn back to follow
it. The faint marks show where each cart will go if you leave the wheel alone, and they turn red where
it would spill. A truck in your way will usually leave. If no wait would free you, the dashboard says
to restart.

**Bags.** Each cart starts with twelve. One that's folded past 60 degrees spills a bag every 0.6
seconds while the string rolls, and a bump at more than first gear's forward speed spills one from the
last cart. A spilled bag turns white within three meters of the tractor's middle. Stop there and press
g, and the nearest goes back on the cart that it fell from, while the clock runs on. Fetch a cart's
bags before you deliver it, since after that they stay down, and g passes over them.

**Red-eye.** In the fifth shift, you start with a bare tractor and hitch the four carts yourself, in
any order. Back along a cart's dashed line toward its eye (○), and stop once the cart turns white. No
belt takes a cart until all four are hitched, and then the last hitched goes first. So look at the
flights on the top line before you choose your order.

## Keeping your ghosts
The best run has the most carts, then the most bags, and then the earliest last delivery. A tie keeps
the old ghost. Ghosts last until you quit, unless you name a file to keep them in:

    tmp/main ghosts.json

The file may be new, but the game won't start if its folder is missing, or that of a link's target.

Each ghost is saved with its keys and its result, which is each cart's delivery time and its bags
delivered, spilled and aboard. If a change to the game means that the keys no longer give that result,
the menu says "old rules" and no ghost drives. The result stays your best until you beat it, and your
deliveries are still timed against it.

A file from before results were saved still opens, but each of its ghosts takes the result that it now
drives to, which may be worse than the one you got. The next save writes that, and from then on those
earlier versions refuse the file. A version from before Red-eye refuses a file that has its ghost, and
one from before g refuses a file with a ghost that picks up a bag.

## What's proved
`stet prove` checks these rules for every possible game. They cover what one tick (a twentieth of a
second) or one driving key does to a shift, and how runs are scored. Within a tenth of a millimeter or
a thirtieth of a degree of a limit, a hitching, a delivery or a pickup may go either way.

- **The string.** Each hitched cart's coupling is four meters from the one that pulls it, to within a
  millimeter, and the carts are always in the order that they were hitched in. Except in Red-eye,
  that's A, B, C, D.
- **Hitching.** While the shift is on, a waiting cart is hitched exactly when it has room and the string
  is standing still, with its tail within 1.5 meters of the cart's eye and facing the same way to within
  30 degrees. The cart goes last and keeps its heading, the lever goes to stop, and no other cart or bag
  moves, nor does the tractor. Until then a waiting cart stays where it is, with all twelve bags.
- **Bags.** Each cart's twelve bags are always aboard, delivered or spilled, and a shift's totals add
  up. A cart is waiting or hitched until it's delivered, and none of its bags counts as delivered
  before that.
- **Deliveries.** The last cart is delivered exactly when it's standing still, all four of its corners
  are in its own bay, it's within 15 degrees of straight, tail first, no cart is waiting, and every
  undelivered cart's flight is open. The shift ends as soon as one of those flights closes. A delivery
  puts all of the cart's bags that are aboard on the belt, puts the lever at stop, and leaves the rest
  of the string where it is.
- **Collisions.** After every tick, the tractor and the carts are inside the walls, and none of them
  overlaps a stack, a truck, a waiting cart or each other. No truck overlaps a waiting cart either. The
  same goes for the drive that the marks predict. Every move is checked before it's made, and that check
  is proved to find any overlap that reaches a millimeter into both things. Drawbars aren't solid, so
  the corner of a stack or a truck can cross one.
- **Spills.** A hitched cart that has bags loses one in just two cases: it's rolling in a sharp fold and
  it's time for the next spill, or it's the last cart and the string is stopped short from above first
  gear's forward speed.
- **Picking up.** While the clock runs, g picks up a bag exactly when the string is standing still and
  a bag of an undelivered cart lies within three meters of the tractor's middle. It takes just one, the
  nearest, and puts it on its own cart, and nothing else in the shift changes. No other driving key and
  no tick puts a bag back, and g does nothing while the clock isn't running.
- **Records.** When a run is compared with its shift's best, it takes that place exactly when it's the
  first run or a better one. That comparison never loses a best run or makes one worse. A run with a
  saved result is scored by it, and has a ghost exactly when replaying its keys gives that result.

The proofs take two things as given, which the game checks as it runs: that coordinates and turns stay
in range, and that a shift's starting place is clear. It would panic otherwise.

## What's only tested
`stet test --scripts` tries the rest on chosen and random games. The tests judge collisions with
geometry of their own, and count spills and pickups against a plain model.

- **The screen and the keys.** The game passes each key and tick on to the rules above, and draws what
  they say, including which bags show and which are white. The clock starts and pauses when it should.
- **Steering.** Each cart swings the right way. A hitch never stops the string going forward, so it
  pulls out of any fold unless something is in its way. An open way isn't refused.
- **The marks.** They show where the string really goes, they turn red when a spill lies ahead, and
  some of the red shows.
- **Wedges.** You're told to restart just when the string is stuck for good, even by a truck that it
  has trapped.
- **The yard and its traffic.** The trucks and the stacks have the right sizes, and trucks keep clear of
  each other and of the stacks. They close in on the next flight's bay, by that flight's clock. All five
  starting places are clear, and Red-eye's stands are outside the bays, with 1.5 meters free around each.
- **Spills and pickups.** A sharp fold is one of over 60 degrees at the cart's own hitch, and spills come
  0.6 seconds apart. A bag lands beside its cart and stays there, and the right one wins a tie for g.
- **Ghosts.** Each run is compared with the best when it ends, and nothing else in the game loses a best
  run. A replay repeats your run exactly, and the ghost on the screen follows it. Runs from an earlier
  version still end as they did, in every gear, if no hitch stopped them going forward.
- **The ghost file.** It keeps the best runs, and refuses impossible results.
- **Winning.** A scripted driver who makes two or three decisions a second wins every shift, and Red-eye
  with no spills, in the orders B, A, D, C and B, A, C, D. It can also go back for spilled bags in
  Learner, and still deliver all twelve in time.
- **The built program.** Scripts play it to the first delivery above, to a bag that's picked up and to a
  missed flight, and start it on links that lead to missing folders.
