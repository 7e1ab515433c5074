# Back Up the Baggage

A terminal game. Reverse an airport tractor and up to four luggage carts, and park the last cart at
its loading belt before its flight closes. Each delivery unhooks a cart, sharp folds spill bags, and
service trucks cut closer to the bay as time runs out. Your best run of each shift becomes a ghost to
race.

    stet build
    tmp/main                # ghosts last until you quit
    tmp/main ghosts.json    # ghosts are kept in this file

It needs a terminal of 80 by 24 or more, whose font has Braille. A larger one gives a finer picture.

| Key | What it does |
|-|-|
| ← → | Turn the wheel a notch. It stays where you leave it |
| ↑ ↓ | Move the lever through two reverse gears, stop and two forward gears. Tap, don't hold |
| Space | Brake |
| c | Center the wheel |
| p or Esc | Pause |
| r, m, q | Restart the shift, go to the menu, quit |

The faint marks show where each cart will go if you leave the wheel alone, and turn red where it
would spill. The bay turns white when the cart is inside and lined up, and then you only have to stop.

## What's proved
- Each hitched cart is four meters behind the vehicle that pulls it, to within a millimeter, and the
  carts are always in the order A, B, C, D.
- Each cart's twelve bags are always aboard, delivered or spilled, and a shift's totals add up.
- A cart is hitched until it's delivered, and none of its bags counts as delivered before that.
- A tick delivers the last cart exactly when it's stopped, it's judged to be parked and its flight is
  open. No cart on the airfield is judged parked unless it's near its own belt and points its tail at
  it. The exact edges of the bay, the 15 degrees and the closing times are only tested.
- Offering a run to the records never loses a ghost or swaps it for one with a worse score, and a
  better score is never turned away. Working out the score is only tested.

## What's only tested
How the string steers, when bags spill, the marks, the traffic, and that nothing drives through
anything else. That a ghost repeats its run exactly. That every shift can be won, by a scripted
driver who makes two or three decisions a second. The screen, the keys and the ghost file.

That coordinates and turns stay in the range that the proofs need is checked at run time.
