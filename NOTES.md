# Notes

## Open questions
- **The spec has a string that grows, and a delivery that unhooks a cart.** Here the string grows
  from shift to shift, from one cart to tonight's four, and shrinks within a shift. Any of the four
  shifts can be played at once.
- **The spec doesn't say what follows a missed flight.** Only a delivery unhooks a cart, so the
  missed cart would block the others. The shift ends there, and what's on the carts counts as aboard.

## What must always hold
1. Hitched carts always stay the same distance apart.
2. The carts keep their order, and only a delivery unhooks one: the last.
3. A delivery counts exactly when the last cart is stopped inside its own bay and lined up, before
   its flight closes.
4. Every bag is delivered, aboard or spilled. None appears or vanishes.
5. Nothing drives through a wall, a truck or the string.
6. The ghost drives just as I did, and a worse shift never replaces it.
7. Every shift can be finished in time.
