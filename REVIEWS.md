# Reviews

## 2027-01-07, after picking up bags was added

### What I tried
- The built game in a terminal, at 80 by 24 and larger: the ticket's cases 1, 3 and 8, g twice, and
  racing a ghost that picks up a bag.
- Ghost files that were empty, cut short, foreign, from an earlier version or behind a link. A file
  that was cut short or deleted during a shift, a folder that was removed, and two games on one file.
  Each was saved correctly, or refused with a message and left alone.
- About 20,000 random drives in tests that I didn't commit, looking for panics, wedged strings and
  hidden bags. In 5,000 whole shifts with g, judged after each leg, nothing overlapped.

### Bug: a bag in reach isn't drawn when it lies beside a vehicle
- **Input.** At 80 by 24, start Learner, press → four times and then ↓, and wait for the jackknife.
  Two bags spill. One lies 1.57 meters from the tractor's middle, on open ground, 0.55 meters clear of
  both vehicles.
- **Right answer.** That bag is white. The ticket says that a bag that I could pick up "is drawn white,
  unless something solid covers it", and README.md says that it turns white within three meters.
- **What it did.** The bag isn't drawn at all. The dashboard says "2 spilled", and the yard shows just
  the other one, in A's color. Yet g answers "A bag is back on cart A.", so a player who waits for a
  white bag leaves this one behind. At 120 by 36 the same keys show it, in white.
- **How often.** Backing from the start of shifts 1 to 4, at each notch and in both gears, leaves 57
  bags in reach that are under no vehicle. At 80 by 24, 21 of them aren't drawn, and ten of those are
  over a third of a meter clear. In the ticket's case 3, g takes two bags, but only one is white.

### For the owner to decide
NOTES.md or README.md gives or implies each of these, so I don't count them as bugs.
1. **Should paint, a drawbar or the wall hide a bag in reach?** In Evening rush, ← and then ↓ leaves one
   unseen by a drawbar. A bay's painted line does the same, and a cart beside a wall can drop a bag
   just inside the wall. g takes them all, but nothing shows that they're there.
2. **Should a delivered cart's bags look different?** They stay on the ground in their cart's color,
   and g beside one says "No bag to pick up." A cart is delivered as soon as it stops in its bay, so
   stopping there to fetch one of its bags loses that bag. Only README.md warns of this.
3. **Should g always be answered?** While the dashboard says "Wedged!", or Red-eye's advice on hitching
   such as "Hitch the rest first.", none of g's three answers is shown.
4. **Should a string that can only rock be told to restart?** In Tonight, drive each of these until it's
   stopped: one notch right in REV 2, five left in REV 2, three right in FWD 1, six left in REV 2, and
   centered in FWD 2. No notch then takes it over 9 cm in either first gear, and it isn't called wedged.
   Rocking can free it, but 174 of 300 random tries ended wedged. This was rare: 2 in 14,000 drives.
5. **Should an old file be backed up before it's converted?** Finishing any shift rewrites a file from
   before results were saved, with whatever its ghosts now score. The game doesn't say so, and earlier
   versions then refuse the file.
