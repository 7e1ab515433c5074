# Reviews

Both bugs below are fixed, and the owner has answered all eight questions. NOTES.md has today's rules.

## 2027-01-07, after picking up bags was added

### What I tried
- The built game in a terminal, at 80 by 24 and larger: the ticket's cases 1, 3 and 8, g twice, and
  racing a ghost that picks up a bag.
- Ghost files that were empty, cut short, foreign, from an earlier version or behind a link. A file
  that was cut short or deleted during a shift, a folder that was removed, and two games on one file.
  Each was saved correctly, or refused with a message and left alone.
- About 20,000 random drives in tests that I didn't commit, looking for panics, wedged strings and
  hidden bags. In 5,000 whole shifts with g, judged after each leg, nothing overlapped.

### Bug: a bag in reach isn't drawn when it lies beside a vehicle
- **Input.** At 80 by 24, start Learner, press → four times and then ↓, and wait for the jackknife.
  Two bags spill. One lies 1.57 meters from the tractor's middle, on open ground, 0.55 meters clear of
  both vehicles.
- **Right answer.** That bag is white. The ticket says that a bag that I could pick up "is drawn white,
  unless something solid covers it", and README.md says that it turns white within three meters.
- **What it did.** The bag isn't drawn at all. The dashboard says "2 spilled", and the yard shows just
  the other one, in A's color. Yet g answers "A bag is back on cart A.", so a player who waits for a
  white bag leaves this one behind. At 120 by 36 the same keys show it, in white.
- **How often.** Backing from the start of shifts 1 to 4, at each notch and in both gears, leaves 57
  bags in reach that are under no vehicle. At 80 by 24, 21 of them aren't drawn, and ten of those are
  over a third of a meter clear. In the ticket's case 3, g takes two bags, but only one is white.

### For the owner to decide
NOTES.md or README.md gives or implies each of these, so I don't count them as bugs.
1. **Should paint, a drawbar or the wall hide a bag in reach?** In Evening rush, ← and then ↓ leaves one
   unseen by a drawbar. A bay's painted line does the same, and a cart beside a wall can drop a bag
   just inside the wall. g takes them all, but nothing shows that they're there.
2. **Should a delivered cart's bags look different?** They stay on the ground in their cart's color,
   and g beside one says "No bag to pick up." A cart is delivered as soon as it stops in its bay, so
   stopping there to fetch one of its bags loses that bag. Only README.md warns of this.
3. **Should g always be answered?** While the dashboard says "Wedged!", or Red-eye's advice on hitching
   such as "Hitch the rest first.", none of g's three answers is shown.
4. **Should a string that can only rock be told to restart?** In Tonight, drive each of these until it's
   stopped: one notch right in REV 2, five left in REV 2, three right in FWD 1, six left in REV 2, and
   centered in FWD 2. No notch then takes it over 9 cm in either first gear, and it isn't called wedged.
   Rocking can free it, but 174 of 300 random tries ended wedged. This was rare: 2 in 14,000 drives.
5. **Should an old file be backed up before it's converted?** Finishing any shift rewrites a file from
   before results were saved, with whatever its ghosts now score. The game doesn't say so, and earlier
   versions then refuse the file.

## 2027-01-07, a second look: traffic, the marks and the terminal

### What I tried
- 240,000 random shifts of all five kinds, in tests that I didn't commit, with 0 to 4 carts hitched in
  Red-eye. I looked for trucks that never clear, wedges on open ground, and overlaps after each leg.
  Only the first turned up.
- Whether the red marks can be seen at 80 by 24, in 12,000 short drives.
- The built game, with a failed save followed by Ctrl-C, four signals or a closed terminal: each saved
  the run on the way out. So did `kill -9` at the report, after a good save. A save that hit a limit on
  file size was reported, and kept the old ghosts. Long and odd file names and a byte order mark work.
- Ctrl-Z stops the clock. Learner's 45 seconds take 45, even at 480 by 130 with a key held. Resizing
  from 0 by 0 to 2,000 by 500 and a burst of 1,000 keys did no harm.

### Bug: a string that has trapped a truck is stuck for good, and isn't told to restart
- **Input.** Start Tonight, and set the lever and the wheel at these times on the shift's clock:

  | Second | Lever | Wheel |
  |-|-|-|
  | 0 | FWD 2 | centered |
  | 1 | REV 2 | four left |
  | 4 | REV 1 | two right |
  | 6 | REV 2 | five right |
  | 12 | FWD 1 | one left |

  By second 14 the string is curled round the fuel truck, with 37 aboard and 11 spilled.
- **Right answer.** Either the truck gets clear, or the dashboard says "Wedged! Press r to restart."
  NOTES.md says that it does when the string "can't move either way", and README.md that you're told
  "just when the string is wedged for good".
- **What it did.** Neither the string nor the truck moves again. The truck honks on the spot, and all
  13 notches in all four gears get "You hit a truck!" Left alone, the dashboard says "Sharp fold! Bags
  will spill." Every other truck leaves if you wait, so the player waits, here for 36 seconds, until
  Dublin closes.
- **How often.** Rarely: 10 of the 240,000 shifts, in Tonight and Red-eye, against 472 that were rightly
  called wedged. All ten stayed stuck until a flight closed, one for 88 seconds.

### For the owner to decide
The five questions above are still open. These three are new.
1. **Should a bare tractor be able to wedge?** NOTES.md warns only of three or four carts, but 193 of
   those 472 wedges had fewer. In Red-eye, drive four left in REV 1 for 4 seconds, four right in FWD 2
   for 2, five left in FWD 2 for 3, six right in FWD 1 for 2, six right in REV 2 for 6, and then four
   right in FWD 1. The tractor jams between cart B and the wall, and is rightly told to restart.
2. **Should a red mark show through the string?** The warning of a hard bump is at the last cart's
   mark, which going forward can lie under the vehicles ahead. At 80 by 24, start Day shift and press ↑
   twice. A bag spills 15 ticks later, and red shows for only three of them. In the random drives, no red
   showed for 1.6% of the time that a spill lay ahead.
3. **Should Esc always pause?** If another key follows within about a twentieth of a second, as → did
   at 40 ms, the game doesn't pause and the string rolls on.
