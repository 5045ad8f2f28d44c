# Reviews

## 2027-01-07, of df4b354
Four bugs, all in what the screen says when the tank is nearly empty. None loses money or gives a wrong
verdict, and a tow always gets the player out. Each case starts with `--seed 7` and Enter, and a key "at"
a time is pressed when the status line shows that map time.

### Bugs, worst first
1. **A stranded ship is told to thrust, and never to call a tow.**
   - Input: 1, w, and ↓ at 4.00. Once the ship has stopped, f and w. This is any flight that thrusts to
     the cut-out, misses and brakes.
   - Right answer: advice that can be followed, such as o or t. The fuel that's left is too little for ↑
     to do anything.
   - The program says "You've stopped. Face Bellwether (f) and thrust.", and the ship stays at 0.00c while
     the clocks run. The row of keys names o, but nothing names t. In the case of bug 2 the same advice
     is still there 62 years on, though even o can't reach Kiln.
2. **A leg that ↑ can't fly says "↑ launch", and doesn't name o.**
   - Input: r, 1, w, ↓ at 4.00, and t, y and Enter at 8.00. Then 2, w, ↓ at 17.00, and t, y and Enter at
     21.00. Then 3 and w.
   - Right answer: NOTES.md says "Whenever the fuel limit would stop ↑, the row of keys says so and names
     o, unless the tank is dry", and this tank isn't dry.
   - Before the launch the row says "↑ launch", with no o, under "Lead the target: Kiln will go 275.5 ly".
     The list's Cruise was "0.00c". Then w starts the clocks, so that Esc no longer goes back, and the
     ship doesn't move.
3. **A slow ship that's dead on course is told that it will miss.**
   - Input: r, 1, f, d four times and o, and t, y and Enter at 38.00. Then 2, f, d four times and o, and t,
     y and Enter at 121.00, which leaves 4% in the tank. Then 3 and w, and nothing more.
   - Right answer: no warning. NOTES.md says that it shows "exactly when the forecast's ship wouldn't be
     caught", and this ship is caught. Its limit of 100 years is given for the forecast and for an empty
     tank, and not for this warning.
   - At 162.64 the program says "You'll miss by 0.0 ly. Turn left (←) of your course, and thrust." With no
     more keys, the ship docks at 277.54.
4. **A leg with a low tank can still ask for more speed than ↑ gives.**
   - Input: earn 747 cr as in case 4 of the ticket on selling (r, 1, f, dddd, w, Space at 1.06, ↓ at 8.18;
     2, f, dddd, w, Space at 10.17, ↓ at 14.20; 3, f, d, w, Space at 16.21, ↓ at 27.79; with Enter at each
     receipt). Press u, 2, 2 and u, for 4.5 g. Then r, 1, w, ↓ at 32.00, and t, y and Enter at 35.00. Then 2
     and o, and t, y and Enter at 51.50, which leaves 10%. Then 3 and w.
   - Right answer: a speed that ↑ reaches. The ticket's 0.45 is kept, but it was asked for because the
     advice named a speed beyond the cut-out.
   - The list and the advice say 0.23c, and thrust cuts out at 0.21c. On random legs with any engine, this
     happened on about half of those with less than 0.5 of rapidity in the tank (10% of the first tank),
     on a tenth of those with 0.5 to 1, and on none with more.

### For the owner to decide
- **Should work that's kept through a sale keep some time to spare?** README.md says that it may have
  less. It can have so little that a player who does just what the screen says loses the parcel and the
  bonus, with no sign on the list. That was 14 of 4,502 rounds after selling one level of engine. After
  selling every level of engine and hook, it was 56 of 5,619 rounds and 18 of 16,857 jobs. It never
  happened without a sale, and flying a little faster than asked nearly always saves it.
  - To see it, earn money with 20 calls of `walkthrough.deliver(edit app, 2)`, each followed by Enter. Buy
    with u, 1, 2, 3, 3 and u. Be towed on jobs 1, 2, 3, 1 and 1. Press r, and sell with u, s, 2 and u. Fly
    parcels 3, 2 and 1, each with f, w, Space at the speed that's asked for and ↓ at "BRAKE NOW".
  - The peaches are spoiled by 0.07 yr, and the round pays 801 cr. Without the sale it pays 1,585 cr.
- **Should the box say which jobs a sale will change, or should buying back restore them?** This is the
  first open question in NOTES.md. With the same ship after the first of those tows, selling two levels
  of tank cuts job 3 from 325 cr to 190 cr, and buying both back leaves it at 190 cr.

### What was tried
- 450,000 random keys over 300 careers, with rounds, tows, o and trading, drawing the screen after each
  key, at times at a random size from 0 by 0 up. There was no panic, no lost job or round, and no frame
  that took longer than a tick.
- 6,000 boards with random ships, stations and dates, before and after four kinds of sale. Each had three
  jobs and a round, which were flown by the ◆ and the screen's cues, on time and a fifth of a second late.
- 4,000 legs with a low tank, for the speed that's asked for and the warning of a miss.
- The built program on a terminal: bad and extreme seeds, no terminal, a repeating ↑, Ctrl-Z, Ctrl-C, and
  shrinking to 20 by 4 in flight. Bug 1 was seen there too, and the rest through a `Session`.
