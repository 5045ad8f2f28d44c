# Reviews

## 2027-01-07, of df4b354
Four bugs, all in what the screen says when the tank is nearly empty. None loses money or gives a wrong
verdict, and a tow always gets the player out. Each case starts with `--seed 7` and Enter, and a key "at"
a time is pressed when the status line shows that map time.

### Bugs, worst first
1. **A stranded ship is told to thrust, and never to call a tow.**
   - Input: 1, w, and ↓ at 4.00. Once the ship has stopped, f and w. This is any flight that thrusts to
     the cut-out, misses and brakes.
   - Right answer: advice that can be followed, such as o or t. The fuel that's left is too little for ↑
     to do anything.
   - The program says "You've stopped. Face Bellwether (f) and thrust.", and the ship stays at 0.00c while
     the clocks run. The row of keys names o, but nothing names t. In the case of bug 2 the same advice
     is still there 62 years on, though even o can't reach Kiln.
2. **A leg that ↑ can't fly says "↑ launch", and doesn't name o.**
   - Input: r, 1, w, ↓ at 4.00, and t, y and Enter at 8.00. Then 2, w, ↓ at 17.00, and t, y and Enter at
     21.00. Then 3 and w.
   - Right answer: NOTES.md says "Whenever the fuel limit would stop ↑, the row of keys says so and names
     o, unless the tank is dry", and this tank isn't dry.
   - Before the launch the row says "↑ launch", with no o, under "Lead the target: Kiln will go 275.5 ly".
     The list's Cruise was "0.00c". Then w starts the clocks, so that Esc no longer goes back, and the
     ship doesn't move.
3. **A slow ship that's dead on course is told that it will miss.**
   - Input: r, 1, f, d four times and o, and t, y and Enter at 38.00. Then 2, f, d four times and o, and t,
     y and Enter at 121.00, which leaves 4% in the tank. Then 3 and w, and nothing more.
   - Right answer: no warning. NOTES.md says that it shows "exactly when the forecast's ship wouldn't be
     caught", and this ship is caught. Its limit of 100 years is given for the forecast and for an empty
     tank, and not for this warning.
   - At 162.64 the program says "You'll miss by 0.0 ly. Turn left (←) of your course, and thrust." With no
     more keys, the ship docks at 277.54.
4. **A leg with a low tank can still ask for more speed than ↑ gives.**
   - Input: earn 747 cr as in case 4 of the ticket on selling (r, 1, f, dddd, w, Space at 1.06, ↓ at 8.18;
     2, f, dddd, w, Space at 10.17, ↓ at 14.20; 3, f, d, w, Space at 16.21, ↓ at 27.79; with Enter at each
     receipt). Press u, 2, 2 and u, for 4.5 g. Then r, 1, w, ↓ at 32.00, and t, y and Enter at 35.00. Then 2
     and o, and t, y and Enter at 51.50, which leaves 10%. Then 3 and w.
   - Right answer: a speed that ↑ reaches. The ticket's 0.45 is kept, but it was asked for because the
     advice named a speed beyond the cut-out.
   - The list and the advice say 0.23c, and thrust cuts out at 0.21c. On random legs with any engine, this
     happened on about half of those with less than 0.5 of rapidity in the tank (10% of the first tank),
     on a tenth of those with 0.5 to 1, and on none with more.

### For the owner to decide
- **Should work that's kept through a sale keep some time to spare?** README.md says that it may have
  less. It can have so little that a player who does just what the screen says loses the parcel and the
  bonus, with no sign on the list. That was 14 of 4,502 rounds after selling one level of engine. After
  selling every level of engine and hook, it was 56 of 5,619 rounds and 18 of 16,857 jobs. It never
  happened without a sale, and flying a little faster than asked nearly always saves it.
  - To see it, earn money with 20 calls of `walkthrough.deliver(edit app, 2)`, each followed by Enter. Buy
    with u, 1, 2, 3, 3 and u. Be towed on jobs 1, 2, 3, 1 and 1. Press r, and sell with u, s, 2 and u. Fly
    parcels 3, 2 and 1, each with f, w, Space at the speed that's asked for and ↓ at "BRAKE NOW".
  - The peaches are spoiled by 0.07 yr, and the round pays 801 cr. Without the sale it pays 1,585 cr.
- **Should the box say which jobs a sale will change, or should buying back restore them?** This is the
  first open question in NOTES.md. With the same ship after the first of those tows, selling two levels
  of tank cuts job 3 from 325 cr to 190 cr, and buying both back leaves it at 190 cr.

### What was tried
- 450,000 random keys over 300 careers, with rounds, tows, o and trading, drawing the screen after each
  key, at times at a random size from 0 by 0 up. There was no panic, no lost job or round, and no frame
  that took longer than a tick.
- 6,000 boards with random ships, stations and dates, before and after four kinds of sale. Each had three
  jobs and a round, which were flown by the ◆ and the screen's cues, on time and a fifth of a second late.
- 4,000 legs with a low tank, for the speed that's asked for and the warning of a miss.
- The built program on a terminal: bad and extreme seeds, no terminal, a repeating ↑, Ctrl-Z, Ctrl-C, and
  shrinking to 20 by 4 in flight. Bug 1 was seen there too, and the rest through a `Session`.

## 2027-01-07, of f59f2c9
A second look at the same code, where the first didn't go. There's one new bug, which is in the advice
and gives no wrong verdict. The four above are still open. Cases start, and keys are timed, as above.

### The bug
1. **After a miss, the second try is asked for a speed that ↑ can't reach, and the ◆ leads too short.**
   This is on an ordinary job that left with a full tank, and with plenty of fuel for ↑ to work.
   - Input: 3, f, a ten times and w, Space at 2.00, and ↓ at "BRAKE NOW", at 3.00. The screen says "You've
     stopped. Face Kiln (f) and thrust." At 7.00, press f and w.
   - Right answer: a speed that ↑ reaches, and a ◆ and a warning that go by it. The ticket on selling calls
     this same thing wrong ("I'm told to 'Thrust up to 0.905c', though thrust cuts out at 0.58c, and the
     lead is too short"), but its rule covers only the fuel that a round's leg has at launch.
   - The program says "Thrust up to 0.969c or more, then coast.", and thrust cuts out at 0.37c.
   - Input, for the ◆: 3, f, d four times and w, Space at 1.97, ↓ at 3.14, and Enter at the receipt. Buy the
     lead computer with u, 1 and u. Then 1, f and w, Space at 5.60, ↓ at 14.98, and Enter. Then 3, f,
     Shift-← and w, Space at 17.21 and ↓ at 24.91. At 26.66 the ship has stopped, so press f and w.
   - The nose is on the ◆, and the program says "You'll miss by 0.1 ly. Turn left (←) of your course, and
     thrust to 0.960c." By 27.00 thrust has cut out at 0.48c, the ◆ has jumped ahead, and it says "You'll
     miss by 0.7 ly. Turn right (→)". So it named the wrong side while there was still fuel to steer with.
     The ship passes outside the ring.
   - With random ships, launched 10° to 38° off and then stopped on cue, the second try's speed was out of
     reach on 2,895 of 2,961 brisk and rush jobs, and on 40 of 1,485 easy ones. Flying straight at the ◆
     missed again on 79 of the 1,479 rush jobs.

### For the owner to decide
- **Should time drop to ×1 before "… is behind you", for a ship that's slow enough to be caught?** NOTES.md
  calls that a cue to brake, and says that time drops "0.75 ly before the place to brake". It drops only
  for a ship that's too fast for its hook. Mostly the slow ship has been warned of a miss (1,431 of 1,434
  such flights), but in the rest it's told to coast, and its forecast rests on braking at that cue.
  - To see it, press 3, f, d eleven times and w, Space at 0.23, and + four times. The screen has a forecast,
    and says "Coast into Kiln's ring", though a ship that coasts never gets there. The cue comes at 10.81,
    and time stays at ×16, which is four years a second. At ×1, braking on that cue docks the ship.

### What was tried
- 120,000 boards with random ships, stations and dates, each with up to six purchases and sales in a row.
  Then 15,000 with the longest legs, the best engine and the first hook, selling any tank levels. None
  lacked or lost a job or its round.
- Tows for profit. None of 60,000 made any before launch. On 6,000 jobs, a tow in place of braking paid
  more only 5 times, with the best tank, and by 19 cr at most.
- 2,100 jobs with any ship, flown with no lead computer by the tests' beginner, who obeys the advice. None
  was stuck, and all but three rush jobs were on time and fresh with no tow.
- 15,000 flights at ×16, from any speed up to the job's. Time always dropped before "BRAKE NOW", unless it
  was sped up within the last 0.75 ly.
- 10,000 maps in dock at 80 by 24. Every station's ● and every customer's number was there.
- The built program at 80 by 24 and 500 by 150, with ← held, and at ×16 with a slow ship. Time kept its
  rate, and didn't jump after the help page or a stopped process. It ends when its terminal closes, and
  restores the terminal on SIGTERM. The bug's first case was seen there too, and the rest through a `Session`.
