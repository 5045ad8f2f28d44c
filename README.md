# Near Light Courier

This is a delivery game for the terminal, and it lets you feel what travel at nearly the speed of light
would be like. You carry perishable parcels between stations that are light-years apart. You see each
station where it was when its light left it, so you have to lead your target. Customers set deadlines by
their own clocks, while parcels age by yours. If you fly faster, the peaches stay fresher, but the fuel
costs more.

## Starting the game
You need a terminal of at least 80 by 24 whose font has braille, and the game fills a larger one. Games
aren't saved.

    stet build
    tmp/main --seed 7

Every game with the same seed is dealt the same jobs. Leave out `--seed 7` for a new game.

## Your first delivery
Start with `--seed 7`. The status line under the map shows the map's time, and a year there takes four
seconds. You can press p in flight to pause while you read on, and again to carry on.

1. Press Enter to close the opening page, and 1 to take the peaches to Bellwether.
2. Press f to face Bellwether, and then → four times to aim ahead of it.
3. Press ↑ to launch. The advice says "Thrust up to 0.84c or more, then coast."
4. Press Space to coast when you reach 0.84c, at map time 0.80.
5. Press ↓ when the advice says "BRAKE NOW", at map time 8.87.

Bellwether catches the ship and reels it in, and you get this receipt:

```text
                     Loaded   Delivered     Elapsed
Your ship's clock      0.00        5.39     5.39 yr
Bellwether's clock    56.00       65.48     9.48 yr
Map time               0.00        9.58     9.58 yr

ON TIME  Their clock read 65.48, due by 68.54: 3.06 yr to spare.
FRESH    Aged 5.39 yr by your clock, limit 7.42: 2.03 yr to spare.

Fee                      115 cr
Tip for freshness         31 cr
Fuel                     -37 cr
Total                    109 cr
```

Your customer waited over nine years, but the peaches aged only about five. If you press Space or ↓ a
moment later than this, your numbers will differ a little. Press Enter to see the next jobs.

## How to play
1. Press 1, 2 or 3 to take a job from the board. Its Cruise column has the speed that you'll be asked for.
2. Take aim. ● is where the customer is seen and ○ is where it should be by now, so point the dotted line
   further along its orbit than ○. No time passes until you thrust.
3. Thrust up to the speed that the screen asks for, and then coast. It asks for less if that's all that
   your fuel allows. The forecast on the right is what your receipt will say if you coast from here and
   brake on cue, so look for "fresh" and "early".
4. Brake when you're told to. Once you're inside the customer's ring at 0.6c or less, it reels you in.
5. Read the receipt, and spend what you've earned on a lead computer, an engine, a tank or a docking hook.

| Key | What it does |
|-|-|
| ↑ or w, Space, ↓ or s | These thrust, coast and brake. Each stays on until you choose another, but thrust cuts out before it burns the fuel that you need to stop. |
| o | This thrusts past that limit, until you press another engine key or the tank is dry. It launches the ship too. |
| ← → or a d | These turn the nose by 2°, or by 30° with Shift. |
| f | This faces the customer as the map shows it, or the ◆ with which a lead computer marks where to aim. |
| + and -, p | These speed time up as far as ×16, slow it again, and pause it. |
| e | This shows or hides the estimates of where stations are now, and the forecast that rests on them. |
| z | This switches between the close-up and the whole map. |
| t | This calls a tow. |
| r | In dock, this switches between the single jobs and the round. |
| u | In dock, this opens the box of upgrades. |
| Esc | This puts a job or a round back before its launch, leaves the list of a round that isn't loaded, or closes a box. |
| ?, q | These show the help, and quit. |

### Pay
A parcel that's on time and fresh earns its fee and a tip, which is the fee times the share of its shelf
life that's left. A late parcel earns half the fee, and a spoiled one earns nothing. Each receipt bills
the fuel that you burned, on credit if need be.

### If a flight goes wrong
Follow the advice, which warns you of a miss and says when to turn back. It looks 100 years ahead at most,
and so does the forecast. If you'd still be under way and uncaught by then, you're told that you won't
dock within 100 years at this speed, even if you're dead on course.

You can always call a tow, which costs 100 cr and pulls you to your customer at 0.6c. Both clocks run all
the way, and the parcel is judged as usual.

### Rounds
Each board also offers a round, which is a parcel for each of its three customers, all carried at once.
Press r for its list, and a parcel's number to load all three and fly to that customer first. After each
receipt, Enter lists what's still aboard, with what's left of each limit, and you choose the next stop.
Esc before its launch lets you choose again. There are no other jobs or upgrades until the last receipt.

- **The order matters.** Every parcel ages from the first launch. The peaches have a loose deadline but
  won't keep, the wine keeps but is due soon, and the cake is tight on both clocks. At least one order
  meets every limit at the speed that you're asked for.
- **Fuel is limited.** You leave with a full tank and one spare tankful, which tops up the tank at the
  first two stops, as far as it goes. So two legs flat out leave little for the third. A leg with a low
  tank asks for a lower speed, and if ↑ can't move the ship at all, its Cruise says "tow". Each receipt
  bills what its leg burned.
- **There's a bonus.** Each parcel is paid as usual, except that one that's towed earns no fee or tip. A
  tow ends only that leg. If all three are on time and fresh, with no tow, the last receipt adds one more
  fee.

### Buying and selling upgrades
Press u at the jobs or at the list of a round that isn't loaded. The box always opens on buying, and a
part's number buys its next level. That doesn't change the terms of the work on the board.

Press s to switch to selling, and again to switch back. Each row then shows what the part does now, what
it would do one level down, and what you'd get, which is half of what its present level cost. The part's
number sells that one level. You can sell wherever you can buy, even in debt, and it takes no time. The
parts you started with can't be sold, and buying a level again costs its usual price.

The board only offers work that your ship can do. If a job or the round needs what you've sold, or a good
flight would now have less than 0.50 yr to spare on any of its limits, it's posted again for the same
customers on terms that suit your ship, which may pay less. The rest stays as it was. Buying the level
again doesn't bring the old terms back.

## What's proved, and what's only tested
A rule that's *proved* holds in every game, within any limits that are given here. One that's *checked* is
tried by the program as it runs, and one that's *only tested* has held in the cases that the tests try. To
run the proofs and the tests, use `stet prove --thorough` and `stet test --thorough --scripts`.

No proof rules out a crash or a hang, and none is about what the screen shows. So all that's drawn is only
tested, including the advice, the lists and how a receipt is printed. So is what each key does, except
where a proof below names keys.

### Flight
- **The ship is slower than light, and its clock slows.** It's proved that its speed is below light's,
  that in every step its clock gains √(1 − v²) of the map's time, to within rounding, and that it moves at
  that same v. It's also proved that no control moves the ship or its clock except by such steps, and that
  the clock carries over from one flight to the next. The proof holds for a gamma up to 100,000, which is
  checked at each step, and the largest tank reaches about 4,000 in a test. How far the ship moves in the
  step that ends in dock is only tested, and so is that the screen never rounds a speed up to light's.
- **The engine is a relativistic rocket.** Thrust, braking and fuel are only tested against its equations.
- **You keep the fuel to stop.** It's proved that plain thrust never burns the fuel that's set aside for
  stopping. It's only tested that this is enough to stop with, that only o lifts the limit, and that the
  screen names o just when the limit would stop ↑.
- **Speeding up time doesn't change a flight.** It's proved that at any speed of time a tick is a whole
  number of the same steps, and that changing the speed changes nothing else. That steering has the same
  effect at any speed of time is only tested.
- **You see stations by old light.** This is only tested. Through careers of three deliveries, a separate
  model of light delay is compared with each station's marks, name, tail and ring, the customer's clock,
  and the board's distances.
- **A tow brings you in.** It's proved that a tow is made of the same steps as any flight. It's only tested
  that it ends, that it pulls at 0.6c with any hook, and that it costs what its box says.

### Deliveries
- **Clocks read true.** It's proved that a clock reads its time rounded down to a hundredth of a year, and
  that a station's clock gains √(1 − v²) of the map's time, for that station's set speed. Both hold to
  within a float's rounding, for the first ten million years. Where a station is, and that it really flies
  at that speed, are only tested.
- **A parcel is judged at the real meeting.** It's proved that a docked ship is at its station's true
  position, that there's a receipt only for a ship that's docked with the job's customer, and that it's for
  the very step at which the ship docked. That no ship is drawn inside a ring that can't reach it is only
  tested.
- **Each limit goes by the right clock.** It's proved that a receipt is late exactly when the customer's
  clock at that meeting is past the deadline, that it's spoiled exactly when the ship's clock has gained
  more than the shelf life since loading, and that it holds the readings that decided both.
- **You keep the job that you took.** It's proved that a flight starts from your berth with a job from the
  board or a parcel of your round. Once it's launched, you keep that job on the same terms until its
  receipt, which reads the clocks from where it was loaded.
- **Each parcel of a round gets one receipt.** It's proved that a round is loaded at your berth on the terms
  that were offered. Once it's launched, you keep it until each parcel has had exactly one receipt, with no
  other job or upgrade meanwhile. Each is judged at its own meeting, and aged from that one loading.
- **A round burns two tankfuls at most.** This is proved, to within a float's rounding. The proof needs a
  rapidity that isn't negative, which is checked as you brake. That the spare tops up the tank as far as it
  goes is only tested.

### Money
- **A parcel is paid by its verdict.** It's proved that it earns the whole fee, half if it's late, and
  nothing if it's spoiled or a tow forfeits the fee. It's also proved that a tip is never negative, that
  only a parcel that earns the whole fee gets one, and that a round's bonus is paid exactly when all three
  parcels were on time and fresh, with no tow. The amounts of the tip, the bills, the bonus and the round's
  total are only tested. So is that a tow forfeits the fee on every round, and on no single job.
- **Your purse follows your receipts.** It's proved that a delivery changes it by just what the receipt says,
  with any bonus, and that nothing else does, except buying or selling an upgrade.
- **Trading can't make you rich.** It's proved that an upgrade costs its price, and never puts you in debt.
  It's also proved that wherever you can buy, you can sell any upgraded part, even in debt, and that a sale
  takes one level off that part alone, pays exactly half of that level's price, and moves no clock. So is
  that no buying and selling that ends with the ship you had leaves you richer.

### The work on offer
- **You could finish every job.** This is checked: a trial pilot flies each job from your berth with your
  gear, and a job that fails is dropped. It's proved that no offer skips this check. It's also proved that
  if you press the job's number, ←, ↑, Space and ↓ at the trial pilot's steps, you get a receipt that's on
  time, fresh and at a profit. That proof is for a pilot with perfect timing, starts from keys that the
  terminal has already decoded, and doesn't say that following the advice is enough. That a pilot who is a
  little late on the keys can fly the jobs is only tested.
- **You could earn every round's bonus.** This is checked in the same way, on the round's own fuel, and again
  after each upgrade or sale. It's proved that no round skips the check, and that the trial pilot's keys
  then earn the bonus, with the same caveats. How a round's terms and speed are set is only tested, and so
  is that drawing its order changes no single job.
- **There are always three jobs and a round.** This is only tested, and so is that no upgrade or sale loses
  one. An empty board would end the game, so posting and upgrading are tried for every engine, tank and
  hook at every station. It's proved that an upgrade doesn't change the terms of a round that stays on offer.
- **A sale leaves you time to spare.** This is checked: work that's kept has been flown with half a year off
  every deadline and shelf life. It's proved that after a sale, each job and the round either passes this
  check or has the terms that would be posted for the ship you now have. It's only tested which of them
  keep their terms, and that those that are posted again have half a year to spare too.
- **You can always get back to the board.** It's proved that from any state of the game, Esc, t, y and Enter,
  with the numbers of any parcels still aboard, bring you there whatever your fuel or money, provided that
  each tow ends.

### The advice
These rules are only tested.
- **You can reach the speed that's asked for.** With any ship and any fuel, it's one that ↑ reaches, and the
  lists, the advice and the ◆ go by it. A leg with a low tank asks for less.
- **A stranded ship is told the truth.** You're offered a launch, or told to thrust from a stop, only if ↑
  would work. A stranded ship is told just when waiting would dock it, and one with no fuel is sent for a tow
  only if it wouldn't drift into dock.
- **The forecast is exact.** It has the margins of the receipt that a pilot gets by coasting and braking on
  cue, and looking ahead never changes a flight.
- **A warning is true.** A miss is warned of just when that pilot would come to rest uncaught, and one who'd
  still be under way after 100 years is told so instead.
