# Near Light Courier

A delivery game for the terminal, at nearly the speed of light. You see each station where it was
when its light left it, so you have to lead your target. Customers set deadlines by their own clocks,
while parcels age by yours: fly faster, and the peaches stay fresher but the fuel costs more.

    stet build
    tmp/main            # a new game
    tmp/main --seed 7   # the same jobs as any other game with this seed

It needs a terminal of at least 80 by 24 whose font has braille, and it fills a larger one. Games
aren't saved.

## How to play
1. Press 1, 2 or 3 to take a job.
2. Aim. ● is where the customer is seen and ○ is where it should be by now, so point the dotted line
   further along its orbit than ○. No time passes until you thrust.
3. Thrust up to the speed that the screen asks for, and then coast. It asks for less if that's all that
   your fuel allows. The forecast on the right is what your receipt will say if you coast from here and
   brake on cue, so look for "fresh" and "early".
4. Brake when you're told to. Once you're inside the customer's ring at 0.6c or less, it reels you in.
5. Read the receipt, and spend what you've earned on a lead computer, an engine, a tank or a hook.

| Key | What it does |
|-|-|
| ↑ or w, Space, ↓ or s | Thrust, coast, brake. Each stays on until you choose another, but thrust cuts out before it burns the fuel to stop with |
| o | Thrust past that limit, until you press another engine key or the tank is dry. It launches the ship too |
| ← → or a d | Turn by 2°, or by 30° with Shift |
| f | Face the customer as the map shows it, or the lead computer's ◆ |
| + and -, p | Speed time up to ×16 and slow it again, pause |
| e | Show or hide the estimates of where stations are now, and the forecast that rests on them |
| z | Switch between the close-up and the whole map |
| t | Call a tow |
| r | Switch between the single jobs and the round, in dock |
| u | Buy or sell upgrades, in dock. In that box, s switches between buying and selling |
| Esc | Put a job or a round back before launch, leave the list of a round that isn't loaded, or close a box |
| ?, q | Help, quit |

The forecast and the advice look 100 years ahead at most. If you'd still be under way and uncaught by
then, you're told that you won't dock within 100 years at this speed, even if you're dead on course.

To try it with `--seed 7`: press Enter, 1, f, → four times and ↑. Press Space at 0.85c, and ↓ at
"BRAKE NOW".

## Rounds
Each board also offers a round: a parcel for each of its three customers, all carried at once. Press r
for its list, and a parcel's number to load all three and fly to that customer first. After each
receipt, Enter lists what's still aboard, with what's left of each limit, and you choose the next stop.
Esc before its launch lets you choose again. There are no other jobs or upgrades until the last receipt.

- **The order.** Every parcel ages from the first launch. The peaches have a loose deadline but won't
  keep, the wine keeps but is due soon, and the cake is tight on both clocks. At least one order meets
  every limit at the speed that you're asked for.
- **Fuel.** You leave with a full tank and one spare tankful, which tops up the tank at the first two
  stops, as far as it goes. So two legs flat out leave little for the third. A leg with a low tank
  asks for a lower speed, and if ↑ can't move the ship at all, its Cruise says "tow". Each receipt
  bills what its leg burned.
- **Pay.** Each parcel is paid as usual, except that one that's towed earns no fee or tip. A tow ends
  only that leg. If all three are on time and fresh, with no tow, the last receipt adds one more fee.

## Selling an upgrade
Press u, and then s to switch the box from buying to selling. Each row shows what the part does now,
what it would do one level down, and what you'd get, which is half of what its present level cost. The
part's number sells that one level. You can sell wherever you can buy, even in debt, and it takes no
time. The parts you started with can't be sold, and buying a level again costs its usual price.

The board only offers work that your ship can do. If a job or the round needs what you've sold, or a good
flight would now have less than 0.50 yr to spare on any of its limits, it's posted again for the same
customers on terms that suit your ship, which may pay less. The rest stays as it was. Buying the level
again doesn't bring the old terms back.

## What's proved
No proof rules out a crash or a hang, and none is about what the screen shows. So the advice, the lists
and how a receipt is printed are only tested. So is what each key does, except in "Getting back" and the
trial pilot's proofs below.

- **Speed and the ship's clock.** The ship's speed is below light's. In every step of a flight its
  clock gains √(1 − v²) of the map's time, to within rounding, and it moves at that same v. For the
  step that ends in dock, how far it moves is only tested. No control moves the ship or its clock
  except by such steps, and the clock carries over from one flight to the next.
- **The fuel limit.** Plain thrust never burns the fuel that's set aside for stopping. That this is enough
  to stop with, and that only o lifts the limit, are only tested.
- **Faster time.** At any speed of time, a tick is a whole number of those same steps, and changing
  the speed changes nothing else. A tow is made of them too.
- **Readings.** A clock reads its time rounded down to a hundredth of a year, and a station's clock
  gains √(1 − v²) of the map's time, for that station's set speed. Both hold to within a float's
  rounding, for the first ten million years. That a station really flies at that speed is only tested.
- **The meeting.** A docked ship is at its station's true position. There's a receipt only for a ship
  that's docked with the job's customer, and it's for the very step at which it docked.
- **The verdict.** A receipt is late exactly when the customer's clock at that meeting is past the
  deadline, and spoiled exactly when the ship's clock has gained more than the shelf life since
  loading. It holds the readings that decided both.
- **The job.** A flight starts from your berth with a job from the board or a parcel of your round.
  Once it's launched, you keep that job on the same terms until its receipt, which reads the clocks
  from where it was loaded.
- **A round's parcels.** A round is loaded at your berth on the terms that were offered. Buying an
  upgrade doesn't change them, though selling one can. Once it's launched, you keep it until each parcel
  has had exactly one receipt, with no other job or upgrade meanwhile. Each is judged at its own meeting,
  and aged from that one loading.
- **A round's fuel.** Its legs burn no more than two tankfuls in all, to within a float's rounding. That
  the spare tops up the tank as far as it goes is only tested.
- **Money.** A parcel earns the whole fee, half if it's late, and nothing if it's spoiled or a tow
  forfeits the fee. A tip is never negative, and only a parcel that earns the whole fee gets one. A round's
  bonus is paid exactly when all three parcels were on time and fresh, with no tow. The amounts of the tip,
  the bills, the bonus and the round's total are only tested. So is that a tow forfeits the fee on every
  round, and on no single job.
- **Your purse.** A delivery changes it by just what the receipt says, with any bonus. Nothing else does,
  except buying or selling an upgrade. Buying one costs its price, and never puts you in debt.
- **Selling.** Wherever you can buy, you can sell any upgraded part, even in debt. A sale takes one level
  off that part alone, pays exactly half of that level's price, and moves no clock. No buying and selling
  that ends with the ship you had leaves you richer.
- **Getting back.** From any state of the game, Esc, t, y and Enter, with the numbers of any parcels
  still aboard, bring you to the board, whatever your fuel or money. That the tow ends, and that the
  board has jobs, are only tested.

## What's checked as it runs
- Every job on the board has just been flown by a trial pilot, from your berth with your gear, and a
  job that fails is dropped. It's proved that no offer skips this check, and that passing it is
  enough: if you press the job's number, ←, ↑, Space and ↓ at the trial pilot's steps, you get a
  receipt that's on time, fresh and at a profit. That proof is in src/walkthrough.stet. It's for a
  pilot with perfect timing, and starts from keys that the terminal has already decoded.
- Every round on offer has been flown in the same way, on its own fuel, and again after each upgrade
  or sale. It's proved that none skips this check, and that the trial pilot's keys then earn the bonus.
- Work that's kept through a sale has been flown with half a year off every deadline and shelf life. It's
  proved that after a sale, each job and the round either passes this check or has the terms that would
  be posted for the ship you now have.
- None of these proofs says that following the screen's advice is enough.
- The proof about a round's fuel needs a rapidity that isn't negative, which is checked as you brake.
- The proof about speed holds for a gamma up to 100,000, which is checked at each step. The largest
  tank, burned dry in a test, reaches about 4,000.

## What's only tested
- Where stations are and are seen. Through careers of three deliveries, the screen is compared with a
  separate model of light delay: each station's marks, name, tail and ring, the customer's clock, and
  the board's distances.
- In those same careers, the board's terms, the parcel's age, the status line and each receipt's
  readings and reasons.
- That the screen never rounds a speed up to light's.
- Thrust, braking and fuel, against the equations of a relativistic rocket, that no keys but o leave too
  little fuel to stop, and that the screen names o just when the limit would stop ↑.
- That no ship is drawn inside a ring that can't reach it, that a ship with no fuel is sent for a tow
  only if it wouldn't drift into dock, and that a tow costs what its box says.
- That there are always three jobs, that a pilot who is a little late on the keys can fly them, and
  that an upgrade loses none of them. An empty board would end the game, so this is tried for every
  engine, tank and hook at every station.
- That there's always a round, and that an upgrade doesn't lose it, for those same ships and stations.
  Also a round's terms and speed, its list, and that drawing its order changes no single job.
- That a sale leaves three jobs and a round, which of them keep their terms, that those it posts again
  have half a year to spare too, and that no later upgrade loses one.
- That a leg with a low tank asks for less. With any ship and any fuel, that the speed that's asked for is
  one that ↑ reaches, and that the lists, the advice and the ◆ go by it.
- That you're offered a launch, or told to thrust from a stop, only if ↑ would work, and that a stranded
  ship is told just when waiting would dock it.
- That a tow pulls at 0.6c with any hook, that it ends, and that steering has the same effect at any
  speed of time.
- That the forecast has exactly the margins of the receipt that a pilot gets by coasting and braking on
  cue, and that looking ahead never changes a flight.
- That a miss is warned of just when that pilot would come to rest uncaught, and that one who'd still be
  under way after 100 years is told so instead.
- The rest of the advice, and all else that's drawn.
