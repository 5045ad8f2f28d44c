# Near Light Courier

A delivery game for the terminal, at nearly the speed of light. You see each station where it was
when its light left it, so you have to lead your target. Customers set deadlines by their own clocks,
while parcels age by yours: fly faster, and the peaches stay fresher but the fuel costs more.

    stet build
    tmp/main            # a new game
    tmp/main --seed 7   # the same jobs as any other game with this seed

It needs a terminal of at least 80 by 24 whose font has braille, and it fills a larger one. Games
aren't saved.

## How to play
1. Press 1, 2 or 3 to take a job.
2. Aim. ● is where the customer is seen and ○ is where it should be by now, so point the dotted line
   further along its orbit than ○. No time passes until you thrust.
3. Thrust until the forecast on the right says "fresh" and "early", and then coast.
4. Brake when you're told to. Once you're inside the customer's ring at 0.6c or less, it reels you in.
5. Read the receipt, and spend what you've earned on a lead computer, an engine, a tank or a hook.

| Key | What it does |
|-|-|
| ↑ or w, Space, ↓ or s | Thrust, coast, brake. Each stays on until you choose another |
| ← → or a d | Turn by 2°, or by 30° with Shift |
| f | Face the customer, as the map shows it |
| + and -, p | Speed time up to ×16 and slow it again, pause |
| e | Show or hide the estimates of where stations are now |
| z | Switch between the close-up and the whole map |
| t | Call a tow |
| u | Buy upgrades, in dock |
| Esc | Put a job back before launch, or close a box |
| ?, q | Help, quit |

To try it with `--seed 7`: press Enter, 1, f, → four times and ↑. Press Space at 0.85c, and ↓ at
"BRAKE NOW".

## What's proved
- The ship's speed is below light's. In every step of a flight its clock gains √(1 − v²) of the map's
  time, to within rounding, and it moves at that same v. For the step that ends in dock, how far it
  moves is only tested.
- A docked ship is at its station's true position, and there's a receipt only for a ship that's docked
  with the job's customer.
- A receipt is late exactly when the customer's clock at that meeting is past the deadline, and
  spoiled exactly when the ship's clock has gained more than the shelf life since loading. It holds
  the readings that decided both.
- A parcel that's on time and fresh earns the whole fee, and no fee or tip is negative.
- Buying an upgrade never puts you in debt, or takes money and leaves the ship as it was.

## What's checked as it runs
- Every job on the board has just been flown by a trial pilot, from your berth with your gear and your
  controls, and arrived on time, fresh and at a profit. It's proved that no offer skips this check.
- The proof about speed holds for a gamma up to 100,000, which is checked at each step. The largest
  tank, burned dry in a test, reaches about 4,000.

## What's only tested
- Where stations are and are seen, how fast their clocks run, and rounding a clock to its reading.
- That the game judges each flight from the berth where it began, and that the trial pilot turns
  down jobs that can't be done.
- Thrust, braking and fuel, against the equations of a relativistic rocket.
- That there are always three jobs, that they can be flown from the keyboard by a pilot who is a little
  late on the keys, and that an upgrade loses none of them.
- That speeding up time changes nothing, and that a tow always gets you back to a job.
- The forecasts, the advice, and all that's drawn, including the receipt's wording.
