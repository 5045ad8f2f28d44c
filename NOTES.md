# Notes

## Rules that must always hold
1. My ship never reaches light speed, however long I thrust, and the screen never says that it has.
2. My clock slows by the amount that special relativity calls for.
3. I see each station where it was when its light left it.
4. A parcel is late only by the customer's clock and spoiled only by the ship's, both read when I
   really meet the station, and the receipt shows the readings that decided it.
5. I could finish every job that I'm offered, and earn the bonus on every round, with the ship and the
   keys that I have.
6. Neither speeding up time nor looking ahead ever changes how a flight goes.
7. I'm never stuck: an empty tank or an empty purse doesn't end the game.
8. Until I'm caught or towed, I have the fuel to stop, unless I've pressed o on this flight.
9. If I coast from now on without turning, and brake when I'm told to, my receipt has the margins that
   the forecast shows.
10. "You'll miss" shows only if the forecast's ship would come to rest uncaught.
11. I'm never asked for a speed that ↑ can't reach, or told to thrust from a stop when ↑ can't.
12. Each parcel that I launch with gets exactly one receipt, judged at its own meeting, and aged from
    its loading.
13. A round never burns more than two tankfuls.
14. A sale takes one level off one part, and pays exactly half of that level's price.
15. No buying and selling that ends with the ship I had leaves me richer.
16. Work that's kept through a sale has at least 0.50 yr to spare on every limit, for the trial pilot.

## Other rules that a player would notice
These are the ones that neither SPEC.md nor README.md gives.

### The map and the instruments
- The map, its speeds and "map time" are in the frame where Orchard is at rest. The other stations fly
  circles at 0.1c to 0.3c, and each has its own calendar.
- Stations are drawn with no aberration. Background stars are tinted by Doppler shift.
- Speeds, and the percentages of the tank and the spare, are shown rounded down. So a ship at "0.60c" may
  be just too fast to catch, and is told to brake, and a tank at 0% may still have a speed.
- Time stands still in dock and while a box is open, so there's no way to wait for new jobs. It drops to ×1
  by itself 0.75 ly before the place to brake, but not for a ship that's slow enough to be caught, even
  before "… is behind you".

### The board
- It has an easy job (always peaches), a brisk one and a rush one, for three of the four nearest stations.
  Each allows 1 to 3 years more than a good flight takes, and 1 to 2 more of shelf life. "Away" is the
  distance to the customer's image.
- A round has Peaches, Wine and Wedding cake for the board's customers 1, 2 and 3, each at the board's
  highest fee. The trial pilot flies one of the six orders, which is drawn from the seed and never shown.
  Each limit is its reading at that meeting, plus 2 years for a deadline and 1.5 for a shelf life, but
  20 for the peaches' deadline and the wine's shelf life. If the trial fails, or the board lacks a job,
  r says that there's no round.
- Besides its time to spare, a job that's kept through a sale needs a tank that can reach its speed and
  stop, and a round needs a bonus that the trial pilot would earn with any better engine too. Any other job
  becomes the one that this board would have had for my present ship, with the same number and cargo. Any
  other round has its terms set again for my present ship and board, in the same order. A sale draws
  nothing from the seed, and its box doesn't say what will change.

### Flying and docking
- The ship leaves at rest on the map, facing the customer's image, and a single job leaves with a full tank.
- A leg is planned for a rapidity of 0.3 of a full tank, or what its length has room for, both for the ship
  that the round was posted for, but for at most 0.45 of the fuel in its tank at launch. The trial pilot
  goes by that. At any moment, I'm asked for the job's or the leg's planned speed, or if it's less, for the
  speed at which ↑ would cut out with the nose as it is. The warning of a miss goes by what I'm asked for,
  and pressing o doesn't raise it.
- Braking pushes against the ship's course wherever the nose points, and ends at rest on the map.
- Only the customer catches the ship, by its true position and the ship's speed on the map. Its beam
  uses no fuel, and pulls at the hook's catching speed. With the estimates hidden, the ring is around
  the image and a little smaller, so that all of it is within reach.
- The meeting is the touch, and not the catch, so a parcel can turn late or spoil while it's reeled in.
- A tow counts as a launch. Once the ship is caught, t only skips to the meeting, which costs nothing and
  isn't a tow.

### Receipts
- The "Loaded" readings are those at the same map time as the launch, or a round's first.
- Fuel costs 20 cr for each unit of rapidity. What's left of a round's spare is neither kept nor billed.
- The "Total" on a round's last receipt includes any bonus.

### The forecast and the advice
- The forecast's ship turns and thrusts no more, and brakes at the first step that it's told to, or keeps
  braking. Its receipt includes the reeling in. There's no forecast if it would come to rest uncaught.
- "… is behind you" is a cue to brake, as "BRAKE NOW" is. It goes on to say "face it (f) and thrust"
  only if ↑ would still work after braking.
- More pressing advice comes before "You'll miss", and before the warning that I won't dock within 100
  years, which names t. For these two alone, a ship that's thrusting along its course below the speed
  that's asked for is taken to thrust on until it has that speed, which "You'll miss" names too. Its
  distance and its side are those of the present course.
- A ship is stranded if ↑ can't launch it, if it lacks the fuel to slow down enough to be caught, if its
  tank is empty, or if it has stopped (below 0.05c) and ↑ is at its limit or would be after f. The advice
  then says that fuel is short, and names t. In the last two cases it also says when the ship would dock
  with no more keys, even from rest, if that's within 100 years. A ship at rest that ↑ can't move has no ◆,
  but a moving one keeps it.
- Until the launch, the row of keys names t in place of ↑ if that can't move the ship. Whenever the fuel
  limit would stop ↑, before the launch or in flight, it names o, unless the tank is dry.
- Hiding the estimates hides the two warnings, and the forecast unless the tank is empty or the ship is
  caught. It leaves the cue to brake, the advice for a stranded ship and the ◆.
