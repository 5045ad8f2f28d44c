# Notes

## Rules that must always hold
1. My ship never reaches light speed, however long I thrust, and the screen never says that it has.
2. My clock slows by the amount that special relativity calls for.
3. I see each station where it was when its light left it.
4. A parcel is late only by the customer's clock and spoiled only by the ship's, both read when I
   really meet the station, and the receipt shows the readings that decided it.
5. I could finish every job that I'm offered, with the ship and the keys that I have.
6. Speeding up time never changes how a flight goes.
7. I'm never stuck: an empty tank or an empty purse doesn't end the game.
8. Until I'm caught or towed, I have the fuel to stop, unless I've pressed o on this flight.
9. If I coast from now on without turning, and brake when I'm told to, my receipt has the margins that
   the forecast shows.
10. Looking ahead never changes a flight.
11. I could earn the bonus on every round that I'm offered, with the ship and the keys that I have.
12. Each parcel that I launch with gets exactly one receipt, judged at its own meeting, and aged from
    its loading.
13. A round never burns more than two tankfuls.
14. A sale takes one level off one part, and pays exactly half of that level's price.
15. No buying and selling that ends with the ship I had leaves me richer.
16. I'm never asked for a speed that ↑ can't reach, or told to thrust from a stop when ↑ can't.
17. "You'll miss" shows only if the forecast's ship would come to rest uncaught.
18. Work that's kept through a sale has at least 0.50 yr to spare on every limit, for the trial pilot.

## Other rules that a player would notice
- The map, its speeds and "map time" are in the frame where Orchard is at rest. The other stations fly
  circles at 0.1c to 0.3c. Each has its own calendar, and a clock slowed by its own speed.
- Stations are drawn with light delay but no aberration. Background stars are tinted by Doppler shift.
- Speeds are shown rounded down, so a ship at "0.60c" may be just too fast to catch, and is told to brake.
- Clocks read whole hundredths of a year, rounded down. A reading equal to its limit still passes.
- A receipt's "Loaded" readings are those at the same map time as the launch, or a round's first.
- The ship leaves at rest on the map, facing the customer's image, and a single job leaves with a full
  tank. Time stands still in dock, before the first thrust and while a box is open. There's no
  way to wait in dock for new jobs.
- The board has an easy job (always peaches), a brisk one and a rush one, for three of the four nearest
  stations. Each allows 1 to 3 years more than a good flight takes, and 1 to 2 more of shelf life.
  "Away" is the distance to the customer's image.
- A round has Peaches, Wine and Wedding cake for the board's customers 1, 2 and 3, each at the board's
  highest fee. A trial pilot flies one of the six orders, which is drawn from the seed and never shown.
  Each limit is its reading at that meeting, plus 2 years for a deadline and 1.5 for a shelf life, but
  20 for the peaches' deadline and the wine's shelf life. Drawing the order changes no single job.
- A round's speed is one of its terms: a rapidity of 0.3 of a full tank, or what a leg's length has room
  for, both for the ship that it was posted for.
- A leg's speed is that rapidity, but at most 0.45 of the fuel in its tank at launch. The trial pilot goes
  by that.
- At any moment, I'm asked for the job's or the leg's speed, or if it's less, for the speed at which ↑
  would cut out with the nose as it is. The list's Cruise, the advice, the ◆ and the warning of a miss all
  go by it. Pressing o doesn't raise it.
- If ↑ can't move the ship on a leg, Cruise says "tow" and the advice calls for one. Until the launch, the
  row of keys names t in place of ↑, and o too unless the tank is dry. A tank that only rounds down to
  0% may still have a speed.
- A moving ship keeps its ◆ when its tank runs dry. A ship at rest that ↑ can't move has none.
- If the trial fails, or the board lacks a job, r says that there's no round. An upgrade neither loses
  the round nor changes its terms, and can be bought from its list until the parcels are loaded.
- The upgrades box always opens on buying, and s switches to selling and back. I can sell wherever I can
  buy, even in debt, and it takes no time. A part that's as I started with it can't be sold.
- A sale leaves a job as it is if the tank can still reach its speed and stop, and the trial pilot still
  finishes it with 0.50 yr to spare on both limits. Any other becomes the job that this board would have
  had for my present ship, with the same number, cargo and customer.
- A sale leaves the round as it is if the trial pilot still earns its bonus with 0.50 yr to spare on every
  limit, and would earn it with any better engine. Otherwise its terms are set again for my present ship
  and board, in the same order. A sale draws nothing from the seed, and its box doesn't say what will
  change.
- Esc before a round's first launch puts it back, and shows its list. A tow counts as a launch.
- At a round's first two stops, the spare tops up the tank as far as it goes. What's left of it after
  the last is neither kept nor billed. The tank and the spare are shown as percentages, rounded down.
- The "Total" on a round's last receipt includes any bonus.
- A late parcel earns half the fee, and a spoiled one nothing. One that's on time and fresh also earns
  a tip: the fee times the share of its shelf life that's left.
- The fuel that a flight burned is billed on arrival, at 20 cr for each unit of rapidity, on credit if
  need be.
- Braking pushes against the ship's course wherever the nose points, and ends at rest on the map.
- Whenever the fuel limit would stop ↑ in flight, the row of keys says so and names o, unless the tank
  is dry.
- At ×1, a year on the map takes four seconds. Time drops to ×1 by itself 0.75 ly before the place to brake,
  but not for a ship that's slow enough to be caught, even before "… is behind you".
- Only the customer catches the ship, by its true position and the ship's speed on the map. Its beam
  uses no fuel, and pulls at the hook's catching speed. With the estimates hidden, the ring is around
  the image and a little smaller, so that all of it is within reach.
- The meeting is the touch, and not the catch, so a parcel can turn late or spoil while it's reeled in.
- A tow costs 100 cr. It pulls at 0.6c all the way to the dock, whatever the hook, and the parcel is
  judged as usual, except that a round's earns no fee or tip. Once the ship is caught, t only skips to
  the meeting, which costs nothing and isn't a tow.
- The forecast is the receipt of a ship that turns and thrusts no more, and brakes at the first step
  that it's told to, or keeps braking. It includes the reeling in. There's no forecast if that ship
  would come to rest uncaught, or not dock within 100 years.
- "… is behind you" is a cue to brake, as "BRAKE NOW" is. It goes on to say "face it (f) and thrust"
  only if ↑ would still work after braking.
- Below 0.05c, the ship counts as stopped. If ↑ is then at its limit, or would be after f, the advice
  says that there's too little fuel, and names t. If the ship would dock within 100 years with no more
  keys, even from rest, it also says when. Hiding the estimates hides none of this.
- "You'll miss" shows exactly when the forecast's ship would come to rest uncaught, unless there's more
  pressing advice. If after 100 years that ship is still uncaught and under way, I'm told instead that I
  won't dock within 100 years at this speed, and the advice names t. For these two alone, a ship that's
  thrusting along its course below the speed that's asked for is taken to thrust on until it has that
  speed, which "You'll miss" names too. Its distance and its side are those of the present course.
- Hiding the estimates hides both of those warnings, and the forecast unless the tank is empty or the
  ship is caught. It leaves the cue to brake and the lead computer's mark.
- With an empty tank, the advice and the forecast say how the ship's drift will really end, even with
  the estimates hidden. A tow is called for only if it wouldn't dock within 100 years, which is
  always so if the tank is empty before launch.
