# Notes

## Open questions
- The spec asks for a forgiving way to dock, and also for a verdict "at the actual meeting". Here a
  station catches the ship from a distance and reels it in, and both clocks run until the two touch.
  So a parcel can still turn late or spoil after it's caught. Should the catch count instead?

## Rules that must always hold
1. My ship never reaches light speed, however long I thrust, and the screen never says that it has.
2. My clock slows by the amount that special relativity calls for.
3. I see each station where it was when its light left it.
4. A parcel is late only by the customer's clock and spoiled only by the ship's, both read when I
   really meet the station, and the receipt shows the readings that decided it.
5. I could finish every job that I'm offered, with the ship and the keys that I have.
6. Speeding up time never changes how a flight goes.
7. I'm never stuck: an empty tank or an empty purse doesn't end the game.
