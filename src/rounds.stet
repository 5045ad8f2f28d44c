// A round: three parcels that are loaded together, the fuel for all of its legs, and its bonus.
import ./delivery { Credits, Job, Receipt }
import ./flight { Berth, Flight }
import ./gear { Gear }

pub const parcel_count = 3

// A parcel's place on the round's list. The player's number for it is one more.
pub type Parcel = Int where 0 <= it < parcel_count

pub const parcels: [Parcel; parcel_count] = [0, 1, 2]

pub data Terms {
  jobs: [Job; parcel_count],
  bonus: Credits,
  // The ship that the terms were set for. It decides the speed to ask for, even after an upgrade.
  posted_for: Gear,
}

// The fuel on board at a stop.
pub data Supply { tank: F64, spare: F64 }

pub fn Supply.full(gear: Gear) -> Supply {
  Supply { tank: gear.capacity(), spare: gear.capacity() }
}

// What's on board after a leg, once the spare has topped up the tank as far as it goes.
pub fn Supply.after(self, leg: Flight) -> Supply {
  room = leg.gear.capacity() - leg.fuel
  if room <= @spare {
    Supply { tank: leg.gear.capacity(), spare: @spare - room }
  } else {
    Supply { tank: leg.fuel + @spare, spare: 0.0 }
  }
}

pub type Round {
  pub readonly terms: Terms,
  pub readonly loaded: Berth,
  pub readonly supply: Supply,
  pub readonly receipts: [Receipt?; parcel_count] = [none, none, none],
  // The parcel that the pilot last chose to deliver.
  pub readonly chosen: Parcel = 0,
}

pub fn Round.new(terms: Terms, berth: Berth, gear: Gear) -> Round {
  Round { terms, loaded: berth, supply: Supply.full(gear) }
}

pub fn Round.is_aboard(self, parcel: Parcel) -> Bool { @receipts[parcel] is none }

pub fn Round.parcels_aboard(self) -> List<Parcel> { parcels.filter(parcel => @is_aboard(parcel)) }

pub fn Round.stops_made(self) -> Int { @receipts.count(receipt => receipt is not none) }

pub fn Round.has_begun(self) -> Bool { @stops_made() > 0 }

pub fn Round.is_over(self) -> Bool { @stops_made() == parcel_count }

pub fn Round.choose(edit self, parcel: Parcel) { @chosen = parcel }

// Hands over the chosen parcel, if it's still aboard and the ship is docked with its customer.
pub fn Round.deliver(edit self, leg: Flight) -> Receipt? {
  if not @is_aboard(@chosen) { return none }
  receipt = try delivery.judge(@terms.jobs[@chosen], @loaded, leg)
  @receipts[@chosen] = receipt
  @supply = @supply.after(leg)
  receipt
}

pub fn Round.bonus_earned(self) -> Credits {
  is_perfect = @receipts.all(slot => slot is some(receipt) and receipt.is_perfect())
  if is_perfect { @terms.bonus } else { 0 }
}

// What the round has paid so far, less its bills.
pub fn Round.total(self) -> Credits {
  @receipts.sum(slot => if slot is some(receipt) { receipt.profit() } else { 0 }) + @bonus_earned()
}
