// A round: three parcels that are loaded together, the fuel for all of its legs, and its bonus.
import ./calendar
import ./delivery { Credits, Job, Receipt }
import ./flight { Berth, Flight }
import ./gear { Gear }

pub const parcel_count = 3

// A parcel's place on the round's list. The player's number for it is one more.
pub type Parcel = Int where 0 <= it < parcel_count

pub const parcels: [Parcel; parcel_count] = [0, 1, 2]

pub data Terms {
  jobs: [Job; parcel_count],
  bonus: Credits,
  // The ship that the terms were set for. It decides the speed to ask for, even after an upgrade.
  posted_for: Gear,
}

// The fuel on board at a stop.
pub data Supply { tank: F64, spare: F64 }

pub fn Supply.full(gear: Gear) -> Supply {
  Supply { tank: gear.capacity(), spare: gear.capacity() }
}

spec fn Supply.fits(self, capacity: F64) -> Bool {
  0.0 <= @tank <= capacity and 0.0 <= @spare <= capacity
}

spec fn Supply.is_start_of(self, leg: Flight) -> Bool { identical(leg.starting_fuel, @tank) }

// What's on board after a leg, once the spare has topped up the tank as far as it goes.
pub fn Supply.after(self, leg: Flight) -> Supply {
  // Topping up makes no fuel, apart from a float's rounding.
  claim if @fits(leg.gear.capacity()) and @is_start_of(leg) {
    result.fits(leg.gear.capacity()) and result.tank + result.spare <= leg.fuel + @spare + 1e-13
  }

  room = leg.gear.capacity() - leg.fuel
  if room <= @spare {
    Supply { tank: leg.gear.capacity(), spare: @spare - room }
  } else {
    Supply { tank: leg.fuel + @spare, spare: 0.0 }
  }
}

pub type Round {
  pub readonly terms: Terms,
  pub readonly loaded: Berth,
  pub readonly supply: Supply,
  pub readonly receipts: [Receipt?; parcel_count] = [none, none, none],
  // The parcel that the pilot last chose to deliver.
  pub readonly chosen: Parcel = 0,
  // The ship that carries the round, and the fuel that its finished legs have burned.
  pub readonly gear: ProofOnly<Gear>,
  burned: ProofOnly<F64> = proof_only(0.0),
}
  // A parcel's receipt is for its own job, and counts its age from the round's loading.
  claim every parcel in 0..parcel_count {
    if @receipts[parcel] is some(receipt) {
      receipt.job == @terms.jobs[parcel]
        and receipt.clocks.ship.start == calendar.reading_of(@loaded.ship_years)
    }
  }

  // A round never burns more than two tankfuls, apart from a float's rounding at each stop.
  claim 0.0 <= @burned <= 2.0 * @gear.capacity() + 1e-11
  claim @supply.fits(@gear.capacity())
  claim is_accounted_for(
    @burned,
    @supply,
    @gear.capacity(),
    @receipts.count(receipt => receipt is not none),
  )

spec fn is_accounted_for(burned: F64, supply: Supply, capacity: F64, stops: Int) -> Bool {
  0.0 <= burned <= 20.0
    and 0 <= stops <= 3
    and burned + supply.tank + supply.spare <= 2.0 * capacity + 1e-12 * F64(stops)
}

proof fn leg_is_accounted_for(
  burned: F64,
  before: Supply,
  left: F64,
  after: Supply,
  capacity: F64,
  stops: Int,
) {
  require 5.0 <= capacity <= 9.0, stops < 3, is_accounted_for(burned, before, capacity, stops)
  require before.fits(capacity), after.fits(capacity), 0.0 <= left <= before.tank
  require after.tank + after.spare <= left + before.spare + 1e-13
  claim is_accounted_for(burned + (before.tank - left), after, capacity, stops + 1)
}

pub fn Round.new(terms: Terms, berth: Berth, gear: Gear) -> Round {
  Round { terms, loaded: berth, supply: Supply.full(gear), gear: proof_only(gear) }
}

pub fn Round.is_aboard(self, parcel: Parcel) -> Bool { @receipts[parcel] is none }

pub fn Round.parcels_aboard(self) -> List<Parcel> { parcels.filter(parcel => @is_aboard(parcel)) }

pub fn Round.stops_made(self) -> Int { @receipts.count(receipt => receipt is not none) }

pub fn Round.has_begun(self) -> Bool { @stops_made() > 0 }

pub fn Round.is_over(self) -> Bool { @stops_made() == parcel_count }

pub fn Round.choose(edit self, parcel: Parcel) { @chosen = parcel }

// All that choosing may change, for claims about what a pilot can do.
pub spec fn Round.with_chosen(self, chosen: Parcel) -> Round { Round { ..self, chosen } }

// The leg is flown by the round's ship, and left with just what the round had in the tank.
pub spec fn Round.has_fueled(self, leg: Flight) -> Bool {
  leg.gear == @gear and @supply.is_start_of(leg)
}

// Hands over the chosen parcel, if it's still aboard and the ship is docked with its customer.
pub fn Round.deliver(edit self, leg: Flight) -> Receipt? {
  proved require @has_fueled(leg)

  if not @is_aboard(@chosen) { return none }
  receipt = try delivery.judge(@terms.jobs[@chosen], @loaded, leg)
  proof leg_is_accounted_for(
    @burned,
    @supply,
    leg.fuel,
    @supply.after(leg),
    @gear.capacity(),
    @stops_made(),
  )
  @receipts[@chosen] = receipt
  @supply = @supply.after(leg)
  @burned = proof_only(@burned + leg.fuel_burned())
  receipt
}

pub fn Round.bonus_earned(self) -> Credits {
  spec is_deserved = every slot in @receipts {
    slot is some(receipt)
      and not receipt.is_late
      and not receipt.is_spoiled
      and not receipt.was_towed
  }

  claim result == if is_deserved { @terms.bonus } else { 0 }

  is_perfect = @receipts.all(slot => slot is some(receipt) and receipt.is_perfect())
  if is_perfect { @terms.bonus } else { 0 }
}

// What the round has paid so far, less its bills.
pub fn Round.total(self) -> Credits {
  @receipts.sum(slot => if slot is some(receipt) { receipt.profit() } else { 0 }) + @bonus_earned()
}
