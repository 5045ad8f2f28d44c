// Makes up a board's round, and offers it only if the trial pilot has earned its bonus with the
// player's ship.
import random { Rng }
import ./calendar { Reading }
import ./delivery { Fee, Job, ShelfLife }
import ./dispatch { Offer }
import ./flight { Berth, Flight }
import ./gear { Gear }
import ./navigation
import ./rounds { Parcel, Supply, Terms, parcel_count, parcels }
import ./stations { Station }
import ./trial_pilot { Plan }

// The parcels, in the order that they're delivered.
pub type Order = [Parcel; parcel_count] where it[0] != it[1] and it[1] != it[2] and it[2] != it[0]

// A round's terms, and a way to earn its bonus, with a plan for each leg. Only the terms are shown.
pub data RoundOffer { terms: Terms, order: Order, plans: List<Plan> }

// Each parcel, and how much its limits allow beyond the trial pilot's readings.
table Cargo | title: Str     | time_to_spare: Reading | freshness: Reading {
  peaches   | "Peaches"      | 2000                   | 150
  wine      | "Wine"         | 200                    | 2000
  cake      | "Wedding cake" | 200                    | 150
}

// A round's rapidity, as a share of a full tank.
const tank_share = 0.3

// The most that a leg asks for, as a share of the fuel that it starts with.
const most_fuel_share = 0.45

// The rapidity that's planned for a leg that starts with this fuel, in a round that was posted for
// a ship with this gear. It's zero if the tank is empty.
pub fn leg_rapidity(berth: Berth, posted_for: Gear, customer: Station, fuel: F64) -> F64 {
  by_terms = navigation.rapidity_with_room(
    Flight.new(berth, posted_for, customer),
    tank_share * posted_for.capacity(),
  )

  min(by_terms, most_fuel_share * fuel)
}

// Returns a round for the board's customers, unless the board lacks a job or the trial fails.
pub fn post(board: [Offer], berth: Berth, gear: Gear, edit rng: Rng) -> RoundOffer? {
  claim if result is some(offer) { is_winnable(offer, berth, gear) }

  var order = parcels
  rng.shuffle(edit order)
  replan(try draft(board, order, berth, gear), berth, gear)
}

// Plans the same round for a ship with this gear, or returns none if that couldn't earn the bonus.
pub fn replan(offer: RoundOffer, berth: Berth, gear: Gear) -> RoundOffer? {
  claim if result is some(planned) {
    is_winnable(planned, berth, gear) and planned.terms == offer.terms
  }

  route = offer.order.map(parcel => offer.terms.jobs[parcel].customer)
  legs = try fly_route(route, berth, gear, offer.terms.posted_for)
  planned = RoundOffer { ..offer, plans: legs.map(leg => leg.plan) }
  if can_earn_bonus(planned, berth, gear) { planned } else { none }
}

// Flies the offer's plans, and says whether every parcel arrives on time and fresh, with no tow.
pub fn can_earn_bonus(offer: RoundOffer, loaded: Berth, gear: Gear) -> Bool {
  claim if result { is_winnable(offer, loaded, gear) }

  var berth = loaded, supply = Supply.full(gear)
  for stop in 0..parcel_count {
    trip = perfect_leg(stop, offer, loaded, gear, berth, supply) else return false
    berth = trip.arrival()
    supply = supply.after(trip)
  }

  true
}

// Flies one of the offer's legs by its plan, and returns the docked ship if the delivery is
// perfect.
fn perfect_leg(
  stop: Int,
  offer: RoundOffer,
  loaded: Berth,
  gear: Gear,
  berth: Berth,
  supply: Supply,
) -> Flight? {
  claim if result is some(end) {
    (owed, planned) = (offer.terms.jobs[offer.order[stop]], offer.plans[stop])
    start = Flight.with_fuel(berth, gear, owed.customer, supply.tank)
    identical(trial_pilot.flown(start, planned, planned.duration()), some(end))
      and is_perfect_delivery(owed, loaded, end)
  }

  job = offer.terms.jobs[offer.order[stop]]
  trip =
    trial_pilot.fly(Flight.with_fuel(berth, gear, job.customer, supply.tank), offer.plans[stop])
  receipt = try delivery.judge(job, loaded, trip)
  if receipt.is_perfect() { trip } else { none }
}

// Following the offer's plans, from this berth and with this gear, delivers every parcel perfectly.
pub spec fn is_winnable(offer: RoundOffer, berth: Berth, gear: Gear) -> Bool {
  goes_well_from(0, offer, berth, gear, berth, Supply.full(gear))
}

// The legs from this one on are perfect, for a ship that sets out from `berth` with this fuel.
pub spec fn goes_well_from(
  stop: Int,
  offer: RoundOffer,
  loaded: Berth,
  gear: Gear,
  berth: Berth,
  supply: Supply,
) -> Bool {
  decreases parcel_count - stop

  if not 0 <= stop < parcel_count { return true }
  perfect_leg(stop, offer, loaded, gear, berth, supply) is some(trip)
    and goes_well_from(stop + 1, offer, loaded, gear, trip.arrival(), supply.after(trip))
}

// The ship has docked with the customer without a tow, by the deadline on their clock and within
// the shelf life on its own.
spec fn is_perfect_delivery(job: Job, loaded: Berth, trip: Flight) -> Bool {
  age = calendar.reading_of(trip.ship_years) - calendar.reading_of(loaded.ship_years)
  trip.stage is :docked
    and trip.target == job.customer
    and not trip.was_towed
    and job.customer.clock(trip.step) <= job.due
    and age <= job.shelf_life
}

data TrialLeg { plan: Plan, end: Flight }

// Plans and flies a leg to each station in turn, or returns none if one of them doesn't dock.
fn fly_route(route: [Station], loaded: Berth, gear: Gear, posted_for: Gear) -> List<TrialLeg>? {
  var legs = List<TrialLeg>(), berth = loaded, supply = Supply.full(gear)
  for customer in route {
    start = Flight.with_fuel(berth, gear, customer, supply.tank)
    plan = trial_pilot.plan_for(start, leg_rapidity(berth, posted_for, customer, supply.tank))
    end = trial_pilot.fly(start, plan)
    if end.stage is not :docked { return none }
    legs.push(TrialLeg { plan, end })
    berth = end.arrival()
    supply = supply.after(end)
  }

  legs
}

// Sets a round's terms by a trial flight in this order. It mustn't be offered until `replan` has
// checked it.
pub fn draft(board: [Offer], order: Order, berth: Berth, gear: Gear) -> RoundOffer? {
  if board.size < parcel_count { return none }
  fee = try board.map(offer => offer.job.fee).max()
  legs = try fly_route(order.map(parcel => board[parcel].job.customer), berth, gear, gear)
  jobs = parcels.map(parcel => {
    stop = order.find(parcel) else panic("an order has every parcel")
    job_for(Cargo.all[parcel], fee, berth, legs[stop].end)
  })

  terms = Terms { jobs: [jobs[0], jobs[1], jobs[2]], bonus: fee, posted_for: gear }
  RoundOffer { terms, order, plans: legs.map(leg => leg.plan) }
}

fn job_for(cargo: Cargo, fee: Fee, loaded: Berth, trial: Flight) -> Job {
  clocks = delivery.read_clocks(loaded, trial)
  Job {
    cargo: cargo.title,
    customer: trial.target,
    due: clocks.customer.end + cargo.time_to_spare,
    shelf_life: ShelfLife(clocks.ship.elapsed() + cargo.freshness),
    fee,
    pays_if_towed: false,
  }
}
