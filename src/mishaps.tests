// Flights that have gone wrong, for tests of the advice and the forecast.
import random { Rng }
import ./copilot
import ./dispatch
import ./fixtures { berth_for }
import ./flight { Berth, Flight, Throttle }
import ./gear { Gear }
import ./mission { Mission }
import ./navigation

// A job that's ready to launch, with anything from a few drops of fuel to a full tank.
pub fn unlaunched(gear: Gear, seed: Int) -> Mission {
  var rng = random.new(seed)
  berth = berth_for(seed)
  offer = dispatch.post_offers(berth, gear, edit rng)[rng.below(3)]
  fuel = [0.2, 0.6, 2.0, gear.capacity()][rng.below(4)] * (1.0 - rng.float())
  Mission.with_fuel(offer.job, offer.planned_rapidity, berth, gear, fuel)
}

// That job after a first try, which was aimed a little wide, and braked too soon or too late. The
// ship is at rest or crawling unless it has been caught, and its nose points anywhere.
pub fn stopped(gear: Gear, seed: Int) -> Mission {
  var rng = random.stream(seed, 1)
  var current = unlaunched(gear, seed)
  current.face(navigation.forecast(current.trip, current.trip.fuel / 2.0).meeting)
  current.turn(rng.below(13) - 6)
  hold(edit current, :thrust, [1 + rng.below(60), 400][rng.below(2)])

  current.set_throttle(:coast)
  distance = 2.5 * rng.float()
  for _ in 0..rng.below(4000) {
    if (current.trip.target.center() - current.trip.position).length() < distance { break }
    current.tick()
  }

  speed = [0.0, 0.05 * rng.float()][rng.below(2)]
  current.set_throttle(:brake)
  while current.trip.stage is :flying and current.trip.momentum.speed() > speed { current.tick() }
  current.set_throttle(:coast)
  current.turn(rng.below(180))
  current
}

// That job at any stage of a second try, with any of the engine's keys.
pub fn second_try(gear: Gear, seed: Int) -> Mission {
  var rng = random.stream(seed, 2)
  var current = if rng.below(2) == 0 { stopped(gear, seed) } else { unlaunched(gear, seed) }
  current.face(copilot.aim_point(current, true))
  current.turn(wobble(edit rng))
  hold(edit current, [Throttle.thrust, :thrust, :override][rng.below(3)], some_steps(edit rng))
  for _ in 0..rng.below(3) {
    current.turn(wobble(edit rng))
    hold(edit current, Throttle.all[rng.below(4)], some_steps(edit rng))
  }

  current
}

// A flight at any stage: aimed a little wide or a lot, slow or fast, and perhaps just as the pilot
// has turned, braked or overridden the limit.
pub fn some_flight(berth: Berth, gear: Gear, seed: Int) -> Mission {
  var rng = random.new(seed)
  var current = Mission.new(dispatch.post_offers(berth, gear, edit rng)[rng.below(3)], berth, gear)
  steps = 1 + rng.below([12, 60, 250][rng.below(3)])
  rapidity = (gear.acceleration() * F64(steps) / 100.0).asinh()
  current.face(navigation.forecast(current.trip, rapidity).meeting)
  spread = [2, 6, 6, 90][rng.below(4)]
  current.turn(rng.below(2 * spread + 1) - spread)
  hold(edit current, :thrust, steps)

  for _ in 0..rng.below(3) {
    current.set_throttle(:coast)
    for _ in 0..rng.below(700) { current.tick() }
    current.turn(rng.below(61) - 30)
    current.set_throttle(Throttle.all[rng.below(4)])
    for _ in 0..rng.below(60) { current.tick() }
  }

  current
}

// Flies a job flat out, a little off the estimate, and brakes somewhat early. Then it burns what's
// left, so the ship drifts somewhere near the customer's orbit, unless it has been caught.
pub fn run_dry(edit current: Mission, aim: i8, early: u8) {
  current.face(copilot.aim_point(current, true))
  current.turn(aim % 8)
  hold(edit current, :thrust, 50)
  while navigation.distance_to_brake(current.trip) is some(left) and left > F64(early) / 100.0 {
    current.tick()
  }

  current.set_throttle(:brake)
  while current.trip.throttle is :brake { current.tick() }
  current.set_throttle(:override)
  while current.trip.fuel > 0.0 and current.trip.stage is :flying { current.tick() }
}

fn wobble(edit rng: Rng) -> Int {
  spread = [0, 3, 20, 90][rng.below(4)]
  rng.below(2 * spread + 1) - spread
}

fn some_steps(edit rng: Rng) -> Int { rng.below([1, 5, 30, 300][rng.below(4)]) }

pub fn hold(edit current: Mission, throttle: Throttle, steps: Int) {
  current.set_throttle(throttle)
  for _ in 0..steps { current.tick() }
}

// The same flight once the pilot has pressed f.
pub fn facing_customer(take current: Mission, uses_estimates: Bool) -> Mission {
  current.face(copilot.aim_point(current, uses_estimates))
  current
}

pub fn would_thrust(take trip: Flight) -> Bool {
  before = trip.fuel
  trip.set_throttle(:thrust)
  trip.advance()
  trip.fuel < before
}
