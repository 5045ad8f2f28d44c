// Flights that have gone wrong, for tests of the advice.
import random { Rng }
import ./copilot
import ./dispatch
import ./fixtures { berth_for }
import ./flight { Throttle }
import ./gear { Gear }
import ./mission { Mission }
import ./navigation

// A job that's ready to launch, with anything from a few drops of fuel to a full tank.
pub fn unlaunched(gear: Gear, seed: Int) -> Mission {
  var rng = random.new(seed)
  berth = berth_for(seed)
  offer = dispatch.post_offers(berth, gear, edit rng)[rng.below(3)]
  fuel = [0.2, 0.6, 2.0, gear.capacity()][rng.below(4)] * (1.0 - rng.float())
  Mission.with_fuel(offer.job, offer.cruise, berth, gear, fuel)
}

// That job after a first try, which was aimed a little wide, and braked too soon or too late. The
// ship is at rest or crawling unless it has been caught, and its nose points anywhere.
pub fn stopped(gear: Gear, seed: Int) -> Mission {
  var rng = random.stream(seed, 1)
  var current = unlaunched(gear, seed)
  current.face(navigation.forecast(current.trip, current.trip.fuel / 2.0).meeting)
  current.turn(rng.below(13) - 6)
  hold(edit current, :thrust, [1 + rng.below(60), 400][rng.below(2)])

  current.set_throttle(:coast)
  distance = 2.5 * rng.float()
  for _ in 0..rng.below(4000) {
    if (current.trip.target.center() - current.trip.position).length() < distance { break }
    current.tick()
  }

  speed = [0.0, 0.05 * rng.float()][rng.below(2)]
  current.set_throttle(:brake)
  while current.trip.stage is :flying and current.trip.momentum.speed() > speed { current.tick() }
  current.set_throttle(:coast)
  current.turn(rng.below(180))
  current
}

// That job at any stage of a second try, with any of the engine's keys.
pub fn second_try(gear: Gear, seed: Int) -> Mission {
  var rng = random.stream(seed, 2)
  var current = if rng.below(2) == 0 { stopped(gear, seed) } else { unlaunched(gear, seed) }
  current.face(copilot.aim_point(current, true))
  current.turn(wobble(edit rng))
  hold(edit current, [Throttle.thrust, :thrust, :override][rng.below(3)], some_steps(edit rng))
  for _ in 0..rng.below(3) {
    current.turn(wobble(edit rng))
    hold(edit current, Throttle.all[rng.below(4)], some_steps(edit rng))
  }

  current
}

fn wobble(edit rng: Rng) -> Int {
  spread = [0, 3, 20, 90][rng.below(4)]
  rng.below(2 * spread + 1) - spread
}

fn some_steps(edit rng: Rng) -> Int { rng.below([1, 5, 30, 300][rng.below(4)]) }

fn hold(edit current: Mission, throttle: Throttle, steps: Int) {
  current.set_throttle(throttle)
  for _ in 0..steps { current.tick() }
}
