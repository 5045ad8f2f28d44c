import ./calendar { Step }
import ./fixtures { berth_at, better_of, gear_for, offers_at }
import ./flight { first_berth }
import ./shop { Part }

test "there are always three jobs" (station: Station, step: u32, gear: Gear, seed: u16) {
  offers = offers_at(berth_at(station, step), gear, seed)
  customers = Set.of(offers.map(offer => offer.job.customer))
  expect offers.size == 3 and customers.size == 3 and not customers.has(station)
}

// An empty board would end the game, since time stands still in dock.
test "every ship has three jobs at every station, and keeps them through its next upgrade" {
  station = each(Station.all)
  for code in 0..64 {
    gear = gear_for(code)
    berth = berth_at(station, 997 * code)
    offers = offers_at(berth, gear, 64 * Int(station) + code)
    expect offers.size == 3
    for upgrade in Part.all.filter_map(part => part.upgrade(gear)) {
      expect replan(offers, berth, upgrade.gear).size == 3
    }
  }
}

// The step at which a pilot who follows the plan's aim and thrust is told to brake. There's no
// cue for a ship that's slow enough to be caught, and then the pilot coasts on past the meeting.
fn brake_cue(take trip: Flight, plan: Plan) -> Step {
  trip.turn(plan.heading - trip.heading)
  trip.set_throttle(:thrust)
  for _ in 0..plan.coast_at { trip.advance() }
  trip.set_throttle(:coast)
  distance = navigation.distance_to_brake(trip) else return plan.brake_at + 1000
  plan.coast_at + max(0, steps_in(distance / trip.momentum.speed()))
}

test "a pilot may be a fifth of a second off" (station: Station, step: u32, gear: Gear, seed: u16) {
  berth = berth_at(station, step)
  for offer in offers_at(berth, gear, seed) {
    for (coast_error, brake_error) in [(5, 0), (0, 5), (0, -5)] {
      var plan = Plan { ..offer.plan, coast_at: offer.plan.coast_at + coast_error }
      plan.brake_at = brake_cue(Flight.new(berth, gear, offer.job.customer), plan) + brake_error
      expect can_finish(Offer { ..offer, plan }, berth, gear)
    }
  }
}

test "an upgrade loses no job" (station: Station, step: u32, gear: Gear, extra: Gear, seed: u16) {
  berth = berth_at(station, step)
  expect replan(offers_at(berth, gear, seed), berth, better_of(gear, extra)).size == 3
}

test "a job that no ship could finish isn't offered" {
  offer = offers_at(first_berth, Gear {}, 1)[0]
  customer = offer.job.customer
  due_before_light = Job { ..offer.job, due: customer.clock(300) }
  spoils_in_a_month = Job { ..offer.job, shelf_life: 8 }
  costs_more_than_it_pays = Job { ..offer.job, fee: 1 }
  job = each(due_before_light, spoils_in_a_month, costs_more_than_it_pays)
  expect replan([Offer { ..offer, job }, offer], first_berth, Gear {}) == [offer]
}

test "a job that needs a better ship isn't offered" {
  rush = offers_at(first_berth, Gear { engine: 3, tank: 3 }, 1).last() else panic("no jobs")
  expect replan([Offer { ..rush, planned_rapidity: 3.5 }], first_berth, Gear {}).is_empty()
}

test "a plan that misses the station doesn't finish the job" {
  offer = offers_at(first_berth, Gear {}, 1)[0]
  plan = Plan { ..offer.plan, heading: (offer.plan.heading + 45) % 180 }
  expect not can_finish(Offer { ..offer, plan }, first_berth, Gear {})
}
