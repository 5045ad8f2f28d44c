import ./fixtures { berth_at, better_of, gear_for, offers_at }
import ./flight { first_berth }
import ./shop { Part }

pub fn first_round(order: Order) -> RoundOffer {
  draft(offers_at(first_berth, Gear {}, 7), order, first_berth, Gear {})
    else panic("the trial failed")
}

test "each order sets its own terms for the first board of seed 7" {
  (order, limits) = each(
    ([Parcel(0), 1, 2], [(2902, 586), (1695, 2744), (3053, 1517)]),
    ([Parcel(0), 2, 1], [(2902, 586), (3235, 3456), (2180, 1094)]),
    ([Parcel(1), 0, 2], [(3508, 896), (1092, 2434), (2799, 1409)]),
    ([Parcel(1), 2, 0], [(5118, 1644), (1092, 2434), (2503, 1238)]),
    ([Parcel(2), 0, 1], [(3541, 911), (2228, 3022), (711, 417)]),
    ([Parcel(2), 1, 0], [(4177, 1233), (1873, 2819), (711, 417)]),
  )

  for parcel, job in first_round(order).terms.jobs {
    (time_left, shelf_life) = limits[parcel]
    expect (job.due - job.customer.clock(0) - time_left).abs() <= 5
    expect (job.shelf_life - shelf_life).abs() <= 5 and job.fee == 175
  }
}

fn expect_lasting_round(berth: Berth, gear: Gear, seed: Int, upgraded: [Gear]) {
  var rng = random.new(seed)
  offer =
    post(offers_at(berth, gear, seed + 1), berth, gear, edit rng) else panic("there's no round")
  for better in upgraded { expect replan(offer, berth, better)?.terms == offer.terms }
}

test "every ship has a round at every station, and keeps it through its next upgrade" {
  station = each(Station.all)
  for code in 0..64 {
    gear = gear_for(code)
    berth = Berth { station, step: 997 * code, ship_years: F64(code) / 0.3 }
    upgraded = Part.all.filter_map(part => part.upgrade(gear)?.gear)
    expect_lasting_round(berth, gear, 64 * Int(station) + code, upgraded)
  }
}

test "no upgrades lose the round" (
  station: Station,
  step: u32,
  gear: Gear,
  extra: Gear,
  seed: u16,
) {
  expect_lasting_round(berth_at(station, step), gear, seed, [better_of(gear, extra)])
}

test "a board that lacks a job has no round" {
  var rng = random.new(7)
  expect post(offers_at(first_berth, Gear {}, 7)[..each(0..3)], first_berth, Gear {}, edit rng)
    is none
}

test "a round isn't offered if any of its parcels would be late or spoiled" {
  var offer = first_round([2, 0, 1])
  expect replan(offer, first_berth, Gear {}) == offer
  edit job = offer.terms.jobs[each(0..3)]
  if each(true, false) { job.due = job.customer.clock(300) } else { job.shelf_life = 8 }
  expect replan(offer, first_berth, Gear {}) is none
}

test "a round that needs more than two tankfuls isn't offered" {
  // A leg at this ship's speed burns three quarters of the first tank.
  gear = Gear { tank: 2 }
  offer = draft(offers_at(first_berth, gear, 7), [2, 1, 0], first_berth, gear)
    else panic("the trial failed")
  expect replan(offer, first_berth, Gear {}) is none
  expect replan(offer, first_berth, gear) is not none
}

test "the trial pilot slows down for a low tank, and earns the bonus if the last parcel can wait" {
  var offer = first_round([0, 2, 1])
  offer.terms.posted_for.tank = 2
  planned = replan(offer, first_berth, Gear {}) else panic("the trial failed")
  thrust_steps = planned.plans.map(plan => plan.coast_at)
  expect thrust_steps == [235, 235, 64]  // Those reach rapidities of 2.25, 2.25 and 1.07.
}

test "a leg asks for 0.3 of a full tank, or what it has room for" {
  kiln = Berth { station: :kiln, step: 0, ship_years: 0.0 }
  expect leg_rapidity(kiln, Gear {}, :orchard, 5.0).is_near(1.5, 1e-9)
  expect leg_rapidity(kiln, Gear { engine: 3, tank: 3 }, :orchard, 9.0).is_near(2.7, 1e-9)

  // The first engine adds 2 to gamma in each light-year, and has half of the way to do it in.
  peak_gamma = 1.0 + Station.kiln.position(0.0).length()
  expect leg_rapidity(kiln, Gear { tank: 3 }, :orchard, 9.0).is_near(peak_gamma.acosh(), 1e-9)
}

test "a leg asks for at most 0.45 of the fuel in its tank" {
  (fuel, rapidity) = each((0.0, 0.0), (1.0, 0.45), (3.3, 1.485), (3.4, 1.5), (9.0, 1.5))
  expect leg_rapidity(first_berth, Gear {}, :kiln, fuel).is_near(rapidity, 1e-9)
}
