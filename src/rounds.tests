import ./calendar
import ./navigation
import ./stations { Station }

const start = Berth { station: :tern, step: 5000, ship_years: 20.0 }

fn easy_job(customer: Station) -> Job {
  Job { cargo: "Wine", customer, due: 999_999, shelf_life: 99_999, fee: 200, pays_if_towed: false }
}

fn easy_terms() -> Terms {
  jobs = [easy_job(:orchard), easy_job(:kiln), easy_job(:halcyon)]
  Terms { jobs, bonus: 200, posted_for: Gear {} }
}

// Flies to the target slowly enough to be caught without braking.
fn drift_in(edit leg: Flight) {
  leg.turn(flight.heading_along(navigation.forecast(leg, 0.6).meeting - leg.position) - leg.heading)
  leg.set_throttle(:thrust)
  while leg.momentum.rapidity() < 0.6 { leg.advance() }
  leg.set_throttle(:coast)
  while leg.stage is :flying { leg.advance() }
}

type Mishap = nothing | late | spoiled | towed

test "the bonus comes at the last stop, unless any parcel was late, spoiled or towed" {
  (mishap, unlucky) = (each(Mishap.all), each(0..3))
  var terms = easy_terms()
  if mishap is :late { terms.jobs[unlucky].due = 0 }
  if mishap is :spoiled { terms.jobs[unlucky].shelf_life = 1 }

  var round = Round.new(terms, start, Gear {}), berth = start, paid = 0
  for parcel in [2, 0, 1] {
    expect round.bonus_earned() == 0 and not round.is_over()
    round.choose(parcel)
    var leg = Flight.with_fuel(berth, Gear {}, terms.jobs[parcel].customer, round.supply.tank)
    if mishap is not :towed or parcel != unlucky { drift_in(edit leg) }
    leg.tow()  // For a ship that's caught, this only skips to the meeting.
    receipt = round.deliver(leg) else panic("the ship didn't dock")
    expect receipt.clocks.ship.elapsed() == calendar.reading_of(leg.ship_years) - 2000
    paid += receipt.profit()
    berth = leg.arrival()
  }

  bonus = if mishap is :nothing { 200 } else { 0 }
  expect round.is_over() and round.bonus_earned() == bonus and round.total() == paid + bonus
}

test "a parcel is handed over once, and only in its own customer's dock" {
  var round = Round.new(easy_terms(), start, Gear {})
  var leg = Flight.new(start, Gear {}, :kiln)
  round.choose(1)
  expect round.deliver(leg) is none
  leg.tow()
  round.choose(0)
  expect round.deliver(leg) is none and not round.has_begun()
  round.choose(1)
  expect round.deliver(leg) is not none
  expect round.deliver(leg) is none and round.stops_made() == 1
}

test "the spare tops up the tank as far as it goes" {
  (left, spare, expected) = each(
    (5.0, 5.0, Supply { tank: 5.0, spare: 5.0 }),
    (3.0, 5.0, Supply { tank: 5.0, spare: 3.0 }),
    (0.0, 5.0, Supply { tank: 5.0, spare: 0.0 }),
    (1.0, 0.5, Supply { tank: 1.5, spare: 0.0 }),
    (0.0, 0.0, Supply { tank: 0.0, spare: 0.0 }),
  )

  leg = Flight.with_fuel(start, Gear {}, :kiln, left)
  expect Supply { tank: 5.0, spare }.after(leg) == expected
}
