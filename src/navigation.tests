import random
import ./flight { first_berth }
import ./gear { Gear }
import ./stations { Station }

fn from_orchard(target: Station) -> Flight { Flight.new(first_berth, Gear {}, target) }

test "4.3 light-years at 1 g take 5.9 years, and 3.6 on board" {
  run = straight_run(4.3, 0.0, 9.0, 1.03)
  expect run.years.is_near(5.93, 0.01) and run.ship_years.is_near(3.56, 0.01)
}

test "a run of no length takes no time" {
  expect straight_run(0.0, each(0.0, 2.0), 1.0, 2.0).years.is_near(0.0, 1e-9)
}

test "the meeting place is where the station will be when the ship arrives" {
  target = each(Station.all)
  Forecast { meeting, run } = forecast(from_orchard(target), each(0.2, 1.0, 3.0))
  expect (target.position(run.years) - meeting).length() < 0.001
}

test "a pilot who aims at the meeting place and brakes on cue arrives as forecast" {
  var trip = from_orchard(each(Station.all.filter(station => station != :orchard)))
  Forecast { meeting, run } = forecast(trip, 1.5)
  trip.turn(flight.heading_along(meeting - trip.position) - trip.heading)
  trip.set_throttle(:thrust)
  while trip.momentum.rapidity() < 1.5 { trip.advance() }
  trip.set_throttle(:coast)
  while distance_to_brake(trip) is some(distance) and distance > 0.0 { trip.advance() }
  trip.set_throttle(:brake)
  for _ in 0..400 { trip.advance() }

  expect trip.stage is :docked and trip.year().is_near(run.years, 0.4)
  expect trip.ship_years.is_near(run.ship_years, 0.4)
}

test "a rough answer about the meeting place is the full forecast's" (target: Station, seed: u16) {
  var rng = random.new(seed)
  var trip = from_orchard(target)
  trip.turn(rng.below(21) - 10)
  trip.set_throttle(:thrust)
  for _ in 0..=rng.below(100) { trip.advance() }
  trip.set_throttle(:coast)
  for _ in 0..40 {
    course = trip.momentum.course() else panic("the ship is moving")
    wanted = 0.05 + rng.float()
    ahead = (forecast(trip, wanted).meeting - trip.position).dot(course)
    error = 10.0.powi(-rng.below(9))
    expect is_meeting_beyond(trip, wanted, ahead - error)
    expect not is_meeting_beyond(trip, wanted, ahead + error)
    expect is_time_to_brake(trip) == (distance_to_brake(trip) is some(left) and left <= 0.0)

    for _ in 0..50 { trip.advance() }
    if trip.stage is not :flying { return }
  }
}
