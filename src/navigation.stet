// Forecasts for a flight, from the equations of a rocket with a steady engine. They guide the pilot
// and the dispatcher, and never decide how a flight goes.
import ./flight { Flight }
import ./relativity { Vector }

// The times for a straight run that speeds up, coasts, and brakes to a stop at its end.
pub data Run { years: F64, ship_years: F64, thrust_years: F64, brake_years: F64 }

// The run peaks at the rapidity `wanted` if there's room, or at `start` if that's faster. If it's
// too short to stop in, it ends while still braking.
fn straight_run(distance: F64, start: F64, wanted: F64, acceleration: F64) -> Run {
  // Under steady thrust, gamma changes by the acceleration in each light-year.
  first_gamma = start.cosh()
  room = acceleration * distance
  peak_gamma = max(first_gamma, min(wanted.cosh(), (room + first_gamma + 1.0) / 2.0))
  last_gamma = max(1.0, first_gamma - room)
  (peak, last) = (peak_gamma.acosh(), last_gamma.acosh())

  coast_distance = distance - (2.0 * peak_gamma - first_gamma - last_gamma) / acceleration
  coast_ship_years = if peak > 0.0 { coast_distance / peak.sinh() } else { 0.0 }
  thrust_years = (peak.sinh() - start.sinh()) / acceleration
  brake_years = (peak.sinh() - last.sinh()) / acceleration
  Run {
    years: thrust_years + coast_ship_years * peak_gamma + brake_years,
    ship_years: (2.0 * peak - start - last) / acceleration + coast_ship_years,
    thrust_years,
    brake_years,
  }
}

pub data Forecast { meeting: Vector, run: Run }

// Where and when a well-aimed ship would meet its target, if it speeds up to the `wanted` rapidity.
pub fn forecast(trip: Flight, wanted: F64) -> Forecast {
  rough_forecast(trip, wanted, (_, _) => false)
}

// A short run has no room to reach the rapidity that was wanted.
pub fn rapidity_with_room(start: Flight, wanted: F64) -> F64 {
  (forecast(start, wanted).run.thrust_years * start.gear.acceleration()).asinh()
}

// Whether the forecast's meeting place is more than `distance` ahead of a moving ship. Looking
// ahead asks this at every step, so it narrows that place down no further than it has to.
pub fn is_meeting_beyond(trip: Flight, wanted: F64, distance: F64) -> Bool {
  course = trip.momentum.course() else panic("a ship at rest has nothing ahead")
  line = trip.position + course * distance
  to_orbit = (trip.target.center() - line).dot(course)
  if to_orbit.abs() > trip.target.radius { return to_orbit > 0.0 }
  rough = rough_forecast(trip, wanted, (guess, error) => (guess - line).dot(course).abs() > error)
  (rough.meeting - line).dot(course) > 0.0
}

// Stops at the first guess at the meeting place that will do, given how far off it can be.
fn rough_forecast(trip: Flight, wanted: F64, will_do: fn(Vector, F64) -> Bool) -> Forecast {
  require wanted > 0.0

  // Bisect for the moment at which the run to the station's place takes just that long.
  farthest = (trip.target.center() - trip.position).length() + trip.target.radius
  var too_soon = 0.0, late_enough = run_for(trip, farthest, wanted).years
  for _ in 0..24 {
    years = (too_soon + late_enough) / 2.0
    guess = aiming_ahead(trip, years, wanted)
    if will_do(guess.meeting, trip.target.speed.abs() * (late_enough - years)) { return guess }
    if guess.run.years > years { too_soon = years } else { late_enough = years }
  }

  aiming_ahead(trip, late_enough, wanted)
}

fn aiming_ahead(trip: Flight, years: F64, wanted: F64) -> Forecast {
  meeting = trip.target.position(trip.year() + years)
  Forecast { meeting, run: run_for(trip, (meeting - trip.position).length(), wanted) }
}

fn run_for(trip: Flight, distance: F64, wanted: F64) -> Run {
  straight_run(distance, trip.momentum.rapidity(), wanted, trip.gear.acceleration())
}

// How many light-years it would take to brake to a stop.
pub fn stopping_distance(trip: Flight) -> F64 {
  (trip.momentum.gamma() - 1.0) / trip.gear.acceleration()
}

// How far the ship can coast before it has to brake, to stop level with the meeting place. It's
// negative once that point has passed, and none if the ship is slow enough to be caught as it is.
pub fn distance_to_brake(trip: Flight) -> F64? {
  if trip.stage is not :flying or trip.momentum.speed() <= trip.gear.catch_speed() { return none }
  course = try trip.momentum.course()
  meeting = forecast(trip, trip.momentum.rapidity()).meeting
  (meeting - trip.position).dot(course) - stopping_distance(trip)
}

// Whether that distance has run out.
pub fn is_time_to_brake(trip: Flight) -> Bool {
  trip.momentum.speed() > trip.gear.catch_speed()
    and not is_meeting_beyond(trip, trip.momentum.rapidity(), stopping_distance(trip))
}
