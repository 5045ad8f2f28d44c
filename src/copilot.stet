// What the pilot should do next, and how the delivery is likely to turn out.
import ./calendar { Reading }
import ./delivery
import ./flight { Berth, Flight }
import ./mission { Mission }
import ./navigation { Forecast }
import ./relativity { Vector, at_rest }

// Below this speed, the ship counts as stopped.
const crawl = 0.05

// How far ahead a flight is followed. Every station goes around its orbit in less.
const longest_look = 100 * calendar.steps_per_year

// The distances are in light-years. A miss is positive if the meeting place is to the left.
pub type Advice =
  | take_aim(target_travel: F64)
  | speed_up
  | correct_course(miss: F64, needs_speed: Bool)
  | too_slow
  | brake_in(distance: F64)
  | brake_now
  | keep_braking
  | hold_course
  | turn_back
  | set_off_again
  | stranded(years_to_dock: F64?)
  | wait_to_dock(years: F64)
  | call_a_tow
  | sit_back

// The rapidity for the rest of the flight: the `cruise` that's asked for if the ship is getting up
// to that, and otherwise the one it has.
fn expected_rapidity(trip: Flight, cruise: F64) -> F64 {
  rapidity = trip.momentum.rapidity()
  is_starting = trip.momentum.speed() < crawl or is_speeding_up(trip)
  if is_starting { max(rapidity, cruise) } else { rapidity }
}

fn expected(trip: Flight, cruise: F64) -> Forecast {
  navigation.forecast(trip, expected_rapidity(trip, cruise))
}

// The meeting place, if the ship has a lead computer to work it out, and a speed to go by.
pub fn lead_point(current: Mission) -> Vector? {
  trip = current.trip
  if not trip.gear.has_computer or trip.stage is not :flying { return none }
  if trip.momentum == at_rest and not trip.can_thrust() { return none }
  expected(trip, current.asked_rapidity()).meeting
}

// The best place to aim at that the map shows.
pub fn aim_point(current: Mission, uses_estimates: Bool) -> Vector {
  lead_point(current) else current.trip.target_as_shown(uses_estimates)
}

// The way that the ship is going, or from rest, the way that it would.
fn course_or_nose(trip: Flight) -> Vector {
  trip.momentum.course() else flight.direction_of(trip.heading)
}

fn is_speeding_up(trip: Flight) -> Bool {
  trip.is_thrusting() and course_or_nose(trip).dot(flight.direction_of(trip.heading)) > 0.7
}

fn is_getting_up_to_speed(trip: Flight, cruise: F64) -> Bool {
  is_speeding_up(trip) and trip.momentum.rapidity() < cruise
}

// Course corrections rest on the target's estimated path, so they need `uses_estimates`.
pub fn advise(current: Mission, uses_estimates: Bool) -> Advice {
  (trip, cruise) = (current.trip, current.asked_rapidity())
  if not current.has_launched {
    if not trip.can_thrust() { return :call_a_tow }
    return :take_aim(trip.target.speed.abs() * expected(trip, cruise).run.years)
  }

  match pressing_advice(trip, cruise) {
    some(:set_off_again) if not can_thrust_after_facing(current, uses_estimates) =>
      wait_or_tow(trip)
    some(advice) => advice
    none if is_adrift(trip) => wait_or_tow(trip)
    none => steer(trip, cruise, uses_estimates)
  }
}

// The tank is empty, or the ship has stopped with ↑ at its limit.
fn is_adrift(trip: Flight) -> Bool {
  trip.fuel <= 0.0 or (trip.momentum.speed() < crawl and not trip.can_thrust())
}

// A crawling ship may have the fuel to thrust against its course, and not toward the customer.
fn can_thrust_after_facing(take current: Mission, uses_estimates: Bool) -> Bool {
  current.face(aim_point(current, uses_estimates))
  current.trip.can_thrust()
}

pub fn can_thrust_after_braking(trip: Flight) -> Bool {
  var end = copy trip
  end.set_throttle(:brake)
  while end.throttle is :brake { end.advance() }
  end.can_thrust()
}

fn wait_or_tow(trip: Flight) -> Advice {
  years = years_to_dock(trip)
  if trip.fuel > 0.0 { return :stranded(years) }
  :wait_to_dock(years else return :call_a_tow)
}

// How long the ship takes to dock if the pilot does nothing, or none if that's beyond the longest
// look. Unlike the forecast, this goes on with a ship at rest, since its customer may come by.
fn years_to_dock(trip: Flight) -> F64? {
  var end = copy trip
  for _ in 0..longest_look { end.advance() }
  if end.stage is :docked { end.year() - trip.year() } else { none }
}

// The advice that comes before any other, and takes no looking ahead.
fn pressing_advice(trip: Flight, cruise: F64) -> Advice? {
  if trip.stage is not :flying { return :sit_back }
  if trip.fuel < trip.momentum.rapidity() - trip.gear.catch_speed().atanh() { return :call_a_tow }
  if is_adrift(trip) { return none }
  if trip.throttle is :brake { return :keep_braking }
  if trip.momentum.speed() < crawl and not trip.is_thrusting() { return :set_off_again }
  if trip.momentum.course() is none { return none }
  if not navigation.is_meeting_beyond(trip, expected_rapidity(trip, cruise), 0.0) {
    return :turn_back
  }

  if navigation.is_time_to_brake(trip) { :brake_now } else { none }
}

fn is_told_to_brake(trip: Flight, cruise: F64) -> Bool {
  pressing_advice(trip, cruise) is :brake_now | :turn_back
}

// How this flight ends if the pilot turns and thrusts no more, and brakes at the first step that
// the advice says to: docked, stopped uncaught, or still under way after the longest look.
fn look_ahead(take trip: Flight, cruise: F64) -> Flight {
  if trip.throttle is not :brake { trip.set_throttle(:coast) }
  for _ in 0..longest_look {
    if trip.stage is :docked or (trip.stage is :flying and trip.momentum == at_rest) { break }
    if is_told_to_brake(trip, cruise) { trip.set_throttle(:brake) }
    trip.advance()
  }

  trip
}

fn steer(trip: Flight, cruise: F64, uses_estimates: Bool) -> Advice {
  needs_speed = is_getting_up_to_speed(trip, cruise)
  if uses_estimates and end_if_uncaught(trip, cruise) is some(end) {
    if end.momentum != at_rest { return :too_slow }
    to_meeting = expected(trip, cruise).meeting - trip.position
    return :correct_course(course_or_nose(trip).cross(to_meeting), needs_speed)
  }

  if needs_speed { return :speed_up }
  distance = navigation.distance_to_brake(trip) else return :hold_course
  :brake_in(distance)
}

// Where looking ahead leaves the ship, or none if it's caught. Here, a ship that's getting up to
// speed is taken to thrust on until it has what's asked for.
fn end_if_uncaught(take trip: Flight, cruise: F64) -> Flight? {
  while is_getting_up_to_speed(trip, cruise) {
    if is_told_to_brake(trip, cruise) { trip.set_throttle(:brake) } else { trip.advance() }
  }

  end = look_ahead(trip, cruise)
  if end.stage is :flying { end } else { none }
}

// What would be left of each limit on arrival, each by its own clock. It's negative past the limit.
pub data Outlook { freshness: Reading, time_to_spare: Reading }

// The margins on the receipt that looking ahead comes to, or none if it doesn't come to one.
pub fn outlook(current: Mission, berth: Berth) -> Outlook? {
  job = current.job
  end = look_ahead(current.trip, current.asked_rapidity())
  clocks = (try delivery.judge(job, berth, end)).clocks
  Outlook {
    freshness: job.shelf_life - clocks.ship.elapsed(),
    time_to_spare: job.due - clocks.customer.end,
  }
}
