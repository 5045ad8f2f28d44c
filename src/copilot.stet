// What the pilot should do next, and how the delivery is likely to turn out.
import ./calendar { Reading }
import ./delivery { Job }
import ./flight { Berth, Flight }
import ./mission { Mission }
import ./navigation { Forecast }
import ./relativity { Vector }

// Below this speed, the ship counts as stopped.
const crawl = 0.05

// How far ahead a ship with no fuel is followed. Every station goes around its orbit in less.
const longest_drift = 100 * calendar.steps_per_year

// The distances are in light-years. A miss is positive if the meeting place is to the left.
pub type Advice =
  | take_aim(target_travel: F64)
  | speed_up
  | correct_course(miss: F64)
  | brake_in(distance: F64)
  | brake_now
  | keep_braking
  | hold_course
  | turn_back
  | set_off_again
  | wait_to_dock(years: F64)
  | call_a_tow
  | sit_back

// The rest of the flight: at the job's cruising speed if the ship is getting up to that, and
// otherwise at the speed it has.
fn expected(current: Mission) -> Forecast {
  trip = current.trip
  rapidity = trip.momentum.rapidity()
  is_starting = trip.momentum.speed() < crawl or is_speeding_up(trip)
  navigation.forecast(trip, if is_starting { max(rapidity, current.cruise) } else { rapidity })
}

// The meeting place, if the ship has a lead computer to work it out.
pub fn lead_point(current: Mission) -> Vector? {
  if not current.trip.gear.has_computer or current.trip.stage is not :flying { return none }
  expected(current).meeting
}

// The best place to aim at that the map shows.
pub fn aim_point(current: Mission, uses_estimates: Bool) -> Vector {
  lead_point(current) else current.trip.target_as_shown(uses_estimates)
}

fn is_speeding_up(trip: Flight) -> Bool {
  trip.is_thrusting()
    and trip.momentum.course() is some(course)
    and course.dot(flight.direction_of(trip.heading)) > 0.7
}

// Course corrections rest on the target's estimated path, so they need `uses_estimates`.
pub fn advise(current: Mission, uses_estimates: Bool) -> Advice {
  trip = current.trip
  if not current.has_launched {
    return :take_aim(trip.target.speed.abs() * expected(current).run.years)
  }

  if trip.stage is not :flying { return :sit_back }
  if trip.fuel < trip.momentum.rapidity() - trip.gear.catch_speed().atanh() { return :call_a_tow }
  if trip.fuel > 0.0 { return steer(current, uses_estimates) }
  docked = drift_to_dock(trip) else return :call_a_tow
  :wait_to_dock(docked.year() - trip.year())
}

// The end of this flight if the pilot does nothing more, or none if it doesn't come to a dock.
fn drift_to_dock(take trip: Flight) -> Flight? {
  for _ in 0..longest_drift {
    trip.advance()
    if trip.stage is :docked { return trip }
  }

  none
}

fn steer(current: Mission, uses_estimates: Bool) -> Advice {
  trip = current.trip
  if trip.throttle is :brake { return :keep_braking }
  if trip.momentum.speed() < crawl and not trip.is_thrusting() { return :set_off_again }
  course = trip.momentum.course() else return :speed_up
  to_meeting = expected(current).meeting - trip.position
  if to_meeting.dot(course) < 0.0 { return :turn_back }

  to_brake = navigation.distance_to_brake(trip)
  if to_brake is some(distance) and distance <= 0.0 { return :brake_now }
  miss = course.cross(to_meeting)
  if uses_estimates and miss.abs() > 0.75 * trip.gear.catch_radius() {
    return :correct_course(miss)
  }

  if is_speeding_up(trip) and trip.momentum.rapidity() < current.cruise { return :speed_up }
  if to_brake is some(distance) { :brake_in(distance) } else { :hold_course }
}

// What would be left of each limit on arrival, each by its own clock. It's negative past the limit.
pub data Outlook { freshness: Reading, time_to_spare: Reading }

// The outlook for a well-aimed ship that goes no faster than it does now, or none if it's stopped,
// flying away or unable to dock. A ship with no fuel can't aim, so it's judged by where it drifts.
pub fn outlook(current: Mission, berth: Berth) -> Outlook? {
  (job, trip) = (current.job, current.trip)
  if trip.stage is not :flying { return none }
  if trip.fuel <= 0.0 {
    clocks = delivery.read_clocks(berth, try drift_to_dock(trip))
    return Outlook.of(job, clocks.ship.elapsed(), clocks.customer.end)
  }

  if trip.momentum.speed() < crawl { return none }
  if advise(current, false) is :turn_back | :call_a_tow { return none }
  run = navigation.forecast(trip, trip.momentum.rapidity()).run
  age = calendar.reading_of(trip.ship_years + run.ship_years - berth.ship_years)
  Outlook.of(job, age, job.customer.clock(trip.step + calendar.steps_in(run.years)))
}

fn Outlook.of(job: Job, age: Reading, arrival: Reading) -> Outlook {
  Outlook { freshness: job.shelf_life - age, time_to_spare: job.due - arrival }
}
