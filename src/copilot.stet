// What the pilot should do next, and how the delivery is likely to turn out.
import ./calendar { Reading }
import ./delivery
import ./flight { Berth, Flight }
import ./mission { Mission }
import ./navigation { Forecast }
import ./relativity { Vector, at_rest }

// Below this speed, the ship counts as stopped.
const crawl = 0.05

// Thrust counts as speeding up while the nose is within about 45° of the course, and this is that
// angle's cosine. Further off, it does more to turn the ship than to speed it up.
const least_alignment = 0.7

// How far ahead a flight is followed. Every station goes around its orbit in less.
const longest_look_years = 100
const longest_look = longest_look_years * calendar.steps_per_year

// The distances are in light-years. A miss is positive if the meeting place is to the left.
pub type Advice =
  | aim_straight
  | lead_target(target_travel: F64)
  | speed_up
  | correct_course(miss: F64, needs_speed: Bool)
  | too_slow(years_looked_ahead: Int)
  | brake_in(distance: F64)
  | brake_now
  | keep_braking
  | hold_course
  | turn_back(can_return: Bool)
  | set_off_again
  | stranded(Shortage, years_to_dock: F64?)  // Call a tow, or wait if that would dock the ship.
  | sit_back

// What the fuel is too low for.
pub type Shortage = cannot_launch | cannot_slow_down | empty_tank | at_fuel_limit

// What a ship that has launched needs advice about.
type Situation =
  | caught
  | cannot_slow_down
  | dry
  | stopped_at_limit
  | braking
  | stopped
  | past_the_meeting
  | time_to_brake
  | under_way

// Course corrections rest on the target's estimated path, so they need `uses_estimates`.
pub fn advise(current: Mission, uses_estimates: Bool) -> Advice {
  (trip, asked) = (current.trip, current.asked_rapidity())
  if not current.has_launched { return before_launch(trip, asked) }
  match situation(trip, asked) {
    :caught => :sit_back
    :cannot_slow_down => :stranded(:cannot_slow_down, none)
    :dry => :stranded(:empty_tank, years_to_dock(trip))
    :braking => :keep_braking
    :stopped if can_thrust_after_facing(current, uses_estimates) => :set_off_again
    :stopped | :stopped_at_limit => :stranded(:at_fuel_limit, years_to_dock(trip))
    :past_the_meeting => :turn_back(can_thrust_after_braking(trip))
    :time_to_brake => :brake_now
    :under_way => steer(trip, asked, uses_estimates)
  }
}

// The first that fits wins. Looking ahead asks this at every step, so it flies no steps itself.
fn situation(trip: Flight, asked: F64) -> Situation {
  if trip.stage is not :flying { return :caught }
  fuel_to_slow_down = trip.momentum.rapidity() - trip.gear.catch_speed().atanh()
  if trip.fuel < fuel_to_slow_down { return :cannot_slow_down }
  if trip.fuel <= 0.0 { return :dry }
  if is_stopped(trip) and not trip.can_thrust() { return :stopped_at_limit }
  if trip.throttle is :brake { return :braking }
  if is_stopped(trip) and not trip.is_thrusting() { return :stopped }
  if is_past_the_meeting(trip, asked) { return :past_the_meeting }
  if navigation.is_time_to_brake(trip) { :time_to_brake } else { :under_way }
}

fn before_launch(trip: Flight, asked: F64) -> Advice {
  if not trip.can_thrust() { return :stranded(:cannot_launch, none) }
  if trip.target.speed == 0.0 { return :aim_straight }
  :lead_target(trip.target.speed.abs() * expected(trip, asked).run.years)
}

fn is_stopped(trip: Flight) -> Bool { trip.momentum.speed() < crawl }

fn is_past_the_meeting(trip: Flight, asked: F64) -> Bool {
  trip.momentum.course() is not none
    and not navigation.is_meeting_beyond(trip, expected_rapidity(trip, asked), 0.0)
}

// The rapidity for the rest of the flight: the one that's `asked` for if the ship is getting up to
// that, and otherwise the one it has.
fn expected_rapidity(trip: Flight, asked: F64) -> F64 {
  rapidity = trip.momentum.rapidity()
  is_starting = is_stopped(trip) or is_speeding_up(trip)
  if is_starting { max(rapidity, asked) } else { rapidity }
}

fn expected(trip: Flight, asked: F64) -> Forecast {
  navigation.forecast(trip, expected_rapidity(trip, asked))
}

// The meeting place, if the ship has a lead computer to work it out, and a speed to go by.
pub fn lead_point(current: Mission) -> Vector? {
  trip = current.trip
  if not trip.gear.has_computer or trip.stage is not :flying { return none }
  if trip.momentum == at_rest and not trip.can_thrust() { return none }
  expected(trip, current.asked_rapidity()).meeting
}

// The best place to aim at that the map shows.
pub fn aim_point(current: Mission, uses_estimates: Bool) -> Vector {
  lead_point(current) else current.trip.target_as_shown(uses_estimates)
}

// The way that the ship is going, or from rest, the way that it would.
fn course_or_nose(trip: Flight) -> Vector {
  trip.momentum.course() else flight.direction_of(trip.heading)
}

fn is_speeding_up(trip: Flight) -> Bool {
  trip.is_thrusting()
    and course_or_nose(trip).dot(flight.direction_of(trip.heading)) > least_alignment
}

fn is_getting_up_to_speed(trip: Flight, asked: F64) -> Bool {
  is_speeding_up(trip) and trip.momentum.rapidity() < asked
}

// A crawling ship may have the fuel to thrust against its course, and not toward the customer.
fn can_thrust_after_facing(take current: Mission, uses_estimates: Bool) -> Bool {
  current.face(aim_point(current, uses_estimates))
  current.trip.can_thrust()
}

fn can_thrust_after_braking(trip: Flight) -> Bool {
  var end = copy trip
  end.set_throttle(:brake)
  while end.throttle is :brake { end.advance() }
  end.can_thrust()
}

// How long the ship takes to dock if the pilot does nothing, or none if that's beyond the longest
// look. Unlike the forecast, this goes on with a ship at rest, since its customer may come by.
fn years_to_dock(trip: Flight) -> F64? {
  var end = copy trip
  for _ in 0..longest_look { end.advance() }
  if end.stage is :docked { end.year() - trip.year() } else { none }
}

fn is_told_to_brake(trip: Flight, asked: F64) -> Bool {
  situation(trip, asked) is :past_the_meeting | :time_to_brake
}

// How this flight ends if the pilot turns and thrusts no more, and brakes at the first step that
// the advice says to: docked, stopped uncaught, or still under way after the longest look.
fn look_ahead(take trip: Flight, asked: F64) -> Flight {
  if trip.throttle is not :brake { trip.set_throttle(:coast) }
  for _ in 0..longest_look {
    if trip.stage is :docked or (trip.stage is :flying and trip.momentum == at_rest) { break }
    if is_told_to_brake(trip, asked) { trip.set_throttle(:brake) }
    trip.advance()
  }

  trip
}

fn steer(trip: Flight, asked: F64, uses_estimates: Bool) -> Advice {
  needs_speed = is_getting_up_to_speed(trip, asked)
  if uses_estimates and end_if_uncaught(trip, asked) is some(end) {
    if end.momentum != at_rest { return :too_slow(longest_look_years) }
    to_meeting = expected(trip, asked).meeting - trip.position
    return :correct_course(course_or_nose(trip).cross(to_meeting), needs_speed)
  }

  if needs_speed { return :speed_up }
  distance = navigation.distance_to_brake(trip) else return :hold_course
  :brake_in(distance)
}

// Where looking ahead leaves the ship, or none if it's caught. Here, a ship that's getting up to
// speed is taken to thrust on until it has what's asked for.
fn end_if_uncaught(take trip: Flight, asked: F64) -> Flight? {
  while is_getting_up_to_speed(trip, asked) {
    if is_told_to_brake(trip, asked) { trip.set_throttle(:brake) } else { trip.advance() }
  }

  end = look_ahead(trip, asked)
  if end.stage is :flying { end } else { none }
}

// What would be left of each limit on arrival, each by its own clock. It's negative past the limit.
pub data Outlook { freshness: Reading, time_to_spare: Reading }

// The margins on the receipt that looking ahead comes to, or none if it doesn't come to one.
pub fn outlook(current: Mission, berth: Berth) -> Outlook? {
  job = current.job
  end = look_ahead(current.trip, current.asked_rapidity())
  clocks = (try delivery.judge(job, berth, end)).clocks
  Outlook {
    freshness: job.shelf_life - clocks.ship.elapsed(),
    time_to_spare: job.due - clocks.customer.end,
  }
}
