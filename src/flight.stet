// One flight, from leaving a station to touching another, a fixed step of map time at a time.
import vectors { vec2 }
import ./calendar { Step, step_years }
import ./gear { Gear }
import ./relativity { Momentum, Vector, at_rest }
import ./stations { Station }

// Where the nose points, in notches counterclockwise from the right of the map.
pub type Heading = Int where 0 <= it < notches

pub const notches = 180
pub const notch_degrees = 2

// A tow pulls at this speed whatever the hook. It outruns every station.
const tow_speed = 0.6

pub fn direction_of(heading: Heading) -> Vector {
  angle = F64(heading * notch_degrees).to_radians()
  vec2(angle.cos(), angle.sin())
}

pub fn heading_along(direction: Vector) -> Heading {
  nearest = (direction.y.atan2(direction.x).to_degrees() / F64(notch_degrees)).round()
  (nearest.to_int() else panic("a direction isn't a number")).floor_mod(notches)
}

// What the engine is set to. It stays that way, since a terminal can't tell that a key is held.
// Thrust cuts out short of the fuel that's needed to stop, and an override thrusts past that limit.
pub type Throttle = coast | thrust | override | brake

// A station catches a ship that comes near enough and slowly enough, and reels it in. The two have
// met only when the ship is docked.
pub type Stage = flying | reeling | docked

// Where and when a flight begins, and what the ship's clock has counted by then, in years.
pub data Berth { station: Station, step: Step, ship_years: F64 }

// Where and when a game begins.
pub const first_berth = Berth { station: :orchard, step: 0, ship_years: 0.0 }

pub type Flight {
  pub readonly gear: Gear,
  pub readonly target: Station,
  pub readonly step: Step,
  pub readonly ship_years: F64,
  pub readonly position: Vector,
  pub readonly momentum: Momentum = at_rest,
  pub readonly heading: Heading,
  pub readonly throttle: Throttle = :coast,
  pub readonly fuel: F64,
  pub readonly starting_fuel: F64,
  pub readonly stage: Stage = :flying,
  pub readonly was_towed: Bool = false,
}
  // A docked ship is where its station really is, and not where that's seen or nearly so.
  claim if @stage is :docked {
    identical(@position, @target.position(calendar.years_at(@step)))
  }

  // A flight burns only the fuel that it started with, and gains none.
  claim if 0.0 <= @starting_fuel <= @gear.capacity() { 0.0 <= @fuel <= @starting_fuel }
  claim every method {
    identical(@starting_fuel, old @starting_fuel) and @gear == old @gear
  }

  // The ship moves and ages only in the steps of `advance`, and a tow is made of those.
  claim every method except [advance, tow] {
    @step == old @step
      and identical(@ship_years, old @ship_years)
      and identical(@position, old @position)
  }

// A flight that starts with a full tank.
pub fn Flight.new(berth: Berth, gear: Gear, target: Station) -> Flight {
  Flight.with_fuel(berth, gear, target, gear.capacity())
}

// The ship starts at rest on the map, facing where the target appears to be.
pub fn Flight.with_fuel(berth: Berth, gear: Gear, target: Station, fuel: F64) -> Flight {
  year = calendar.years_at(berth.step)
  position = berth.station.position(year)
  Flight {
    gear,
    target,
    step: berth.step,
    ship_years: berth.ship_years,
    position,
    heading: heading_along(target.position_seen(position, year) - position),
    fuel,
    starting_fuel: fuel,
  }
}

pub fn Flight.year(self) -> F64 { calendar.years_at(@step) }

pub fn Flight.fuel_burned(self) -> F64 { @starting_fuel - @fuel }

// Where the next flight begins, once this one has docked.
pub fn Flight.arrival(self) -> Berth {
  Berth { station: @target, step: @step, ship_years: @ship_years }
}

// Where the target really is, which the pilot can only estimate.
pub fn Flight.target_position(self) -> Vector { @target.position(@year()) }

// Where the pilot takes the target to be: its estimated place, or else the place where it's seen.
pub fn Flight.target_as_shown(self, is_estimated: Bool) -> Vector {
  if is_estimated { @target_position() } else { @target.position_seen(@position, @year()) }
}

pub fn Flight.turn(edit self, by: Int) { @heading = (@heading + by).floor_mod(notches) }

pub fn Flight.set_throttle(edit self, throttle: Throttle) {
  if @stage is :flying { @throttle = throttle }
}

// All that those two controls may change, for claims about what a pilot can do.
pub spec fn Flight.turned_to(self, heading: Heading) -> Flight { Flight { ..self, heading } }

pub spec fn Flight.with_throttle(self, throttle: Throttle) -> Flight {
  if @stage is :flying { Flight { ..self, throttle } } else { self }
}

// Lets one step of map time pass, unless the flight is over.
pub fn Flight.advance(edit self) {
  claim if old @stage is :docked { identical(self, old self) } else { is_next_step(old self, self) }

  // Plain thrust never burns the fuel to stop with.
  claim if old @throttle is :thrust { identical(@fuel, old @fuel) or @fuel >= @momentum.rapidity() }

  if @stage is :docked { return }
  destination = @target.position(calendar.years_at(@step + 1))
  gap = destination - @position
  beam_speed = if @was_towed { tow_speed } else { @gear.catch_speed() }
  is_touching = @stage is :reeling and gap.length() <= beam_speed * step_years
  if @stage is :flying {
    @run_engine()
  } else {
    speed = min(beam_speed, gap.length() / step_years)
    @momentum = Momentum.of_velocity(gap.normalize_or_zero() * speed)
  }

  pace = @momentum.pace()
  @step += 1
  @ship_years += pace.aging * step_years
  @position += pace.velocity * step_years

  if is_touching {
    @position = destination  // This only removes the rounding of the last step.
    @stage = :docked
  } else if @stage is :flying and @can_be_caught() {
    @start_reeling()
  }
}

// The ship has moved and aged for a hundredth of a year, at a pace that relativity allows.
spec fn is_next_step(before: Flight, after: Flight) -> Bool {
  pace = after.momentum.pace()
  relativity.is_lawful(pace)
    and after.step == before.step + 1
    and identical(after.ship_years, before.ship_years + pace.aging * 0.01)
    and (after.stage is :docked
      or identical(after.position, before.position + pace.velocity * 0.01))
}

// The flight one step later, for claims. To a proof, it's none if that step panics.
pub fn Flight.advanced(self) -> Flight? {
  var next = copy self
  next.advance()
  next
}

// The flight after so many steps in which the pilot does nothing.
pub spec fn after_steps(trip: Flight, steps: Int) -> Flight? {
  if steps <= 0 { trip } else { (try after_steps(trip, steps - 1)).advanced() }
}

// Has the target reel the ship in from wherever it is. The clocks run all the way.
pub fn Flight.tow(edit self) {
  claim @stage is :docked
  claim identical(after_steps(under_tow(old self), @step - old @step), some(self))

  if @stage is :flying {
    @was_towed = true
    @start_reeling()
  }

  while @stage is not :docked {
    invariant @step >= old @step
    invariant identical(after_steps(under_tow(old self), @step - old @step), some(self))

    @advance()
  }
}

spec fn under_tow(trip: Flight) -> Flight {
  if trip.stage is not :flying { return trip }
  Flight { ..trip, stage: :reeling, throttle: :coast, was_towed: true }
}

fn Flight.can_be_caught(self) -> Bool {
  (@target_position() - @position).length() <= @gear.catch_radius()
    and @momentum.speed() <= @gear.catch_speed()
}

fn Flight.start_reeling(edit self) {
  @stage = :reeling
  @throttle = :coast
}

// The engine runs by the ship's clock, so a faster ship burns less in each step.
fn Flight.next_burn(self) -> F64 {
  min(@gear.acceleration() * step_years / @momentum.gamma(), @fuel)
}

// Whether another step of thrust would leave the fuel to stop.
pub fn Flight.has_fuel_to_spare(self) -> Bool {
  burn = @next_burn()
  @fuel - burn >= @momentum.boosted(direction_of(@heading), burn).rapidity()
}

// Whether plain thrust would do anything, with the nose as it is.
pub fn Flight.can_thrust(self) -> Bool { @fuel > 0.0 and @has_fuel_to_spare() }

// The rapidity that's wanted, or if it's less, the one at which plain thrust would cut out with the
// nose as it is. This runs the engine's own steps, since on a low tank one step is a large share.
pub fn Flight.within_reach(self, wanted: F64) -> F64 {
  var trial = copy self
  while trial.momentum.rapidity() < wanted and trial.can_thrust() { trial.thrust() }
  min(wanted, trial.momentum.rapidity())
}

// Whether the engine will push toward the nose in the next step, and isn't held back by the limit.
pub fn Flight.is_thrusting(self) -> Bool {
  @fuel > 0.0 and (@throttle is :override or (@throttle is :thrust and @has_fuel_to_spare()))
}

fn Flight.run_engine(edit self) {
  match @throttle {
    :coast => {}
    :thrust | :override => if @is_thrusting() { @thrust() } else { @throttle = :coast }
    :brake => @brake()
  }

  if @fuel <= 0.0 { @throttle = :coast }
}

fn Flight.thrust(edit self) {
  burn = @next_burn()
  @momentum = @momentum.boosted(direction_of(@heading), burn)
  @fuel -= burn
}

// The prover can't see that asinh keeps its sign, so braking checks this to show that it gains no
// fuel.
type Rapidity = F64 where it >= 0.0

// Braking pushes against the ship's course, wherever the nose points, and ends at rest.
fn Flight.brake(edit self) {
  burn = @next_burn()
  rapidity = Rapidity(@momentum.rapidity())
  if burn < rapidity and @momentum.course() is some(course) {
    @momentum = @momentum.boosted(-course, burn)
    @fuel -= burn
  } else {
    @momentum = at_rest
    @fuel -= min(rapidity, burn)
    @throttle = :coast
  }
}
