// Special relativity on a flat map. Distances are in light-years and times in years, so light's
// speed is 1. Everything is measured in the map's frame, unless it says otherwise.
import vectors { Vec2, vec2 }

pub type Vector = Vec2<F64>

// Momentum for each unit of mass, which is the velocity times gamma. Thrust can add to it without
// end and the speed stays below 1, which is why a ship stores this and not its velocity.
//
// The range only keeps a float from rounding that speed up to 1. No tank holds the fuel to leave
// it.
pub data Momentum { x: F64, y: F64 } where x.abs() <= 1e5 and y.abs() <= 1e5

pub const at_rest = Momentum { x: 0.0, y: 0.0 }

pub fn Momentum.of_velocity(velocity: Vector) -> Momentum {
  Momentum.of_vector(velocity / (1.0 - velocity.length_squared()).sqrt())
}

fn Momentum.of_vector(vector: Vector) -> Momentum { Momentum { x: vector.x, y: vector.y } }

fn Momentum.vector(self) -> Vector { vec2(@x, @y) }

// How many years pass on the map for each one on board.
pub fn Momentum.gamma(self) -> F64 { (1.0 + @x * @x + @y * @y).sqrt() }

pub fn Momentum.speed(self) -> F64 {
  claim 0.0 <= result < 1.0

  // The speed that the pilot is shown is the one at which the ship moves.
  claim (result * result - squared_speed(@pace())).abs() <= 1e-14

  (@x * @x + @y * @y).sqrt() / @gamma()
}

// The direction of travel, or none at rest.
pub fn Momentum.course(self) -> Vector? { @vector().normalize() }

// The measure of speed that simply adds up along a straight line. It's what fuel buys.
pub fn Momentum.rapidity(self) -> F64 { @vector().length().asinh() }

// How much higher the frequency of light is on board, if it comes from this unit direction.
pub fn Momentum.doppler_factor(self, source: Vector) -> F64 { @gamma() + @vector().dot(source) }

// A Lorentz boost: the momentum after gaining `rapidity` toward the unit vector `direction`, both
// as measured on board.
pub fn Momentum.boosted(self, direction: Vector, rapidity: F64) -> Momentum {
  before = @vector()
  push = direction + before * (before.dot(direction) / (@gamma() + 1.0))
  Momentum.of_vector(before * rapidity.cosh() + push * rapidity.sinh())
}

// What one year on the map does to a traveler: how far it moves, and how much it ages.
pub data Pace { velocity: Vector, aging: F64 }

pub fn Momentum.pace(self) -> Pace {
  claim is_lawful(result)

  gamma = @gamma()
  Pace { velocity: vec2(@x / gamma, @y / gamma), aging: 1.0 / gamma }
}

// The traveler is slower than light, and its clock runs forward at √(1 − v²) of the map's rate.
pub spec fn is_lawful(pace: Pace) -> Bool {
  speed_squared = squared_speed(pace)
  speed_squared < 1.0
    and 0.0 < pace.aging <= 1.0
    and (pace.aging * pace.aging + speed_squared - 1.0).abs() <= 1e-14
}

spec fn squared_speed(pace: Pace) -> F64 {
  pace.velocity.x * pace.velocity.x + pace.velocity.y * pace.velocity.y
}
