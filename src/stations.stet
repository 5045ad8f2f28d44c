// The stations: where each one is, what its clock reads, and how it looks from far away.
import math { tau }
import vectors { vec2 }
import ./calendar { Reading, Step }
import ./relativity { Vector }

// Each station circles the point (x, y) at a steady speed, clockwise if that's negative. Each has
// its own calendar too, and `first_year` is what that read when the game began.
pub table Station | title: Str   | x: F64 | y: F64 | radius: F64 | speed: F64 | first_year: Int {
  orchard         | "Orchard"    | 0.0    | 0.0    | 0.0         | 0.0        | 310
  tern            | "Tern"       | 6.0    | 3.0    | 1.5         | -0.12      | 142
  kiln            | "Kiln"       | 3.0    | -4.5   | 1.2         | 0.1        | 87
  halcyon         | "Halcyon"    | -5.5   | 3.5    | 1.8         | 0.16       | 204
  bellwether      | "Bellwether" | -6.0   | -3.5   | 1.4         | -0.14      | 56
  whirligig       | "Whirligig"  | 11.5   | -2.0   | 2.2         | 0.3        | 19
  farthing        | "Farthing"   | -12.5  | 0.0    | 1.6         | -0.22      | 263
}

pub fn Station.center(self) -> Vector { vec2(@x, @y) }

// Where the station really is in this year of map time.
pub fn Station.position(self, year: F64) -> Vector {
  if @radius == 0.0 { return @center() }
  first_angle = tau * F64(Int(self)) / F64(Station.all.size)
  angle = first_angle + year * @speed / @radius
  @center() + vec2(angle.cos(), angle.sin()) * @radius
}

// What the station's own clock reads at this step. A station moves, so its clock runs slow too.
pub fn Station.clock(self, step: Step) -> Reading {
  // It has gained √(1 − v²) of the map's time, rounded down to a hundredth of a year.
  claim if 0 <= step <= 1_000_000_000 {
    gained = F64(result - @first_year * 100)
    exact = F64(step) * (1.0 - @speed * @speed).sqrt()
    -1e-5 <= exact - gained <= 1.0 + 1e-5
  }

  @clock_after(F64(step))
}

// What that clock appears to read, by the light that reaches `observer` in the year `now`.
pub fn Station.clock_seen(self, observer: Vector, now: F64) -> Reading {
  @clock_after(@year_seen(observer, now) * F64(calendar.steps_per_year))
}

fn Station.clock_after(self, steps: F64) -> Reading {
  elapsed = (steps * (1.0 - @speed * @speed).sqrt()).floor()
  @first_year * 100
    + (elapsed.to_int() else panic("a clock has run for longer than any game lasts"))
}

// The year when the light left the station that reaches `observer` in the year `now`.
pub fn Station.year_seen(self, observer: Vector, now: F64) -> F64 {
  // Each round shrinks the error by the station's speed, which is at most 0.3.
  var year = now
  for _ in 0..24 { year = now - (@position(year) - observer).length() }
  year
}

// Where the station appears to be.
pub fn Station.position_seen(self, observer: Vector, now: F64) -> Vector {
  @position(@year_seen(observer, now))
}
