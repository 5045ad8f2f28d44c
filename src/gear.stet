// The parts of the ship that can be upgraded, and what each level of them does.

pub type Level = Int where 0 <= it <= 3

pub const levels: [Level; 4] = [0, 1, 2, 3]

pub data Gear { has_computer: Bool = false, engine: Level = 0, tank: Level = 0, hook: Level = 0 }

// The acceleration felt on board, in light speeds a year. One of those is about 1 g.
pub fn Gear.acceleration(self) -> F64 { [2.0, 3.0, 4.5, 7.0][@engine] }

// Fuel is measured by the rapidity that it buys, whether to speed up, turn or brake.
pub fn Gear.capacity(self) -> F64 { [5.0, 6.0, 7.5, 9.0][@tank] }

// A station catches a ship that's within this many light-years of it, and no faster than
// `catch_speed`. It reels the ship in at that speed, which outruns every station.
pub fn Gear.catch_radius(self) -> F64 { 0.6 + 0.2 * F64(@hook) }

pub fn Gear.catch_speed(self) -> F64 { 0.6 + 0.1 * F64(@hook) }
