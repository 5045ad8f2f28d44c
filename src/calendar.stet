// Time on the map, and what clocks read.

// A moment of map time, counted in the simulation's fixed steps from the start of the game.
pub type Step = Int

pub const steps_per_year = 100
pub const step_years = 0.01

pub fn years_at(step: Step) -> F64 { F64(step) / F64(steps_per_year) }

// The nearest whole number of steps.
pub fn steps_in(years: F64) -> Step {
  (years * F64(steps_per_year)).round().to_int() else panic("a time is longer than any game lasts")
}

// A clock's reading, or the time between two readings, in whole hundredths of a year. Deliveries
// are judged on these, so that a receipt shows exactly the numbers that decided it.
pub type Reading = Int

// What a clock shows once it has counted this many years.
pub fn reading_of(years: F64) -> Reading {
  // It's less than a hundredth of a year behind and never ahead, apart from a float's rounding.
  claim if years.abs() <= 1e7 { -1e-5 <= years * 100.0 - F64(result) <= 1.0 + 1e-5 }

  (years * 100.0).floor().to_int() else panic("a clock has run for longer than any game lasts")
}

pub fn years_text(reading: Reading) -> Text {
  sign = if reading < 0 { "-" } else { "" }
  "{sign}{reading.abs() / 100}.{(reading.abs() % 100).zero_pad(2)}"
}

expect reading_of(4.999) == 499
expect years_text(1205) == "12.05" and years_text(-7) == "-0.07"
