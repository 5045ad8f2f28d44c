// A slow, plain model of what an observer sees, to check the game against. It shares only the
// stations' table and paths with the game.
import ./relativity { Vector }
import ./stations { Station }

// Bisects for the last year from which the station's light has had time to arrive.
pub fn year_of_light(station: Station, observer: Vector, step: Int) -> F64 {
  now = F64(step) / 100.0
  var arrived = now - (observer - station.center()).length() - station.radius - 1.0
  var on_its_way = now
  for _ in 0..64 {
    year = (arrived + on_its_way) / 2.0
    if (station.position(year) - observer).length() <= now - year {
      arrived = year
    } else {
      on_its_way = year
    }
  }

  arrived
}

// Where the station's light comes from, for an observer at this step.
pub fn image(station: Station, observer: Vector, step: Int) -> Vector {
  station.position(year_of_light(station, observer, step))
}

pub fn true_place(station: Station, step: Int) -> Vector { station.position(F64(step) / 100.0) }

// The station's clock after so many hundredths of a year on the map, in its own whole hundredths.
fn clock_in(station: Station, hundredths: F64) -> Int {
  ticked = hundredths * (1.0 - station.speed * station.speed).sqrt()
  station.first_year * 100 + (ticked.floor().to_int() else panic("the time isn't a number"))
}

pub fn true_clock(station: Station, step: Int) -> Int { clock_in(station, F64(step)) }

pub fn clock_seen(station: Station, observer: Vector, step: Int) -> Int {
  clock_in(station, year_of_light(station, observer, step) * 100.0)
}

// A ship's clock that has counted this many years, in whole hundredths.
pub fn ship_clock(years: F64) -> Int {
  (years * 100.0).floor().to_int() else panic("the time isn't a number")
}

// Hundredths of a year, as the screen should write them.
pub fn written(hundredths: Int) -> Text { (F64(hundredths) / 100.0).to_fixed(2) }
