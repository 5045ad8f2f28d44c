// A slow, plain model of what an observer sees, to check the game against. It shares only the
// stations' table and paths with the game.
import ./relativity { Vector }
import ./stations { Station }

// Bisects for the last year from which the station's light has had time to arrive.
pub fn year_of_light(station: Station, observer: Vector, step: Int) -> F64 {
  now = F64(step) / 100.0
  var arrived = now - (observer - station.center()).length() - station.radius - 1.0
  var on_its_way = now
  for _ in 0..64 {
    year = (arrived + on_its_way) / 2.0
    if (station.position(year) - observer).length() <= now - year {
      arrived = year
    } else {
      on_its_way = year
    }
  }

  arrived
}

// Where the station's light comes from, for an observer at this step.
pub fn image(station: Station, observer: Vector, step: Int) -> Vector {
  station.position(year_of_light(station, observer, step))
}

pub fn true_place(station: Station, step: Int) -> Vector { station.position(F64(step) / 100.0) }
