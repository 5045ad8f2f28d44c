// Ships, berths and boards that tests start from.
import random
import ./calendar { Step }
import ./dispatch { Offer }
import ./flight { Berth }
import ./gear { Gear }
import ./mission { Mission }
import ./stations { Station }

pub const best_gear = Gear { has_computer: true, engine: 3, tank: 3, hook: 3 }

// Each code below 64 is a different choice of engine, tank and hook.
pub fn gear_for(code: Int) -> Gear {
  Gear { engine: code % 4, tank: code / 4 % 4, hook: code / 16 }
}

// The better engine, tank and hook of the two.
pub fn better_of(one: Gear, other: Gear) -> Gear {
  Gear {
    engine: max(one.engine, other.engine),
    tank: max(one.tank, other.tank),
    hook: max(one.hook, other.hook),
  }
}

pub fn berth_at(station: Station, step: Step) -> Berth {
  Berth { station, step, ship_years: F64(step) / 237.0 }
}

pub fn berth_for(seed: Int) -> Berth {
  Berth { station: Station.all[seed % 7], step: seed * 777, ship_years: F64(seed) / 3.0 }
}

pub fn offers_at(berth: Berth, gear: Gear, seed: Int) -> List<Offer> {
  var rng = random.new(seed)
  dispatch.post_offers(berth, gear, edit rng)
}

// One of those jobs, ready to launch.
pub fn mission_at(berth: Berth, gear: Gear, seed: Int, index: Size) -> Mission {
  Mission.new(offers_at(berth, gear, seed)[index], berth, gear)
}
