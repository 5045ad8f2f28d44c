// The upgrades that every station sells.
import ./delivery { Credits }
import ./gear { Gear, Level }

pub table Part | title: Str {
  computer     | "Lead computer"
  engine       | "Engine"
  tank         | "Tank"
  hook         | "Docking hook"
}

// What the ship's gear would be after a purchase.
pub data Upgrade { gear: Gear, price: Credits }

// The next level of a part, or none if the ship has the best.
pub fn Part.upgrade(self, gear: Gear) -> Upgrade? {
  match self {
    :computer if gear.has_computer => none
    :computer => Upgrade { gear: Gear { ..gear, has_computer: true }, price: 150 }
    :engine => Upgrade {
      gear: Gear { ..gear, engine: try Level.of(gear.engine + 1) },
      price: 200 << gear.engine,
    }
    :tank => Upgrade {
      gear: Gear { ..gear, tank: try Level.of(gear.tank + 1) },
      price: 250 << gear.tank,
    }
    :hook => Upgrade {
      gear: Gear { ..gear, hook: try Level.of(gear.hook + 1) },
      price: 150 << gear.hook,
    }
  }
}
