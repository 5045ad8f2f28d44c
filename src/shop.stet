// The upgrades that every station sells, and buys back.
import ./delivery { Credits }
import ./gear { Gear, Level }

pub table Part | title: Str {
  computer     | "Lead computer"
  engine       | "Engine"
  tank         | "Tank"
  hook         | "Docking hook"
}

pub type Trade = buying | selling

// What the ship's gear would be after a purchase.
pub data Upgrade { gear: Gear, price: Credits }

// The next level of a part, or none if the ship has the best.
pub fn Part.upgrade(self, gear: Gear) -> Upgrade? {
  match self {
    :computer if gear.has_computer => none
    :computer => Upgrade { gear: Gear { ..gear, has_computer: true }, price: 150 }
    :engine => Upgrade {
      gear: Gear { ..gear, engine: try Level.of(gear.engine + 1) },
      price: 200 << gear.engine,
    }
    :tank => Upgrade {
      gear: Gear { ..gear, tank: try Level.of(gear.tank + 1) },
      price: 250 << gear.tank,
    }
    :hook => Upgrade {
      gear: Gear { ..gear, hook: try Level.of(gear.hook + 1) },
      price: 150 << gear.hook,
    }
  }
}

// What the ship's gear would be after a sale, and what the station would pay.
pub data Sale { gear: Gear, refund: Credits }

// Selling a part's present level, or none if the part is as the ship started with it.
pub fn Part.sale(self, gear: Gear) -> Sale? {
  lesser = match self {
    :computer if not gear.has_computer => return none
    :computer => Gear { ..gear, has_computer: false }
    :engine => Gear { ..gear, engine: try Level.of(gear.engine - 1) }
    :tank => Gear { ..gear, tank: try Level.of(gear.tank - 1) }
    :hook => Gear { ..gear, hook: try Level.of(gear.hook - 1) }
  }

  bought = @upgrade(lesser) else panic("the level that's being sold has a price")
  Sale { gear: lesser, refund: bought.price / 2 }
}
