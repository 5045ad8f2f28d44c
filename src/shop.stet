// The upgrades that every station sells, and buys back.
import ./delivery { Credits }
import ./gear { Gear, Level }

pub table Part | title: Str {
  computer     | "Lead computer"
  engine       | "Engine"
  tank         | "Tank"
  hook         | "Docking hook"
}

pub type Trade = buying | selling

// What the ship's gear would be after a purchase.
pub data Upgrade { gear: Gear, price: Credits }

// The next level of a part, or none if the ship has the best.
pub fn Part.upgrade(self, gear: Gear) -> Upgrade? {
  match self {
    :computer if gear.has_computer => none
    :computer => Upgrade { gear: Gear { ..gear, has_computer: true }, price: 150 }
    :engine => Upgrade {
      gear: Gear { ..gear, engine: try Level.of(gear.engine + 1) },
      price: 200 << gear.engine,
    }
    :tank => Upgrade {
      gear: Gear { ..gear, tank: try Level.of(gear.tank + 1) },
      price: 250 << gear.tank,
    }
    :hook => Upgrade {
      gear: Gear { ..gear, hook: try Level.of(gear.hook + 1) },
      price: 150 << gear.hook,
    }
  }
}

// What the ship's gear would be after a sale, and what the station would pay.
pub data Sale { gear: Gear, refund: Credits }

// Selling a part's present level, or none if the part is as the ship started with it.
pub fn Part.sale(self, gear: Gear) -> Sale? {
  claim (result is none) == (@level(gear) == 0)
  claim if result is some(sale) {
    every part: Part {
      part.level(sale.gear) == part.level(gear) - if part == self { 1 } else { 0 }
    }
  }

  // Buying the level again restores the ship, for exactly twice the refund.
  claim if result is some(sale) {
    @upgrade(sale.gear) is some(again) and again.gear == gear and again.price == 2 * sale.refund
  }

  lesser = match self {
    :computer if not gear.has_computer => return none
    :computer => Gear { ..gear, has_computer: false }
    :engine => Gear { ..gear, engine: try Level.of(gear.engine - 1) }
    :tank => Gear { ..gear, tank: try Level.of(gear.tank - 1) }
    :hook => Gear { ..gear, hook: try Level.of(gear.hook - 1) }
  }

  bought = @upgrade(lesser) else panic("the level that's being sold has a price")
  Sale { gear: lesser, refund: bought.price / 2 }
}

spec fn Part.level(self, gear: Gear) -> Int {
  match self {
    :computer => if gear.has_computer { 1 } else { 0 }
    :engine => gear.engine
    :tank => gear.tank
    :hook => gear.hook
  }
}

// What selling every upgrade on the ship would bring.
pub spec fn resale_value(gear: Gear) -> Int {
  [0, 100, 300, 700][gear.engine]
    + [0, 125, 375, 875][gear.tank]
    + [0, 75, 225, 525][gear.hook]
    + if gear.has_computer { 75 } else { 0 }
}
