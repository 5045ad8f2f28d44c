// A job's terms, and the receipt that judges a delivery against them.
import ./calendar { Reading }
import ./flight { Berth, Flight }
import ./stations { Station }

pub type Credits = Int

pub const tow_charge: Credits = 100

// What a station charges to refill one unit of rapidity.
const fuel_price = 20.0

pub type Fee = Int where it > 0
pub type ShelfLife = Int where it > 0

pub data Job {
  cargo: Text,
  customer: Station,
  // The last reading of the customer's clock at which the parcel is on time.
  due: Reading,
  // The most that the ship's clock may advance before the parcel spoils.
  shelf_life: ShelfLife,
  fee: Fee,
  // A round's parcel earns no fee or tip if it's towed to its customer.
  pays_if_towed: Bool = true,
}

// One clock's readings at the start of a flight and at the end, or so far.
pub data Span { start: Reading, end: Reading }

pub fn Span.elapsed(self) -> Reading { @end - @start }

pub data Clocks { ship: Span, customer: Span, map: Span }

pub fn read_clocks(berth: Berth, trip: Flight) -> Clocks {
  Clocks {
    ship: Span {
      start: calendar.reading_of(berth.ship_years),
      end: calendar.reading_of(trip.ship_years),
    },
    customer: Span { start: trip.target.clock(berth.step), end: trip.target.clock(trip.step) },
    map: Span { start: berth.step, end: trip.step },
  }
}

pub type Receipt {
  pub readonly job: Job,
  pub readonly clocks: Clocks,
  pub readonly is_late: Bool,
  pub readonly is_spoiled: Bool,
  pub readonly was_towed: Bool,
  pub readonly fee: Credits,
  pub readonly tip: Credits,
  pub readonly fuel_bill: Credits,
  pub readonly tow_bill: Credits,
}
  // The readings on a receipt are the reason for its verdicts.
  claim @is_late == (@clocks.customer.end > @job.due)
  claim @is_spoiled == (@clocks.ship.end - @clocks.ship.start > @job.shelf_life)

  // The verdicts are the reason for its fee and tip.
  claim if @was_towed and not @job.pays_if_towed {
    @fee == 0 and @tip == 0
  } else {
    @fee == if @is_spoiled { 0 } else if @is_late { @job.fee / 2 } else { @job.fee }
  }

  claim if @is_spoiled or @is_late { @tip == 0 }

// Judges the delivery of a parcel that was loaded at `berth`, or returns none if the ship isn't
// docked with the customer.
pub fn judge(job: Job, berth: Berth, trip: Flight) -> Receipt? {
  claim (result is not none) == (trip.stage is :docked and trip.target == job.customer)
  claim if result is some(receipt) {
    receipt.job == job
      and receipt.was_towed == trip.was_towed
      and receipt.clocks.map == Span { start: berth.step, end: trip.step }
      and receipt.clocks.customer.start == job.customer.clock(berth.step)
      and receipt.clocks.customer.end == job.customer.clock(trip.step)
      and receipt.clocks.ship.start == calendar.reading_of(berth.ship_years)
      and receipt.clocks.ship.end == calendar.reading_of(trip.ship_years)
  }

  // A courier who keeps both promises is never short-changed, and none pays the customer.
  claim if result is some(receipt) {
    receipt.fee >= 0
      and receipt.tip >= 0
      and (receipt.is_late
        or receipt.is_spoiled
        or (trip.was_towed and not job.pays_if_towed)
        or receipt.fee == job.fee)
  }

  if trip.stage is not :docked or trip.target != job.customer { return none }
  clocks = read_clocks(berth, trip)
  freshness = job.shelf_life - clocks.ship.elapsed()
  is_late = clocks.customer.end > job.due
  is_spoiled = freshness < 0
  earns_nothing = is_spoiled or (trip.was_towed and not job.pays_if_towed)
  Receipt {
    job,
    clocks,
    is_late,
    is_spoiled,
    was_towed: trip.was_towed,
    fee: if earns_nothing { 0 } else if is_late { job.fee / 2 } else { job.fee },
    tip: if earns_nothing or is_late { 0 } else { job.fee * freshness / job.shelf_life },
    fuel_bill: fuel_bill(trip),
    tow_bill: if trip.was_towed { tow_charge } else { 0 },
  }
}

pub fn Receipt.is_perfect(self) -> Bool { not @is_late and not @is_spoiled and not @was_towed }

pub fn Receipt.profit(self) -> Credits { @fee + @tip - @fuel_bill - @tow_bill }

// What it costs to refill the fuel that has been burned so far.
pub fn fuel_bill(trip: Flight) -> Credits {
  cost = (trip.fuel_burned() * fuel_price).ceil()
  cost.to_int() else panic("the fuel level isn't a number")
}
