// A courier's career: take a job, fly it, read the receipt, and take another.
import random { Rng }
import ./calendar
import ./delivery { Credits, Receipt }
import ./dispatch { Offer }
import ./flight { Berth }
import ./gear { Gear }
import ./mission { Mission }
import ./shop { Part }

pub type Phase = choosing | flying(Mission) | paid(Receipt)

pub type Game {
  // Where the ship last docked. Time stands still there, so the offers never go stale.
  pub readonly berth: Berth,
  pub readonly gear: Gear,
  pub readonly offers: List<Offer>,
  pub readonly phase: Phase = :choosing,
  // This can go below zero, since stations sell fuel on credit.
  pub readonly credits: Credits = 0,
  pub readonly deliveries: Int = 0,
  rng: Rng,
}
  claim every offer in @offers { dispatch.is_finishable(offer, @berth, @gear) }
  claim @offers.size <= 3

  // Every change to a game keeps these rules, including any that's added later.
  claim every method { starts_fairly(old self, self) }
  claim every method { keeps_the_job(old self, self) }
  claim every method { settles_fairly(old self, self) }

// A flight begins with a job from the board, at the berth, and with the ship's own gear.
spec fn starts_fairly(before: Game, after: Game) -> Bool {
  if before.phase is not :flying(_) and after.phase is :flying(current) {
    any offer in after.offers { offer.job == current.job }
      and current.trip.gear == after.gear
      and current.trip.target == current.job.customer
      and current.trip.step == after.berth.step
      and identical(current.trip.ship_years, after.berth.ship_years)
      and identical(
        current.trip.position,
        after.berth.station.position(calendar.years_at(after.berth.step)),
      )
  }
}

// Once a job is launched, it stays in hand on the same terms until it has a receipt.
spec fn keeps_the_job(before: Game, after: Game) -> Bool {
  :flying(taken) = before.phase else return true
  match after.phase {
    :choosing => not taken.has_launched
    :flying(current) => current.job == taken.job
      and current.trip.step >= taken.trip.step
      and (current.has_launched or not taken.has_launched)
    :paid(receipt) => receipt.job == taken.job
  }
}

// A receipt reads the clocks at the berth where the parcel was loaded and at the customer's, and
// pays what it says. Nothing else moves the berth, issues a receipt or earns money.
spec fn settles_fairly(before: Game, after: Game) -> Bool {
  (loaded, met) = (before.berth, after.berth)
  if before.phase is :flying(_) and after.phase is :paid(receipt) {
    (customer, clocks) = (receipt.job.customer, receipt.clocks)
    met.station == customer
      and clocks.map.start == loaded.step
      and clocks.map.end == met.step
      and clocks.customer.start == customer.clock(loaded.step)
      and clocks.customer.end == customer.clock(met.step)
      and clocks.ship.start == calendar.reading_of(loaded.ship_years)
      and clocks.ship.end == calendar.reading_of(met.ship_years)
      and after.credits
        == before.credits + receipt.fee + receipt.tip - receipt.fuel_bill - receipt.tow_bill
  } else {
    identical(met, loaded)
      and (after.phase is not :paid(_) or after.phase == before.phase)
      and (after.credits == before.credits
        or (after.credits < before.credits and after.gear != before.gear))
  }
}

pub fn Game.new(seed: Int) -> Game {
  var rng = random.new(seed)
  berth = Berth { station: :orchard, step: 0, ship_years: 0.0 }
  offers = dispatch.post_offers(berth, Gear {}, edit rng)
  Game { berth, gear: Gear {}, offers, rng }
}

pub fn Game.take_job(edit self, index: Size) {
  claim if old @phase is :choosing and (old @offers).get(index) is some(offer) {
    @phase is :flying(current) and current.job == offer.job
  }

  if @phase is :choosing and @offers.get(index) is some(offer) {
    @phase = :flying(Mission.new(offer, @berth, @gear))
  }
}

// Goes back to the offers, from a receipt or from a job that hasn't been launched.
pub fn Game.show_offers(edit self) {
  if @phase is :flying(current) and current.has_launched { return }
  @phase = :choosing
}

// Buys the next level of a part, if the ship is in dock and the courier can pay.
pub fn Game.buy(edit self, part: Part) {
  // Shopping never leads to debt, and never takes money for nothing.
  claim @credits == old @credits or (@credits >= 0 and @gear != old @gear)
  claim if old @phase is :choosing
      and part.upgrade(old @gear) is some(next)
      and next.price <= old @credits {
    @gear == next.gear and @credits == old @credits - next.price
  } else {
    identical(self, old self)
  }

  upgrade = part.upgrade(@gear) else return
  if @phase is not :choosing or upgrade.price > @credits { return }
  @offers = dispatch.replan(@offers, @berth, upgrade.gear)
  @gear = upgrade.gear
  @credits -= upgrade.price
}

// Lets `act` fly the job in hand, if there is one, and settles up if that ends it.
pub fn Game.pilot(edit self, act: fn(edit Mission)) {
  // No step goes by between the meeting and its receipt.
  claim if @phase is :flying(current) { current.trip.stage is not :docked }

  if edit @phase is :flying(current) { act(edit current) }
  @settle_up()
}

fn Game.settle_up(edit self) {
  // The new berth, which the receipt goes by, is the very step at which the ship docked.
  claim if old @phase is :flying(current) and current.trip.stage is :docked {
    @phase is :paid(_)
      and @berth.step == current.trip.step
      and identical(@berth.ship_years, current.trip.ship_years)
  } else {
    identical(self, old self)
  }

  :flying(current) = @phase else return
  receipt = delivery.judge(current.job, @berth, current.trip) else return
  berth = current.trip.arrival()
  @offers = dispatch.post_offers(berth, @gear, edit @rng)
  @berth = berth
  @credits += receipt.profit()
  @deliveries += 1
  @phase = :paid(receipt)
}
