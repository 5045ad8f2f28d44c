// A courier's career: take a job, fly it, read the receipt, and take another.
import random { Rng }
import ./delivery { Credits, Receipt }
import ./dispatch { Offer }
import ./flight { Berth }
import ./gear { Gear }
import ./mission { Mission }
import ./shop { Part }

pub type Phase = choosing | flying(Mission) | paid(Receipt)

pub type Game {
  // Where the ship last docked. Time stands still there, so the offers never go stale.
  pub readonly berth: Berth,
  pub readonly gear: Gear,
  pub readonly offers: List<Offer>,
  pub readonly phase: Phase = :choosing,
  // This can go below zero, since stations sell fuel on credit.
  pub readonly credits: Credits = 0,
  pub readonly deliveries: Int = 0,
  rng: Rng,
}
  claim every offer in @offers { dispatch.can_finish(offer, @berth, @gear) }

pub fn Game.new(seed: Int) -> Game {
  var rng = random.new(seed)
  berth = Berth { station: :orchard, step: 0, ship_years: 0.0 }
  offers = dispatch.post_offers(berth, Gear {}, edit rng)
  Game { berth, gear: Gear {}, offers, rng }
}

pub fn Game.take_job(edit self, index: Size) {
  if @phase is :choosing and @offers.get(index) is some(offer) {
    @phase = :flying(Mission.new(offer, @berth, @gear))
  }
}

// Goes back to the offers, from a receipt or from a job that hasn't been launched.
pub fn Game.show_offers(edit self) {
  if @phase is :flying(current) and current.has_launched { return }
  @phase = :choosing
}

// Buys the next level of a part, if the ship is in dock and the courier can pay.
pub fn Game.buy(edit self, part: Part) {
  // Shopping never leads to debt, and never takes money for nothing.
  claim @credits == old @credits or (@credits >= 0 and @gear != old @gear)

  upgrade = part.upgrade(@gear) else return
  if @phase is not :choosing or upgrade.price > @credits { return }
  @offers = dispatch.replan(@offers, @berth, upgrade.gear)
  @gear = upgrade.gear
  @credits -= upgrade.price
}

// Lets `act` fly the job in hand, if there is one, and settles up if that ends it.
pub fn Game.pilot(edit self, act: fn(edit Mission)) {
  if edit @phase is :flying(current) { act(edit current) }
  :flying(current) = @phase else return
  receipt = delivery.judge(current.job, @berth, current.trip) else return
  trip = current.trip
  berth = Berth { station: trip.target, step: trip.step, ship_years: trip.ship_years }
  @offers = dispatch.post_offers(berth, @gear, edit @rng)
  @berth = berth
  @credits += receipt.profit()
  @deliveries += 1
  @phase = :paid(receipt)
}
