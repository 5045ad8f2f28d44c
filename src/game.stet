// A courier's career: take a job or a round, fly it, read each receipt, and take another.
import ./board { Board }
import ./calendar
import ./delivery { Credits, Receipt }
import ./dispatch
import ./flight { Berth, first_berth }
import ./gear { Gear }
import ./mission { Mission }
import ./round_dispatch
import ./rounds { Parcel, Round, parcel_count }
import ./shop { Part }

// In dock, the courier is choosing among the single jobs, or routing by a round's list.
pub type Phase = choosing | routing | flying(Mission) | paid(Receipt)

pub type Game {
  // Where the ship last docked. Time stands still there, so the offers never go stale.
  pub readonly berth: Berth,
  pub readonly gear: Gear,
  pub readonly board: Board,
  // The round in hand, from the choice of its first stop until its last receipt is dismissed.
  pub readonly round: Round? = none,
  pub readonly phase: Phase = :choosing,
  // This can go below zero, since stations sell fuel on credit.
  pub readonly credits: Credits = 0,
  pub readonly deliveries: Int = 0,
}
  claim every offer in @board.offers { dispatch.is_finishable(offer, @berth, @gear) }
  claim @board.offers.size <= 3
  claim if @board.round_offer is some(offer) { round_dispatch.is_winnable(offer, @berth, @gear) }
  claim if @round is some(round) { round.gear == @gear and suits_phase(round, @phase) }

  // Every change to a game keeps these rules, including any that's added later.
  claim every method { starts_fairly(old self, self) }
  claim every method { keeps_the_job(old self, self) }
  claim every method { keeps_the_round(old self, self) }
  claim every method { settles_fairly(old self, self) }

// With a round in hand there are no single jobs, and the ship flies only to deliver a parcel that's
// still aboard, on the round's own fuel.
spec fn suits_phase(round: Round, phase: Phase) -> Bool {
  match phase {
    :choosing => false
    :routing => round.has_begun() and not round.is_over()
    :flying(current) => round.is_aboard(round.chosen)
      and current.job == round.terms.jobs[round.chosen]
      and round.has_fueled(current.trip)
    :paid(receipt) => round.receipts[round.chosen] == receipt
  }
}

// A flight begins with a job from the board or the round, at the berth, and with the ship's own
// gear.
spec fn starts_fairly(before: Game, after: Game) -> Bool {
  if before.phase is not :flying(_) and after.phase is :flying(current) {
    (after.round is not none or any offer in after.board.offers { offer.job == current.job })
      and current.trip.gear == after.gear
      and current.trip.target == current.job.customer
      and current.trip.step == after.berth.step
      and identical(current.trip.ship_years, after.berth.ship_years)
      and identical(
        current.trip.position,
        after.berth.station.position(calendar.years_at(after.berth.step)),
      )
  }
}

// Once a job is launched, it stays in hand on the same terms until it has a receipt.
spec fn keeps_the_job(before: Game, after: Game) -> Bool {
  :flying(taken) = before.phase else return true
  match after.phase {
    :choosing | :routing => not taken.has_launched
    :flying(current) => current.job == taken.job
      and current.trip.step >= taken.trip.step
      and (current.has_launched or not taken.has_launched)
    :paid(receipt) => receipt.job == taken.job
  }
}

// A round is loaded at the berth, on the terms that were offered. Once it's launched, it stays in
// hand on those terms until every parcel has its receipt.
spec fn keeps_the_round(before: Game, after: Game) -> Bool {
  match (before.round, after.round) {
    (none, none) => true
    (none, some(round)) => before.phase is :routing
      and before.board.round_offer is some(offer)
      and round.terms == offer.terms
      and identical(round.loaded, after.berth)
      and not round.has_begun()
    (some(was), some(round)) => round.terms == was.terms
      and identical(round.loaded, was.loaded)
      and after.gear == before.gear
      and every parcel in 0..parcel_count {
        if before.phase is :flying(_) and after.phase is :paid(receipt) and parcel == was.chosen {
          was.receipts[parcel] is none and round.receipts[parcel] == receipt
        } else {
          round.receipts[parcel] == was.receipts[parcel]
        }
      }
    (some(was), none) => after.phase is :choosing | :routing
      and if before.phase is :flying(taken) {
        not taken.has_launched and every slot in was.receipts { slot is none }
      } else {
        every slot in was.receipts { slot is not none }
      }
  }
}

// A receipt reads the clocks at the berth where the parcel was loaded and at the customer's, and
// pays what it says, with any bonus. Nothing else moves the berth or issues a receipt. Otherwise
// money changes hands only with gear, and never adds to what the purse and the ship are worth.
spec fn settles_fairly(before: Game, after: Game) -> Bool {
  (loaded, met) = (before.round?.loaded else before.berth, after.berth)
  if before.phase is :flying(_) and after.phase is :paid(receipt) {
    (customer, clocks) = (receipt.job.customer, receipt.clocks)
    bonus = after.round?.bonus_earned() else 0
    met.station == customer
      and clocks.map.start == loaded.step
      and clocks.map.end == met.step
      and clocks.customer.start == customer.clock(loaded.step)
      and clocks.customer.end == customer.clock(met.step)
      and clocks.ship.start == calendar.reading_of(loaded.ship_years)
      and clocks.ship.end == calendar.reading_of(met.ship_years)
      and after.credits
        == before.credits + receipt.fee + receipt.tip - receipt.fuel_bill - receipt.tow_bill + bonus
  } else {
    identical(met, before.berth)
      and (after.phase is not :paid(_) or after.phase == before.phase)
      and (after.credits == before.credits or after.gear != before.gear)
      and after.worth() <= before.worth()
  }
}

pub spec fn Game.worth(self) -> Int { @credits + shop.resale_value(@gear) }

pub fn Game.new(seed: Int) -> Game {
  Game { berth: first_berth, gear: Gear {}, board: Board.first(seed, first_berth, Gear {}) }
}

// Whether the ship is in dock with nothing aboard, and is free to take any work or an upgrade.
pub fn Game.is_at_board(self) -> Bool { @phase is :choosing | :routing and @round is none }

// Where the parcel in hand was loaded.
pub fn Game.loaded_at(self) -> Berth { @round?.loaded else @berth }

// The round in hand, or else the one on offer as it would be loaded.
pub fn Game.listed_round(self) -> Round? {
  if @round is not none { return @round }
  Round.new((try @board.round_offer).terms, @berth, @gear)
}

// Switches the board between the single jobs and the round's list.
pub fn Game.switch_list(edit self) {
  if @is_at_board() {
    @phase = if @phase is :choosing { :routing } else { :choosing }
  }
}

pub fn Game.take_job(edit self, index: Size) {
  claim if old @phase is :choosing and (old @board.offers).get(index) is some(offer) {
    @phase is :flying(current) and current.job == offer.job
  }

  if @phase is :choosing and @board.offers.get(index) is some(offer) {
    @phase = :flying(Mission.new(offer, @berth, @gear))
  }
}

// Makes this parcel's customer the next stop, and loads the round if that's its first.
pub fn Game.choose_stop(edit self, parcel: Parcel) {
  var round = @listed_round() else return
  if @phase is not :routing or not round.is_aboard(parcel) { return }
  round.choose(parcel)
  @phase = :flying(Mission.for_leg(round, parcel, @berth, @gear))
  @round = round
}

// Goes back to what there is to choose from: from a receipt, from a flight that hasn't been
// launched, or from the list of a round that hasn't been loaded.
pub fn Game.show_offers(edit self) {
  if @phase is :flying(current) and current.has_launched { return }
  if @round is some(round) and not round.is_over() {
    if not round.has_begun() { @round = none }
    @phase = :routing
  } else {
    @round = none
    @phase = :choosing
  }
}

// Buys the next level of a part, if the ship is at the board and the courier can pay.
pub fn Game.buy(edit self, part: Part) {
  // Shopping never leads to debt, and never takes money for nothing.
  claim @credits == old @credits or (@credits >= 0 and @gear != old @gear)
  claim if (old self).is_at_board()
      and part.upgrade(old @gear) is some(next)
      and next.price <= old @credits {
    @gear == next.gear and @credits == old @credits - next.price
  } else {
    identical(self, old self)
  }

  claim if @board.round_offer is some(offer) { (old @board.round_offer)?.terms == offer.terms }

  upgrade = part.upgrade(@gear) else return
  if not @is_at_board() or upgrade.price > @credits { return }
  @board.refit(:buying, @berth, upgrade.gear)
  @gear = upgrade.gear
  @credits -= upgrade.price
}

// Sells one level of a part, if the ship is at the board and has one to sell.
pub fn Game.sell(edit self, part: Part) {
  claim if (old self).is_at_board() and part.sale(old @gear) is some(sold) {
    @gear == sold.gear and @credits == old @credits + sold.refund
  } else {
    identical(self, old self)
  }

  // Work that's kept through a sale has half a year to spare on every limit.
  claim if @gear != old @gear { @board.is_fair_after_sale(@berth, @gear) }

  sale = part.sale(@gear) else return
  if not @is_at_board() { return }
  @board.refit(:selling, @berth, sale.gear)
  @gear = sale.gear
  @credits += sale.refund
}

// Lets `act` fly the job in hand, if there is one, and settles up if that ends it.
pub fn Game.pilot(edit self, act: fn(edit Mission)) {
  // No step goes by between the meeting and its receipt.
  claim if @phase is :flying(current) { current.trip.stage is not :docked }

  if edit @phase is :flying(current) { act(edit current) }
  @settle_up()
}

fn Game.settle_up(edit self) {
  // The new berth, which the receipt goes by, is the very step at which the ship docked.
  claim if old @phase is :flying(current) and current.trip.stage is :docked {
    @phase is :paid(_)
      and @berth.step == current.trip.step
      and identical(@berth.ship_years, current.trip.ship_years)
  } else {
    identical(self, old self)
  }

  :flying(current) = @phase else return
  receipt = hand_over(current, @berth, edit @round) else return
  @berth = current.trip.arrival()
  @board = board_on_arrival(@board, @round, @berth, @gear)
  @credits += earnings(receipt, @round)
  @deliveries += 1
  @phase = :paid(receipt)
}

// Judges the delivery if the ship has docked, and enters it in any round that the parcel is part
// of.
fn hand_over(current: Mission, berth: Berth, edit round: Round?) -> Receipt? {
  proved require if round is some(in_hand) { in_hand.has_fueled(current.trip) }

  if edit round is some(in_hand) {
    in_hand.deliver(current.trip)
  } else {
    delivery.judge(current.job, berth, current.trip)
  }
}

// There's no other work between a round's stops.
fn board_on_arrival(last: Board, round: Round?, berth: Berth, gear: Gear) -> Board {
  if round is some(in_hand) and not in_hand.is_over() {
    last.emptied()
  } else {
    last.next(berth, gear)
  }
}

// `round` is as it stands after this receipt, so its bonus comes with the last one.
fn earnings(receipt: Receipt, round: Round?) -> Credits {
  receipt.profit() + (round?.bonus_earned() else 0)
}
