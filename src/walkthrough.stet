// The proofs that a player can always get back to the board, finish any job on it, and earn its
// round's bonus, but can't get rich in the shop. The game never calls this. It's a player who has
// nothing but the keys and the passing of time.
import extra/tui { Key }
import ./app { App }
import ./delivery { Job, Receipt }
import ./dispatch { Offer }
import ./flight { Flight, Heading, Throttle, notches }
import ./game { Game }
import ./round_dispatch { RoundOffer }
import ./rounds { Parcel, Round, parcel_count }
import ./trial_pilot { Plan }

const job_keys: [Key; 3] = [:char('1'), :char('2'), :char('3')]

// Closes any box, calls a tow if the ship is in flight, and dismisses the receipt. Any parcels that
// are left of a round are towed too.
pub fn return_to_board(edit app: App) {
  // It needs no fuel and no money. That the tow comes to an end is only tested.
  claim app.game.phase is :choosing and app.dialog is none

  _ = app.press(:escape)
  tow_in(edit app)
  for parcel in 0..parcel_count {
    invariant is_at_a_list(app)
    invariant if app.game.round is some(round) {
      every done in 0..parcel { not round.is_aboard(done) }
    }

    if app.game.round is not none {
      _ = app.press(job_keys[parcel])
      tow_in(edit app)
    }
  }

  _ = app.press(:escape)
}

fn tow_in(edit app: App) {
  proved require app.dialog is none
  claim is_at_a_list(app)
  claim if app.game.round is some(round) {
    old app.game.round is some(was)
      and (old app.game.phase is not :flying(_) or not round.is_aboard(was.chosen))
      and every parcel in 0..parcel_count { was.is_aboard(parcel) or not round.is_aboard(parcel) }
  }

  _ = app.press(:char('t'))
  _ = app.press(:char('y'))
  _ = app.press(:enter)
}

// Opens the upgrades box, and presses these keys for as long as it stays open.
pub fn trade(edit app: App, keys: [Key]) {
  require app.game.is_at_board() and app.dialog is none

  // No buying and selling that ends with the same ship leaves the courier richer.
  claim if app.game.gear == (old app).game.gear { app.game.credits <= (old app).game.credits }

  _ = app.press(:char('u'))
  for key in keys {
    invariant app.game.is_at_board() and app.game.worth() <= (old app).game.worth()

    if app.dialog is some(:shop(_)) { _ = app.press(key) }
  }
}

// Takes a job, and types the dispatcher's plan for it.
pub fn deliver(edit app: App, index: Size) {
  require app.game.phase is :choosing and app.dialog is none and index < app.game.board.offers.size

  // In any game, each job on the board ends on time, fresh and at a profit.
  claim app.game.phase is :paid(receipt)
    and receipt.job == (old app).game.board.offers[index].job
    and not receipt.is_late
    and not receipt.is_spoiled
    and app.game.credits > (old app).game.credits

  plan = app.game.board.offers[index].plan
  prove dispatch.is_finishable(app.game.board.offers[index], app.game.berth, app.game.gear)
  take_job(edit app, index)
  fly_by_plan(edit app, plan)
}

// Takes the round, and types the trial pilot's plan for each of its legs.
pub fn deliver_round(edit app: App) {
  require app.game.phase is :choosing
    and app.dialog is none
    and app.game.board.round_offer is not none

  // In any game, the round on offer ends with three perfect receipts, and its bonus.
  claim app.game.phase is :paid(_)
    and app.game.round is some(round)
    and (old app).game.board.round_offer?.terms == round.terms
    and round.bonus_earned() == round.terms.bonus
    and every parcel in 0..parcel_count { has_perfect_receipt(round, parcel) }

  offer = copy app.game.board.round_offer else return
  prove round_dispatch.is_winnable(offer, app.game.berth, app.game.gear)
  _ = app.press(:char('r'))
  fly_leg(edit app, offer, 0)
  _ = app.press(:enter)
  fly_leg(edit app, offer, 1)
  _ = app.press(:enter)
  fly_leg(edit app, offer, 2)
}

fn fly_leg(edit app: App, offer: RoundOffer, stop: Size) {
  proved require stop < parcel_count and app.game.phase is :routing and app.dialog is none
  proved require app.game.listed_round() is some(round)
    and is_on_track(app.game, round, offer, stop)
  claim app.game.phase is :paid(_) and app.dialog is none
  claim app.game.round is some(round) and is_on_track(app.game, round, offer, stop + 1)

  choose_stop(edit app, offer.order[stop])
  fly_by_plan(edit app, offer.plans[stop])
}

fn choose_stop(edit app: App, parcel: Parcel) {
  proved require app.game.phase is :routing and app.dialog is none
  proved require app.game.listed_round() is some(listed) and listed.is_aboard(parcel)
  spec docked = old app.game
  claim is_playing(app) and is_ready_to_launch(app.game) and app.game.gear == docked.gear
  claim docked.listed_round() is some(listed)
    and app.game.round is some(round)
    and identical(round, listed.with_chosen(parcel))
    and app.game.phase is :flying(current)
    and current.job == listed.terms.jobs[parcel]
    and identical(
      current.trip,
      Flight.with_fuel(docked.berth, docked.gear, current.job.customer, listed.supply.tank),
    )

  _ = app.press(job_keys[parcel])
}

fn fly_by_plan(edit app: App, plan: Plan) {
  proved require is_playing(app) and is_ready_to_launch(app.game)
  claim is_playing(app) and has_flown(app.game, old app.game, plan, plan.duration())

  launch(edit app, plan.heading)
  for step in 0..plan.duration() {
    invariant is_playing(app) and has_flown(app.game, old app.game, plan, step)

    if step == plan.brake_at {
      work_throttle(edit app, :brake)
    } else if step == plan.coast_at and step < plan.brake_at {
      work_throttle(edit app, :coast)
    }

    wait_a_tick(edit app)
  }
}

fn take_job(edit app: App, index: Size) {
  proved require app.game.phase is :choosing
    and app.dialog is none
    and index < app.game.board.offers.size
  spec docked = old app.game
  spec job = docked.board.offers[index].job
  claim is_playing(app)
  claim has_in_hand(app.game, docked, job, Flight.new(docked.berth, docked.gear, job.customer))

  prove index < job_keys.size  // Every job has a key.
  _ = app.press(job_keys[index])
}

// Turns left until the nose is on this heading, and thrusts.
fn launch(edit app: App, heading: Heading) {
  proved require is_playing(app) and is_ready_to_launch(app.game)
  claim is_playing(app)
  claim old app.game.phase is :flying(taken)
    and keeps_pace(
      app.game,
      old app.game,
      taken.job,
      taken.trip.turned_to(heading).with_throttle(:thrust),
    )

  :flying(taken) = copy app.game.phase else return
  first = taken.trip.heading
  for turns in 0..(heading - first).floor_mod(notches) {
    invariant is_playing(app)
    invariant has_in_hand(
      app.game,
      old app.game,
      taken.job,
      taken.trip.turned_to((first + turns).floor_mod(notches)),
    )

    _ = app.press(:left)
  }

  _ = app.press(key_for(:thrust))
}

table key_for(throttle: Throttle) -> Key {
  :thrust   => :up
  :override => :char('o')
  :coast    => :char(' ')
  :brake    => :down
}

fn work_throttle(edit app: App, throttle: Throttle) {
  proved require is_playing(app) and (is_under_way(app.game) or app.game.phase is :paid(_))
  claim is_playing(app)
  claim if old app.game.phase is :flying(was) {
    keeps_pace(app.game, old app.game, was.job, was.trip.with_throttle(throttle))
  } else {
    identical(app.game, old app.game)
  }

  _ = app.press(key_for(throttle))
}

fn wait_a_tick(edit app: App) {
  proved require is_playing(app) and (is_under_way(app.game) or app.game.phase is :paid(_))
  claim is_playing(app)
  claim if old app.game.phase is :flying(was) {
    was.trip.advanced() is some(next) and keeps_pace(app.game, old app.game, was.job, next)
  } else {
    identical(app.game, old app.game)
  }

  app.tick()
}

// The first so many stops of the offer's order were perfect, and its plans will do for the rest.
spec fn is_on_track(game: Game, round: Round, offer: RoundOffer, stops: Int) -> Bool {
  round.terms == offer.terms
    and round_dispatch.goes_well_from(
      stops, offer, round.loaded, game.gear, game.berth, round.supply,
    )
    and every stop, parcel in offer.order {
      if stop < stops { has_perfect_receipt(round, parcel) } else { round.is_aboard(parcel) }
    }
}

spec fn has_perfect_receipt(round: Round, parcel: Parcel) -> Bool {
  round.receipts[parcel] is some(receipt)
    and not receipt.is_late
    and not receipt.is_spoiled
    and not receipt.was_towed
}

spec fn is_at_a_list(app: App) -> Bool {
  app.dialog is none and app.game.phase is :choosing | :routing
}

spec fn is_playing(app: App) -> Bool { app.dialog is none and not app.is_paused }

spec fn is_ready_to_launch(game: Game) -> Bool {
  game.phase is :flying(taken) and taken.warp == 1 and taken.trip.stage is :flying
}

// Since `earlier`, the player's flight has been the trial pilot's, step for step.
spec fn has_flown(game: Game, earlier: Game, plan: Plan, steps: Int) -> Bool {
  earlier.phase is :flying(taken)
    and trial_pilot.flown(taken.trip, plan, steps) is some(trip)
    and keeps_pace(game, earlier, taken.job, trip)
}

spec fn is_under_way(game: Game) -> Bool {
  game.phase is :flying(current)
    and current.has_launched
    and current.warp == 1
    and current.trip.stage is not :docked
}

// The game is flying this job, its ship is just as `trip` is, and it hasn't docked since `earlier`.
spec fn has_in_hand(game: Game, earlier: Game, job: Job, trip: Flight) -> Bool {
  game.phase is :flying(current)
    and current.job == job
    and current.warp == 1
    and identical(current.trip, trip)
    and identical(game.berth, earlier.berth)
    and identical(game.round, earlier.round)
    and game.gear == earlier.gear
    and game.credits == earlier.credits
}

// The game is flying this trip, or has paid for it if it's over.
spec fn keeps_pace(game: Game, earlier: Game, job: Job, trip: Flight) -> Bool {
  if trip.stage is :docked {
    game.phase is :paid(receipt)
      and delivery.judge(job, earlier.loaded_at(), trip) == receipt
      and identical(game.berth, trip.arrival())
      and game.gear == earlier.gear
      and if earlier.round is some(was) {
        game.round is some(round) and has_handed_over(round, was, receipt, trip)
      } else {
        game.credits
          == earlier.credits + receipt.fee + receipt.tip - receipt.fuel_bill - receipt.tow_bill
      }
  } else {
    has_in_hand(game, earlier, job, trip) and is_under_way(game)
  }
}

// The round is as it was, but for this receipt for the chosen parcel, and the fuel of its leg.
spec fn has_handed_over(round: Round, was: Round, receipt: Receipt, leg: Flight) -> Bool {
  round.terms == was.terms
    and identical(round.loaded, was.loaded)
    and identical(round.supply, was.supply.after(leg))
    and every parcel in 0..parcel_count {
      round.receipts[parcel]
        == if parcel == was.chosen { some(receipt) } else { was.receipts[parcel] }
    }
}
