// The proofs that a player can always get back to the board, finish any job on it, and earn its
// round's bonus. The game never calls this. It's a player who has nothing but the keys and the
// passing of time.
import extra/tui { Key }
import ./app { App }
import ./delivery { Job }
import ./dispatch { Offer, Plan }
import ./flight { Flight, Heading, Throttle, notches }
import ./game { Game }
import ./rounds { Parcel, parcel_count }

const job_keys: [Key; 3] = [:char('1'), :char('2'), :char('3')]

// Closes any box, calls a tow if the ship is in flight, and dismisses the receipt. Any parcels that
// are left of a round are towed too.
pub fn return_to_board(edit app: App) {
  // It needs no fuel and no money. That the tow comes to an end is only tested.
  claim app.game.phase is :choosing and app.dialog is none

  _ = app.press(:escape)
  tow_in(edit app)
  for parcel in 0..parcel_count {
    if app.game.round is not none {
      _ = app.press(job_keys[parcel])
      tow_in(edit app)
    }
  }

  _ = app.press(:escape)
}

fn tow_in(edit app: App) {
  _ = app.press(:char('t'))
  _ = app.press(:char('y'))
  _ = app.press(:enter)
}

// Takes a job, and types the dispatcher's plan for it.
pub fn deliver(edit app: App, index: Size) {
  require app.game.phase is :choosing and app.dialog is none and index < app.game.offers.size

  // In any game, each job on the board ends on time, fresh and at a profit.
  claim app.game.phase is :paid(receipt)
    and receipt.job == (old app).game.offers[index].job
    and not receipt.is_late
    and not receipt.is_spoiled
    and app.game.credits > (old app).game.credits

  plan = app.game.offers[index].plan
  prove dispatch.is_finishable(app.game.offers[index], app.game.berth, app.game.gear)
  take_job(edit app, index)
  fly_by_plan(edit app, plan)
}

// Takes the round, and types the trial pilot's plan for each of its legs.
pub fn deliver_round(edit app: App) {
  require app.game.phase is :choosing and app.dialog is none and app.game.round_offer is not none

  offer = copy app.game.round_offer else return
  _ = app.press(:char('r'))
  for stop in 0..parcel_count {
    if stop > 0 { _ = app.press(:enter) }
    fly_leg(edit app, offer.order[stop], offer.plans[stop])
  }
}

fn fly_leg(edit app: App, parcel: Parcel, plan: Plan) {
  _ = app.press(job_keys[parcel])
  fly_by_plan(edit app, plan)
}

fn fly_by_plan(edit app: App, plan: Plan) {
  proved require is_playing(app) and is_ready_to_launch(app.game)
  claim is_playing(app) and has_flown(app.game, old app.game, plan, plan.duration())

  launch(edit app, plan.heading)
  for step in 0..plan.duration() {
    invariant is_playing(app) and has_flown(app.game, old app.game, plan, step)

    if step == plan.brake_at {
      work_throttle(edit app, :brake)
    } else if step == plan.coast_at and step < plan.brake_at {
      work_throttle(edit app, :coast)
    }

    wait_a_tick(edit app)
  }
}

fn take_job(edit app: App, index: Size) {
  proved require app.game.phase is :choosing and app.dialog is none and index < app.game.offers.size
  spec docked = old app.game
  spec job = docked.offers[index].job
  claim is_playing(app)
  claim has_in_hand(app.game, docked, job, Flight.new(docked.berth, docked.gear, job.customer))

  prove index < job_keys.size  // Every job has a key.
  _ = app.press(job_keys[index])
}

// Turns left until the nose is on this heading, and thrusts.
fn launch(edit app: App, heading: Heading) {
  proved require is_playing(app) and is_ready_to_launch(app.game)
  claim is_playing(app)
  claim old app.game.phase is :flying(taken)
    and keeps_pace(
      app.game,
      old app.game,
      taken.job,
      taken.trip.turned_to(heading).with_throttle(:thrust),
    )

  :flying(taken) = copy app.game.phase else return
  first = taken.trip.heading
  for turns in 0..(heading - first).floor_mod(notches) {
    invariant is_playing(app)
    invariant has_in_hand(
      app.game,
      old app.game,
      taken.job,
      taken.trip.turned_to((first + turns).floor_mod(notches)),
    )

    _ = app.press(:left)
  }

  _ = app.press(key_for(:thrust))
}

table key_for(throttle: Throttle) -> Key {
  :thrust   => :up
  :override => :char('o')
  :coast    => :char(' ')
  :brake    => :down
}

fn work_throttle(edit app: App, throttle: Throttle) {
  proved require is_playing(app) and (is_under_way(app.game) or app.game.phase is :paid(_))
  claim is_playing(app)
  claim if old app.game.phase is :flying(was) {
    keeps_pace(app.game, old app.game, was.job, was.trip.with_throttle(throttle))
  } else {
    identical(app.game, old app.game)
  }

  _ = app.press(key_for(throttle))
}

fn wait_a_tick(edit app: App) {
  proved require is_playing(app) and (is_under_way(app.game) or app.game.phase is :paid(_))
  claim is_playing(app)
  claim if old app.game.phase is :flying(was) {
    was.trip.advanced() is some(next) and keeps_pace(app.game, old app.game, was.job, next)
  } else {
    identical(app.game, old app.game)
  }

  app.tick()
}

spec fn is_playing(app: App) -> Bool { app.dialog is none and not app.is_paused }

spec fn is_ready_to_launch(game: Game) -> Bool {
  game.phase is :flying(taken) and taken.warp == 1 and taken.trip.stage is :flying
}

// Since `earlier`, the player's flight has been the trial pilot's, step for step.
spec fn has_flown(game: Game, earlier: Game, plan: Plan, steps: Int) -> Bool {
  earlier.phase is :flying(taken)
    and dispatch.flown(taken.trip, plan, steps) is some(trip)
    and keeps_pace(game, earlier, taken.job, trip)
}

spec fn is_under_way(game: Game) -> Bool {
  game.phase is :flying(current)
    and current.has_launched
    and current.warp == 1
    and current.trip.stage is not :docked
}

// The game is flying this job, its ship is just as `trip` is, and it hasn't docked since `earlier`.
spec fn has_in_hand(game: Game, earlier: Game, job: Job, trip: Flight) -> Bool {
  game.phase is :flying(current)
    and current.job == job
    and current.warp == 1
    and identical(current.trip, trip)
    and identical(game.berth, earlier.berth)
    and game.credits == earlier.credits
}

// The game is flying this trip, or has paid for it if it's over.
spec fn keeps_pace(game: Game, earlier: Game, job: Job, trip: Flight) -> Bool {
  if trip.stage is :docked {
    game.phase is :paid(receipt)
      and delivery.judge(job, earlier.berth, trip) == receipt
      and game.credits
        == earlier.credits + receipt.fee + receipt.tip - receipt.fuel_bill - receipt.tow_bill
  } else {
    has_in_hand(game, earlier, job, trip) and is_under_way(game)
  }
}
