import ./fixtures { berth_at, best_gear, offers_at }
import ./flight { first_berth }
import ./game { Game, after_delivering, game_with, set_credits }
import ./player { Player }
import ./round_dispatch { first_round }
import ./shop { Part }
import ./sky
import ./stations { Station }

fn trial_receipt(offer: Offer, berth: Berth, gear: Gear) -> delivery.Receipt? {
  trip = Flight.new(berth, gear, offer.job.customer)
  delivery.judge(
    offer.job,
    berth,
    trial_pilot.fly(trip, trial_pilot.plan_for(trip, offer.planned_rapidity)),
  )
}

test "a lesser ship keeps each job that suits it, and gets its own version of any other" (
  station: Station,
  step: u32,
  gear: Gear,
  most: Gear,
  seed: u16,
) {
  berth = berth_at(station, step)
  lesser = Gear {
    engine: min(gear.engine, most.engine),
    tank: min(gear.tank, most.tank),
    hook: min(gear.hook, most.hook),
  }

  (board, own) = (offers_at(berth, gear, seed), offers_at(berth, lesser, seed))
  revised = revise_jobs(board, berth, lesser, random.new(seed))
  expect revised.size == 3
  for index, offer in revised {
    was = board[index]
    suits = was.planned_rapidity <= lesser.capacity() / 2.0
      and trial_receipt(was, berth, lesser) is some(receipt)
      and was.job.due - receipt.clocks.customer.end >= 50
      and was.job.shelf_life - receipt.clocks.ship.elapsed() >= 50
    expected = if suits { was } else { own[index] }
    expect offer.job == expected.job and offer.planned_rapidity == expected.planned_rapidity
    expect offer.job.cargo == was.job.cargo and offer.job.customer == was.job.customer
    expect dispatch.can_finish(offer, berth, lesser)
  }
}

test "a board isn't emptied when none of its jobs could be finished" {
  var board = offers_at(first_berth, Gear { engine: 3, tank: 3 }, 1)
  for edit offer in board { offer.job.shelf_life = 8 }
  expect revise_jobs(board, first_berth, Gear {}, random.new(1))
    == offers_at(first_berth, Gear {}, 1)
}

test "a job is kept through a sale with 0.50 yr to spare on either limit, and not with 0.49" {
  own = offers_at(first_berth, Gear {}, 1)[0]
  clocks = (trial_receipt(own, first_berth, Gear {}) else panic("the trial failed")).clocks
  spare = each(49, 50)
  var offer = copy own
  if each(true, false) {
    offer.job.due = clocks.customer.end + spare
  } else {
    offer.job.shelf_life = ShelfLife(clocks.ship.elapsed() + spare)
  }

  expect revise_jobs([offer], first_berth, Gear {}, random.new(1))
    == [if spare == 50 { offer } else { own }]
}

test "a lesser ship keeps the round if it could earn the bonus, and otherwise gets new terms" {
  (gear, is_kept) = each((Gear { hook: 1 }, true), (Gear { tank: 2 }, false))
  offer = round_dispatch.draft(offers_at(first_berth, gear, 7), [2, 1, 0], first_berth, gear)
    else panic("the trial failed")
  expected = if is_kept { offer } else { first_round([2, 1, 0]) }
  expect revise_round(offer, offers_at(first_berth, Gear {}, 7), first_berth, Gear {})?.terms
    == expected.terms
}

test "a lesser ship doesn't keep a round that a better engine would then lose" {
  var rng = random.new(1549)
  berth = berth_at(:kiln, 150_253)
  (posted_for, lesser, better) =
    (Gear { engine: 1, tank: 3 }, Gear { tank: 1 }, Gear { engine: 1, tank: 1 })
  board = dispatch.post_offers(berth, posted_for, edit rng)
  offer = round_dispatch.post(board, berth, posted_for, edit rng) else panic("there's no round")
  expect round_dispatch.replan(offer, berth, lesser) is not none
    and round_dispatch.replan(offer, berth, better) is none

  revised = revise_round(offer, board, berth, lesser) else panic("the round was lost")
  expect round_dispatch.replan(revised, berth, better)?.terms == revised.terms
}

test "a round is kept through a sale with 0.50 yr to spare on any limit, and not with 0.49" {
  own = first_round([2, 0, 1])
  (parcel, spare) = (each(0..3), each(49, 50))
  var offer = copy own
  edit job = offer.terms.jobs[parcel]
  if each(true, false) {
    job.due -= [2000, 200, 200][parcel] - spare
  } else {
    job.shelf_life -= [150, 2000, 150][parcel] - spare
  }

  expected = if spare == 50 { offer } else { own }
  expect revise_round(offer, offers_at(first_berth, Gear {}, 7), first_berth, Gear {}) == expected
}

// What's left of the tighter of a job's two limits, for a ship that has docked with it.
fn margin(job: Job, loaded: Berth, end: Flight) -> Int {
  expect end.stage is :docked
  age = sky.ship_clock(end.ship_years) - sky.ship_clock(loaded.ship_years)
  min(job.due - sky.true_clock(job.customer, end.step), job.shelf_life - age)
}

fn expect_time_to_spare(game: Game) {
  expect game.board.offers.size == 3
  for offer in game.board.offers {
    end = trial_pilot.fly(Flight.new(game.berth, game.gear, offer.job.customer), offer.plan)
    expect margin(offer.job, game.berth, end) >= 50
  }

  round = game.board.round_offer else panic("the round was lost")
  var berth = game.berth, supply = rounds.Supply.full(game.gear)
  for stop, parcel in round.order {
    job = round.terms.jobs[parcel]
    start = Flight.with_fuel(berth, game.gear, job.customer, supply.tank)
    end = trial_pilot.fly(start, round.plans[stop])
    expect margin(job, game.berth, end) >= 50
    berth = end.arrival()
    supply = supply.after(end)
  }
}

test "any sales leave the trial pilot half a year to spare on every limit" (
  seed: u16,
  sales: [Part; 4],
) {
  set_time_limit(120s)
  var game = game_with(best_gear, seed)
  for part in sales[..] + [Part.engine, :engine, :engine] {
    game.sell(part)
    expect_time_to_spare(game)
  }
}

test "a courier in debt who sells the best ship's parts still has three jobs to fly, and a round" {
  var game = game_with(best_gear, each(0..12))
  set_credits(edit game, -5000)
  before = game.board.offers.map(offer => offer.job)
  for part in Part.all {
    for _ in 0..3 { game.sell(part) }
  }

  round = game.listed_round() else panic("the round was lost")
  expect game.gear == Gear {} and game.board.offers[2].job.fee < before[2].fee
  for index, was in before {
    :paid(receipt) = after_delivering(game, index).phase else panic("the flight hasn't ended")
    expect receipt.is_perfect() and receipt.profit() > 0 and receipt.job.cargo == was.cargo
    expect receipt.job.customer == was.customer and round.terms.jobs[index].customer == was.customer
  }
}

test "no trading loses a job or the round, and no purchase changes their terms" (
  gear: Gear,
  seed: u8,
  trades: [(Part, Bool); 10],
) {
  set_time_limit(120s)
  var game = game_with(gear, seed)
  set_credits(edit game, 10_000)
  for (part, is_sale) in trades {
    before = copy game
    if is_sale { game.sell(part) } else { game.buy(part) }
    expect game.board.offers.size == 3 and game.board.round_offer is not none
    if game.gear == gear { expect game.credits <= 10_000 }
    if not is_sale {
      expect game.board.offers.map(offer => offer.job)
        == before.board.offers.map(offer => offer.job)
      expect game.board.round_offer?.terms == before.board.round_offer?.terms
    }
  }
}

// The panel's rows, which list the jobs or the round.
fn listing(edit player: Player) -> List<Text> { player.lines().last_items(5) }

test "a sale that would leave a round little time to spare posts it again, and keeps the jobs" {
  var player = Player.with_better_engine()
  for number in "332121".chars { _ = player.press("{number}ty\r") }
  expect player.sees("Docked at Kiln") and player.sees("map 124.04 yr")
  jobs = listing(edit player)
  _ = player.press("r")
  round = listing(edit player)
  for parcel, keeps in ["4.90", "30.10", "16.48"] {
    expect round[parcel + 1].contains("{keeps} yr")
  }

  _ = player.press("us2u")
  expect listing(edit player) == round
  _ = player.press("us2u")
  for parcel, (due, keeps) in [("27.65", "5.25"), ("24.51", "31.12"), ("36.38", "17.81")] {
    row = listing(edit player)[parcel + 1]
    expect row.contains("in {due} yr {keeps} yr") and row.ends_with(" 190")
  }

  _ = player.press("r")
  expect listing(edit player) == jobs
}

test "a sale that leaves 0.7 yr to spare keeps the jobs and the round" {
  var player = Player.with_better_engine()
  _ = player.press("3ty\r")
  expect player.sees("Docked at Orchard") and player.sees("map 38.74 yr")
  jobs = listing(edit player)
  _ = player.press("r")
  round = listing(edit player)

  _ = player.press("us22u")
  expect player.app.game.gear.engine == 0 and listing(edit player) == round
  _ = player.press("r")
  expect listing(edit player) == jobs
}
