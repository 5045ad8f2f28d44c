// What buying and selling do to the purse and the ship, and when they're allowed.
import ./dispatch { Offer }
import ./fixtures { best_gear }
import ./game { Game, game_with, set_credits }
import ./round_dispatch { RoundOffer }

test "an upgrade takes its full price, and leaves the jobs as they were" {
  var game = Game.new(7)
  set_credits(edit game, 199)
  game.buy(:engine)
  expect game.gear == Gear {} and game.credits == 199

  set_credits(edit game, 200)
  game.buy(:engine)
  expect game.gear == Gear { engine: 1 } and game.credits == 0
  expect game.board.offers.map(offer => offer.job)
    == Game.new(7).board.offers.map(offer => offer.job)
}

test "nothing can be bought once a job is taken" {
  var game = Game.new(7)
  set_credits(edit game, 1000)
  game.take_job(0)
  game.buy(each(Part.all))
  expect game.gear == Gear {} and game.credits == 1000
}

test "each level sells for half its price, until the part is as it started" {
  (part, refunds, left) = each(
    (Part.computer, [75, 0, 0, 0], Gear { ..best_gear, has_computer: false }),
    (Part.engine, [400, 200, 100, 0], Gear { ..best_gear, engine: 0 }),
    (Part.tank, [500, 250, 125, 0], Gear { ..best_gear, tank: 0 }),
    (Part.hook, [300, 150, 75, 0], Gear { ..best_gear, hook: 0 }),
  )

  var game = game_with(best_gear)
  for refund in refunds {
    set_credits(edit game, -1000)
    game.sell(part)
    expect game.credits == refund - 1000
  }

  expect game.gear == left and game.berth == game_with(best_gear).berth
}

test "nothing can be sold in flight, at a receipt or between a round's stops" {
  var game = game_with(best_gear)
  game.switch_list()
  game.choose_stop(0)
  stage = each(0..3)
  if stage >= 1 { game.pilot((edit current) => current.tow()) }
  if stage >= 2 { game.show_offers() }
  purse = game.credits
  game.sell(each(Part.all))
  expect game.gear == best_gear and game.credits == purse
}

fn next_board(take game: Game) -> (List<Offer>, RoundOffer?) {
  game.take_job(0)
  game.pilot((edit current) => current.tow())
  (game.board.offers, game.board.round_offer)
}

test "buying a level and selling it back changes nothing but the purse" (gear: Gear, seed: u8) {
  before = game_with(gear, seed)
  for part in Part.all {
    upgrade = part.upgrade(gear) else continue
    var game = copy before
    set_credits(edit game, upgrade.price)
    game.buy(part)
    game.sell(part)
    expect game.credits * 2 == upgrade.price and game.gear == gear and game.berth == before.berth
    expect game.board.offers == before.board.offers
      and game.board.round_offer == before.board.round_offer
    expect next_board(game) == next_board(before)
  }
}
