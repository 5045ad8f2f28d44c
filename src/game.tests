// Taking work, putting it back and being paid for it. Other tests set up their games here too.
import ./app { app_playing }
import ./dock_panel
import ./fixtures { best_gear }
import ./player { Player }

fn Game.receipt(self) -> Receipt {
  :paid(receipt) = @phase else panic("the flight hasn't ended")
  receipt
}

// A game with no money, at the first board, whose ship has just been fitted with this gear.
pub fn first_board_with(gear: Gear, seed: Int = 7) -> Game {
  var game = Game.new(seed)
  game.credits = 10_000
  if gear.has_computer { game.buy(:computer) }
  for _ in 0..gear.engine { game.buy(:engine) }
  for _ in 0..gear.tank { game.buy(:tank) }
  for _ in 0..gear.hook { game.buy(:hook) }
  game.credits = 0
  game
}

// A game with no money, at a board that was posted for this gear.
pub fn game_with(gear: Gear, seed: Int = 7) -> Game {
  var game = first_board_with(gear, seed)
  game.take_job(seed % 3)
  game.pilot((edit current) => current.tow())
  game.show_offers()
  game.credits = 0
  game
}

pub fn set_credits(edit game: Game, credits: Int) { game.credits = credits }

// Gives a job on the board a speed that no dispatcher would.
pub fn set_planned_rapidity(edit game: Game, index: Size, rapidity: F64) {
  game.board.offers[index].planned_rapidity = rapidity
}

// The game once a player has taken this job, and flown it to its receipt.
pub fn after_delivering(game: Game, index: Size) -> Game {
  var player = Player.of(app_playing(game))
  _ = player.fly_by_plan(index)
  player.app.game
}

test "a delivery pays, and the next jobs start from the customer" {
  var game = Game.new(7)
  customer = game.board.offers[0].job.customer
  game = after_delivering(game, 0)
  receipt = game.receipt()
  expect not receipt.is_late and not receipt.is_spoiled and receipt.job.cargo == "Peaches"
  expect game.credits == receipt.profit() and game.deliveries == 1
  expect game.berth.station == customer and game.berth.step == receipt.clocks.map.end
  expect game.board.offers.all(offer => offer.job.customer != customer)
}

test "a job can be put back until it's launched" {
  var game = Game.new(7)
  game.take_job(1)
  game.show_offers()
  expect game.phase is :choosing and game.board.offers == Game.new(7).board.offers

  game.take_job(1)
  game.pilot((edit current) => current.set_throttle(:thrust))
  launched = game.phase
  game.show_offers()
  game.take_job(0)
  expect game.phase == launched
}

test "a job that isn't on offer can't be taken" {
  var game = Game.new(7)
  game.take_job(3)
  expect game.phase is :choosing
}

test "a courier who is deep in debt can still fly every job, and earn" {
  var game = Game.new(7)
  for _ in 0..5 {
    game.take_job(2)
    game.pilot((edit current) => current.tow())
    expect game.receipt().is_spoiled  // On a short hop, a tow can still beat the deadline.
    game.show_offers()
  }

  expect game.credits == -500
  game = after_delivering(game, each(0..3))
  expect game.credits > -500
}

test "thirty good deliveries pay for every upgrade" {
  var game = Game.new(each(1..=3))
  for round in 0..30 {
    game = after_delivering(game, round % 3)
    expect not game.receipt().is_late and not game.receipt().is_spoiled
    game.show_offers()
    for part in Part.all { game.buy(part) }
  }

  expect game.gear == best_gear
}

fn Game.tow_to(edit self, parcel: Parcel) {
  @choose_stop(parcel)
  @pilot((edit current) => current.tow())
}

test "a round can be put back until it's launched" {
  var game = Game.new(7)
  game.switch_list()
  game.choose_stop(1)
  game.show_offers()
  expect game.is_at_board() and game.board.offers == Game.new(7).board.offers
  expect game.board.round_offer == Game.new(7).board.round_offer

  game.choose_stop(1)
  game.pilot((edit current) => current.set_throttle(:thrust))
  launched = game.phase
  was = game.round else panic("the round wasn't loaded")
  game.show_offers()
  game.switch_list()
  game.choose_stop(0)
  round = game.round else panic("the round was put back")
  expect game.phase == launched and round.chosen == 1 and not round.has_begun()
  expect round.terms == was.terms and round.loaded == was.loaded and round.supply == was.supply
}

test "there are no other jobs and no upgrades until a round's last receipt" {
  var game = Game.new(7)
  game.credits = 1000
  game.switch_list()
  for parcel in 0..2 {
    game.tow_to(parcel)
    game.show_offers()
    game.switch_list()
    game.take_job(0)
    game.choose_stop(parcel)
    game.buy(:tank)
    game.show_offers()
    expect game.phase is :routing and game.board.offers.is_empty() and game.gear == Gear {}
  }

  game.tow_to(2)
  game.show_offers()
  expect game.phase is :choosing and game.berth.station == :kiln and game.credits == 700
  expect game.board.offers.size == 3 and game.board.round_offer is not none and game.deliveries == 3
}

test "an upgrade leaves the round's terms as they were, and a new tank has a spare of its size" {
  var game = Game.new(7)
  game.credits = 1000
  game.switch_list()
  game.buy(each(Part.all))
  round = game.listed_round() else panic("the round was lost")
  expect game.gear != Gear {} and Game.new(7).board.round_offer?.terms == round.terms
  expect round.supply.tank == game.gear.capacity() and round.supply.spare == game.gear.capacity()
  game.choose_stop(0)
  expect game.phase is :flying(current) and current.planned_rapidity.is_near(1.5, 1e-9)
}

test "a board with no round says so, and its jobs can still be taken" {
  var game = Game.new(7)
  game.board.round_offer = none
  game.switch_list()
  game.choose_stop(0)
  expect game.phase is :routing and dock_panel.round_rows(game)[0][0].text.contains("no round")
  game.switch_list()
  game.take_job(0)
  expect game.phase is :flying(_)
}
