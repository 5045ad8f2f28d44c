import ./gear { Gear }
import ./player { Player }
import ./stations { Station }

// The claim is about the calls that return, so this shows that they do, through a whole career.
test "the walkthrough finishes each job as the ship is upgraded" {
  var app = App.new(each(0..4))
  _ = app.press(:enter)
  for round in 0..24 {
    expect app.game.board.offers.size == 3
    deliver(edit app, round % 3)
    expect app.game.phase is :paid(receipt) and not receipt.is_late and not receipt.is_spoiled

    _ = app.press(:enter)
    for key in "u1234u".chars { _ = app.press(:char(key)) }
  }

  expect app.game.deliveries == 24 and app.game.gear.engine >= 2 and app.game.gear.tank >= 2
}

test "every job on offer can be finished from the keyboard" (seed: u16) {
  var player = Player.new(seed)
  for index in [2, 0, 1] {
    screen = player.fly_by_plan((index + seed) % 3)
    expect screen.contains("ON TIME") and screen.contains("FRESH")
    _ = player.press("\r")
  }
}

test "a courier who is in debt and adrift with an empty tank can get back, and earn" {
  var app = App.new(each(0..4))
  _ = app.press(:enter)
  for _ in 0..2 {
    for key in "1AAAw++++".chars { _ = app.press(:char(key)) }
    while app.game.phase is :flying(current) and current.trip.fuel > 0.0 {
      _ = app.press(:char('o'))
      app.tick()
    }

    expect app.game.phase is :flying(_)
    return_to_board(edit app)
  }

  expect app.game.credits == -400 and app.game.board.offers.size == 3
  deliver(edit app, 0)
  expect app.game.credits > -400
}

fn type_keys(edit app: App, keys: Str) {
  for key in keys.chars {
    _ = app.press(if key == '\r' { :enter } else { :char(key) })
  }
}

// Flies the round on a copy of the game, and returns what each receipt had left of its limits.
fn margins_with_bonus(take app: App) -> List<(Int, Int)> {
  (purse, fee) = (app.game.credits, app.game.board.offers.map(offer => offer.job.fee).max())
  deliver_round(edit app)
  round = app.game.round else panic("the round is gone")
  receipts = round.receipts.filter_map(receipt => receipt)
  expect fee == app.game.credits - purse - receipts.sum(receipt => receipt.profit())
  expect receipts.all(receipt => fee == receipt.fee)
  receipts.map(
    receipt => (
      receipt.job.due - receipt.clocks.customer.end,
      receipt.job.shelf_life - receipt.clocks.ship.elapsed(),
    )
  )
}

test "the trial pilot's keys earn the bonus, at every station and with every ship" {
  set_time_limit(240s)
  (engine, tank) = (each(0..4), each(0..4))
  var app = App.new(4 * engine + tank)
  type_keys(edit app, "\r")
  while app.game.credits < 5000 {
    deliver(edit app, 2)
    type_keys(edit app, "\r")
  }

  type_keys(edit app, "u" + "2".repeat(engine) + "3".repeat(tank) + "u")
  for hook in 0..4 {
    expect app.game.gear == Gear { engine, tank, hook }
    var visited = Set<Station>()
    while visited.size < Station.all.size {
      deliver(
        edit app,
        app.game.board.offers.find_where(offer => not visited.has(offer.job.customer)) else 2,
      )
      type_keys(edit app, "\r")
      if visited.has(app.game.berth.station) { continue }
      visited.add(app.game.berth.station)
      expect margins_with_bonus(app) == [(2000, 150), (200, 2000), (200, 150)]
    }

    // round_dispatch.tests tries every upgrade at every station, without the keys.
    var upgraded = copy app
    type_keys(edit upgraded, "u{4 - hook}u")
    expect upgraded.game.board.round_offer?.terms == app.game.board.round_offer?.terms
    expect margins_with_bonus(upgraded).size == 3
    type_keys(edit app, "u4u")
  }
}

test "a courier can get back to the board from any point of a round" {
  keys = "\rr2wty\r3ty\r1wty"
  var app = App.new(7)
  type_keys(edit app, keys[..each(0..=keys.size)])
  return_to_board(edit app)
  expect app.game.phase is :choosing and app.dialog is none and app.game.board.offers.size == 3
  expect app.game.deliveries is 0 | 3
}

test "after selling any part of the best ship, the keys still finish each job and earn the bonus" {
  var app = App.new(each(0..3))
  type_keys(edit app, "\r")
  while app.game.credits < 4200 {
    deliver(edit app, 2)
    type_keys(edit app, "\r")
  }

  type_keys(edit app, "u222333444u")
  deliver(edit app, 2)
  type_keys(edit app, "\r")
  for sales in ["222", "3", "333", "444", "234234234"] {
    var sold = copy app
    trade(edit sold, "s{sales}u".char_list().map(char => Key.char(char)))
    expect sold.game.credits > app.game.credits
    for index in 0..3 {
      var flown = copy sold
      deliver(edit flown, index)
      expect flown.game.phase is :paid(receipt) and receipt.is_perfect()
    }

    deliver_round(edit sold)
    expect sold.game.round is some(round) and round.bonus_earned() > 0
  }
}
