// What a tow costs, and what its box says. How it pulls the ship is in flight.tests.
import ./game { first_board_with }
import ./gear { Gear }
import ./player { Player }

test "a ship that's already caught isn't quoted a price for a tow" {
  var player = Player.new()
  _ = player.press("1fddddw")
  player.press_at([(80, " "), (870, "s")])
  while player.trip().stage is :flying { player.app.tick() }

  box = player.press("t")
  expect not player.press("y").contains("Tow") and player.sees("Delivered")
  expect not box.contains("100 cr")
}

test "a pilot who brakes on cue and skips to the meeting is paid in full" {
  var player = Player.new()
  _ = player.press("1fddddw")
  player.press_at([(80, " ")])
  expect player.sees("Brake in 6.8 ly.") and player.sees("▒▒▒▒▒███████···· -26 cr")
  player.press_at([(887, "s"), (940, "t")])
  expect player.sees("Skip to the meeting?")
  _ = player.press("y")
  expect player.sees("Map time 0.00 9.58") and player.sees("Total 109 cr")
}

test "at any point of a flight, a tow is billed just if its box names the price" {
  var player = Player.new()
  player.fly_and_look(each(0..3), 10, (edit looker) => {
    var caller = Player.of(looker.app)
    is_quoted = caller.press("t").contains("for 100 cr")
    _ = caller.press("y")
    expect caller.sees("Delivered") and caller.sees("Tow -100 cr") == is_quoted
  })
}

test "a tow before launch has the same receipt with every hook" {
  hook = each(0..4)
  var game = first_board_with(Gear { hook })
  expect game.gear.hook == hook
  game.take_job(0)
  game.pilot((edit current) => current.tow())

  :paid(receipt) = game.phase else panic("the tow hasn't ended")
  clocks = receipt.clocks
  expect (clocks.map.end, clocks.ship.elapsed(), clocks.customer.end) == (1250, 1000, 6837)
  expect not receipt.is_late and receipt.is_spoiled and receipt.profit() == -100
}
