// What each key does.
import ./flight
import ./player { Input, Player }
import ./sky

// An app with no box open, for a game that a test has set up.
pub fn app_playing(game: Game) -> App { App { game, dialog: none } }

test "e hides the estimates, and brings them back" {
  var player = Player.new()
  expect not player.press("e").contains("○") and player.press("e").count("○") > 3
}

test "a job starts with the nose on the old image, and f faces the estimate if that's shown" {
  var player = Player.new()
  expect player.press("1").contains("To Bellwether")
  at_image = player.trip().heading
  _ = player.press("f")
  expect player.trip().heading != at_image
  _ = player.press("ef")
  expect player.trip().heading == at_image
}

test "every job of a career starts with the nose on the customer's image" {
  var player = Player.new(each(0..4))
  for index in 0..3 {
    _ = player.press("{index + 1}")
    trip = player.trip()
    to_image = sky.image(trip.target, trip.position, trip.step) - trip.position
    expect trip.heading == flight.heading_along(to_image)
    _ = player.press("ty\r")
  }
}

test "the arrows and their letters turn the nose, and further with Shift" {
  (keys, notches) =
    each(("a", 1), ("\x1b[D", 1), ("d", -1), ("\x1b[C", -1), ("A", 15), ("\x1b[1;2C", -15))
  var player = Player.new()
  _ = player.press("1")
  before = player.trip().heading
  _ = player.press(keys)
  expect player.trip().heading == before + notches
}

test "+ speeds up time, - slows it and p stops it" {
  var player = Player.new()
  expect player.press("1w+++-").contains("time ×4")
  expect player.wait(10).contains("map 0.40 yr")
  expect player.press("p").contains("PAUSED") and player.wait(10).contains("map 0.40 yr")
}

test "a job that's put back and taken again starts at ×1, and isn't paused" {
  var player = Player.new()
  expect player.press("1==").contains("time ×4") and player.press("p").contains("PAUSED (p)")
  _ = player.press("\x1b")
  expect player.press("1").contains("time ×1")
}

test "only Enter dismisses a receipt" {
  var player = Player.new()
  expect player.press("1ty was1+").contains("Delivered")
  screen = player.press("\r")
  expect not screen.contains("Delivered") and screen.contains("Docked at Bellwether")
}

test "a tow and a quit wait for a yes, and time waits too" {
  var player = Player.new()
  _ = player.press("1w" + each("t", "q"))
  expect player.wait(5).contains("map 0.00 yr")
  _ = player.press("n")
  expect player.wait(5).contains("map 0.05 yr") and not player.session.has_quit()
  _ = player.press("qy")
  expect player.session.has_quit()
}

test "q asks to quit from the upgrades box, and n goes back to the board" {
  var player = Player.new()
  board = player.screen()
  _ = player.press("u")
  expect player.sees("3 Tank cruise at 0.986c → cruise at 0.9950c 250 cr")
  expect player.press("q").contains("Quit?") and player.sees("The game isn't saved.")
  expect player.press("n") == board
}

test "no keys leave the player stuck" (seed: u8, inputs: [Input]) {
  keys = "123ruwosadADf +-pzetyn?\r\x1b"
  var player = Player.new(seed)
  for input in inputs.first_items(60) {
    at = input.key % keys.size
    _ = player.press(keys[at..at + 1])
    for _ in 0..input.ticks % 32 { player.app.tick() }
  }

  _ = player.press("\x1b")
  _ = player.press("ty\r")
  for number in 1..=3 {
    if player.app.game.round is not none { _ = player.press("{number}ty\r") }
  }

  _ = player.press("\x1b")
  expect player.fly_by_plan(0).contains("ON TIME")
}
