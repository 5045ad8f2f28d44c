import ./flight
import ./player { Input, Player }
import ./sky

test "the first screen has every station, and three jobs with their terms" {
  var player = Player.new()
  screen = player.screen()
  for title in ["Orchard", "Tern", "Kiln", "Halcyon", "Bellwether", "Whirligig", "Farthing"] {
    expect screen.contains(title)
  }

  expect screen.contains("Bellwether [1]")
  expect screen.contains(
    "1  Peaches      Bellwether  8.0 ly       in 12.54 yr       7.42 yr    0.84c 115"
  )
}

test "e hides the estimates, and brings them back" {
  var player = Player.new()
  expect not player.press("e").contains("○") and player.press("e").count("○") > 3
}

test "a job starts with the nose on the old image, and f faces the estimate if that's shown" {
  var player = Player.new()
  expect player.press("1").contains("To Bellwether")
  at_image = player.trip().heading
  _ = player.press("f")
  expect player.trip().heading != at_image
  _ = player.press("ef")
  expect player.trip().heading == at_image
}

test "every job of a career starts with the nose on the customer's image" {
  var player = Player.new(each(0..4))
  for index in 0..3 {
    _ = player.press("{index + 1}")
    trip = player.trip()
    to_image = sky.image(trip.target, trip.position, trip.step) - trip.position
    expect trip.heading == flight.heading_along(to_image)
    _ = player.press("ty\r")
  }
}

test "the arrows and their letters turn the nose, and further with Shift" {
  (keys, notches) =
    each(("a", 1), ("\x1b[D", 1), ("d", -1), ("\x1b[C", -1), ("A", 15), ("\x1b[1;2C", -15))
  var player = Player.new()
  _ = player.press("1")
  before = player.trip().heading
  _ = player.press(keys)
  expect player.trip().heading == before + notches
}

test "thrust runs until it's switched off, and the instruments follow it" {
  var player = Player.new()
  _ = player.press("1w")
  screen = player.wait(100)
  expect screen.contains("0.89c") and screen.contains("clock ÷2.24") and screen.contains("THRUST")
  expect screen.contains("aged 0.71 of 7.42 yr") and screen.contains("map 1.00 yr")

  _ = player.press(" ")
  expect player.wait(20).contains("0.89c")
  _ = player.press("s")
  expect player.wait(110).contains("0.00c")
}

test "a pilot can deliver by doing what the screen says" {
  var player = Player.new()
  expect player.press("1").contains("Lead the target: Bellwether will go 1.4 ly clockwise")
  expect player.press("fddddw").contains("Thrust up to 0.84c")
  screen = player.wait(20)
  expect screen.contains("→ spoiled by") and screen.contains("→ late by")

  _ = player.wait(60)
  coasting = player.press(" ++++")
  expect coasting.contains("→ fresh by") and coasting.contains("→ early by")
  while not player.wait(1).contains("BRAKE NOW") { expect player.screen().contains("Brake in") }
  _ = player.press("s")
  while not player.wait(1).contains("Caught!") {
    expect player.screen().contains("inside its ring")
  }

  _ = player.press("++++")
  receipt = player.wait(20)
  expect receipt.contains("ON TIME") and receipt.contains("FRESH")
}

test "the advice before a launch says which way the customer goes, or that it never moves" {
  var player = Player.new()
  _ = player.press("3")
  expect player.sees("Lead the target: Kiln will go 0.5 ly counterclockwise while you fly.")
  _ = player.press("\x1b")
  _ = player.press("1ty\r3")
  expect player.sees("Orchard never moves, so fly straight at it.")
}

test "+ speeds up time, - slows it and p stops it" {
  var player = Player.new()
  expect player.press("1w+++-").contains("time ×4")
  expect player.wait(10).contains("map 0.40 yr")
  expect player.press("p").contains("PAUSED") and player.wait(10).contains("map 0.40 yr")
}

test "a job that's put back and taken again starts at ×1, and isn't paused" {
  var player = Player.new()
  expect player.press("1==").contains("time ×4") and player.press("p").contains("PAUSED (p)")
  _ = player.press("\x1b")
  expect player.press("1").contains("time ×1")
}

test "the customer's clock is seen years behind its estimate" {
  var player = Player.new()
  expect player.press("1").contains("due 68.54  their clock ● 48.03 ○ 56.00")
  expect not player.press("e").contains("56.00")
}

test "every job on offer can be finished from the keyboard" (seed: u16) {
  var player = Player.new(seed)
  for index in [2, 0, 1] {
    screen = player.fly_by_plan((index + seed) % 3)
    expect screen.contains("ON TIME") and screen.contains("FRESH")
    _ = player.press("\r")
  }
}

test "a good receipt compares the clocks, and shows what was left of each limit" {
  var player = Player.new()
  screen = player.fly_by_plan(0)
  expect screen.contains("Your ship's clock      0.00        5.38     5.38 yr")
  expect screen.contains("Bellwether's clock    56.00       65.48     9.48 yr")
  expect screen.contains("Map time               0.00        9.58     9.58 yr")
  expect screen.contains("ON TIME  Their clock read 65.48, due by 68.54: 3.06 yr to spare.")
  expect screen.contains("FRESH    Aged 5.38 yr by your clock, limit 7.42: 2.04 yr to spare.")
  expect screen.contains("Total                    109 cr")
}

test "a bad receipt shows which reading broke each limit" {
  var player = Player.new()
  screen = player.press("1ty")
  expect screen.contains("ON TIME  Their clock read 68.37, due by 68.54: 0.17 yr to spare.")
  expect screen.contains("SPOILED  Aged 10.00 yr by your clock, limit 7.42: 2.58 yr over.")
  expect screen.contains("Tow                     -100 cr")

  player = Player.new()
  late_screen = player.press("2ty")
  late_row = late_screen.lines().first_where(line => line.contains("LATE     Their clock read"))
  expect late_row is some(row) and row.contains("due by 214.86:") and row.contains("yr over.")
}

test "only Enter dismisses a receipt" {
  var player = Player.new()
  expect player.press("1ty was1+").contains("Delivered")
  screen = player.press("\r")
  expect not screen.contains("Delivered") and screen.contains("Docked at Bellwether")
}

test "a tow and a quit wait for a yes, and time waits too" {
  var player = Player.new()
  _ = player.press("1w" + each("t", "q"))
  expect player.wait(5).contains("map 0.00 yr")
  _ = player.press("n")
  expect player.wait(5).contains("map 0.05 yr") and not player.session.has_quit()
  _ = player.press("qy")
  expect player.session.has_quit()
}

test "q asks to quit from the upgrades box, and n goes back to the board" {
  var player = Player.new()
  board = player.screen()
  _ = player.press("u")
  expect player.sees("3 Tank cruise at 0.986c → cruise at 0.9950c 250 cr")
  expect player.press("q").contains("Quit?") and player.sees("The game isn't saved.")
  expect player.press("n") == board
}

test "the game opens with the whole of its help, and ? brings that back and stops time" {
  var player = Player.of(App.new(7))
  screen = player.screen()
  expect screen.contains("wants fresh peaches") and screen.contains("enter play")
  expect player.sees("o thrust past the limit, and burn the fuel to stop with")
  expect screen.contains("r lists a round") and screen.contains("bonus of one more fee")
  _ = player.press("\r1w?")
  expect player.wait(5).contains("wants fresh peaches") and player.trip().step == 0
}

test "Space closes the opening page too, and ? opens and closes it" {
  var player = Player.of(App.new(7))
  opening = player.screen()
  board = player.press(" ")
  expect board == Player.new().screen() and board != opening
  expect player.press("?") == opening and player.press("?") == board
}

test "earnings buy a lead computer, which marks the map" {
  var player = Player.new()
  expect player.press("u1").contains("none → marks where to aim with ◆")
    and player.app.game.credits == 0
  _ = player.press("u")
  _ = player.fly_by_plan(2)
  before = player.app.game.credits
  expect player.press("\ru1").contains("best") and player.app.game.credits == before - 150
  expect player.press("u1").contains("◆")
}

test "no keys leave the player stuck" (seed: u8, inputs: [Input]) {
  keys = "123ruwosadADf +-pzetyn?\r\x1b"
  var player = Player.new(seed)
  for input in inputs.first_items(60) {
    at = input.key % keys.size
    _ = player.press(keys[at..at + 1])
    for _ in 0..input.ticks % 32 { player.app.tick() }
  }

  _ = player.press("\x1b")
  _ = player.press("ty\r")
  for number in 1..=3 {
    if player.app.game.round is not none { _ = player.press("{number}ty\r") }
  }

  _ = player.press("\x1b")
  expect player.fly_by_plan(0).contains("ON TIME")
}

test "a screen of any size can be drawn" (columns: u8, rows: u8) {
  var player = Player.new(size: (Int(columns), Int(rows)))
  _ = player.screen()
  _ = player.press("1w")
  _ = player.wait(2)
  _ = player.press("ty")
  _ = player.press("\ru")
  _ = player.press("s")
}
