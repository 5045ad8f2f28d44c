import ./player { Player }

test "a new ship has nothing to sell, and the box always opens on buying" {
  var player = Player.new()
  buying = player.press("u")
  expect player.sees("Upgrades: buying") and player.sees("1-4 buy s sell instead esc back")
  selling = player.press("s")
  expect player.sees("Upgrades: selling") and player.sees("1-4 sell s buy instead esc back")
  expect selling.count("nothing to sell") == 4
  expect player.sees("You have 0 cr. Jobs that need what you sell get new terms.")
  expect player.press("1234") == selling
  expect player.press(each("\x1b", "\r", "u")) != buying and player.press("u") == buying
}

test "earnings buy a lead computer, which marks the map" {
  var player = Player.new()
  expect player.press("u1").contains("none → marks where to aim with ◆")
    and player.app.game.credits == 0
  _ = player.press("u")
  _ = player.fly_by_plan(2)
  before = player.app.game.credits
  expect player.press("\ru1").contains("best") and player.app.game.credits == before - 150
  expect player.press("u1").contains("◆")
}

fn at_kiln() -> Player {
  var player = Player.new()
  _ = player.press("3fddddw")
  player.fly_with([(191, " "), (322, "s")])
  _ = player.press("\r")
  expect player.sees("Docked at Kiln") and player.sees("190 cr")
  player
}

test "a hook sells back for half, and leaves the jobs, the round and the clocks as they were" {
  var player = at_kiln()
  (round, jobs) = (player.press("r"), player.press("r"))
  expect player.press("u4").contains("You have 40 cr.")
  _ = player.press("s")
  expect player.sees("4 Docking hook 0.8 ly at 0.7c → 0.6 ly at 0.6c 75 cr")
  expect player.press("44").contains("You have 115 cr.")
  expect player.press("\x1b") == jobs.replace("190 cr", "115 cr")
  expect player.press("r") == round.replace("190 cr", "115 cr")
}

test "selling the lead computer from the round's list clears a debt, and takes the ◆ away" {
  var player = at_kiln()
  _ = player.press("u1\x1b")
  expect player.press("1").contains("◆")
  _ = player.press("ty\r")
  expect player.sees("Docked at Tern") and player.sees("-60 cr")
  expect player.press("rus1").contains("You have 15 cr.")
  _ = player.press("\x1b")
  expect not player.press(each("1", "r1")).contains("◆") and player.sees("↑ launch")
}

test "an engine is sold a level at a time, and costs its usual price again" {
  var player = Player.with_better_engine()
  expect player.press("u").contains("You have 147 cr.") and player.sees("4.5 g → 7 g 800 cr")
  expect player.press("s").contains("You have 147 cr.") and player.sees("4.5 g → 3 g 200 cr")
  expect player.press("2").contains("You have 347 cr.") and player.sees("3 g → 2 g 100 cr")
  expect player.press("2").contains("You have 447 cr.") and player.sees("2 g nothing to sell")
  expect player.press("s").contains("You have 447 cr.") and player.sees("2 g → 3 g 200 cr")
  expect player.press("2").contains("You have 247 cr.")
}

test "every row keeps its amount apart, and is 64 columns wide" {
  (part, level) = (each(Part.all), each(0..4))
  row = selling_row(part, Gear { has_computer: level > 0, engine: level, tank: level, hook: level })
  expect tui.row_width(row) == 64 and row[1].text.ends_with(" ")
}
