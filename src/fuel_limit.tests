// ↑ keeps the fuel to stop with, and o burns it. The engine's own cut-out is in flight.tests.
import ./app { App }
import ./player { Input, Player }

pub const limit_notice = "↑ at fuel limit o override space coast ↓ brake +- time ? help"

test "holding ↑ until the cue to brake delivers as one press does" {
  var player = Player.new()
  _ = player.press("1fdddd")
  is_held = each(true, false)
  for step in 0..577 {
    if is_held or step == 0 { _ = player.app.press(:up) }
    player.app.tick()
    expect player.trip().momentum.speed() < 0.987
    if player.trip().step == 400 { expect player.sees(limit_notice) }
  }

  expect player.sees("BRAKE NOW") and player.sees("map 5.77 yr") and player.sees(limit_notice)
  player.fly_with([(577, "s")])
  expect player.sees("Aged 2.78 yr") and player.sees("Their clock read 64.56,")
  expect player.sees("Fee 115 cr") and player.sees("freshness 71 cr") and player.sees("Fuel -87 cr")
}

test "however long keys are held, the ship has the fuel to stop" (seed: u8, inputs: [Input]) {
  keys = "wwwws adADf"
  var app = App.new(seed)
  for key in "?{seed % 3 + 1}w".chars { _ = app.press(:char(key)) }
  for input in inputs.first_items(12) {
    for _ in 0..=input.ticks {
      _ = app.press(:char(Char(keys[input.key % keys.size])))
      app.tick()
      :flying(current) = app.game.phase else return
      if current.trip.stage is not :flying { return }
      expect current.trip.fuel >= current.trip.momentum.rapidity()
    }
  }

  _ = app.press(:down)
  for _ in 0..400 { app.tick() }
  if app.game.phase is :flying(current) and current.trip.stage is :flying {
    expect current.trip.momentum.speed() == 0.0
  }
}

test "o launches the ship, and thrusts without a break until the tank is dry" {
  var player = Player.new()
  _ = player.press("1fddddo")
  while player.trip().fuel > 0.0 {
    before = player.trip().fuel
    player.app.tick()
    expect player.trip().fuel < before
  }

  expect player.sees("map 37.09 yr") and player.sees("-100 cr") and player.sees("Ship 0.999909c")
  expect not player.sees("THRUST") and not player.sees(limit_notice)
}

test "any other engine key ends the override" {
  var player = Player.new()
  _ = player.press("1fddddo")
  player.fly_until(320)
  expect player.sees("THRUST") and player.sees(limit_notice)
  speed = player.trip().momentum.speed()
  _ = player.press(each("w", " ", "s", " w"))
  expect not player.wait(5).contains("THRUST") and player.trip().momentum.speed() <= speed
}

test "the screen names o just when ↑ would do nothing with fuel left" (seed: u8, inputs: [Input]) {
  keys = "wwos AD"
  var player = Player.new(seed)
  _ = player.press("{seed % 3 + 1}w")
  for input in inputs.first_items(10) {
    _ = player.app.press(:char(Char(keys[input.key % keys.size])))
    for _ in 0..input.ticks { player.app.tick() }
    if player.app.game.phase is not :flying(_) { return }

    trip = player.trip()
    var tried = copy trip
    tried.set_throttle(:thrust)
    tried.advance()
    is_stopped = trip.stage is :flying and trip.fuel > 0.0 and tried.fuel == trip.fuel
    expect player.sees(limit_notice) == is_stopped
  }
}

test "a held ↑ doesn't make the screen flicker at the limit" {
  var player = Player.new()
  _ = player.press("3fw")

  // These waste fuel, so the limit comes below the job's speed, and then at rest.
  player.press_at([(40, "s"), (90, "w"), (290, "")])
  if each(false, true) { player.press_at([(290, "s"), (490, "")]) }
  expect player.screen() == player.press("w") and player.sees(limit_notice)
}
