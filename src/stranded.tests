// A ship that's short of fuel is told to thrust only if it can, and otherwise to wait or be towed.
import ./copilot { advise, outlook }
import ./fixtures { mission_at }
import ./flight { Berth }
import ./flight_panel { advice_shown, keys_shown }
import ./forecast { has_forecast, margins_on_receipt }
import ./fuel_limit { limit_notice }
import ./gear { Gear }
import ./mishaps { facing_customer, run_dry, would_thrust }
import ./player { Player }
import ./stations { Station }

test "a pilot who runs dry in the customer's path isn't sent for a tow" {
  var player = Player.new()
  _ = player.press("1fddddddw")
  player.press_at([(533, "s"), (853, "fo")])
  player.fly_until(858)
  expect player.trip().fuel == 0.0 and player.trip().stage is :flying
  (stranded, dry_at) = (player.screen(), player.trip().step)
  expect has_forecast(stranded) and has_forecast(player.press("e"))
  player.fly_with([])
  expect player.sees("ON TIME") and player.sees("FRESH")
  expect not stranded.contains("enough fuel left to dock")
  wait = F64(player.app.game.berth.step - dry_at) / 100.0
  expect stranded.contains("you'll dock in {wait.to_fixed(1)} yr if you wait")
}

test "a drifting ship is told when it'll dock, and has a forecast once its tank is dry" {
  var player = Player.new()
  _ = player.press("1fddddddw")
  player.press_at([(533, "s"), (853, "fo")])
  wait = "but you'll dock in 1.5 yr if you wait. Or press t for a tow."
  expect player.sees("Too little fuel, {wait}") and not has_forecast(player.screen())
  player.fly_until(860)
  expect player.sees("No fuel left, {wait}")
  expect player.sees("→ fresh by 3.0 yr") and player.sees("→ early by 2.6 yr")
  player.fly_with([])
  expect player.sees("Map time 0.00 10.07") and player.sees("Total 61 cr")
}

test "a pilot who has stopped with too little fuel is sent for a tow, which saves the peaches" {
  var player = Player.new()
  _ = player.press(each("1w", "1ew"))
  player.press_at([(400, "s"), (800, each("", "fw"))])
  expect player.sees(
    "Too little fuel, but you'll dock in 25.5 yr if you wait. Or press t for a tow."
  )
  expect player.sees("Ship 0.00c") and player.sees(limit_notice)
  _ = player.press("ty")
  expect player.sees("Map time 0.00 12.00") and player.sees("ON TIME") and player.sees("FRESH")
}

test "a stranded pilot who waits for the customer to come by docks when the advice said" {
  var player = Player.new()
  _ = player.press("1w")
  player.press_at([(400, "s"), (805, "")])
  expect player.trip().momentum.speed() == 0.0 and player.sees("you'll dock in 25.4 yr")
  player.fly_with([])
  expect player.sees("Map time 0.00 33.45") and not player.sees("Tow")
}

test "a pilot who has passed the customer is told to come back only with the fuel for it" {
  (coast_at, advice) = each((50, "Brake (↓), face it (f) and thrust."), (400, "Brake (↓)."))
  var player = Player.new()
  _ = player.press("1AAAAAAw")
  player.press_at([(coast_at, " ")])
  expect player.sees("Bellwether is behind you. {advice}")
}

test "a leg that ↑ can't fly is one for a tow, though the tank isn't dry" {
  var player = Player.new()
  _ = player.press("r1w")
  player.press_at([(400, "s"), (800, "ty\r2w"), (1700, "s"), (2100, "ty\r")])
  expect player.sees("Wedding cake") and player.sees("tow 175")

  _ = player.press("3")
  expect player.trip().fuel > 0.0 and player.sees("Press t for a tow.")
  expect player.sees("←→ aim t tow o override e estimate esc back to the list ? help")
  _ = player.press("ty")
  expect player.sees("Map time 0.00 46.25")
}

test "a dry ship is sent for a tow just if it wouldn't dock" (seed: u8, aim: i8, early: u8) {
  berth = Berth { station: Station.all[seed % 7], step: Int(seed) * 777, ship_years: 0.0 }
  var current = mission_at(berth, Gear {}, seed, seed % 3)
  run_dry(edit current, aim, early)

  var left_alone = copy current.trip
  for _ in 0..100 * 100 { left_alone.advance() }
  for uses_estimates in [true, false] {
    advice = advise(current, uses_estimates)
    is_sent_for_a_tow = advice is :stranded(:empty_tank | :cannot_slow_down, none)
    expect is_sent_for_a_tow == (left_alone.stage is not :docked)
  }

  // The pilot chooses whether to wait by the forecast, so that's just what the receipt would say.
  if current.trip.stage is :flying {
    expect outlook(current, berth) == margins_on_receipt(current.job, berth, left_alone)
  }
}

test "advice to face the customer and thrust can always be followed" (gear: Gear, seed: u16) {
  for shows_estimates in [true, false] {
    for current in [mishaps.stopped(gear, seed), mishaps.second_try(gear, seed)] {
      advice = advice_shown(current, shows_estimates)
      if not advice.contains("(f) and thrust") { continue }
      var obedient = copy current
      if advice.contains("Brake (↓)") { obedient.set_throttle(:brake) }
      while obedient.trip.throttle is :brake { obedient.tick() }
      obedient.face(copilot.aim_point(obedient, shows_estimates))
      expect obedient.trip.stage is not :flying or would_thrust(obedient.trip)
    }
  }
}

test "a stopped ship is told to thrust if it can, or else how waiting ends" (
  gear: Gear,
  seed: u16,
) {
  current = mishaps.stopped(gear, seed)
  if current.trip.stage is not :flying { return }
  var left_alone = copy current.trip
  for _ in 0..100 * 100 { left_alone.advance() }
  years = (left_alone.year() - current.trip.year()).to_fixed(1)

  for shows_estimates in [true, false] {
    faced = facing_customer(current, shows_estimates)
    advice = advice_shown(current, shows_estimates)
    if would_thrust(current.trip) and would_thrust(faced.trip) {
      expect advice.starts_with("You've stopped.")
    } else if left_alone.stage is :docked {
      expect advice.starts_with("Too little fuel, but you'll dock in {years} yr if you wait.")
        and advice.ends_with("press t for a tow.")
    } else {
      expect advice == "There's too little fuel to thrust. Press t for a tow."
    }
  }
}

test "a launch is offered just if ↑ would move the ship, and else a tow" (gear: Gear, seed: u16) {
  current = mishaps.unlaunched(gear, seed)
  can_launch = would_thrust(current.trip)
  row = keys_shown(current)
  expect row.contains("↑ launch") == can_launch
  expect row.contains("t tow  o override") == not can_launch
  for shows_estimates in [true, false] {
    expect advice_shown(current, shows_estimates).contains("t for a tow") == not can_launch
  }
}
