// The speed that's asked for is one that ↑ reaches. The lists' Cruise column, the advice and the
// lead computer's ◆ all go by it.
import extra/tui { Run }
import ./copilot
import ./dock_panel
import ./flight
import ./flight_panel { advice_shown }
import ./game { Game, game_with, set_planned_rapidity }
import ./gear { Gear }
import ./mishaps { would_thrust }
import ./mission { Mission }
import ./navigation
import ./player { Player }
import ./rounds { Parcel }
import ./words

// Expects the list's Cruise for the flight that this game has just taken from it to be the job's
// speed, or else the one at which ↑ cuts out.
fn expect_listed_speed(row: [Run], game: Game) {
  :flying(current) = game.phase else panic("no job was taken")
  var trip = copy current.trip
  trip.turn(90)  // The ship mustn't be caught first.
  trip.set_throttle(:thrust)
  while trip.throttle is :thrust { trip.advance() }
  speed = min(trip.momentum.speed(), current.planned_rapidity.tanh())
  expect row[6].text.trim() == if speed > 0.0 { words.speed_text(speed) } else { "tow" }
}

// Burns the next leg's fuel down to this much, by thrusting back and forth, and is towed in.
fn Game.waste_leg(edit self, parcel: Parcel, fuel: F64) {
  @choose_stop(parcel)
  @pilot((edit current) => {
    while current.trip.fuel > fuel {
      current.set_throttle(:override)
      current.tick()
      current.turn(90)
    }

    current.tow()
  })

  @show_offers()
}

test "a leg is listed at a speed that ↑ reaches, with any engine and any fuel" {
  var game = game_with(Gear { engine: each(gear.levels), tank: each(0, 3) })
  game.switch_list()
  game.waste_leg(0, 0.0)
  for hundredths in 0..400 by 7 {
    var low = copy game
    low.waste_leg(1, F64(hundredths) / 100.0)
    row = copy dock_panel.round_rows(low)[1]
    low.choose_stop(2)
    expect_listed_speed(row, low)
  }
}

test "a single job is listed at a speed that ↑ reaches, whatever its terms" {
  var game = game_with(Gear { engine: each(0, 3) })
  set_planned_rapidity(edit game, 2, each(2.4, 2.5, 2.6))
  row = copy dock_panel.rows(game)[3]
  game.take_job(2)
  expect_listed_speed(row, game)
}

// Buys a lead computer, and lists a round's last parcel once all but this much fuel is burned.
fn before_the_last_leg(fuel: F64) -> Player {
  var player = Player.new()
  _ = player.fly_by_plan(2)
  _ = player.press("\ru1ur")
  for (number, left) in [(1, 0.0), (2, fuel)] {
    _ = player.press("{number}AAAo")
    while player.trip().fuel > left { player.app.tick() }
    _ = player.press("ty\r")
  }

  expect player.app.game.gear.has_computer
  player
}

test "on a low tank, the listed speed can be reached, and takes the ship to the ◆" {
  var player = before_the_last_leg(each(0.7, 1.0, 1.4))
  list = player.screen()
  expect player.press("3").contains("◆")
  planned = 0.45 * player.trip().fuel
  speed = words.speed_text(planned.tanh())
  expect list.contains(speed) and player.press("fw").contains("Thrust up to {speed}")
  while player.trip().momentum.rapidity() < planned {
    expect player.trip().is_thrusting()
    player.app.tick()
  }

  _ = player.press(" ")
  for _ in 0..100 * 100 { player.app.tick() }
  expect player.app.game.phase is :paid(receipt) and not receipt.was_towed
}

test "a leg has a speed and a ◆ if ↑ can move the ship, and keeps its ◆ when the tank runs dry" {
  var player = before_the_last_leg(0.045)
  expect player.sees("tank 0%") and not player.sees("tow")
  expect player.press("3").contains("◆") and player.sees("↑ launch")
  for key in ["f", "w", "o", "e", "f", "s"] {
    _ = player.press(key)
    expect player.wait(2).contains("◆")
  }

  expect player.trip().fuel == 0.0
}

test "a leg that ↑ can't fly has no speed, and no ◆ unless o moves the ship" {
  fuel = each(0.0, 0.0005, 0.04)
  var player = before_the_last_leg(fuel)
  expect player.sees("tank 0%") and player.sees("tow")
  expect not player.press("3").contains("◆") and player.sees("t tow") and not player.sees("launch")
  expect player.sees("o override") == (fuel > 0.0)
  for key in ["f", "w", "s"] {
    _ = player.press(key)
    expect not player.wait(2).contains("◆") and player.sees("Press t for a tow.")
  }

  for key in ["o", "e", "f", "s"] {
    _ = player.press(key)
    expect player.wait(2).contains("◆") == (fuel > 0.0)
  }
}

test "a strong engine on a low tank is asked for the speed at which its thrust cuts out" {
  var player = Player.with_better_engine()
  _ = player.press("r1w")
  player.press_at([(3200, "s"), (3500, "ty\r2o"), (5150, "ty\r")])
  expect player.sees("tank 10%") and player.sees("Wedding cake") and player.sees("0.21c")
  expect player.press("3w").contains("to 0.21c")
  _ = player.wait(20)
  expect player.sees("Ship 0.21c")
}

test "a second try is asked for the speed that's still within reach" {
  var player = Player.new()
  _ = player.press("3faaaaaaaaaaw")
  player.press_at([(200, " "), (300, "s"), (700, "")])
  expect player.sees("You've stopped. Face Kiln (f) and thrust.")
  expect player.press("fw").contains("to 0.37c")
  player.fly_with([])
  expect player.sees("Map time 0.00 14.04")
}

test "on a second try, a pilot who flies at the ◆ isn't warned of a miss, and docks" {
  var player = Player.new()
  _ = player.press("3fddddw")
  player.fly_with([(197, " "), (314, "s")])
  _ = player.press("\ru1u1fw")
  player.fly_with([(560, " "), (1498, "s")])
  _ = player.press("\r3fAw")
  player.press_at([(1721, " "), (2491, "s"), (2666, "fw")])
  expect player.sees("Thrust up to 0.48c") and player.trip().heading == 56
  while player.app.game.phase is :flying(current) {
    expect copilot.advise(current, true) is not :correct_course(_, _)
    player.app.tick()
  }

  expect player.app.game.berth.step == 4050
}

// The rapidity that the ship gets to if ↑ is held until it has the job's or cuts out, or none if
// it's caught first.
fn rapidity_by_holding(current: Mission) -> F64? {
  var trip = copy current.trip
  trip.set_throttle(:thrust)
  while trip.throttle is :thrust and trip.momentum.rapidity() < current.planned_rapidity {
    trip.advance()
  }

  if trip.stage is :flying { min(trip.momentum.rapidity(), current.planned_rapidity) } else { none }
}

// The speed that the advice asks the pilot to thrust to, if it names one.
fn speed_asked(current: Mission, shows_estimates: Bool) -> Text? {
  advice = advice_shown(current, shows_estimates)
  if not advice.lower_ascii().contains("thrust") { return none }
  (try advice.words()
    .first_where(word => word.starts_with("0.") and word.contains("c"))).trim_suffix(".")
}

test "the speed that's asked for is the job's, or else all that ↑ gives" (gear: Gear, seed: u16) {
  var current = mishaps.second_try(gear, seed)
  reached = rapidity_by_holding(current) else return
  for throttle in [flight.Throttle.thrust, :override] {
    var held = copy current
    held.set_throttle(throttle)
    for _ in 0..12 {
      for shows_estimates in [true, false] {
        if speed_asked(held, shows_estimates) is some(speed) {
          expect speed == words.speed_text(reached.tanh())
        }
      }

      held.tick()
    }
  }
}

test "there's a ◆ just if the ship is moving, or ↑ would move it" (gear: Gear, seed: u16) {
  ship = Gear { ..gear, has_computer: true }
  for current in [
    mishaps.unlaunched(ship, seed),
    mishaps.stopped(ship, seed),
    mishaps.second_try(ship, seed),
  ] {
    trip = current.trip
    can_move = trip.stage is :flying and (trip.momentum.speed() > 0.0 or would_thrust(trip))
    expect (copilot.lead_point(current) is not none) == can_move
  }
}

test "from a stop, the ◆ goes by the speed that ↑ gets to" (gear: Gear, seed: u16) {
  ship = Gear { ..gear, has_computer: true }
  for current in [mishaps.unlaunched(ship, seed), mishaps.stopped(ship, seed)] {
    lead = copilot.lead_point(current) else continue
    reached = rapidity_by_holding(current) else continue
    rapidity = max(reached, current.trip.momentum.rapidity())
    expect lead == navigation.forecast(current.trip, rapidity).meeting
  }
}
