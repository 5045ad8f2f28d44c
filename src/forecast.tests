// The forecast, which is the receipt of a pilot who coasts from now on and brakes on cue.
import ./copilot { Outlook, coast_and_brake, outlook }
import ./delivery { Job }
import ./fixtures { berth_for, mission_at }
import ./flight { Berth, Flight, first_berth }
import ./game { Game }
import ./gear { Gear }
import ./mishaps { hold, some_flight }
import ./mission { Mission }
import ./navigation
import ./player { Input, Player }

pub fn has_forecast(screen: Str) -> Bool {
  ["fresh", "spoiled", "early", "late"].any(verdict => screen.contains("→ {verdict} by"))
}

pub fn margins_on_receipt(job: Job, berth: Berth, trip: Flight) -> Outlook? {
  clocks = (try delivery.judge(job, berth, trip)).clocks
  Outlook {
    freshness: job.shelf_life - clocks.ship.elapsed(),
    time_to_spare: job.due - clocks.customer.end,
  }
}

test "the outlook improves with speed, and is just what the receipt says" {
  berth = each(first_berth, Berth { station: :orchard, step: 5000, ship_years: 20.0 })
  var current = mission_at(berth, Gear {}, 7, 0)
  expect outlook(current, berth) is none
  (steps, is_fast) = each((20, false), (80, true))
  current.face(navigation.forecast(current.trip, (0.02 * F64(steps)).asinh()).meeting)
  hold(edit current, :thrust, steps)
  forecast = outlook(current, berth) else panic("the ship is well aimed")
  expect (forecast.freshness >= 0) == is_fast and (forecast.time_to_spare >= 0) == is_fast

  coast_and_brake(edit current)
  expect margins_on_receipt(current.job, berth, current.trip) == forecast
}

test "the outlook is the receipt of a pilot who coasts and brakes on cue" (gear: Gear, seed: u16) {
  set_time_limit(120s)
  berth = berth_for(seed)
  var current = some_flight(berth, gear, seed)
  forecast = outlook(current, berth)
  coast_and_brake(edit current)
  expect forecast == margins_on_receipt(current.job, berth, current.trip)
}

test "a ship that wouldn't dock within 100 years has no outlook until it would" {
  berth = Berth { station: :kiln, step: 0, ship_years: 0.0 }
  var offer = copy Game.new(7).board.offers[0]
  offer.job.customer = :orchard
  var current = Mission.new(offer, berth, Gear {})
  hold(edit current, :thrust, 1)
  current.set_throttle(:coast)
  var drifting = copy current.trip
  while drifting.stage is not :docked { drifting.advance() }

  while current.trip.step < drifting.step - 10_001 { current.tick() }
  expect outlook(current, berth) is none
  current.tick()
  expect outlook(current, berth) == margins_on_receipt(current.job, berth, drifting)
}

test "a wide aim that will spoil the parcel is forecast to, all the way to the receipt" {
  var player = Player.new()
  _ = player.press("2faaaaw")
  player.press_at([(77, " ")])
  while player.app.game.phase is :flying(current) {
    step = current.trip.step
    if step == 888 {
      expect player.sees("BRAKE NOW") and player.press("s").contains("catch you")
    }

    screen = player.screen()
    expect screen.contains("→ spoiled by 0.1 yr") and screen.contains("→ early by 1.0 yr")
    expect screen.contains("Caught!") == (step >= 928)
    player.app.tick()
  }

  expect player.sees("Aged 5.84 yr by your clock, limit 5.72:")
  expect player.sees("Their clock read 213.86,")
}

test "hiding the estimates hides the forecast until the ship is caught" {
  var player = Player.new()
  _ = player.press("1fddddw")
  player.fly_until(80)
  shown = player.press(" ")
  expect shown.contains("→ fresh by 2.0 yr") and shown.contains("→ early by 3.1 yr")
  expect not has_forecast(player.press("e"))
  player.press_at([(887, "s")])
  player.fly_until(930)
  expect not has_forecast(player.screen())
  caught = player.wait(1)
  expect caught.contains("→ fresh by 2.0 yr") and caught.contains("→ early by 3.1 yr")
  player.fly_with([])
  expect player.sees("7.42: 2.03 yr to spare.") and player.sees("68.54: 3.06 yr to spare.")
}

test "the forecast takes \"is behind you\" as a cue to brake, even if coasting on would dock" {
  var player = Player.new()
  _ = player.press("1fdddw")
  player.fly_until(18)
  screen = player.press(" ")
  expect screen.contains("You'll miss") and not has_forecast(screen)

  var obedient = Player.of(player.app)
  while player.app.game.phase is :flying(_) { player.app.tick() }
  expect player.sees("Map time 0.00 19.82") and player.sees("Aged 18.52 yr")

  _ = obedient.press("e")  // This only saves looking ahead on each of the screens below.
  while not obedient.sees("Bellwether is behind you.") {
    obedient.fly_until(obedient.trip().step + 1)
  }

  _ = obedient.press("s")
  expect obedient.wait(19).contains("You've stopped.")
}

test "looking ahead never changes a flight" (seed: u8, inputs: [Input]) {
  keys = "wwos adf+"
  var player = Player.new(seed)
  _ = player.press("{seed % 3 + 1}f")
  var unseen = copy player.app
  for input in inputs.first_items(10) {
    at = input.key % keys.size
    _ = player.press(keys[at..at + 1])
    _ = unseen.press(:char(Char(keys[at])))
    for _ in 0..input.ticks {
      player.app.tick()
      unseen.tick()
    }

    _ = player.screen()
    expect player.app.game.phase == unseen.game.phase
  }
}
