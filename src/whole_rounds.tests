// Whole rounds, played with the keys and read off a screen of 80 by 24.
import ./app { App }
import ./delivery { Job }
import ./flight { Berth, Flight }
import ./game { Game }
import ./player { Input, Player }
import ./sky { written }

fn after_the_cake() -> Player {
  var player = Player.new()
  _ = player.press("r3fddddw")
  player.fly_with([(106, " "), (422, "s")])
  player
}

test "after a round's first stop, there's nothing to do but choose the next" {
  var player = after_the_cake()
  player.expect_to_see([
    "Map time 0.00 5.14",
    "Aged 2.67",
    "Kiln's clock 87.00 92.11",
    "Fuel -47 cr",
  ])
  expect player.sees("enter choose the next stop") and not player.sees("Round's total")

  list = player.press("\r")
  offer = Game.new(7).board.round_offer else panic("there's no round")
  for job in offer.terms.jobs[..2] {
    expect player.sees("{written(job.shelf_life - 267)} yr 0.905c")
  }

  expect player.sees("tank 100% spare 53%") and not list.contains("Wedding cake")
  for key in ["3", "u", "s", "r", "\x1b"] { expect player.press(key) == list }
  expect player.wait(10) == list
  expect player.press("2").contains("To Halcyon") and player.press("\x1b") == list
}

test "a round at the speed that's asked for is forecast exactly, and ends with its total" {
  var player = after_the_cake()
  _ = player.press("\r1fddddw")
  player.fly_until(620)
  coasting = player.press(" ")
  player.fly_until(1463)
  braking = player.press("s")
  player.fly_with([])
  player.expect_to_see([
    "Map time 0.00 15.57",
    "Aged 7.61",
    "Bellwether's clock 56.00 71.41",
    "Fuel -47 cr",
  ])

  offer = Game.new(7).board.round_offer else panic("there's no round")
  peaches = offer.terms.jobs[0]
  for screen in [coasting, braking] {
    expect screen.contains(forecast_text(peaches.shelf_life - 761, "fresh", "spoiled"))
    expect screen.contains(forecast_text(peaches.due - 7141, "early", "late"))
  }

  expect player.press("\r").contains("spare 7%")
  _ = player.press("2fddddddw")
  player.fly_with([(1663, " "), (1962, "s")])
  player.expect_to_see([
    "Map time 0.00 20.55",
    "Aged 10.22",
    "Halcyon's clock 204.00 224.28",
    "Fuel -47 cr",
  ])
  expect player.sees("Bonus") == (offer.order == [2, 0, 1])
  expect player.sees("Round's total {player.app.game.credits} cr")

  _ = player.press("\r")
  player.expect_to_see(["Docked at Halcyon", "1-3 take a job r round"])
  expect player.press("1").contains("aged 0.00") and player.trip().fuel == 5.0
}

fn forecast_text(margin: Int, if_kept: Str, if_broken: Str) -> Text {
  verdict = if margin >= 0 { if_kept } else { if_broken }
  "→ {verdict} by {(F64(margin.abs()) / 100.0).to_fixed(1)} yr"
}

test "two legs flat out leave a slow third, and the wine is late but fresh" {
  var player = Player.new()
  _ = player.press("r1fddddw")
  player.fly_with([(578, "s")])
  player.expect_to_see(["Map time 0.00 8.64", "Aged 2.77", "Fuel -87 cr"])
  expect player.press("\r").contains("spare 13%")

  _ = player.press("3fdddw")
  player.fly_with([(1590, "s")])
  player.expect_to_see(["Map time 0.00 18.81", "Aged 5.82", "Fuel -87 cr"])
  expect player.press("\r").contains("tank 27%  spare 0%")
  expect player.sees("0.54c 175")

  expect player.press("2").contains("Halcyon will go 2.8 ly")
  expect player.press("fddddddw").contains("to 0.54c")
  player.fly_until(2000)
  expect player.trip().throttle is :coast and player.trip().momentum.speed() < 0.6
  player.fly_with([])
  player.expect_to_see(["Map time 0.00 35.01", "FRESH Aged 18.98", "LATE Their clock read 238.55,"])
  player.expect_to_see(["Fee (half if late) 87 cr", "Tip for freshness 0 cr", "Fuel -14 cr"])
  expect not player.sees("Bonus")
}

test "a round that's towed all the way earns nothing, even for a fresh parcel" {
  var player = Player.new()
  _ = player.press("r2ty")
  player.expect_to_see(["Map time 0.00 12.47", "FRESH Aged 9.97", "Total -100 cr"])
  expect player.sees("Fee (none if towed) 0 cr")
  _ = player.press("\r1ty")
  player.expect_to_see(["Map time 0.00 20.33", "Aged 16.26", "Total -100 cr"])

  _ = player.press("\r")
  offer = Game.new(7).board.round_offer else panic("there's no round")
  expect player.sees("spoiled") and player.sees("late") == (offer.order[0] == 2)
  _ = player.press("3ty")
  player.expect_to_see(["Map time 0.00 36.73", "Aged 29.38", "Total -100 cr"])
  player.expect_to_see(["Round's total -300 cr", "enter see new jobs"])
}

test "a pilot who burns both tankfuls is sent for a tow before the last launch" {
  var player = Player.new()
  _ = player.press("r1fddddo")
  player.fly_with([(3800, "ty")])
  player.expect_to_see(["Map time 0.00 91.59", "Fuel -100 cr"])
  _ = player.press("\r2fddddo")
  player.fly_with([(12868, "ty")])
  player.expect_to_see(["Map time 0.00 180.82", "Fuel -100 cr"])

  expect player.press("\r").contains("tank 0%  spare 0%") and player.sees("tow 175")
  expect player.press("3").contains("Press t for a tow")
  _ = player.press("ty")
  player.expect_to_see([
    "Map time 0.00 200.08",
    "Aged 104.98",
    "Fuel 0 cr",
    "Round's total -500 cr",
  ])
  _ = player.press("\r")
  player.expect_to_see(["Docked at Kiln", "1-3 take a job"])
}

// What an onlooker has seen of a round, from nothing but the ship and the receipts.
type Tally {
  loaded: Berth,
  owed: List<Job>,
  burned: F64 = 0.0,
  paid: Int = 0,
  is_flawless: Bool = true,
}

// Watches one key or tick, after which `expected` is the ship if it has docked.
fn Tally.watch(edit self, before: Flight, expected: Flight, game: Game) {
  if game.phase is :flying(current) { @burned += before.fuel - current.trip.fuel }
  :paid(receipt) = game.phase else return
  job = @owed.remove(@owed.find(receipt.job) else panic("this parcel has had its receipt"))
  age = sky.ship_clock(expected.ship_years) - sky.ship_clock(@loaded.ship_years)
  expect expected.position == sky.true_place(job.customer, expected.step)
  expect receipt.is_late == (sky.true_clock(job.customer, expected.step) > job.due)
  expect receipt.is_spoiled == (age > job.shelf_life) and receipt.clocks.ship.elapsed() == age
  @paid += receipt.fee + receipt.tip - receipt.fuel_bill - receipt.tow_bill
  if receipt.is_late or receipt.is_spoiled or receipt.tow_bill > 0 { @is_flawless = false }
}

fn Tally.play(edit self, edit app: App, keys: Str, ticks: Int = 0) {
  for char in keys.chars {
    if @owed.is_empty() { return }
    before = app.game.phase
    is_tow = app.dialog is some(:confirm_tow) and char == 'y'
    _ = app.press(match char {
      '\r' => :enter
      '\x1b' => :escape
      else => :char(char)
    })

    if before is :flying(was) {
      var towed = copy was.trip
      if is_tow { towed.tow() }
      @watch(was.trip, towed, app.game)
    }
  }

  for _ in 0..ticks {
    :flying(was) = copy app.game.phase else return
    app.tick()
    @watch(was.trip, was.trip.advanced() else panic("the step failed"), app.game)
  }
}

test "whatever the keys, each parcel gets one receipt, on two tankfuls at most" (
  seed: u8,
  legs: [[Input; 12]; 3],
) {
  set_time_limit(120s)
  keys = "123ruoowws adAfty\r\x1b"
  var player = Player.new(seed)
  _ = player.press("2ty\rr")
  edit app = player.app
  offer = copy app.game.board.round_offer else panic("there's no round")
  var tally = Tally { loaded: app.game.berth, owed: copy offer.terms.jobs[..] }
  for leg, inputs in legs {
    tally.play(edit app, "{(leg + seed) % 3 + 1}fo", 800 * Int(inputs[0].ticks % 6))
    for input in inputs {
      at = input.key % keys.size
      tally.play(edit app, keys[at..at + 1], input.ticks)
    }

    tally.play(edit app, "\x1bty\r")
  }

  expect tally.owed.is_empty() and app.game.deliveries == 4 and tally.burned <= 10.0 + 1e-9
  bonus = if tally.is_flawless { offer.terms.jobs[0].fee } else { 0 }
  expect app.game.credits == -100 + tally.paid + bonus
}
