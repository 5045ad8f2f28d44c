// Following the advice, from launch to dock.
import vectors
import ./fixtures { mission_at, offers_at }
import ./flight { first_berth }
import ./gear { Gear }
import ./mishaps { hold }
import ./player { Player }
import ./stations { Station }

test "the advice before a launch says which way the customer goes, or that it never moves" {
  var player = Player.new()
  _ = player.press("3")
  expect player.sees("Lead the target: Kiln will go 0.5 ly counterclockwise while you fly.")
  _ = player.press("\x1b")
  _ = player.press("1ty\r3")
  expect player.sees("Orchard never moves, so fly straight at it.")
}

test "a pilot can deliver by doing what the screen says" {
  var player = Player.new()
  expect player.press("1").contains("Lead the target: Bellwether will go 1.4 ly clockwise")
  expect player.press("fddddw").contains("Thrust up to 0.84c")
  screen = player.wait(20)
  expect screen.contains("→ spoiled by") and screen.contains("→ late by")

  _ = player.wait(60)
  coasting = player.press(" ++++")
  expect coasting.contains("→ fresh by") and coasting.contains("→ early by")
  while not player.wait(1).contains("BRAKE NOW") { expect player.screen().contains("Brake in") }
  _ = player.press("s")
  while not player.wait(1).contains("Caught!") {
    expect player.screen().contains("inside its ring")
  }

  _ = player.press("++++")
  receipt = player.wait(20)
  expect receipt.contains("ON TIME") and receipt.contains("FRESH")
}

// Does as the advice says, five times a second, starting with the nose on the estimate.
fn obey(edit current: Mission) {
  current.face(aim_point(current, true))
  current.set_throttle(:thrust)
  while current.trip.stage is not :docked {
    for _ in 0..5 { current.tick() }
    course = flight.heading_along(current.trip.momentum.course() else vectors.vec2(1.0, 0.0))
    is_slow = current.trip.momentum.rapidity() < current.planned_rapidity
    match advise(current, true) {
      :speed_up => current.turn(course - current.trip.heading)
      :correct_course(miss, _) => {
        notches = if is_slow and current.trip.throttle is :thrust { 15 } else { 45 }
        current.turn(course - current.trip.heading + if miss > 0.0 { notches } else { -notches })
        current.set_throttle(:thrust)
      }
      :brake_in(_) | :hold_course => current.set_throttle(:coast)
      :brake_now | :turn_back(_) => current.set_throttle(:brake)
      :set_off_again => {
        current.face(aim_point(current, true))
        current.set_throttle(:thrust)
      }
      :stranded(:empty_tank, some(_)) => {}
      :stranded(_, _) | :too_slow(_) => current.tow()
      :aim_straight | :lead_target(_) | :keep_braking | :sit_back => {}
    }
  }
}

test "a beginner who aims at the estimate and follows the advice delivers" {
  set_time_limit(120s)
  seed = each(0..105)
  berth = Berth { station: Station.all[seed % 7], step: seed * 777, ship_years: 0.0 }
  var current = mission_at(berth, Gear {}, seed, seed % 3)
  obey(edit current)
  receipt = delivery.judge(current.job, berth, current.trip) else panic("it didn't dock")
  expect not receipt.is_late and not receipt.is_spoiled and not current.trip.was_towed
}

test "a ship that flies the wrong way is told to turn back, and then to call a tow" {
  var current = mission_at(first_berth, Gear {}, 7, 0)
  current.turn(90)
  hold(edit current, :thrust, 400)
  expect advise(current, true) is :turn_back(_) and outlook(current, first_berth) is none
  current.set_throttle(:override)
  for _ in 0..400 { current.tick() }
  expect advise(current, true) is :stranded(:cannot_slow_down, none)
    and outlook(current, first_berth) is none
}

test "only a lead computer shows the meeting place, which is the plan's aim" (seed: u16) {
  gear = Gear { has_computer: true }
  for offer in offers_at(first_berth, gear, seed) {
    expect lead_point(Mission.new(offer, first_berth, Gear {})) is none
    var current = Mission.new(offer, first_berth, gear)
    current.face(aim_point(current, false))
    expect current.trip.heading == offer.plan.heading
  }
}

// Plays the game on for a century, with no turning or thrust, and brakes when the advice has "↓".
// It gives up if the ship stops uncaught.
pub fn coast_and_brake(edit current: Mission) {
  if current.trip.throttle is not :brake { current.set_throttle(:coast) }
  for _ in 0..100 * 100 {
    trip = current.trip
    if trip.stage is :docked or (trip.stage is :flying and trip.momentum.speed() == 0.0) { return }

    // A ship that's adrift is told to wait or be towed, which is too slow to work out at each step.
    is_adrift = trip.fuel <= 0.0 or (trip.momentum.speed() < 0.05 and not trip.can_thrust())
    if not is_adrift and advise(current, false) is :brake_now | :turn_back(_) {
      current.set_throttle(:brake)
    }

    current.tick()
  }
}
