// "You'll miss", and the warning that a slow ship won't dock within 100 years.
import ./copilot { advise, aim_point, coast_and_brake }
import ./fixtures { berth_for, mission_at }
import ./flight { first_berth }
import ./forecast { has_forecast }
import ./gear { Gear }
import ./mishaps { facing_customer, hold, some_flight }
import ./mission { Mission }
import ./player { Player }

test "a pilot who aims at the old image is warned of a miss" {
  var player = Player.new()
  _ = player.press("1w")
  expect player.wait(20).contains("ly. Turn right (→) of your course")
  expect not player.press("e").contains("You'll miss")
}

test "a pilot who'll be caught is never warned of a miss, and is told the speed to reach" {
  var player = Player.new()
  _ = player.press("3fw")
  while player.app.game.phase is :flying(current) {
    step = current.trip.step
    if step == 200 { _ = player.press(" ") }
    if step == 308 { _ = player.press("s") }
    screen = player.screen()
    expect not screen.contains("You'll miss")
    if step == 100 { expect screen.contains("Thrust up to 0.969c") }
    if step >= 200 {
      expect screen.contains("→ fresh by 1.4 yr") and screen.contains("→ early by 2.2 yr")
    }

    player.app.tick()
  }

  expect player.sees("limit 4.25: 1.43 yr to spare.") and player.sees("2.24 yr to spare.")
}

test "a pilot who'll miss is warned, and is still told the speed to reach" {
  var player = Player.new()
  _ = player.press("1fw")
  player.fly_until(40)
  expect player.sees("You'll miss by") and player.screen().contains("to 0.84c")
  player.fly_until(90)
  coasting = player.press(" ")
  expect coasting.contains("You'll miss by") and not coasting.contains("to 0.84c")
  expect not has_forecast(coasting)
}

test "a slow ship that's dead on course is told that it's over 100 years away, not that it'll miss" {
  var player = Player.new()
  _ = player.press("r1fddddo")
  player.press_at([(3800, "ty\r2fddddo"), (12100, "ty\r")])
  expect player.sees("tank 4%") and player.sees("0.09c 175")
  _ = player.press("3w")
  player.fly_until(16264)
  expect player.sees("You won't dock within 100 years at this speed. Press t for a tow.")
  expect not player.press("e").contains("100 years") and player.press("e").contains("100 years")
  player.fly_until(18000)
  expect player.sees("Coast into Kiln's ring.")
  player.fly_with([])
  expect player.sees("Map time 0.00 277.54")
}

test "a miss is reported toward the side where the target will be, but only with estimates" {
  side = each(1, -1)
  var current = mission_at(first_berth, Gear {}, 7, 0)
  current.face(aim_point(current, true))
  current.turn(-20 * side)
  hold(edit current, :thrust, 20)
  expect advise(current, true) is :correct_course(miss, _) and miss * F64(side) > 3.0
  expect advise(current, false) is :speed_up
}

// Plays on with the thrust left on while the advice asks for more speed. Without the
// estimates, no warning hides that advice.
fn thrust_as_asked(edit current: Mission) {
  while advise(current, false) is :speed_up { current.tick() }
  if advise(current, false) is :brake_now | :turn_back(_) { current.set_throttle(:brake) }
}

fn expect_true_warning(take current: Mission) {
  (advice, unwarned) = (advise(current, true), advise(current, false))

  // The estimates change where f points, and so whether a crawling ship can then thrust.
  can_go = [true, false].map(estimates => facing_customer(current, estimates).trip.can_thrust())
  if can_go[0] != can_go[1] and [advice, unwarned].has(:set_off_again) {
    expect (if can_go[0] { unwarned } else { advice }) is :stranded(:at_fuel_limit, _)
    return
  }

  if unwarned is not :speed_up | :brake_in(_) | :hold_course {
    expect advice == unwarned  // It's more pressing than a warning.
    return
  }

  thrust_as_asked(edit current)
  coast_and_brake(edit current)
  if current.trip.stage is not :flying {
    expect advice == unwarned
  } else if current.trip.momentum.speed() == 0.0 {
    expect advice is :correct_course(_, needs_speed) and needs_speed == (unwarned is :speed_up)
  } else {
    expect advice is :too_slow(100)
  }
}

test "a miss is warned of just if the ship would come to rest uncaught" (gear: Gear, seed: u16) {
  expect_true_warning(some_flight(berth_for(seed), gear, seed))
}

test "a warning is true with any fuel, and on a second try" (gear: Gear, seed: u16) {
  set_time_limit(120s)
  expect_true_warning(mishaps.second_try(gear, seed))
}

test "a crawling ship may have the fuel to thrust at the image, and not at the estimate" {
  current = mishaps.second_try(Gear { engine: 1, tank: 3 }, 1485)
  expect advise(current, true) is :stranded(:at_fuel_limit, _)
    and advise(current, false) is :set_off_again
  expect_true_warning(current)
  for uses_estimates in [true, false] {
    var faced = facing_customer(current, uses_estimates)
    hold(edit faced, :thrust, 1)
    expect (faced.trip.fuel == current.trip.fuel) == uses_estimates
  }
}
