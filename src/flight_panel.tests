import extra/tui { Frame }
import ./app { app_playing }
import ./dispatch
import ./fixtures { best_gear, mission_at, offers_at }
import ./flight { first_berth }
import ./game { first_board_with }
import ./gear { Gear }
import ./player { Player, text_of }
import ./sky { written }

test "the instruments never show light speed, however long the best ship thrusts" {
  var current = mission_at(first_berth, best_gear, 1, 0)
  var frame = Frame.new((80, 24))
  while current.trip.fuel > 0.0 {
    current.set_throttle(:override)
    for _ in 0..500 { current.tick() }
    frame = Frame.new((80, 24))
    chart.draw_from_ship(edit frame, current, true, false)
    words.put_rows(edit frame, rows(current, first_berth, true))
    expect frame.text().contains("Ship         0.99")
  }

  // tanh(9) is 0.9999999695.
  expect frame.text().contains("0.999999969c") and frame.text().contains("Press t for a tow")
  current.tow()
  expect delivery.judge(current.job, first_berth, current.trip) is some(receipt)
    and receipt.is_spoiled
}

test "thrust runs until it's switched off, and the instruments follow it" {
  var player = Player.new()
  _ = player.press("1w")
  screen = player.wait(100)
  expect screen.contains("0.89c") and screen.contains("clock ÷2.24") and screen.contains("THRUST")
  expect screen.contains("aged 0.71 of 7.42 yr") and screen.contains("map 1.00 yr")

  _ = player.press(" ")
  expect player.wait(20).contains("0.89c")
  _ = player.press("s")
  expect player.wait(110).contains("0.00c")
}

test "the customer's clock is seen years behind its estimate" {
  var player = Player.new()
  expect player.press("1").contains("due 68.54  their clock ● 48.03 ○ 56.00")
  expect not player.press("e").contains("56.00")
}

test "the customer's clock is seen by the light that reaches the ship" {
  var player = Player.new(each(0..12))
  player.tour((edit looker) => if looker.app.game.phase is :flying(current) {
    (job, trip) = (current.job, current.trip)
    seen = written(sky.clock_seen(job.customer, trip.position, trip.step))
    now = written(sky.true_clock(job.customer, trip.step))
    row = "{job.customer.title} due {written(job.due)} their clock ● {seen}"
    expect looker.sees("{row} ○ {now}")
    expect not looker.press("e").contains("○") and looker.sees(row)
    _ = looker.press("e")
  })
}

test "the parcel ages by the ship's clock, from when it was loaded" {
  var player = Player.new(each(0..12)), loaded = 0
  player.tour((edit looker) => if looker.app.game.phase is :flying(current) {
    (job, trip) = (current.job, current.trip)
    now = sky.ship_clock(trip.ship_years)
    if not current.has_launched { loaded = now }
    expect looker.sees("{job.cargo} aged {written(now - loaded)} of {written(job.shelf_life)} yr")
    expect looker.sees("ship {written(now)} yr · map {written(trip.step)} yr")
  })
}

test "the speed and the clock's rate on the screen are those of the step just flown" {
  var player = Player.new()
  _ = player.press("1w")
  player.fly_until(each(0, 30, 100, 250))
  before = player.trip()
  player.app.tick()
  after = player.trip()

  speed = (after.position - before.position).length() / 0.01
  gamma = 0.01 / (after.ship_years - before.ship_years)
  expect player.sees("Ship {words.speed_text(speed)} clock ÷{gamma.to_fixed(2)}")
}

test "each reading of the customer's clock turns red when it passes the deadline, and no sooner" {
  var player = Player.new()
  _ = player.press("1ws")  // The clocks run, and the ship stays where it is.
  var verdicts = Set<(Bool, Bool)>()
  for year in 1..=30 {
    player.fly_until(100 * year)
    :flying(current) = player.app.game.phase else panic("the ship is in dock")
    (job, trip) = (current.job, current.trip)
    seen = sky.clock_seen(job.customer, trip.position, trip.step)
    now = sky.true_clock(job.customer, trip.step)
    row = rows(current, player.app.game.berth, true)[3]
    for reading in [seen, now] {
      expect row.has(styled(written(reading), if reading > job.due { bad } else { plain }))
    }

    verdicts.add((seen > job.due, now > job.due))
  }

  expect verdicts.size == 3  // Neither is late, then only the estimate, and then both.
}

test "the speed holds steady at 0.60c while the first hook reels the ship in" {
  var player = Player.new()
  _ = player.press("1fddddw")
  player.press_at([(80, " "), (870, "s")])
  while player.trip().stage is :flying { player.app.tick() }
  for _ in 0..10 { expect player.wait(1).contains("Ship         0.60c") }
}

test "every hook's beam reads as its own speed, all the way in" (seed: u16) {
  gear = Gear { hook: seed % 4 }
  var player = Player.of(app_playing(first_board_with(gear, seed))), was_caught = false
  player.fly_and_look(seed % 3, 1, (edit looker) => {
    trip = looker.trip()
    if was_caught {
      expect ship_row(trip)[1].text.trim() == ["0.60c", "0.70c", "0.80c", "0.900c"][gear.hook]
    }

    was_caught = trip.stage is :reeling
  })

  expect was_caught
}

test "the longest warning of a miss fits the screen, with the speed to reach" {
  gear = Gear { engine: 3, tank: 3 }
  offer = offers_at(first_berth, gear, 1)[2]
  current = Mission.new(
    dispatch.Offer { ..offer, planned_rapidity: 0.43 * gear.capacity() },
    first_berth,
    gear,
  )
  warning = advice_text(:correct_course(-24.0, true), current).text
  expect warning.ends_with("thrust to 0.99913c.") and tui.display_width(warning) < 80
}

test "a ship that starts with an empty tank is sent for a tow, and never seems to thrust" {
  job = Job { cargo: "Wine", customer: :kiln, due: 9999, shelf_life: 999, fee: 100 }
  var current = Mission.with_fuel(job, 1.5, first_berth, Gear {}, 0.0)
  current.set_throttle(each(flight.Throttle.all))
  expect rows(current, first_berth, each(true, false))[0][0].text.contains("Press t for a tow")
  expect engine_light(current.trip).text == ""
}

test "a leg shows its stop and the spare, and its parcel's age from the round's first launch" {
  var player = Player.new()
  _ = player.press("r3")
  expect player.sees("Round stop 1 of 3 spare 100%") and player.sees("esc put the round back")
  expect player.press("fddddw").contains("0.905c")
  player.fly_with([(106, " "), (422, "s")])

  _ = player.press("\r1")
  expect player.sees("Round stop 2 of 3 spare 53%") and player.sees("esc back to the list")
  expect player.sees("Peaches aged 2.67") and player.sees("Lead the target: Bellwether")
  expect player.press("t").contains("no fee or tip")
  _ = player.press("y\r2")
  expect player.sees("Round stop 3 of 3 spare 53%")

  single = player.press("ty\r1")
  expect single.contains("put the job back") and not single.contains("spare")
  expect not player.press("t").contains("no fee or tip")
}

// A row's text, which has to fit in 80 columns, inside the margin.
fn fitted(row: [Run]) -> Text {
  text = text_of(row)
  expect tui.display_width(text.trim_end()) < 80
  text
}

pub fn advice_shown(current: Mission, shows_estimates: Bool) -> Text {
  fitted([advice_text(copilot.advise(current, shows_estimates), current)])
}

pub fn keys_shown(current: Mission) -> Text { fitted(keys(current, none)) }
