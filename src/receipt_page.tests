import ./delivery { Job }
import ./flight { Berth, Flight }
import ./gear { Gear }
import ./player { Player, collapsed, text_of }
import ./sky { written }
import ./walkthrough

test "a good receipt compares the clocks, and shows what was left of each limit" {
  var player = Player.new()
  screen = player.fly_by_plan(0)
  expect screen.contains("Your ship's clock      0.00        5.38     5.38 yr")
  expect screen.contains("Bellwether's clock    56.00       65.48     9.48 yr")
  expect screen.contains("Map time               0.00        9.58     9.58 yr")
  expect screen.contains("ON TIME  Their clock read 65.48, due by 68.54: 3.06 yr to spare.")
  expect screen.contains("FRESH    Aged 5.38 yr by your clock, limit 7.42: 2.04 yr to spare.")
  expect screen.contains("Total                    109 cr")
}

test "a bad receipt shows which reading broke each limit" {
  var player = Player.new()
  screen = player.press("1ty")
  expect screen.contains("ON TIME  Their clock read 68.37, due by 68.54: 0.17 yr to spare.")
  expect screen.contains("SPOILED  Aged 10.00 yr by your clock, limit 7.42: 2.58 yr over.")
  expect screen.contains("Tow                     -100 cr")

  player = Player.new()
  late_screen = player.press("2ty")
  late_row = late_screen.lines().first_where(line => line.contains("LATE     Their clock read"))
  expect late_row is some(row) and row.contains("due by 214.86:") and row.contains("yr over.")
}

fn clock_line(name: Str, start: Int, end: Int) -> Text {
  "{name} {written(start)} {written(end)} {written(end - start)} yr"
}

fn margin(left: Int) -> Text {
  if left >= 0 { "{written(left)} yr to spare." } else { "{written(-left)} yr over." }
}

// The lines that a receipt should have, from nothing but the job and the two ends of its flight.
fn lines_for(job: Job, loaded: Berth, met: Berth) -> List<Text> {
  (ship_start, ship_end) = (sky.ship_clock(loaded.ship_years), sky.ship_clock(met.ship_years))
  (age, arrival) = (ship_end - ship_start, sky.true_clock(job.customer, met.step))
  timing = if arrival > job.due { "LATE" } else { "ON TIME" }
  state = if age > job.shelf_life { "SPOILED" } else { "FRESH" }
  [
    clock_line("Your ship's clock", ship_start, ship_end),
    clock_line("{job.customer.title}'s clock", sky.true_clock(job.customer, loaded.step), arrival),
    clock_line("Map time", loaded.step, met.step),
    "{timing} Their clock read {written(arrival)}, due by {written(job.due)}: "
      + margin(job.due - arrival),
    "{state} Aged {written(age)} yr by your clock, limit {written(job.shelf_life)}: "
      + margin(job.shelf_life - age),
  ]
}

test "every receipt of a career shows the readings that decided it, and what was paid" {
  var player = Player.new(each(0..12), (80, 40))  // The receipt leaves the status line in sight.
  var docked = copy player.app.game, taken: Job? = none
  player.tour((edit looker) => match copy looker.app.game.phase {
    :choosing | :routing => docked = looker.app.game
    :flying(current) => taken = current.job
    :paid(_) => {
      (met, credits) = (looker.app.game.berth, looker.app.game.credits)
      job = taken else panic("no job was taken")
      for line in lines_for(job, docked.berth, met) { expect looker.sees(line) }
      expect looker.sees("Total {credits - docked.credits} cr")
      expect looker.sees(
        "ship {written(sky.ship_clock(met.ship_years))} yr · map {written(met.step)} yr · {credits} cr"
      )
    }
  })
}

test "a receipt explains each verdict and fee, up to the last hundredth of each limit" {
  loaded = Berth { station: :tern, step: 5000, ship_years: 20.0 }
  var trip = Flight.new(loaded, Gear {}, :whirligig)
  trip.tow()
  met = Berth { station: :whirligig, step: trip.step, ship_years: trip.ship_years }
  (lateness, overage, fee_line) = each(
    (0, 0, "Fee 200 cr"),
    (1, 0, "Fee (half if late) 100 cr"),
    (0, 1, "Fee (none if spoiled) 0 cr"),
    (1, 1, "Fee (none if spoiled) 0 cr"),
  )

  job = Job {
    cargo: "Peaches",
    customer: :whirligig,
    due: sky.true_clock(:whirligig, met.step) - lateness,
    shelf_life: sky.ship_clock(met.ship_years) - 2000 - overage,
    fee: 200,
  }

  receipt = delivery.judge(job, loaded, trip) else panic("the tow didn't dock")
  shown = rows(receipt).map(row => collapsed(text_of(row)))
  for line in lines_for(job, loaded, met) + [fee_line] { expect shown.has(line) }
}

test "a perfect round's last receipt adds the bonus, and totals that round alone" {
  var player = Player.new(each(0..4))
  _ = player.press("2ty\r")
  walkthrough.deliver_round(edit player.app)
  :paid(last) = copy player.app.game.phase else panic("the round hasn't ended")
  expect player.sees("Bonus {last.job.fee} cr")
  expect player.sees("Total {2 * last.job.fee + last.tip - last.fuel_bill} cr")
  expect player.sees("Round's total {player.app.game.credits + 100} cr")
  expect player.sees("enter see new jobs")

  single = player.press("\r1ty")
  expect single.contains("Delivered")
    and not single.contains("Bonus")
    and not single.contains("Round")
}
