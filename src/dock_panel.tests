import ./player { Player, collapsed, text_of }
import ./sky { written }

fn expect_true_terms(edit player: Player) {
  (here, step) = player.whereabouts()
  offers = copy player.app.game.board.offers
  expect offers.size == 3
  for index, offer in offers {
    job = offer.job
    away = (sky.image(job.customer, here, step) - here).length()
    time_left = job.due - sky.true_clock(job.customer, step)
    expect player.sees(
      "{index + 1} {job.cargo} {job.customer.title} {away.to_fixed(1)} ly "
        + "in {written(time_left)} yr {written(job.shelf_life)} yr "
        + "{words.speed_text(offer.planned_rapidity.tanh())} {job.fee}"
    )
    expect player.screen().contains("{job.customer.title} [{index + 1}]")
  }
}

test "the board gives each job's terms from where and when the ship is docked" {
  var player = Player.new(each(0..12), (120, 40))
  player.tour((edit looker) => if looker.app.game.phase is :choosing {
    expect_true_terms(edit looker)
  })

  expect_true_terms(edit player)
}

test "a number takes the job on its row, with the time left that the board gave" {
  var player = Player.new(each(0..4))
  _ = player.press("2ty\r")
  index = each(0..3)
  job = copy player.app.game.board.offers[index].job
  now = sky.true_clock(job.customer, player.app.game.berth.step)
  expect player.sees("in {written(job.due - now)} yr {written(job.shelf_life)} yr")

  _ = player.press("{index + 1}")
  expect player.sees("{job.cargo} aged 0.00 of {written(job.shelf_life)} yr")
  expect player.sees("{job.customer.title} due {written(job.due)}")
    and player.sees("○ {written(now)}")
}

test "the widest terms keep apart, and fit 80 columns" {
  var player = Player.new(1)
  _ = player.fly_by_plan(0)
  _ = player.press("\r2ty\r")
  game = player.app.game
  job = Job { ..game.board.offers[0].job, cargo: "Wedding cake", customer: :bellwether, fee: 600 }

  // That's the rapidity of a rush job for the largest tank.
  row = job_row(game, 1, job, 3.87)
  text = text_of(row)
  expect text.contains("Wedding cake Bellwether 1") and text.ends_with(" yr 0.99913c 600")
  expect tui.row_width(row) < 80
}

test "r switches between the jobs and the round, and both keep their terms if it's put back" {
  var player = Player.new()
  jobs = player.screen()
  expect player.sees("r round")
  list = player.press("r")
  for start in ["1  Peaches      Bellwether", "2  Wine         Halcyon", "3  Wedding cake Kiln"] {
    expect list.lines().any(line => line.contains(start) and line.ends_with("0.905c 175"))
  }

  for label in ["Bellwether [1]", "Halcyon [2]", "Kiln [3]"] { expect list.contains(label) }
  expect list.contains(heading) and player.sees("tank 100% spare 100%") and player.sees("? help")
  expect player.press(each("r", "\x1b")) == jobs

  expect player.press("r2").contains("To Halcyon")
  expect player.press("\x1b") == list and player.press("r") == jobs
  expect player.press("1").contains("aged 0.00 of 7.42 yr")
}

test "a round's list and map have just the parcels aboard, with what's left of each limit" {
  var player = Player.new(each(0..6), (120, 40))
  _ = player.press("2ty\rr")
  offer = copy player.app.game.board.round_offer else panic("there's no round")
  loaded = sky.ship_clock(player.app.game.berth.ship_years)
  order = each([0, 1, 2], [2, 0, 1], [1, 2, 0])
  for stop, next in order {
    age = sky.ship_clock(player.app.game.berth.ship_years) - loaded
    (here, step) = player.whereabouts()
    for parcel, job in offer.terms.jobs {
      away = (sky.image(job.customer, here, step) - here).length().to_fixed(1)
      time_left = job.due - sky.true_clock(job.customer, step)
      due = if time_left >= 0 { "in {written(time_left)} yr" } else { "late" }
      keeps = if age <= job.shelf_life { "{written(job.shelf_life - age)} yr" } else { "spoiled" }
      row = "{parcel + 1} {job.cargo} {job.customer.title} {away} ly {due} {keeps} 0.905c"

      is_aboard = order[stop..].has(parcel)
      expect player.sees(row) == is_aboard and player.sees(job.cargo) == is_aboard
      expect player.screen().contains("{job.customer.title} [{parcel + 1}]") == is_aboard
    }

    expect player.screen().count("[") == 3 - stop
    _ = player.press("{next + 1}ty\r")
  }
}

test "after a tow to a round's first stop, the list has what's left, and the keys for it" {
  var player = Player.new()
  _ = player.press("r2ty\r")
  expect player.sees("in 16.68 yr spoiled") and player.sees("in 18.13 yr 5.20 yr")
  expect player.sees("1 or 3 next stop")
}

test "a limit that has just been reached isn't listed as passed" {
  var player = Player.new()
  _ = player.press("r2ty\r")
  (over, expected) = each((0, "ly in 0.00 yr 0.00 yr"), (1, "ly late spoiled"))
  due = sky.true_clock(:kiln, 1247) - over
  job = Job { cargo: "Wedding cake", customer: :kiln, due, shelf_life: 997 - over, fee: 175 }
  expect collapsed(text_of(job_row(player.app.game, 3, job, 1.5))).contains(expected)
}
