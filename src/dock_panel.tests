import ./delivery { Job }
import ./player { Player }
import ./sky { written }

fn expect_true_terms(edit player: Player) {
  (here, step) = player.whereabouts()
  offers = copy player.app.game.offers
  expect offers.size == 3
  for index, offer in offers {
    job = offer.job
    away = (sky.image(job.customer, here, step) - here).length()
    time_left = job.due - sky.true_clock(job.customer, step)
    expect player.sees(
      "{index + 1} {job.cargo} {job.customer.title} {away.to_fixed(1)} ly "
        + "in {written(time_left)} yr {written(job.shelf_life)} yr "
        + "{words.speed_text(offer.cruise.tanh())} {job.fee}"
    )
    expect player.screen().contains("{job.customer.title} [{index + 1}]")
  }
}

test "the board gives each job's terms from where and when the ship is docked" {
  var player = Player.new(each(0..12), (120, 40))
  player.tour((edit looker) => if looker.app.game.phase is :choosing {
    expect_true_terms(edit looker)
  })

  expect_true_terms(edit player)
}

test "a number takes the job on its row, with the time left that the board gave" {
  var player = Player.new(each(0..4))
  _ = player.press("2ty\r")
  index = each(0..3)
  job = copy player.app.game.offers[index].job
  now = sky.true_clock(job.customer, player.app.game.berth.step)
  expect player.sees("in {written(job.due - now)} yr {written(job.shelf_life)} yr")

  _ = player.press("{index + 1}")
  expect player.sees("{job.cargo} aged 0.00 of {written(job.shelf_life)} yr")
  expect player.sees("{job.customer.title} due {written(job.due)}")
    and player.sees("○ {written(now)}")
}

test "the widest terms keep apart, and fit 80 columns" {
  var player = Player.new(1)
  _ = player.fly_by_plan(0)
  _ = player.press("\r2ty\r")
  game = player.app.game
  job = Job { ..game.offers[0].job, cargo: "Wedding cake", customer: :bellwether, fee: 600 }

  // That's the rapidity of a rush job for the largest tank.
  row = offer_row(game, 1, Offer { ..game.offers[0], job, cruise: 3.87 })
  text = row.map(run => run.text).join("")
  expect text.contains("Wedding cake Bellwether 1") and text.ends_with(" yr 0.99913c 600")
  expect tui.row_width(row) < 80
}
