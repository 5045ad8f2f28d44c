// What a seed deals.
import ./game { Game }

test "each of the six orders is drawn on the first boards of seeds 1 to 100" {
  var orders = Set<Text>()
  for seed in 1..=100 {
    offer = Game.new(seed).board.round_offer else panic("there's no round")
    orders.add("{offer.order}")
  }

  expect orders.size == 6
}

test "a courier who takes no round gets the boards that the seed gave before there were rounds" {
  var game = Game.new(7)
  for index in 0..6 {
    game.switch_list()
    game.choose_stop(0)
    game.show_offers()
    game.switch_list()

    game.take_job(index % 3)
    game.pilot((edit current) => current.tow())
    game.show_offers()
  }

  jobs = game.board.offers.map(offer => offer.job)
  expect jobs.map(job => "{job.cargo} {job.customer.title} {job.due} {job.shelf_life} {job.fee}")
    == [
      "Peaches Halcyon 31247 728 100",
      "Ripe figs Farthing 37384 660 165",
      "Warm bread Orchard 41894 390 190",
    ]
}
