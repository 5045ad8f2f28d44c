fn Game.receipt(self) -> Receipt {
  :paid(receipt) = @phase else panic("the flight hasn't ended")
  receipt
}

// Takes a job, and flies it by the dispatcher's plan.
fn Game.fly_by_plan(edit self, index: Size) {
  plan = @offers[index].plan
  @take_job(index)
  @pilot((edit current) => {
    current.turn(plan.heading - current.trip.heading)
    current.set_throttle(:thrust)
  })

  for step in 0..5000 {
    @pilot((edit current) => {
      if step == plan.coast_at { current.set_throttle(:coast) }
      if step == plan.brake_at { current.set_throttle(:brake) }
      current.tick()
    })
  }
}

test "a delivery pays, and the next jobs start from the customer" {
  var game = Game.new(7)
  customer = game.offers[0].job.customer
  game.fly_by_plan(0)
  receipt = game.receipt()
  expect not receipt.is_late and not receipt.is_spoiled and receipt.job.cargo == "Peaches"
  expect game.credits == receipt.profit() and game.deliveries == 1
  expect game.berth.station == customer and game.berth.step == receipt.clocks.map.end
  expect game.offers.all(offer => offer.job.customer != customer)
}

test "a job can be put back until it's launched" {
  var game = Game.new(7)
  game.take_job(1)
  game.show_offers()
  expect game.phase is :choosing and game.offers == Game.new(7).offers

  game.take_job(1)
  game.pilot((edit current) => current.set_throttle(:thrust))
  launched = game.phase
  game.show_offers()
  game.take_job(0)
  expect game.phase == launched
}

test "a job that isn't on offer can't be taken" {
  var game = Game.new(7)
  game.take_job(3)
  expect game.phase is :choosing
}

test "a courier who is deep in debt can still fly every job, and earn" {
  var game = Game.new(7)
  for _ in 0..5 {
    game.take_job(2)
    game.pilot((edit current) => current.tow())
    expect game.receipt().is_spoiled  // On a short hop, a tow can still beat the deadline.
    game.show_offers()
  }

  expect game.credits == -500
  game.fly_by_plan(each(0..3))
  expect game.credits > -500
}

test "an upgrade takes its full price, and leaves the jobs as they were" {
  var game = Game.new(7)
  game.credits = 199
  game.buy(:engine)
  expect game.gear == Gear {} and game.credits == 199

  game.credits = 200
  game.buy(:engine)
  expect game.gear == Gear { engine: 1 } and game.credits == 0
  expect game.offers.map(offer => offer.job) == Game.new(7).offers.map(offer => offer.job)
}

test "nothing is sold once a job is taken" {
  var game = Game.new(7)
  game.credits = 1000
  game.take_job(0)
  game.buy(each(Part.all))
  expect game.gear == Gear {} and game.credits == 1000
}

test "thirty good deliveries pay for every upgrade" {
  var game = Game.new(each(1..=3))
  for round in 0..30 {
    game.fly_by_plan(round % 3)
    expect not game.receipt().is_late and not game.receipt().is_spoiled
    game.show_offers()
    for part in Part.all { game.buy(part) }
  }

  expect game.gear == Gear { has_computer: true, engine: 3, tank: 3, hook: 3 }
}

test "a tow before launch has the same receipt with every hook" {
  var game = Game.new(7)
  game.credits = 2000
  hook = each(0..4)
  for _ in 0..hook { game.buy(:hook) }
  expect game.gear.hook == hook
  game.take_job(0)
  game.pilot((edit current) => current.tow())

  receipt = game.receipt()
  clocks = receipt.clocks
  expect (clocks.map.end, clocks.ship.elapsed(), clocks.customer.end) == (1250, 1000, 6837)
  expect not receipt.is_late and receipt.is_spoiled and receipt.profit() == -100
}
