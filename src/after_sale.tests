import ./fixtures { berth_at, offers_at }
import ./flight { first_berth }
import ./round_dispatch { first_round }
import ./stations { Station }

fn trial_receipt(offer: Offer, berth: Berth, gear: Gear) -> delivery.Receipt? {
  trip = Flight.new(berth, gear, offer.job.customer)
  delivery.judge(
    offer.job,
    berth,
    trial_pilot.fly(trip, trial_pilot.plan_for(trip, offer.planned_rapidity)),
  )
}

test "a lesser ship keeps each job that suits it, and gets its own version of any other" (
  station: Station,
  step: u32,
  gear: Gear,
  most: Gear,
  seed: u16,
) {
  berth = berth_at(station, step)
  lesser = Gear {
    engine: min(gear.engine, most.engine),
    tank: min(gear.tank, most.tank),
    hook: min(gear.hook, most.hook),
  }

  (board, own) = (offers_at(berth, gear, seed), offers_at(berth, lesser, seed))
  revised = revise_jobs(board, berth, lesser, random.new(seed))
  expect revised.size == 3
  for index, offer in revised {
    was = board[index]
    suits = was.planned_rapidity <= lesser.capacity() / 2.0
      and trial_receipt(was, berth, lesser) is some(receipt)
      and was.job.due - receipt.clocks.customer.end >= 50
      and was.job.shelf_life - receipt.clocks.ship.elapsed() >= 50
    expected = if suits { was } else { own[index] }
    expect offer.job == expected.job and offer.planned_rapidity == expected.planned_rapidity
    expect offer.job.cargo == was.job.cargo and offer.job.customer == was.job.customer
    expect dispatch.can_finish(offer, berth, lesser)
  }
}

test "a board isn't emptied when none of its jobs could be finished" {
  var board = offers_at(first_berth, Gear { engine: 3, tank: 3 }, 1)
  for edit offer in board { offer.job.shelf_life = 8 }
  expect revise_jobs(board, first_berth, Gear {}, random.new(1))
    == offers_at(first_berth, Gear {}, 1)
}

test "a job is kept through a sale with 0.50 yr to spare on either limit, and not with 0.49" {
  own = offers_at(first_berth, Gear {}, 1)[0]
  clocks = (trial_receipt(own, first_berth, Gear {}) else panic("the trial failed")).clocks
  spare = each(49, 50)
  var offer = copy own
  if each(true, false) {
    offer.job.due = clocks.customer.end + spare
  } else {
    offer.job.shelf_life = ShelfLife(clocks.ship.elapsed() + spare)
  }

  expect revise_jobs([offer], first_berth, Gear {}, random.new(1))
    == [if spare == 50 { offer } else { own }]
}

test "a lesser ship keeps the round if it could earn the bonus, and otherwise gets new terms" {
  (gear, is_kept) = each((Gear { hook: 1 }, true), (Gear { tank: 2 }, false))
  offer = round_dispatch.draft(offers_at(first_berth, gear, 7), [2, 1, 0], first_berth, gear)
    else panic("the trial failed")
  expected = if is_kept { offer } else { first_round([2, 1, 0]) }
  expect revise_round(offer, offers_at(first_berth, Gear {}, 7), first_berth, Gear {})?.terms
    == expected.terms
}

test "a lesser ship doesn't keep a round that a better engine would then lose" {
  var rng = random.new(1549)
  berth = berth_at(:kiln, 150_253)
  (posted_for, lesser, better) =
    (Gear { engine: 1, tank: 3 }, Gear { tank: 1 }, Gear { engine: 1, tank: 1 })
  board = dispatch.post_offers(berth, posted_for, edit rng)
  offer = round_dispatch.post(board, berth, posted_for, edit rng) else panic("there's no round")
  expect round_dispatch.replan(offer, berth, lesser) is not none
    and round_dispatch.replan(offer, berth, better) is none

  revised = revise_round(offer, board, berth, lesser) else panic("the round was lost")
  expect round_dispatch.replan(revised, berth, better)?.terms == revised.terms
}

test "a round is kept through a sale with 0.50 yr to spare on any limit, and not with 0.49" {
  own = first_round([2, 0, 1])
  (parcel, spare) = (each(0..3), each(49, 50))
  var offer = copy own
  edit job = offer.terms.jobs[parcel]
  if each(true, false) {
    job.due -= [2000, 200, 200][parcel] - spare
  } else {
    job.shelf_life -= [150, 2000, 150][parcel] - spare
  }

  expected = if spare == 50 { offer } else { own }
  expect revise_round(offer, offers_at(first_berth, Gear {}, 7), first_berth, Gear {}) == expected
}
