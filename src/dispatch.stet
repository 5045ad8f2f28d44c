// Makes up jobs, and offers only those that the trial pilot has flown with the player's ship.
import random { Rng }
import ./calendar { steps_in }
import ./delivery { Fee, Job, ShelfLife }
import ./flight { Berth, Flight }
import ./gear { Gear }
import ./navigation
import ./stations { Station }
import ./trial_pilot { Plan }

// A job, a rapidity that's fast enough for it, and a plan that flies at that rapidity.
pub data Offer { job: Job, planned_rapidity: F64, plan: Plan }

// How hard a job is. Its rapidity is a share of the tank, which has to pay for braking too.
table Urgency | least_share: F64 | most_share: F64 {
  easy        | 0.2              | 0.25
  brisk       | 0.29             | 0.34
  rush        | 0.38             | 0.43
}

table cargoes(urgency: Urgency) -> List<Text> {
  :easy  => ["Peaches"]
  :brisk => ["Cherries", "Wedding cake", "Ripe figs", "Orchids"]
  :rush  => ["Oysters", "Raspberries", "Warm bread", "Sushi"]
}

// Customers are chosen from this many of the nearest stations.
const neighborhood = 4

// Returns a job of each urgency, each for a different customer.
pub fn post_offers(berth: Berth, gear: Gear, edit rng: Rng) -> List<Offer> {
  claim every offer in result { is_finishable(offer, berth, gear) }

  var customers = nearest_stations(berth.station)
  rng.shuffle(edit customers)
  var drafts = List<Offer>()
  for index, urgency in Urgency.all {
    drafts.push(draft(urgency, Flight.new(berth, gear, customers[index]), edit rng))
  }

  replan(drafts, berth, gear)
}

// Plans the same jobs for a ship with this gear, and drops any that it couldn't finish.
pub fn replan(offers: [Offer], berth: Berth, gear: Gear) -> List<Offer> {
  claim every offer in result { is_finishable(offer, berth, gear) }

  offers.map(offer => replanned(offer, berth, gear)).filter(offer => can_finish(offer, berth, gear))
}

fn replanned(offer: Offer, berth: Berth, gear: Gear) -> Offer {
  start = Flight.new(berth, gear, offer.job.customer)
  Offer { ..offer, plan: trial_pilot.plan_for(start, offer.planned_rapidity) }
}

// Flies the offer's plan, and says whether the parcel arrives on time and fresh, at a profit.
pub fn can_finish(offer: Offer, berth: Berth, gear: Gear) -> Bool {
  claim result == is_finishable(offer, berth, gear)

  trip = trial_pilot.fly(Flight.new(berth, gear, offer.job.customer), offer.plan)
  delivery.judge(offer.job, berth, trip) is some(receipt)
    and not receipt.is_late
    and not receipt.is_spoiled
    and receipt.profit() > 0
}

// Following the offer's plan, from this berth and with this gear, ends in a good delivery.
pub spec fn is_finishable(offer: Offer, berth: Berth, gear: Gear) -> Bool {
  start = Flight.new(berth, gear, offer.job.customer)
  trial_pilot.flown(start, offer.plan, offer.plan.duration()) is some(trip)
    and is_good_delivery(offer.job, berth, trip)
}

// The ship is docked with the customer by the deadline on their clock, within the shelf life on its
// own, and the receipt pays more than it charges.
spec fn is_good_delivery(job: Job, berth: Berth, trip: Flight) -> Bool {
  age = calendar.reading_of(trip.ship_years) - calendar.reading_of(berth.ship_years)
  trip.stage is :docked
    and trip.target == job.customer
    and job.customer.clock(trip.step) <= job.due
    and age <= job.shelf_life
    and delivery.judge(job, berth, trip) is some(receipt)
    and receipt.fee + receipt.tip > receipt.fuel_bill + receipt.tow_bill
}

fn rounded(number: F64) -> Int {
  number.round().to_int() else panic("a forecast isn't a number")
}

fn nearest_stations(home: Station) -> List<Station> {
  var others = Station.all.filter(station => station != home)
  others.sort_by(station => (station.center() - home.center()).length())
  others.truncate(neighborhood)
  others
}

// Sets a job's terms by a good pilot's forecast, with slack for one who has to correct their aim.
fn draft(urgency: Urgency, start: Flight, edit rng: Rng) -> Offer {
  wanted = start.gear.capacity() * between(edit rng, urgency.least_share, urgency.most_share)
  forecast = navigation.forecast(start, wanted)
  run = forecast.run
  rapidity = navigation.rapidity_with_room(start, wanted)
  distance = (forecast.meeting - start.position).length()
  allowed_years = run.years + between(edit rng, 1.0, 3.0)
  shelf_years = run.ship_years + between(edit rng, 1.0, 2.0)
  choices = cargoes(urgency)
  job = Job {
    cargo: choices[rng.below(choices.size)],
    customer: start.target,
    due: start.target.clock(start.step + steps_in(allowed_years)),
    shelf_life: ShelfLife(calendar.reading_of(shelf_years)),
    fee: Fee(5 * rounded(4.0 + 1.2 * distance + 6.0 * rapidity * rapidity)),
  }

  Offer { job, planned_rapidity: rapidity, plan: trial_pilot.plan_for(start, rapidity) }
}

fn between(edit rng: Rng, low: F64, high: F64) -> F64 { low + (high - low) * rng.float() }
