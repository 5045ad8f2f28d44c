// Fits the work on a board to a ship that has sold a part. A job or the round stays if the trial
// pilot could still do it with time to spare, and is otherwise posted again for this ship.
import random { Rng }
import ./calendar { Reading }
import ./delivery { Job, ShelfLife }
import ./dispatch { Offer }
import ./flight { Berth, Flight }
import ./gear { Gear, levels }
import ./round_dispatch { RoundOffer }
import ./rounds { Terms }
import ./trial_pilot

// Work that's kept has this half a year to spare on every limit, since no player flies as exactly
// as the trial pilot. The claims spell it out for themselves.
const least_time_to_spare: Reading = 50

// The job with that much off each limit, unless a limit has no room for it. A pilot who could
// finish this has time to spare.
fn tightened(job: Job) -> Job? {
  Job {
    ..job,
    due: try job.due.checked_sub(least_time_to_spare),
    shelf_life: try ShelfLife.of(job.shelf_life - least_time_to_spare),
  }
}

// `drawn_from` is the generator as it was before it drew these jobs, so that one that's posted
// again has the same cargo and customer.
pub fn revise_jobs(offers: [Offer], berth: Berth, gear: Gear, drawn_from: Rng) -> List<Offer> {
  claim every offer in result { dispatch.is_finishable(offer, berth, gear) }
  claim every offer in result { is_fair_job(offer, berth, gear, drawn_from) }

  choices = kept_jobs(offers, berth, gear) + post_again(berth, gear, drawn_from)
  offers.filter_map(was => choices.first_where(offer => offer.job.customer == was.job.customer))
}

fn kept_jobs(offers: [Offer], berth: Berth, gear: Gear) -> List<Offer> {
  claim every offer in result { dispatch.is_finishable(offer, berth, gear) }
  claim every offer in result { has_time_to_spare(offer, berth, gear) }

  var kept = List<Offer>()
  for offer in dispatch.replan(offers.filter(offer => has_fuel_for(offer, gear)), berth, gear) {
    job = tightened(offer.job) else continue
    if dispatch.can_finish(Offer { ..offer, job }, berth, gear) { kept.push(offer) }
  }

  kept
}

// The tank pays for the job's rapidity twice: once to get up to it, and once to stop.
fn has_fuel_for(offer: Offer, gear: Gear) -> Bool {
  2.0 * offer.planned_rapidity <= gear.capacity()
}

fn post_again(berth: Berth, gear: Gear, drawn_from: Rng) -> List<Offer> {
  claim every offer in result { dispatch.is_finishable(offer, berth, gear) }

  var rng = copy drawn_from
  dispatch.post_offers(berth, gear, edit rng)
}

// A round that's posted again keeps its order. `jobs` are the board's, already revised.
pub fn revise_round(offer: RoundOffer, jobs: [Offer], berth: Berth, gear: Gear) -> RoundOffer? {
  claim if result is some(revised) { round_dispatch.is_winnable(revised, berth, gear) }
  claim if result is some(revised) { is_fair_round(revised, jobs, berth, gear) }

  if kept_round(offer, berth, gear) is some(kept) { return kept }
  round_dispatch.replan(try round_dispatch.draft(jobs, offer.order, berth, gear), berth, gear)
}

fn kept_round(offer: RoundOffer, berth: Berth, gear: Gear) -> RoundOffer? {
  if not suits_better_engines(offer, berth, gear) { return none }
  kept = try round_dispatch.replan(offer, berth, gear)
  if round_dispatch.can_earn_bonus(try with_jobs_tightened(kept), berth, gear) {
    kept
  } else {
    none
  }
}

// With a smaller tank than the round was posted for, a better engine can leave too little fuel for
// the last leg. Buying one mustn't lose the round.
fn suits_better_engines(offer: RoundOffer, berth: Berth, gear: Gear) -> Bool {
  levels
    .filter(engine => engine > gear.engine)
    .all(engine => round_dispatch.replan(offer, berth, Gear { ..gear, engine }) is not none)
}

fn with_jobs_tightened(offer: RoundOffer) -> RoundOffer? {
  claim if result is some(tight) {
    every parcel, job in offer.terms.jobs {
      tight.terms.jobs[parcel] == Job { ..job, due: job.due - 50, shelf_life: job.shelf_life - 50 }
    }
  }

  [first, second, third] = offer.terms.jobs
  jobs = [try tightened(first), try tightened(second), try tightened(third)]
  RoundOffer { ..offer, terms: Terms { ..offer.terms, jobs } }
}

// The job leaves the trial pilot time to spare, or else it's one that was posted for this ship.
pub spec fn is_fair_job(offer: Offer, berth: Berth, gear: Gear, drawn_from: Rng) -> Bool {
  has_time_to_spare(offer, berth, gear)
    or any posted in post_again(berth, gear, drawn_from) { posted.job == offer.job }
}

spec fn has_time_to_spare(offer: Offer, berth: Berth, gear: Gear) -> Bool {
  (job, plan) = (offer.job, offer.plan)
  start = Flight.new(berth, gear, job.customer)
  trip = trial_pilot.flown(start, plan, plan.duration()) else return false
  age = calendar.reading_of(trip.ship_years) - calendar.reading_of(berth.ship_years)
  job.due - job.customer.clock(trip.step) >= 50 and job.shelf_life - age >= 50
}

// The round leaves the trial pilot time to spare, or else its terms were set for this ship.
pub spec fn is_fair_round(offer: RoundOffer, jobs: [Offer], berth: Berth, gear: Gear) -> Bool {
  (with_jobs_tightened(offer) is some(tight) and round_dispatch.is_winnable(tight, berth, gear))
    or round_dispatch.draft(jobs, offer.order, berth, gear)?.terms == offer.terms
}
