// The work on offer where the ship is docked: three single jobs and a round.
import random { Rng }
import ./after_sale
import ./dispatch { Offer }
import ./flight { Berth }
import ./gear { Gear }
import ./round_dispatch { RoundOffer }
import ./shop { Trade }

pub type Board {
  pub offers: List<Offer>,
  pub round_offer: RoundOffer?,
  // What `job_rng` was before it drew these jobs, so that a sale can post them again.
  drawn_from: Rng,
  job_rng: Rng,
  // Rounds have their own generator, so that drawing one changes no single job.
  round_rng: Rng,
}

pub fn Board.first(seed: Int, berth: Berth, gear: Gear) -> Board {
  post(berth, gear, random.new(seed), random.stream(seed, 1))
}

// The board that follows this one, for a ship that has docked at `berth`.
pub fn Board.next(self, berth: Berth, gear: Gear) -> Board {
  post(berth, gear, @job_rng, @round_rng)
}

fn post(berth: Berth, gear: Gear, take job_rng: Rng, take round_rng: Rng) -> Board {
  drawn_from = copy job_rng
  offers = dispatch.post_offers(berth, gear, edit job_rng)
  round_offer = round_dispatch.post(offers, berth, gear, edit round_rng)
  Board { offers, round_offer, drawn_from, job_rng, round_rng }
}

// The board with nothing on offer. This draws nothing from the seed.
pub fn Board.emptied(self) -> Board { Board { ..self, offers: [], round_offer: none } }

// Fits the work to a ship that has this gear after a trade. Only a sale can change its terms.
pub fn Board.refit(edit self, trade: Trade, berth: Berth, gear: Gear) {
  @offers = match trade {
    :buying => dispatch.replan(@offers, berth, gear)
    :selling => after_sale.revise_jobs(@offers, berth, gear, @drawn_from)
  }

  round = @round_offer else return
  @round_offer = match trade {
    :buying => round_dispatch.replan(round, berth, gear)
    :selling => after_sale.revise_round(round, @offers, berth, gear)
  }
}

// Each job and the round leaves the trial pilot time to spare, or else was posted for this ship.
pub spec fn Board.is_fair_after_sale(self, berth: Berth, gear: Gear) -> Bool {
  (every offer in @offers { after_sale.is_fair_job(offer, berth, gear, @drawn_from) })
    and if @round_offer is some(round) { after_sale.is_fair_round(round, @offers, berth, gear) }
}
