// What the courier reads while docked: the jobs on offer.
import extra/tui { Run, Style }
import ./calendar { years_text }
import ./chart
import ./dispatch { Offer }
import ./game { Game }
import ./words { key_row, quiet, strong, styled }

pub fn rows(game: Game) -> List<List<Run>> {
  heading = "   Cargo        For           Away  Due: their clock  Keeps: yours   Cruise Fee"
  var lines: List<List<Run>> = [[styled(heading, quiet)]]
  for index, offer in game.offers { lines.push(offer_row(game, index + 1, offer)) }
  lines.push(key_row([
    ("1-3", "take a job"),
    ("u", "upgrades"),
    ("e", "estimate"),
    ("?", "help"),
    ("q", "quit"),
  ]))
  lines
}

fn offer_row(game: Game, number: Int, offer: Offer) -> List<Run> {
  job = offer.job
  year = calendar.years_at(game.berth.step)
  here = game.berth.station.position(year)
  distance = (job.customer.position_seen(here, year) - here).length()
  time_left = job.due - job.customer.clock(game.berth.step)
  [
    styled("{number}  ", strong),
    styled(job.cargo.pad_end(13)),
    styled(job.customer.title.pad_end(11), Style { color: chart.color_of(job.customer) }),
    styled("{distance.to_fixed(1)} ly".pad_start(7)),
    styled("in {years_text(time_left)} yr".pad_start(18)),
    styled("{years_text(job.shelf_life)} yr".pad_start(14)),
    styled(words.speed_text(offer.cruise.tanh()).pad_start(9)),
    styled("{job.fee}".pad_start(4), strong),
  ]
}
