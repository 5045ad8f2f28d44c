// What the courier reads while docked: the single jobs on offer, or a round's list.
import extra/tui { Run, Style }
import ./calendar { reading_of, years_text }
import ./chart
import ./delivery { Job }
import ./game { Game }
import ./mission { Mission }
import ./rounds { Round }
import ./words { bad, fuel_text, key_row, notice, quiet, strong, styled }

const heading = "   Cargo        For           Away  Due: their clock  Keeps: yours   Cruise Fee"

pub fn rows(game: Game) -> List<List<Run>> {
  var lines: List<List<Run>> = [[styled(heading, quiet)]]
  for index, offer in game.board.offers {
    taken = Mission.new(offer, game.berth, game.gear)
    lines.push(job_row(game, index + 1, offer.job, taken.asked_rapidity()))
  }

  lines.push(key_row([
    ("1-3", "take a job"),
    ("r", "round"),
    ("u", "upgrades"),
    ("e", "estimate"),
    ("?", "help"),
    ("q", "quit"),
  ]))
  lines
}

pub fn round_rows(game: Game) -> List<List<Run>> {
  round = game.listed_round() else return [
    [styled("There's no round on this board.", notice)],
    key_row([("r", "single jobs"), ("u", "upgrades"), ("?", "help"), ("q", "quit")]),
  ]

  var lines: List<List<Run>> = [[styled(heading, quiet)]]
  for parcel in round.parcels_aboard() {
    leg = Mission.for_leg(round, parcel, game.berth, game.gear)
    lines.push(job_row(game, parcel + 1, leg.job, leg.asked_rapidity()))
  }

  fuel: List<Run> = [
    styled("tank ", quiet),
    styled(fuel_text(round.supply.tank, game.gear.capacity())),
    styled("  spare ", quiet),
    styled(fuel_text(round.supply.spare, game.gear.capacity())),
    styled("  ·  ", quiet),
  ]
  lines.push(fuel + round_keys(round))
  lines
}

fn round_keys(round: Round) -> List<Run> {
  if not round.has_begun() {
    return key_row([("1-3", "first stop"), ("r", "single jobs"), ("u", "upgrades"), ("?", "help")])
  }

  numbers = round.parcels_aboard().map(parcel => "{parcel + 1}").join(" or ")
  key_row([(numbers, "next stop"), ("e", "estimate"), ("?", "help"), ("q", "quit")])
}

// A job, with what's left of each of its limits.
fn job_row(game: Game, number: Int, job: Job, asked_rapidity: F64) -> List<Run> {
  year = calendar.years_at(game.berth.step)
  here = game.berth.station.position(year)
  distance = (job.customer.position_seen(here, year) - here).length()
  time_left = job.due - job.customer.clock(game.berth.step)
  age = reading_of(game.berth.ship_years) - reading_of(game.loaded_at().ship_years)
  [
    styled("{number}  ", strong),
    styled(job.cargo.pad_end(13)),
    styled(job.customer.title.pad_end(11), Style { color: chart.color_of(job.customer) }),
    styled("{distance.to_fixed(1)} ly".pad_start(7)),
    if time_left < 0 {
      styled("late".pad_start(18), bad)
    } else {
      styled("in {years_text(time_left)} yr".pad_start(18))
    },
    if age > job.shelf_life {
      styled("spoiled".pad_start(14), bad)
    } else {
      styled("{years_text(job.shelf_life - age)} yr".pad_start(14))
    },
    if asked_rapidity <= 0.0 {
      styled("tow".pad_start(9), bad)
    } else {
      styled(words.speed_text(asked_rapidity.tanh()).pad_start(9))
    },
    styled("{job.fee}".pad_start(4), strong),
  ]
}
