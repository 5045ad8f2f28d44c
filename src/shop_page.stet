// The list of upgrades, with what buying or selling each would change.
import extra/tui { Run }
import ./game { Game }
import ./gear { Gear }
import ./shop { Part, Trade }
import ./words { good, key_row, quiet, strong, styled }

pub fn rows(game: Game, trade: Trade) -> List<List<Run>> {
  match trade {
    :buying => Part.all.map(part => buying_row(part, game)) + [
      [],
      [styled("You have {game.credits} cr. Faster ships are offered richer jobs.")],
      key_row([("1-4", "buy"), ("s", "sell instead"), ("esc", "back")]),
    ]
    :selling => Part.all.map(part => selling_row(part, game.gear)) + [
      [],
      [styled("You have {game.credits} cr. Jobs that need what you sell get new terms.")],
      key_row([("1-4", "sell"), ("s", "buy instead"), ("esc", "back")]),
    ]
  }
}

fn buying_row(part: Part, game: Game) -> List<Run> {
  upgrade = part.upgrade(game.gear) else return closed_row(part, game.gear, "best")
  style = if upgrade.price <= game.credits { good } else { quiet }
  change_row(part, game.gear, upgrade.gear, styled("{upgrade.price} cr", style))
}

fn selling_row(part: Part, gear: Gear) -> List<Run> {
  sale = part.sale(gear) else return closed_row(part, gear, "nothing to sell")
  change_row(part, gear, sale.gear, styled("{sale.refund} cr", good))
}

fn change_row(part: Part, before: Gear, after: Gear, amount: Run) -> List<Run> {
  part_row(part, "{ability(part, before)} → {ability(part, after)}", amount)
}

fn closed_row(part: Part, gear: Gear, reason: Str) -> List<Run> {
  part_row(part, ability(part, gear), styled(reason, quiet))
}

// The rows' endings line up on the right.
fn part_row(part: Part, description: Str, ending: Run) -> List<Run> {
  [
    styled("{Int(part) + 1}  {part.title.pad_end(15)}", strong),
    styled(description.pad_end(46 - tui.display_width(ending.text))),
    ending,
  ]
}

fn ability(part: Part, gear: Gear) -> Text {
  match part {
    :computer => if gear.has_computer { "marks where to aim with ◆" } else { "none" }
    :engine => "{gear.acceleration()} g"
    :tank => "cruise at {words.speed_text((gear.capacity() / 2.0).tanh())}"
    :hook => "{gear.catch_radius().to_fixed(1)} ly at {gear.catch_speed().to_fixed(1)}c"
  }
}
