// The list of upgrades, with what each would change.
import extra/tui { Run }
import ./game { Game }
import ./gear { Gear }
import ./shop { Part }
import ./words { good, key_row, quiet, strong, styled }

pub fn rows(game: Game) -> List<List<Run>> {
  var lines = Part.all.map(part => part_row(part, game))
  lines.push([])
  lines.push([styled("You have {game.credits} cr. Faster ships are offered richer jobs.")])
  lines.push(key_row([("1-4", "buy"), ("esc", "back")]))
  lines
}

fn part_row(part: Part, game: Game) -> List<Run> {
  name = styled("{Int(part) + 1}  {part.title.pad_end(15)}", strong)
  now = ability(part, game.gear)
  upgrade =
    part.upgrade(game.gear) else return [name, styled(now.pad_end(38)), styled("    best", quiet)]
  [
    name,
    styled("{now} → {ability(part, upgrade.gear)}".pad_end(38)),
    styled(
      "{upgrade.price} cr".pad_start(8),
      if upgrade.price <= game.credits { good } else { quiet },
    ),
  ]
}

fn ability(part: Part, gear: Gear) -> Text {
  match part {
    :computer => if gear.has_computer { "marks where to aim with ◆" } else { "none" }
    :engine => "{gear.acceleration()} g"
    :tank => "cruise at {words.speed_text((gear.capacity() / 2.0).tanh())}"
    :hook => "{gear.catch_radius().to_fixed(1)} ly at {gear.catch_speed().to_fixed(1)}c"
  }
}
