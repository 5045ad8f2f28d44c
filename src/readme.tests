// Plays the first delivery that README.md walks through.
import ./player { Player, collapsed }

const readme: Str = embed "../README.md"

// Flies it to its receipt, and presses Space and ↓ so many steps after their cues.
fn first_delivery(delay: Int) -> Player {
  var player = Player.new(7)
  _ = player.press("1f" + "\x1b[C".repeat(4) + "\x1b[A")
  expect player.sees("Thrust up to 0.84c or more, then coast.")
  player.fly_until(80)
  expect player.sees("Ship 0.84c")
  player.press_at([(80 + delay, " ")])

  while not player.sees("BRAKE NOW") { player.app.tick() }
  cue = player.trip().step
  if delay == 0 { expect cue == 887 }
  player.fly_with([(cue + delay, "\x1b[B")])
  player
}

test "the first delivery ends with the receipt that README.md shows" {
  (_, some(rest)) = readme.cut_text("```text\n") else panic("README.md has no receipt")
  lines = rest.cut_text("```").0.lines().filter(line => not line.is_blank())
  expect lines.size == 10
  var player = first_delivery(0)
  for line in lines { expect player.sees(collapsed(line)) }
}

test "a newcomer who is up to a second late on each key still delivers on time and fresh" {
  var player = first_delivery(each(5, 25))
  player.expect_to_see(["ON TIME", "FRESH"])
}
