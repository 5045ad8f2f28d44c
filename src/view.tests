import ./player { Player }

test "the first screen has every station, and three jobs with their terms" {
  var player = Player.new()
  screen = player.screen()
  for title in ["Orchard", "Tern", "Kiln", "Halcyon", "Bellwether", "Whirligig", "Farthing"] {
    expect screen.contains(title)
  }

  expect screen.contains("Bellwether [1]")
  expect screen.contains(
    "1  Peaches      Bellwether  8.0 ly       in 12.54 yr       7.42 yr    0.84c 115"
  )
}

test "a screen of any size can be drawn" (columns: u8, rows: u8) {
  var player = Player.new(size: (Int(columns), Int(rows)))
  _ = player.screen()
  _ = player.press("1w")
  _ = player.wait(2)
  _ = player.press("ty")
  _ = player.press("\ru")
  _ = player.press("s")
}
