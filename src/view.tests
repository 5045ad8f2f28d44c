// A Session runs the view with no terminal.

type Player { app: App, session: ui.Session }

fn Player.new(seed: Int = 7, size: (Int, Int) = (80, 24)) -> Player {
  Player { app: App.new(seed), session: ui.Session.new(size) }
}

fn Player.screen(edit self) -> Text {
  edit app = @app
  @session.render((edit provider) => with ui.View = edit provider { show(edit app) }).text()
}

// Returns the screen once these keys have been typed.
fn Player.press(edit self, keys: Str) -> Text {
  @session.send_keys(keys)
  @screen()
}

test "the first screen has every station, and three jobs with their terms" {
  var player = Player.new()
  screen = player.screen()
  for title in ["Orchard", "Tern", "Kiln", "Halcyon", "Bellwether", "Whirligig", "Farthing"] {
    expect screen.contains(title)
  }

  expect screen.contains("Bellwether [1]")
  expect screen.contains(
    "1  Peaches      Bellwether 8.0 ly       in 12.54 yr       7.42 yr   0.84c  115"
  )
}

test "e hides the estimates, and brings them back" {
  var player = Player.new()
  expect not player.press("e").contains("○") and player.press("e").count("○") > 3
}

test "a screen of any size can be drawn" (columns: u8, rows: u8) {
  var player = Player.new(size: (Int(columns), Int(rows)))
  _ = player.screen()
}
