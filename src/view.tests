// A Session runs the view with no terminal.
import ./flight { Flight }

type Player { app: App, session: ui.Session }

fn Player.new(seed: Int = 7, size: (Int, Int) = (80, 24)) -> Player {
  Player { app: App.new(seed), session: ui.Session.new(size) }
}

fn Player.screen(edit self) -> Text {
  edit app = @app
  @session.render((edit provider) => with ui.View = edit provider { show(edit app) }).text()
}

// Returns the screen once these keys have been typed.
fn Player.press(edit self, keys: Str) -> Text {
  @session.send_keys(keys)
  @screen()
}

// Returns the screen once this many ticks' worth of real time has passed.
fn Player.wait(edit self, ticks: Int) -> Text {
  for _ in 0..ticks {
    @session.advance(tick_period)
    _ = @screen()
  }

  @screen()
}

fn Player.trip(self) -> Flight {
  :flying(current) = @app.game.phase else panic("the ship is in dock")
  current.trip
}

test "the first screen has every station, and three jobs with their terms" {
  var player = Player.new()
  screen = player.screen()
  for title in ["Orchard", "Tern", "Kiln", "Halcyon", "Bellwether", "Whirligig", "Farthing"] {
    expect screen.contains(title)
  }

  expect screen.contains("Bellwether [1]")
  expect screen.contains(
    "1  Peaches      Bellwether 8.0 ly       in 12.54 yr       7.42 yr   0.84c  115"
  )
}

test "e hides the estimates, and brings them back" {
  var player = Player.new()
  expect not player.press("e").contains("○") and player.press("e").count("○") > 3
}

test "a job starts with the nose on the old image, and f faces the estimate if that's shown" {
  var player = Player.new()
  expect player.press("1").contains("To Bellwether")
  at_image = player.trip().heading
  _ = player.press("f")
  expect player.trip().heading != at_image
  _ = player.press("ef")
  expect player.trip().heading == at_image
}

test "the arrows and their letters turn the nose, and further with Shift" {
  (keys, notches) =
    each(("a", 1), ("\x1b[D", 1), ("d", -1), ("\x1b[C", -1), ("A", 15), ("\x1b[1;2C", -15))
  var player = Player.new()
  _ = player.press("1")
  before = player.trip().heading
  _ = player.press(keys)
  expect player.trip().heading == before + notches
}

test "thrust runs until it's switched off, and the instruments follow it" {
  var player = Player.new()
  _ = player.press("1w")
  screen = player.wait(100)
  expect screen.contains("0.89c") and screen.contains("clock ÷2.24") and screen.contains("THRUST")
  expect screen.contains("aged 0.71 of 7.42 yr") and screen.contains("map 1.00 yr")

  _ = player.press(" ")
  expect player.wait(20).contains("0.89c")
  _ = player.press("s")
  expect player.wait(110).contains("0.00c")
}

test "+ speeds up time, - slows it and p stops it" {
  var player = Player.new()
  expect player.press("1w+++-").contains("time ×4")
  expect player.wait(10).contains("map 0.40 yr")
  expect player.press("p").contains("PAUSED") and player.wait(10).contains("map 0.40 yr")
}

test "the customer's clock is seen years behind its estimate" {
  var player = Player.new()
  expect player.press("1").contains("due 68.54  their clock ● 48.02 ○ 56.00")
  expect not player.press("e").contains("56.00")
}

test "a screen of any size can be drawn" (columns: u8, rows: u8) {
  var player = Player.new(size: (Int(columns), Int(rows)))
  _ = player.screen()
  _ = player.press("1w")
  _ = player.wait(2)
}
