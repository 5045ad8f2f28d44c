// A player for tests, who types keys and reads the screen. A Session runs the view with no
// terminal.
import extra/term_ui as ui
import extra/tui { Frame }
import ./app { App }
import ./flight { Flight }
import ./view

const tick_period = 40ms

pub data Player { app: App, session: ui.Session }

// A player who has just closed the opening page.
pub fn Player.new(seed: Int = 7, size: (Int, Int) = (80, 24)) -> Player {
  var player = Player { app: App.new(seed), session: ui.Session.new(size) }
  _ = player.press("\r")
  player
}

pub fn Player.frame(edit self) -> Frame {
  edit app = @app
  @session.render((edit provider) => with ui.View = edit provider { view.show(edit app) })
}

pub fn Player.screen(edit self) -> Text { @frame().text() }

// Returns the screen once these keys have been typed.
pub fn Player.press(edit self, keys: Str) -> Text {
  @session.send_keys(keys)
  @screen()
}

// Returns the screen once this many ticks' worth of real time has passed.
pub fn Player.wait(edit self, ticks: Int) -> Text {
  for _ in 0..ticks {
    @session.advance(tick_period)
    _ = @screen()
  }

  @screen()
}

pub fn Player.trip(self) -> Flight {
  :flying(current) = @app.game.phase else panic("the ship is in dock")
  current.trip
}

// Takes a job and flies it by the dispatcher's plan, with nothing but keys. Returns the last
// screen.
pub fn Player.fly_by_plan(edit self, index: Size) -> Text {
  plan = @app.game.offers[index].plan
  _ = @press("{index + 1}")
  while @trip().heading != plan.heading { _ = @app.press(:left) }
  _ = @press("w")
  for step in 0..5000 {
    if step == plan.coast_at { _ = @press(" ") }
    if step == plan.brake_at { _ = @press("s") }
    @app.tick()
  }

  @screen()
}
