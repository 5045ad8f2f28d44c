// A player for tests, who types keys and reads the screen. A Session runs the view with no
// terminal.
import extra/term_ui as ui
import extra/tui { Frame, Run }
import ./app { App }
import ./flight { Flight }
import ./relativity { Vector }
import ./sky
import ./view

const tick_period = 40ms

// No job that's flown by its plan takes this many steps.
const longest_flight = 5000

// A row's text, without its styles.
pub fn text_of(row: [Run]) -> Text { row.map(run => run.text).join("") }

// The line's words, with one space between each two.
pub fn collapsed(line: Str) -> Text { line.words().list().join(" ") }

// For drawn inputs: which key to press, and how long to wait after it.
pub data Input { key: u8, ticks: u8 }

pub data Player { app: App, session: ui.Session }

// A player who has just closed the opening page.
pub fn Player.new(seed: Int = 7, size: (Int, Int) = (80, 24)) -> Player {
  var player = Player.of(App.new(seed), size)
  _ = player.press("\r")
  player
}

// A player who takes over this app as it stands.
pub fn Player.of(app: App, size: (Int, Int) = (80, 24)) -> Player {
  Player { app, session: ui.Session.new(size) }
}

pub fn Player.frame(edit self) -> Frame {
  edit app = @app
  @session.render((edit provider) => with ui.View = edit provider { view.show(edit app) })
}

pub fn Player.screen(edit self) -> Text { @frame().text() }

pub fn Player.lines(edit self) -> List<Text> { @screen().lines().map(line => collapsed(line)) }

// Whether some line of the screen has these words, however they're spaced.
pub fn Player.sees(edit self, words: Str) -> Bool {
  @lines().any(line => " {line} ".contains(" {words} "))
}

pub fn Player.expect_to_see(edit self, phrases: [Str]) {
  for words in phrases { expect @sees(words) }
}

// Returns the screen once these keys have been typed.
pub fn Player.press(edit self, keys: Str) -> Text {
  @session.send_keys(keys)
  @screen()
}

// Returns the screen once this many ticks' worth of real time has passed.
pub fn Player.wait(edit self, ticks: Int) -> Text {
  for _ in 0..ticks {
    @session.advance(tick_period)
    _ = @screen()
  }

  @screen()
}

pub fn Player.trip(self) -> Flight {
  :flying(current) = @app.game.phase else panic("the ship is in dock")
  current.trip
}

// Takes a job and flies it by the dispatcher's plan, with nothing but keys. Returns the last
// screen.
pub fn Player.fly_by_plan(edit self, index: Size) -> Text {
  @fly_and_look(index, longest_flight, (edit _) => {})
  @screen()
}

// Does the same, and calls `look` before the launch and then every so many steps until it docks.
pub fn Player.fly_and_look(edit self, index: Size, steps_apart: Int, look: fn(edit Player)) {
  plan = @app.game.board.offers[index].plan
  _ = @press("{index + 1}")
  while @trip().heading != plan.heading { _ = @app.press(:left) }
  for step in 0..longest_flight {
    if @app.game.phase is not :flying(_) { return }
    if step % steps_apart == 0 { look(edit self) }
    if step == 0 { _ = @press("w") }
    if step == plan.coast_at { _ = @press(" ") }
    if step == plan.brake_at { _ = @press("s") }
    @app.tick()
  }

  panic("the plan didn't dock the ship")
}

// Makes a good delivery, one that goes astray and is towed, and another good one. It calls `look`
// at each board and receipt, and along each flight. In the first flight alone, too many clocks
// read zero and too many places are Orchard to show a mix-up.
pub fn Player.tour(edit self, look: fn(edit Player)) {
  for index in 0..3 {
    look(edit self)
    if index == 1 { @stray_and_look(index, look) } else { @fly_and_look(index, 233, look) }
    expect @app.game.phase is :paid(_)
    look(edit self)
    _ = @press("\r")
  }
}

fn Player.stray_and_look(edit self, index: Size, look: fn(edit Player)) {
  _ = @press("{index + 1}")
  look(edit self)
  _ = @press("AAAw++++")
  for _ in 0..3 {
    for _ in 0..30 { @app.tick() }
    look(edit self)
  }

  _ = @press("ty")
}

// Where the ship is, and the step of map time, whether it's flying or in dock.
pub fn Player.whereabouts(self) -> (Vector, Int) {
  if @app.game.phase is :flying(current) { return (current.trip.position, current.trip.step) }
  berth = @app.game.berth
  (sky.true_place(berth.station, berth.step), berth.step)
}

// Lets time run until the status line shows this many hundredths of a year on the map.
pub fn Player.fly_until(edit self, step: Int) {
  while @trip().step < step { @app.tick() }
}

// Presses each of these when the status line shows its step.
pub fn Player.press_at(edit self, presses: [(Int, Str)]) {
  for (step, keys) in presses {
    @fly_until(step)
    _ = @press(keys)
  }
}

// Does the same, and then waits for the receipt.
pub fn Player.fly_with(edit self, presses: [(Int, Str)]) {
  @press_at(presses)
  while @app.game.phase is :flying(_) { @app.tick() }
}

// A player of seed 7 who has flown the first round, and bought an engine of 4.5 g with its pay.
pub fn Player.with_better_engine() -> Player {
  var player = Player.new()
  for (keys, coast_at, brake_at) in [
    ("r1fddddw", 106, 818),
    ("2fddddw", 1017, 1420),
    ("3fdw", 1621, 2779),
  ] {
    _ = player.press(keys)
    player.fly_with([(coast_at, " "), (brake_at, "s")])
    _ = player.press("\r")
  }

  expect player.sees("747 cr") and player.press("u22u").contains(" 147 cr")
  player
}
