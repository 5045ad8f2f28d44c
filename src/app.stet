// The game, how it's being looked at, and what each key does. This module draws nothing.
import extra/tui { Key }
import ./game { Game }

// How many notches a key turns the nose with Shift.
const big_turn = 15

pub type App {
  pub readonly game: Game,
  pub readonly shows_estimates: Bool = true,
  pub readonly shows_whole_map: Bool = false,
  pub readonly is_paused: Bool = false,
  pub readonly has_quit: Bool = false,
}

pub fn App.new(seed: Int) -> App { App { game: Game.new(seed) } }

pub fn App.is_time_running(self) -> Bool {
  @game.phase is :flying(current) and current.has_launched and not @is_paused
}

pub fn App.tick(edit self) {
  if @is_time_running() { @game.pilot((edit current) => current.tick()) }
}

// Returns false if the key means nothing just now.
pub fn App.press(edit self, key: Key) -> Bool {
  match key {
    :char('e') => @shows_estimates = not @shows_estimates
    :char('q') => @has_quit = true
    _ if @game.phase is :flying(_) => return @press_in_flight(key)
    else => return @press_in_dock(key)
  }

  true
}

fn App.press_in_dock(edit self, key: Key) -> Bool {
  match key {
    :char('1') => @game.take_job(0)
    :char('2') => @game.take_job(1)
    :char('3') => @game.take_job(2)
    :enter => @game.show_offers()
    else => return false
  }

  @is_paused = false
  true
}

fn App.press_in_flight(edit self, key: Key) -> Bool {
  is_estimated = @shows_estimates
  match key {
    :left | :char('a') => @game.pilot((edit current) => current.turn(1))
    :right | :char('d') => @game.pilot((edit current) => current.turn(-1))
    :char('A') => @game.pilot((edit current) => current.turn(big_turn))
    :char('D') => @game.pilot((edit current) => current.turn(-big_turn))
    :char('f') => @game.pilot((edit current) => current.face_target(is_estimated))
    :up | :char('w') => @game.pilot((edit current) => current.set_throttle(:thrust))
    :down | :char('s') => @game.pilot((edit current) => current.set_throttle(:brake))
    :char(' ') => @game.pilot((edit current) => current.set_throttle(:coast))
    :char('+' | '=') => @game.pilot((edit current) => current.speed_up_time())
    :char('-') => @game.pilot((edit current) => current.slow_down_time())
    :char('p') => @is_paused = not @is_paused
    :char('z') => @shows_whole_map = not @shows_whole_map
    :escape => @game.show_offers()
    else => return false
  }

  true
}
