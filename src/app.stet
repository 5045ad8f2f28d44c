// The game, how it's being looked at, and what each key does. This module draws nothing.
import extra/tui { Key }
import ./copilot
import ./game { Game }

// How many notches a key turns the nose with Shift.
const big_turn = 15

// A box over the map, which takes every key and stops time.
pub type Dialog = confirm_tow | confirm_quit

pub type App {
  pub readonly game: Game,
  pub readonly dialog: Dialog? = none,
  pub readonly shows_estimates: Bool = true,
  pub readonly shows_whole_map: Bool = false,
  pub readonly is_paused: Bool = false,
  pub readonly has_quit: Bool = false,
}

pub fn App.new(seed: Int) -> App { App { game: Game.new(seed) } }

pub fn App.is_time_running(self) -> Bool {
  @game.phase is :flying(current) and current.has_launched and not @is_paused and @dialog is none
}

pub fn App.tick(edit self) {
  if @is_time_running() { @game.pilot((edit current) => current.tick()) }
}

// Returns false if the key means nothing just now.
pub fn App.press(edit self, key: Key) -> Bool {
  if @dialog is some(open) { return @press_in_dialog(open, key) }
  match key {
    :char('e') => @shows_estimates = not @shows_estimates
    :char('q') => @dialog = :confirm_quit
    else => return match @game.phase {
      :choosing => @press_in_dock(key)
      :flying(_) => @press_in_flight(key)
      :paid(_) => @press_on_receipt(key)
    }
  }

  true
}

fn App.press_in_dialog(edit self, dialog: Dialog, key: Key) -> Bool {
  match (dialog, key) {
    (:confirm_tow, :char('y')) => @game.pilot((edit current) => current.tow())
    (:confirm_quit, :char('y')) => @has_quit = true
    (_, :escape | :char('n')) => {}
    else => return false
  }

  @dialog = none
  true
}

// A flight can end at any moment, so none of the keys for flying dismisses its receipt.
fn App.press_on_receipt(edit self, key: Key) -> Bool {
  if key is :enter { @game.show_offers() }
  key is :enter
}

fn App.press_in_dock(edit self, key: Key) -> Bool {
  match key {
    :char('1') => @game.take_job(0)
    :char('2') => @game.take_job(1)
    :char('3') => @game.take_job(2)
    else => return false
  }

  @is_paused = false
  true
}

fn App.press_in_flight(edit self, key: Key) -> Bool {
  is_estimated = @shows_estimates
  match key {
    :left | :char('a') => @game.pilot((edit current) => current.turn(1))
    :right | :char('d') => @game.pilot((edit current) => current.turn(-1))
    :char('A') => @game.pilot((edit current) => current.turn(big_turn))
    :char('D') => @game.pilot((edit current) => current.turn(-big_turn))
    :char('f') =>
      @game.pilot((edit current) => current.face(copilot.aim_point(current, is_estimated)))
    :up | :char('w') => @game.pilot((edit current) => current.set_throttle(:thrust))
    :down | :char('s') => @game.pilot((edit current) => current.set_throttle(:brake))
    :char(' ') => @game.pilot((edit current) => current.set_throttle(:coast))
    :char('+' | '=') => @game.pilot((edit current) => current.speed_up_time())
    :char('-') => @game.pilot((edit current) => current.slow_down_time())
    :char('p') => @is_paused = not @is_paused
    :char('z') => @shows_whole_map = not @shows_whole_map
    :char('t') => @dialog = :confirm_tow
    :escape => @game.show_offers()
    else => return false
  }

  true
}
