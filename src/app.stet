// The game, how it's being looked at, and what each key does. This module draws nothing.
import extra/tui { Key }
import ./copilot
import ./game { Game }
import ./rounds { Parcel }
import ./shop { Part, Trade }

// How many notches a key turns the nose with Shift.
const big_turn = 15

// A box over the map, which takes every key and stops time.
pub type Dialog = help | shop(Trade) | confirm_tow | confirm_quit

pub type App {
  pub readonly game: Game,
  pub readonly dialog: Dialog? = :help,
  pub readonly shows_estimates: Bool = true,
  pub readonly shows_whole_map: Bool = false,
  pub readonly is_paused: Bool = false,
  pub readonly has_quit: Bool = false,
}

pub fn App.new(seed: Int) -> App { App { game: Game.new(seed) } }

pub fn App.is_time_running(self) -> Bool {
  @game.phase is :flying(current) and current.has_launched and not @is_paused and @dialog is none
}

pub fn App.tick(edit self) {
  if @is_time_running() { @game.pilot((edit current) => current.tick()) }
}

// Returns false if the key means nothing just now.
pub fn App.press(edit self, key: Key) -> Bool {
  if @dialog is some(open) { return @press_in_dialog(open, key) }
  match key {
    :char('e') => @shows_estimates = not @shows_estimates
    :char('?') => @dialog = :help
    :char('q') => @dialog = :confirm_quit
    else => return match @game.phase {
      :choosing | :routing => @press_in_dock(key)
      :flying(_) => @press_in_flight(key)
      :paid(_) => @press_on_receipt(key)
    }
  }

  true
}

fn App.press_in_dialog(edit self, dialog: Dialog, key: Key) -> Bool {
  match (dialog, key) {
    (:shop(trade), _)
      if numbered(key) is some(index) and Part.all.get(index) is some(part) => if trade is :buying {
        @game.buy(part)
      } else {
        @game.sell(part)
      }
    (:shop(:buying), :char('s')) => @dialog = :shop(:selling)
    (:shop(:selling), :char('s')) => @dialog = :shop(:buying)
    (:confirm_tow, :char('y')) => {
      @game.pilot((edit current) => current.tow())
      @dialog = none
    }
    (:confirm_quit, :char('y')) => @has_quit = true
    (_, :char('q')) => @dialog = :confirm_quit
    (_, :escape) | (:help, :enter | :char('?' | ' ')) | (:shop(_), :enter | :char('u')) =>
      @dialog = none
    (:confirm_tow | :confirm_quit, :char('n')) => @dialog = none
    else => return false
  }

  true
}

// The place in a list that a digit from 1 to 9 picks.
fn numbered(key: Key) -> Size? {
  :char(char) = key else return none
  Size.of(Int(try char.to_digit(10)) - 1)
}

// A flight can end at any moment, so none of the keys for flying dismisses its receipt.
fn App.press_on_receipt(edit self, key: Key) -> Bool {
  if key is :enter { @game.show_offers() }
  key is :enter
}

fn App.press_in_dock(edit self, key: Key) -> Bool {
  match key {
    _ if @game.phase is :choosing and numbered(key) is some(index) => @game.take_job(index)
    _ if numbered(key) is some(index) and Parcel.of(index) is some(parcel) =>
      @game.choose_stop(parcel)
    :char('r') => @game.switch_list()
    :char('u') if @game.is_at_board() => @dialog = :shop(:buying)
    :escape => @game.show_offers()
    else => return false
  }

  @is_paused = false
  true
}

fn App.press_in_flight(edit self, key: Key) -> Bool {
  is_estimated = @shows_estimates
  match key {
    :left | :char('a') => @game.pilot((edit current) => current.turn(1))
    :right | :char('d') => @game.pilot((edit current) => current.turn(-1))
    :char('A') => @game.pilot((edit current) => current.turn(big_turn))
    :char('D') => @game.pilot((edit current) => current.turn(-big_turn))
    :char('f') =>
      @game.pilot((edit current) => current.face(copilot.aim_point(current, is_estimated)))
    :up | :char('w') => @game.pilot((edit current) => current.set_throttle(:thrust))
    :char('o') => @game.pilot((edit current) => current.set_throttle(:override))
    :down | :char('s') => @game.pilot((edit current) => current.set_throttle(:brake))
    :char(' ') => @game.pilot((edit current) => current.set_throttle(:coast))
    :char('+' | '=') => @game.pilot((edit current) => current.speed_up_time())
    :char('-') => @game.pilot((edit current) => current.slow_down_time())
    :char('p') => @is_paused = not @is_paused
    :char('z') => @shows_whole_map = not @shows_whole_map
    :char('t') => @dialog = :confirm_tow
    :escape => @game.show_offers()
    else => return false
  }

  true
}
