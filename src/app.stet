// The game, how it's being looked at, and what each key does. This module draws nothing.
import extra/tui { Key }
import ./game { Game }

pub type App {
  pub readonly game: Game,
  pub readonly shows_estimates: Bool = true,
  pub readonly has_quit: Bool = false,
}

pub fn App.new(seed: Int) -> App { App { game: Game.new(seed) } }

// Returns false if the key means nothing just now.
pub fn App.press(edit self, key: Key) -> Bool {
  match key {
    :char('e') => @shows_estimates = not @shows_estimates
    :char('q') => @has_quit = true
    else => return false
  }

  true
}
