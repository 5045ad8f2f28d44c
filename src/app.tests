// An app with no box open, for a game that a test has set up.
pub fn app_playing(game: Game) -> App { App { game, dialog: none } }
