// Lays out the screen: the star map, with a status line and a panel below it.
import extra/term_ui as ui
import extra/tui { Frame, Style }
import ./app { App }
import ./calendar { years_text }
import ./chart
import ./dock_panel
import ./words

const panel_rows = 5

// This runs again after every key or timer, so it changes the state only inside a handler.
pub fn show(edit app: App) {
  ui.intercept_keys(event => event is :key(key, :plain) and app.press(key))
  if app.has_quit { ui.quit() }

  ui.canvas((edit frame) => chart.draw_from_dock(edit frame, app.game, app.shows_estimates))
  ui.canvas(height: :fixed(1), (edit frame) => draw_status(edit frame, app))
  ui.canvas(height: :fixed(panel_rows), (edit frame) => {
    words.put_rows(edit frame, dock_panel.rows(app.game))
  })
}

fn draw_status(edit frame: Frame, app: App) {
  berth = app.game.berth
  place = " Docked at {berth.station.title}"
  ship_clock = years_text(calendar.reading_of(berth.ship_years))
  totals = "ship {ship_clock} yr · map {years_text(berth.step)} yr · {app.game.credits} cr "
  style = Style { reverse: true }
  frame.put(0, 0, place.pad_end(frame.columns), style)
  frame.put(frame.columns - tui.display_width(totals), 0, totals, style)
}
