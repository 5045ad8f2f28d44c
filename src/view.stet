// Lays out the screen: the star map, with a status line and a panel below it.
import extra/term_ui as ui
import extra/tui { Frame, Run, Style }
import ./app { App, Dialog }
import ./calendar { Step, years_text }
import ./chart
import ./delivery
import ./dock_panel
import ./flight_panel
import ./help_page
import ./receipt_page
import ./shop_page
import ./words { key_row, styled }

// The panel keeps this height when it has fewer rows, so that the map stays put.
const least_panel_rows = 5

// At the usual speed of time, a year on the map takes four seconds.
const tick_period = 40ms

// This runs again after every key or timer, so it changes the state only inside a handler.
pub fn show(edit app: App) {
  ui.intercept_keys(event => match event {
    :key(:left, :shift) => app.press(:char('A'))
    :key(:right, :shift) => app.press(:char('D'))
    :key(key, :plain) => app.press(key)
    else => false
  })

  if app.is_time_running() and ui.every("tick", tick_period) { app.tick() }
  if app.has_quit { ui.quit() }

  ui.canvas((edit frame) => draw_map(edit frame, app))
  ui.canvas(height: :fixed(1), (edit frame) => draw_status(edit frame, app))
  rows = panel(app)
  height = max(rows.size, least_panel_rows)
  ui.canvas(height: :fixed(height), (edit frame) => words.put_rows(edit frame, rows))
  if app.dialog is some(dialog) {
    show_dialog(dialog, app)
  } else if app.game.phase is :paid(receipt) {
    show_box(receipt_page.title(receipt), receipt_page.rows(receipt, app.game.round))
  }
}

fn show_dialog(dialog: Dialog, app: App) {
  match dialog {
    :help => show_box("Near Light Courier", help_page.rows())
    :shop(trade) => show_box("Upgrades: {trade.name}", shop_page.rows(app.game, trade))
    :confirm_tow if app.game.phase is :flying(current) and current.trip.stage is :reeling =>
      show_box("Skip to the meeting?", [
        [styled("Your customer is already reeling you in, so there's no charge.")],
        key_row([("y", "skip"), ("n", "fly on")]),
      ])
    :confirm_tow => show_box("Call for a tow?", tow_rows(app.game.round is not none))
    :confirm_quit => show_box("Quit?", [
      [styled("The game isn't saved.")],
      key_row([("y", "quit"), ("n", "play on")]),
    ])
  }
}

fn tow_rows(is_on_round: Bool) -> List<List<Run>> {
  var lines: List<List<Run>> = [
    [styled("Your customer will reel you in from here, for {delivery.tow_charge} cr.")],
    [styled("It's slow, and both clocks run all the way.")],
  ]
  if is_on_round {
    lines.push([styled("This parcel will earn no fee or tip, and the round no bonus.")])
  }

  lines.push(key_row([("y", "tow"), ("n", "fly on")]))
  lines
}

fn show_box(title: Str, rows: [List<Run>]) {
  ui.dialog(title, title, width: :fit, () => {
    for row in rows { ui.styled_text([styled(" ")] + row + [styled(" ")]) }
  })
}

fn draw_map(edit frame: Frame, app: App) {
  if app.game.phase is :flying(current) {
    chart.draw_from_ship(edit frame, current, app.shows_estimates, app.shows_whole_map)
  } else {
    chart.draw_from_dock(edit frame, app.game, app.shows_estimates)
  }
}

fn panel(app: App) -> List<List<Run>> {
  match app.game.phase {
    :choosing => dock_panel.rows(app.game)
    :routing => dock_panel.round_rows(app.game)
    :flying(current) =>
      flight_panel.rows(current, app.game.loaded_at(), app.shows_estimates, app.game.round)
    :paid(_) => []
  }
}

fn draw_status(edit frame: Frame, app: App) {
  berth = app.game.berth
  (state, times) = if app.game.phase is :flying(current) {
    pace = if app.is_paused { "PAUSED (p)" } else { "time ×{current.warp}" }
    trip = current.trip
    ("To {trip.target.title} · {pace}", elapsed_text(trip.ship_years, trip.step))
  } else {
    ("Docked at {berth.station.title}", elapsed_text(berth.ship_years, berth.step))
  }

  totals = " {times} · {app.game.credits} cr "
  style = Style { reverse: true }
  frame.put(0, 0, " {state}".pad_end(frame.columns), style)
  frame.put(frame.columns - tui.display_width(totals), 0, totals, style)
}

fn elapsed_text(ship_years: F64, step: Step) -> Text {
  "ship {years_text(calendar.reading_of(ship_years))} yr · map {years_text(step)} yr"
}
