// The star map. It's drawn in the map's own frame, with each station where its light shows it.
import random
import vectors { vec2 }
import extra/tui { Color, Frame, Style }
import ./calendar
import ./game { Game }
import ./plot { Plot, Region }
import ./relativity { Vector }
import ./stations { Station }

const orbit_color: Color = :numbered(239)
const star_color: Color = :numbered(244)

pub table color_of(station: Station) -> Color {
  :orchard    => :numbered(216)
  :tern       => :numbered(117)
  :kiln       => :numbered(209)
  :halcyon    => :numbered(121)
  :bellwether => :numbered(222)
  :whirligig  => :numbered(213)
  :farthing   => :numbered(147)
}

// The place and time that the map is seen from.
data Eye { position: Vector, year: F64 }

// A station's tail shows which way it's going, and covers this many years of its path.
const tail_years = 5.0

const stars: List<Vector> = scattered_stars()

fn scattered_stars() -> List<Vector> {
  var rng = random.new(1905), scattered = List<Vector>()
  for _ in 0..400 { scattered.push(vec2(rng.normal(), rng.normal()) * 25.0) }
  scattered
}

// The whole map, from the station where the ship is docked. Customers have their jobs' numbers.
pub fn draw_from_dock(edit frame: Frame, game: Game, shows_estimates: Bool) {
  year = calendar.years_at(game.berth.step)
  eye = Eye { position: game.berth.station.position(year), year }
  var plot = Plot.new(frame.columns, frame.rows, all_orbits())
  draw_stars(edit frame, plot)
  trace_orbits(edit plot, eye)
  plot.paint(edit frame)
  mark_stations(edit frame, edit plot, eye, shows_estimates)

  for station in Station.all {
    job_index = game.offers.find_where(offer => offer.job.customer == station)
    is_here = station == game.berth.station
    title = if job_index is some(index) { "{station.title} [{index + 1}]" } else { station.title }
    style = Style { color: color_of(station), bold: job_index is not none, reverse: is_here }
    plot.label(edit frame, station.position_seen(eye.position, eye.year), title, style)
  }

  draw_legend(edit frame, plot, shows_estimates)
}

fn orbit_region(station: Station) -> Region { Region.around(station.center(), station.radius) }

fn all_orbits() -> Region {
  var region = orbit_region(:orchard)
  for station in Station.all { region = region.joined(orbit_region(station)) }
  region
}

fn draw_stars(edit frame: Frame, plot: Plot) {
  for star in stars {
    if plot.cell_at(star) is some((column, row)) {
      frame.put(column, row, ".", Style { color: star_color })
    }
  }
}

fn trace_orbits(edit plot: Plot, eye: Eye) {
  for station in Station.all {
    plot.circle(station.center(), station.radius, 2, orbit_color)
    seen = station.year_seen(eye.position, eye.year)
    length = station.speed.abs() * tail_years
    plot.curve(length, color_of(station), part => station.position(seen - part * tail_years))
  }
}

fn mark_stations(edit frame: Frame, edit plot: Plot, eye: Eye, shows_estimates: Bool) {
  for station in Station.all {
    style = Style { color: color_of(station), bold: true }
    if shows_estimates {
      plot.mark(edit frame, station.position(eye.year), "○", style)
    }

    plot.mark(edit frame, station.position_seen(eye.position, eye.year), "●", style)
  }
}

fn draw_legend(edit frame: Frame, plot: Plot, shows_estimates: Bool) {
  style = Style { color: star_color }
  key = if shows_estimates { "● as seen  ○ estimated now " } else { "● as seen " }
  frame.put(1, frame.rows - 1, key, style)
  scale = " ├────────┤ {(plot.light_years_per_column() * 9.0).to_fixed(1)} ly "
  frame.put(frame.columns - tui.display_width(scale), frame.rows - 1, scale, style)
}
