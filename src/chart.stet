// The star map. It's drawn in the map's own frame, with each station where its light shows it.
import random
import vectors { vec2 }
import extra/tui { Color, Frame, Style }
import ./calendar
import ./copilot
import ./flight { Flight }
import ./game { Game }
import ./mission { Mission }
import ./navigation
import ./plot { Plot, Region }
import ./relativity { Momentum, Vector }
import ./rounds
import ./stations { Station }

const orbit_color: Color = :numbered(239)
const star_color: Color = :numbered(244)
const nose_color: Color = :numbered(252)
const course_color: Color = :green

pub table color_of(station: Station) -> Color {
  :orchard    => :numbered(216)
  :tern       => :numbered(117)
  :kiln       => :numbered(209)
  :halcyon    => :numbered(121)
  :bellwether => :numbered(222)
  :whirligig  => :numbered(213)
  :farthing   => :numbered(147)
}

// The place and time that the map is seen from.
data Eye { position: Vector, year: F64, momentum: Momentum = relativity.at_rest }

// A station's tail shows which way it's going, and covers this many years of its path.
const tail_years = 5.0

const stars: List<Vector> = scattered_stars()

fn scattered_stars() -> List<Vector> {
  var rng = random.new(1905), scattered = List<Vector>()
  for _ in 0..400 { scattered.push(vec2(rng.normal(), rng.normal()) * 25.0) }
  scattered
}

// The whole map, from the station where the ship is docked. Customers have their jobs' numbers.
pub fn draw_from_dock(edit frame: Frame, game: Game, shows_estimates: Bool) {
  year = calendar.years_at(game.berth.step)
  eye = Eye { position: game.berth.station.position(year), year }
  var plot = Plot.new(frame.columns, frame.rows, all_orbits())
  draw_stars(edit frame, plot, eye)
  trace_orbits(edit plot, eye)
  plot.paint(edit frame)
  mark_stations(edit frame, edit plot, eye, shows_estimates)

  for station in Station.all {
    job_index = place_on_list(game, station)
    is_here = station == game.berth.station
    title = if job_index is some(index) { "{station.title} [{index + 1}]" } else { station.title }
    style = Style { color: color_of(station), bold: job_index is not none, reverse: is_here }
    plot.label(edit frame, station.position_seen(eye.position, eye.year), title, style)
  }

  draw_legend(edit frame, plot, shows_estimates)
}

fn place_on_list(game: Game, station: Station) -> Int? {
  round = if game.phase is :routing { game.listed_round() } else { game.round }
  if round is some(listed) and not listed.is_over() {
    rounds.parcels.find_where(
      parcel => listed.is_aboard(parcel) and listed.terms.jobs[parcel].customer == station
    )
  } else {
    game.board.offers.find_where(offer => offer.job.customer == station)
  }
}

// The map from the ship. Unless it's to show everything, it closes in as the ship nears its target.
pub fn draw_from_ship(edit frame: Frame, current: Mission, shows_estimates: Bool, shows_all: Bool) {
  trip = current.trip
  eye = Eye { position: trip.position, year: trip.year(), momentum: trip.momentum }
  var plot = Plot.new(frame.columns, frame.rows, flight_region(trip, shows_all))
  draw_stars(edit frame, plot, eye)
  trace_orbits(edit plot, eye)
  plot.circle(
    trip.target_as_shown(shows_estimates),
    ring_radius(trip, shows_estimates),
    1,
    color_of(trip.target),
  )
  course = if trip.stage is :flying { trip.momentum.course() } else { none }
  if trip.stage is :flying {
    plot.ray(trip.position, flight.direction_of(trip.heading), 4, nose_color)
  }

  if course is some(ahead) { plot.ray(trip.position, ahead, 1, course_color) }
  plot.paint(edit frame)

  if course is some(ahead) {
    stop = trip.position + ahead * navigation.stopping_distance(trip)
    plot.mark(edit frame, stop, "+", Style { color: course_color, bold: true })
  }

  mark_stations(edit frame, edit plot, eye, shows_estimates)
  if copilot.lead_point(current) is some(lead) {
    plot.mark(edit frame, lead, "◆", Style { color: :yellow, bold: true })
  }

  plot.mark(edit frame, trip.position, ship_glyph(trip), Style { bold: true, reverse: true })
  for station in Station.all {
    style = Style {
      color: color_of(station),
      bold: station == trip.target,
      dim: station != trip.target,
    }

    plot.label(edit frame, station.position_seen(eye.position, eye.year), station.title, style)
  }

  draw_legend(edit frame, plot, shows_estimates)
}

// A slow ship inside the ring is caught. Around an old image, the ring leaves room for how far the
// station can have gone while its light crossed to the ship.
fn ring_radius(trip: Flight, is_estimated: Bool) -> F64 {
  reach = trip.gear.catch_radius()
  if is_estimated { reach } else { reach / (1.0 + trip.target.speed.abs()) }
}

fn flight_region(trip: Flight, shows_all: Bool) -> Region {
  approach = Region.around(trip.target.center(), trip.target.radius + trip.gear.catch_radius())
  near = approach.joined(Region.around(trip.position, 1.0))
  if shows_all { near.joined(all_orbits()) } else { near }
}

fn ship_glyph(trip: Flight) -> Str {
  arrows = ["→", "↗", "↑", "↖", "←", "↙", "↓", "↘"]
  arrows[(trip.heading * 8 + flight.notches / 2) / flight.notches % 8]
}

fn orbit_region(station: Station) -> Region { Region.around(station.center(), station.radius) }

fn all_orbits() -> Region {
  var region = orbit_region(:orchard)
  for station in Station.all { region = region.joined(orbit_region(station)) }
  region
}

fn draw_stars(edit frame: Frame, plot: Plot, eye: Eye) {
  for star in stars {
    if plot.cell_at(star) is some((column, row)) {
      shift = eye.momentum.doppler_factor((star - eye.position).normalize_or_zero())
      frame.put(column, row, ".", Style { color: starlight(shift) })
    }
  }
}

// Stars ahead of a fast ship turn blue, and those behind it red.
fn starlight(shift: F64) -> Color {
  if shift > 1.5 { :numbered(75) } else if shift < 1.0 / 1.5 { :numbered(131) } else { star_color }
}

fn trace_orbits(edit plot: Plot, eye: Eye) {
  for station in Station.all {
    plot.circle(station.center(), station.radius, 2, orbit_color)
    seen = station.year_seen(eye.position, eye.year)
    length = station.speed.abs() * tail_years
    plot.curve(length, color_of(station), part => station.position(seen - part * tail_years))
  }
}

fn mark_stations(edit frame: Frame, edit plot: Plot, eye: Eye, shows_estimates: Bool) {
  for station in Station.all {
    style = Style { color: color_of(station), bold: true }
    if shows_estimates {
      plot.mark(edit frame, station.position(eye.year), "○", style)
    }

    plot.mark(edit frame, station.position_seen(eye.position, eye.year), "●", style)
  }
}

fn draw_legend(edit frame: Frame, plot: Plot, shows_estimates: Bool) {
  style = Style { color: star_color }
  key = if shows_estimates { "● as seen  ○ estimated now " } else { "● as seen " }
  frame.put(1, frame.rows - 1, key, style)
  scale = " ├────────┤ {(plot.light_years_per_column() * 9.0).to_fixed(1)} ly "
  frame.put(frame.columns - tui.display_width(scale), frame.rows - 1, scale, style)
}
