// These tests read the map off the whole screen, and compare it with the model in sky.tests.
import ./delivery { Job }
import ./dispatch { Offer }
import ./flight { Berth }
import ./gear { Gear }
import ./player { Player }
import ./sky
import ./trial_pilot { Plan }

// A large screen, on which a column is about a sixth of a light-year.
const columns = 180
const map_rows = 50

// The legend is written over the map's last row.
const legend_row = map_rows - 1

type Cell = (Int, Int)

fn new_player(seed: Int) -> Player { Player.new(seed, (columns, map_rows + 6)) }

// A blank plot with the same scale as the map on the screen.
fn blank_map(player: Player) -> Plot {
  region = if player.app.game.phase is :flying(current) {
    flight_region(current.trip, player.app.shows_whole_map)
  } else {
    all_orbits()
  }

  Plot.new(columns, map_rows, region)
}

// The characters of the map that are in a station's color.
fn drawn_for(station: Station, frame: Frame) -> List<(Cell, Char)> {
  var drawn = List<(Cell, Char)>()
  for row, runs in frame.runs().first_items(legend_row) {
    var column = 0
    for run in runs {
      for char in run.text.chars {
        if run.style.color == color_of(station) { drawn.push(((column, row), char)) }
        column += 1
      }
    }
  }

  drawn
}

fn cells_with(glyph: Char, drawn: [(Cell, Char)]) -> List<Cell> {
  drawn.filter(((_, char)) => char == glyph).map(((cell, _)) => cell)
}

// The cell where a mark at this place should be found, unless it's out of sight or covered.
fn cells_for(place: Vector, plot: Plot, covers: [Vector]) -> List<Cell> {
  cell = plot.cell_at(place) else return []
  if cell.1 == legend_row or covers.any(cover => plot.cell_at(cover) == cell) { [] } else { [cell] }
}

fn is_beside(cell: Cell, other: Cell, columns_apart: Int) -> Bool {
  (cell.0 - other.0).abs() <= columns_apart and (cell.1 - other.1).abs() <= 1
}

// Points along the five years of path that lead up to the station's image.
fn tail_of(station: Station, ship: Vector, step: Int) -> List<Vector> {
  seen = sky.year_of_light(station, ship, step)
  List.filled_by(100, index => station.position(seen - 0.05 * F64(index)))
}

fn ring_around(center: Vector, radius: F64) -> List<Vector> {
  List.filled_by(180, index => center + flight.direction_of(flight.Heading(index)) * radius)
}

fn expect_stations_in_place(edit player: Player) {
  (frame, plot, shows_estimates) = (player.frame(), blank_map(player), player.app.shows_estimates)
  (ship, step) = player.whereabouts()
  is_flying = player.app.game.phase is :flying(_)
  ship_mark: List<Vector> = if is_flying { [ship] } else { [] }
  for station in Station.all {
    drawn = drawn_for(station, frame)
    (image, place) = (sky.image(station, ship, step), sky.true_place(station, step))
    expect cells_with('●', drawn) == cells_for(image, plot, ship_mark)
    expect cells_with('○', drawn)
      == if shows_estimates { cells_for(place, plot, ship_mark + [image]) } else { [] }

    // The name goes with the image.
    name = drawn.filter(((_, char)) => char is 'A'..='z')
    expect name.is_empty()
      or (plot.cell_at(image) is some(mark) and name.any(((cell, _)) => is_beside(cell, mark, 6)))

    // So do the tail and, without estimates, the ring. Neither gives away the true place.
    var lines = tail_of(station, ship, step)
    if is_flying and station == player.trip().target {
      lines += if shows_estimates {
        ring_around(place, 0.6)
      } else {
        ring_around(image, 0.6 / (1.0 + station.speed.abs()))
      }
    }

    on_lines = lines.filter_map(point => plot.cell_at(point))
    for (cell, char) in drawn {
      if char is '\u{2800}'..='⣿' { expect on_lines.any(other => is_beside(cell, other, 1)) }
    }
  }
}

test "each station is drawn where it was when its light left it" {
  var player = new_player(each(0..12))
  player.tour((edit looker) => if looker.app.game.phase is not :paid(_) {
    // Both zooms, each with and without the estimates.
    for key in ["z", "e", "z", "e"] {
      expect_stations_in_place(edit looker)
      _ = looker.press(key)
    }
  })
}

test "the ship is drawn where it is" {
  var player = new_player(each(0..3))
  player.tour((edit looker) => if looker.app.game.phase is :flying(current) {
    (column, row) = blank_map(looker).cell_at(current.trip.position) else panic("it's out of sight")
    expect looker.screen().lines()[row].char_list()[column] is '←'..='↙'
  })
}

// A ship that has coasted toward its customer slowly enough to be caught, and is still a twentieth
// of a light-year out of reach.
fn just_out_of_reach(customer: Station, step: Int, gear: Gear) -> Mission {
  home: Station = if customer is :orchard { :kiln } else { :orchard }
  job = Job { cargo: "Peaches", customer, due: 0, shelf_life: 1, fee: 1 }
  offer = Offer { job, planned_rapidity: 0.6, plan: Plan { heading: 0, coast_at: 0, brake_at: 0 } }
  var current = Mission.new(offer, Berth { station: home, step, ship_years: 0.0 }, gear)
  current.face(navigation.forecast(current.trip, offer.planned_rapidity).meeting)
  current.set_throttle(:thrust)
  while (current.trip.target_position() - current.trip.position).length()
      > gear.catch_radius() + 0.05 {
    if current.trip.momentum.rapidity() >= offer.planned_rapidity { current.set_throttle(:coast) }
    current.tick()
  }

  current
}

// Whether the customer's lines are on all four sides of the ship. Its tail alone is on two at most.
fn looks_inside_ring(current: Mission, shows_estimates: Bool) -> Bool {
  var frame = Frame.new((columns, map_rows))
  draw_from_ship(edit frame, current, shows_estimates, false)
  plot = Plot.new(columns, map_rows, flight_region(current.trip, false))
  (x, y) = plot.cell_at(current.trip.position) else panic("the ship is out of sight")
  lines = drawn_for(current.trip.target, frame).filter(((_, char)) => char is '\u{2800}'..='⣿')
  sides = Set.of(lines.map((((column, row), _)) => ((column - x).sign(), (row - y).sign())))
  [(-1, 0), (1, 0), (0, -1), (0, 1)].all(side => sides.has(side))
}

test "without estimates, a ship that's chasing Whirligig isn't in its ring until it's caught" {
  current = just_out_of_reach(:whirligig, 2500, Gear {})
  expect current.trip.stage is :flying and not looks_inside_ring(current, false)
}

test "no ship that's out of reach is drawn inside the ring, from any side of any customer" {
  gear = Gear { hook: each(0, 3) }
  var current = just_out_of_reach(each(Station.all), 500 * each(0..16), gear)
  expect current.trip.stage is :flying
  for shows_estimates in [true, false] { expect not looks_inside_ring(current, shows_estimates) }
}
