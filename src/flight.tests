import ./fixtures { best_gear }

// A ship at the middle of the map, facing right.
fn leaving_orchard(gear: Gear = Gear {}) -> Flight {
  var flight = Flight.new(first_berth, gear, :farthing)
  flight.turn(-flight.heading)
  flight
}

fn Flight.hold(edit self, throttle: Throttle, steps: Int) {
  @set_throttle(throttle)
  for _ in 0..steps { @advance() }
}

test "steady thrust follows the relativistic rocket's equations" {
  var flight = leaving_orchard()
  flight.hold(:thrust, 200)

  // At 2 light speeds a year for 2 years. The simulation's steps account for the tolerances.
  expect flight.momentum.speed().is_near(4.0 / 17.0.sqrt(), 0.001)
  expect flight.position.x.is_near((17.0.sqrt() - 1.0) / 2.0, 0.01)
  expect flight.ship_years.is_near(4.0.asinh() / 2.0, 0.01)
  expect (5.0 - flight.fuel).is_near(flight.momentum.rapidity(), 1e-9)
}

test "flying faster ages the ship less and burns more fuel" {
  var slow = leaving_orchard(), fast = leaving_orchard()
  slow.hold(:thrust, 50)
  fast.hold(:thrust, 150)
  while slow.position.x < 8.0 { slow.hold(:coast, 1) }
  while fast.position.x < 8.0 { fast.hold(:coast, 1) }
  expect fast.ship_years < slow.ship_years / 2.0 and fast.fuel < slow.fuel
}

test "the largest tank, burned to the last drop, leaves the ship slower than light" {
  var flight = leaving_orchard(best_gear)
  while flight.fuel > 0.0 { flight.hold(:override, 1) }
  flight.hold(:override, 1000)
  expect 0.9999999 < flight.momentum.speed() < 1.0
  expect flight.position.length() < flight.year() and flight.fuel == 0.0
}

test "braking ends at rest, wherever the nose points" {
  var flight = leaving_orchard()
  flight.hold(:thrust, 100)
  fuel_to_speed_up = 5.0 - flight.fuel
  flight.turn(37)
  flight.hold(:brake, 110)
  expect flight.momentum == at_rest and flight.throttle is :coast
  expect flight.fuel.is_near(5.0 - 2.0 * fuel_to_speed_up, 1e-9)
}

test "thrust cuts out with half of the tank left to brake with" {
  var flight = leaving_orchard()
  flight.hold(:thrust, 1000)
  expect flight.throttle is :coast and flight.fuel.is_near(2.5, 0.01)
}

test "the fuel that's left when thrust cuts out is enough to stop" {
  var flight = leaving_orchard(Gear { engine: 3 })
  flight.hold(:thrust, 1000)
  flight.hold(:brake, 1000)
  expect flight.momentum == at_rest
}

test "the nose turns all the way around" {
  var flight = leaving_orchard()
  flight.turn(-1)
  expect flight.heading == 179
  heading = each(0..notches)
  expect heading_along(direction_of(heading)) == heading
}

// A ship that has left Kiln, facing Orchard, which never moves.
fn facing_orchard() -> Flight {
  Flight.new(Berth { station: :kiln, step: 0, ship_years: 0.0 }, Gear {}, :orchard)
}

test "a slow ship is caught nearby, and the clocks run until it touches the station" {
  var flight = facing_orchard()
  flight.hold(:thrust, 30)
  while flight.stage is :flying { flight.hold(:coast, 1) }
  expect flight.position.length().is_near(0.6, 0.01)

  caught = flight
  flight.hold(:thrust, 300)
  expect flight.stage is :docked and flight.position == vec2(0.0, 0.0)
  expect flight.step - caught.step == 100 and flight.fuel == caught.fuel
  expect (flight.ship_years - caught.ship_years).is_near(0.8, 0.01)
}

test "a fast ship flies straight past" {
  var flight = facing_orchard()
  flight.hold(:thrust, 50)
  flight.hold(:coast, 2000)
  expect flight.stage is :flying and flight.position.length() > 5.0
}

test "a ship parked where a station appears to be isn't caught" {
  var flight = leaving_orchard()
  flight.target = :whirligig
  flight.position = flight.target.position_seen(flight.position, 0.0)
  flight.advance()
  expect flight.stage is :flying
}

test "a tow brings home a ship that's out of fuel, no faster than the beam can pull" {
  var flight = leaving_orchard()
  while flight.fuel > 0.0 { flight.hold(:override, 1) }
  flight.target = each(Station.all)
  lost = flight
  flight.tow()
  expect flight.was_towed and flight.position == flight.target_position()
  expect (flight.position - lost.position).length() <= 0.6 * (flight.year() - lost.year())
}

// The beam gains on the station by the difference of their speeds, or more.
fn expect_tow_to_end(edit flight: Flight) {
  distance = (flight.target_position() - flight.position).length()
  flight.was_towed = each(true, false)
  beam_speed = if flight.was_towed { 0.6 } else { flight.gear.catch_speed() }
  closing_speed = beam_speed - flight.target.speed.abs()
  expect closing_speed > 0.29
  flight.start_reeling()
  flight.hold(:coast, calendar.steps_in(distance / closing_speed) + 2)
  expect flight.stage is :docked
}

test "a tow ends, from anywhere" (gear: Gear, target: Station, step: u32, x: i8, y: i8) {
  var flight = Flight.new(Berth { station: :orchard, step, ship_years: 0.0 }, gear, target)
  flight.position = vec2(F64(x), F64(y)) / 4.0
  expect_tow_to_end(edit flight)
}

test "a tow ends after five minutes of flying away at the fastest speed of time" {
  var flight = leaving_orchard()
  flight.target = :whirligig
  flight.hold(:thrust, 5 * 60 * 25 * 16)
  expect flight.position.length() > 1000.0
  expect_tow_to_end(edit flight)
}

test "the beam obeys relativity too, up to the step that touches" (gear: Gear, step: u16) {
  var flight = Flight.new(Berth { station: :orchard, step, ship_years: 0.0 }, gear, :whirligig)
  flight.was_towed = each(false, true)
  flight.start_reeling()
  while flight.stage is not :docked {
    before = flight
    flight.advance()
    speed = (flight.position - before.position).length() / 0.01
    aged = flight.ship_years - before.ship_years
    expect speed <= gear.catch_speed() + 1e-9
      and aged.is_near(0.01 * (1.0 - speed * speed).sqrt(), 1e-9)
  }
}

type Move { turn: i8, throttle: Throttle, steps: u8 }

test "any flying ages the ship by the spacetime interval of each step" (gear: Gear, moves: [Move]) {
  var flight = leaving_orchard(gear)
  for move in moves.first_items(20) {
    flight.turn(move.turn)
    flight.set_throttle(move.throttle)
    for _ in 0..move.steps {
      if flight.stage is :docked { return }
      before = flight
      flight.advance()
      distance = (flight.position - before.position).length()
      aged = flight.ship_years - before.ship_years
      expect distance < 0.01 and aged.is_near((0.01 * 0.01 - distance * distance).sqrt(), 1e-9)
      expect 0.0 <= flight.fuel <= before.fuel
    }
  }
}

test "a pilot who never overrides the cut-out can always stop" (gear: Gear, moves: [Move]) {
  var flight = leaving_orchard(gear)
  flight.position = vec2(0.0, 1000.0)  // No station is near enough to catch the ship.
  for move in moves.first_items(20) {
    flight.turn(move.turn)
    flight.hold(if move.throttle is :override { :thrust } else { move.throttle }, move.steps)
  }

  flight.hold(:brake, 5000)
  expect flight.momentum == at_rest
}

test "a tow pulls any ship at 0.6c, from anywhere" (gear: Gear, target: Station, moves: [Move]) {
  var flight = Flight.new(Berth { station: :tern, step: 700, ship_years: 3.0 }, gear, target)
  for move in moves.first_items(4) {
    flight.turn(move.turn)
    flight.hold(move.throttle, move.steps)
  }

  if flight.stage is not :flying { return }
  lost = flight
  flight.tow()

  // At 0.6c the ship ages 0.8 years in each, and only the step that touches is slower.
  years = flight.year() - lost.year()
  expect -1e-9 <= flight.ship_years - lost.ship_years - 0.8 * years <= 0.002 + 1e-9
  expect (flight.position - lost.position).length() <= 0.6 * years + 1e-9
  expect flight.was_towed and flight.fuel == lost.fuel
}

test "a ship that's already caught keeps its hook's speed when the pilot skips ahead" (gear: Gear) {
  var flight = Flight.new(Berth { station: :kiln, step: 0, ship_years: 0.0 }, gear, :orchard)
  flight.hold(:thrust, 8)
  while flight.stage is :flying { flight.hold(:coast, 1) }
  var waiting = copy flight
  years = flight.position.length() / [0.6, 0.7, 0.8, 0.9][gear.hook]
  expected = flight.year() + years

  flight.tow()
  waiting.hold(:coast, 200)
  expect flight == waiting and not flight.was_towed and flight.year().is_near(expected, 0.01)
}
