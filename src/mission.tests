import ./fixtures { offers_at }
import ./flight { first_berth }

// The easiest job from Orchard, with the nose on its planned heading.
fn aimed_mission(seed: Int) -> Mission {
  offer = offers_at(first_berth, Gear {}, seed)[0]
  var mission = Mission.new(offer, first_berth, Gear {})
  mission.turn(offer.plan.heading - mission.trip.heading)
  mission
}

test "no time passes until the first thrust" {
  var mission = aimed_mission(1)
  mission.set_throttle(each(Throttle.coast, Throttle.brake))
  mission.tick()
  expect mission.trip.step == 0
  mission.set_throttle(each(Throttle.thrust, Throttle.override))
  mission.tick()
  expect mission.trip.step == 1
}

test "time doubles up to 16 times its usual speed, and halves back" {
  var mission = aimed_mission(1)
  for _ in 0..9 { mission.speed_up_time() }
  expect mission.warp == 16
  for _ in 0..9 { mission.slow_down_time() }
  expect mission.warp == 1
}

type Move { turn: i8, throttle: Throttle, doublings: u8, ticks: u8 }

test "speeding up time never changes a flight" (seed: u8, moves: [Move]) {
  var mission = aimed_mission(seed)
  mission.set_throttle(:thrust)
  var plain = copy mission.trip
  for move in moves.first_items(8) {
    mission.turn(move.turn)
    mission.set_throttle(move.throttle)
    for _ in 0..move.doublings % 5 { mission.speed_up_time() }
    for _ in 0..move.ticks % 16 { mission.tick() }

    plain.turn(move.turn)
    plain.set_throttle(move.throttle)
    for _ in plain.step..mission.trip.step { plain.advance() }
    expect mission.trip == plain
  }
}

test "time slows down by itself before the place to brake" (seed: u8) {
  var mission = aimed_mission(seed)
  mission.set_throttle(:thrust)
  for _ in 0..80 { mission.tick() }
  mission.set_throttle(:coast)
  for _ in 0..4 { mission.speed_up_time() }
  while mission.warp > 1 { mission.tick() }
  expect navigation.distance_to_brake(mission.trip) is some(left) and 0.7 < left <= 0.75
}
