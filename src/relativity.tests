const east: Vector = vec2(1.0, 0.0)
const north: Vector = vec2(0.0, 1.0)

test "clocks slow by the textbook amounts" {
  (speed, aging) = each((0.0, 1.0), (0.6, 0.8), (0.8, 0.6), (0.96, 0.28))
  momentum = Momentum.of_velocity(north * speed)
  expect momentum.speed().is_near(speed, 1e-12)
  expect momentum.pace().aging.is_near(aging, 1e-12)
}

test "half of light speed, added to half of light speed, makes 0.8" {
  expect Momentum.of_velocity(east * 0.5).boosted(east, 0.5.atanh()).speed().is_near(0.8, 1e-12)
}

test "a sideways boost follows the rule for adding velocities" {
  velocity = Momentum.of_velocity(east * 0.6).boosted(north, 0.5.atanh()).pace().velocity
  expect velocity.x.is_near(0.6, 1e-12) and velocity.y.is_near(0.5 * 0.8, 1e-12)
}

test "boosts never add up to more rapidity than was paid for" (angles: [u8; 20]) {
  var momentum = at_rest
  for count, angle in angles {
    momentum = momentum.boosted(vec2(F64(angle).cos(), F64(angle).sin()), 0.5)
    expect momentum.rapidity() <= 0.5 * F64(count + 1) + 1e-9
  }
}

test "a ship at rest has no course" { expect at_rest.course() is none }

test "at 0.6 of light speed, light from ahead doubles in frequency and light from behind halves" {
  momentum = Momentum.of_velocity(east * 0.6)
  expect momentum.doppler_factor(east).is_near(2.0, 1e-12)
  expect momentum.doppler_factor(-east).is_near(0.5, 1e-12)
}
