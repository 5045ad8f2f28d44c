test "the light that shows a station has had just the time to arrive" (x: i16, y: i16, step: u32) {
  station = each(Station.all)
  observer = vec2(F64(x), F64(y)) / 100.0
  now = calendar.years_at(step)
  year = station.year_seen(observer, now)
  distance = (station.position_seen(observer, now) - observer).length()
  expect year <= now and distance.is_near(now - year, 1e-6)
}

test "a fast station is seen far from where it is" {
  station = Station.whirligig
  expect (station.position_seen(vec2(0.0, 0.0), 0.0) - station.position(0.0)).length() > 2.0
}

test "a station at rest is seen in its place, as many years ago as it is light-years away" {
  expect Station.orchard.year_seen(vec2(3.0, 4.0), 12.0) == 7.0
  expect Station.orchard.position_seen(vec2(3.0, 4.0), 12.0) == vec2(0.0, 0.0)
}

test "each station moves at the speed that its clock allows for" {
  station = each(Station.all)
  speed = (station.position(7.001) - station.position(7.0)).length() / 0.001
  expect speed.is_near(station.speed.abs(), 1e-6) and speed <= 0.3

  century = F64(station.clock(10_000) - station.clock(0))
  expect century.is_near(10_000.0 * (1.0 - speed * speed).sqrt(), 1.0)
}

test "a century on the map is 95.39 years at 0.3 of light speed" {
  expect Station.whirligig.clock(10_000) == 1900 + 9539
  expect Station.orchard.clock(10_000) == 31_000 + 10_000
}

test "stations are always light-years apart" {
  (one, other) = (each(Station.all), each(Station.all))
  gap = (one.center() - other.center()).length() - one.radius - other.radius
  expect one == other or gap >= 3.0
}
