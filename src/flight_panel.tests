import random
import extra/tui { Frame }
import ./dispatch
import ./gear { Gear }

test "the instruments never show light speed, however long the best ship thrusts" {
  gear = Gear { has_computer: true, engine: 3, tank: 3, hook: 3 }
  berth = Berth { station: :orchard, step: 0, ship_years: 0.0 }
  var rng = random.new(1)
  var current = Mission.new(dispatch.post_offers(berth, gear, edit rng)[0], berth, gear)
  var frame = Frame.new((80, 24))
  while current.trip.fuel > 0.0 {
    current.set_throttle(:thrust)
    for _ in 0..500 { current.tick() }
    frame = Frame.new((80, 24))
    chart.draw_from_ship(edit frame, current, true, false)
    words.put_rows(edit frame, rows(current, berth, true))
    expect frame.text().contains("Ship         0.99")
  }

  // tanh(9) is 0.9999999695.
  expect frame.text().contains("0.999999969c") and frame.text().contains("Press t for a tow")
  current.tow()
  expect delivery.judge(current.job, berth, current.trip) is some(receipt) and receipt.is_spoiled
}
