// The claim is about the calls that return, so this shows that they do, through a whole career.
test "the walkthrough finishes each job as the ship is upgraded" {
  var app = App.new(each(0..4))
  _ = app.press(:enter)
  for round in 0..24 {
    expect app.game.offers.size == 3
    deliver(edit app, round % 3)
    expect app.game.phase is :paid(receipt) and not receipt.is_late and not receipt.is_spoiled

    _ = app.press(:enter)
    for key in "u1234u".chars { _ = app.press(:char(key)) }
  }

  expect app.game.deliveries == 24 and app.game.gear.engine >= 2 and app.game.gear.tank >= 2
}

test "a courier who is in debt and adrift with an empty tank can get back, and earn" {
  var app = App.new(each(0..4))
  _ = app.press(:enter)
  for _ in 0..2 {
    for key in "1AAAw++++".chars { _ = app.press(:char(key)) }
    while app.game.phase is :flying(current) and current.trip.fuel > 0.0 {
      _ = app.press(:char('o'))
      app.tick()
    }

    expect app.game.phase is :flying(_)
    return_to_board(edit app)
  }

  expect app.game.credits == -400 and app.game.offers.size == 3
  deliver(edit app, 0)
  expect app.game.credits > -400
}
