// The claim is about the calls that return, so this shows that they do, through a whole career.
test "the walkthrough finishes each job as the ship is upgraded" {
  var app = App.new(each(0..4))
  _ = app.press(:enter)
  for round in 0..24 {
    expect app.game.offers.size == 3
    deliver(edit app, round % 3)
    expect app.game.phase is :paid(receipt) and not receipt.is_late and not receipt.is_spoiled

    _ = app.press(:enter)
    for key in "u1234u".chars { _ = app.press(:char(key)) }
  }

  expect app.game.deliveries == 24 and app.game.gear.engine >= 2 and app.game.gear.tank >= 2
}
