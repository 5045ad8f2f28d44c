import ./app { App }
import ./player { Player }

test "the game opens with the whole of its help, and ? brings that back and stops time" {
  var player = Player.of(App.new(7))
  screen = player.screen()
  expect screen.contains("wants fresh peaches") and screen.contains("enter play")
  expect player.sees("o thrust past the limit, and burn the fuel to stop with")
  expect screen.contains("r lists a round") and screen.contains("bonus of one more fee")
  _ = player.press("\r1w?")
  expect player.wait(5).contains("wants fresh peaches") and player.trip().step == 0
}

test "Space closes the opening page too, and ? opens and closes it" {
  var player = Player.of(App.new(7))
  opening = player.screen()
  board = player.press(" ")
  expect board == Player.new().screen() and board != opening
  expect player.press("?") == opening and player.press("?") == board
}
