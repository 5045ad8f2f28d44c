// How to play. It opens the game, and fits a screen of 80 by 24.
import extra/tui { Run }
import ./words { key_row, quiet, strong, styled }

const story = """
  Someone several light-years away wants fresh peaches.

  You see each station ● where it was when its light left it. By now it's
  at ○, and it will move on while you fly, so aim ahead of that.

  Deadlines go by the customer's clock, and parcels age by yours. The
  faster you fly, the slower yours runs, and the more fuel you pay for.

  To dock, slow down inside the customer's ring. On your green course
  line, + marks where you'd stop. The gauge's ▒ is the fuel to stop with.

  In dock, r lists a round: three parcels at once, in the order you choose.
  All age from the first launch, and you get just one spare tankful. If all
  are on time and fresh, with no tow, you earn a bonus of one more fee.
  """

pub fn rows() -> List<List<Run>> {
  var lines: List<List<Run>> = story.lines().map(line => [styled(line)])
  lines + [
    [],
    two_keys("↑ w", "thrust, until told not to", "+ -", "speed time up or down"),
    two_keys("space", "coast", "p", "pause"),
    two_keys("↓ s", "brake to a stop", "e", "show or hide the estimates"),
    two_keys("←→ a d", "turn (further with Shift)", "z", "whole map or close-up"),
    two_keys("f", "face the customer", "t", "call a tow"),
    [
      styled("o".pad_end(8), strong),
      styled("thrust past the limit, and burn the fuel to stop with", quiet),
    ],
    key_row([("enter", "play"), ("?", "this page"), ("q", "quit")]),
  ]
}

fn two_keys(key: Str, action: Str, other_key: Str, other_action: Str) -> List<Run> {
  [
    styled(key.pad_end(8), strong),
    styled(action.pad_end(29), quiet),
    styled(other_key.pad_end(5), strong),
    styled(other_action, quiet),
  ]
}
