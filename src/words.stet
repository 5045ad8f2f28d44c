// How numbers and rows of text are written on the screen.
import extra/tui { Frame, Run, Style }

pub const plain = Style {}
pub const quiet = Style { color: :numbered(246) }
pub const strong = Style { bold: true }
pub const good = Style { color: :green, bold: true }
pub const bad = Style { color: :red, bold: true }
pub const notice = Style { color: :yellow, bold: true }

pub fn styled(text: Str, style: Style = plain) -> Run { Run { text, style } }

// Writes rows of text from the top of the frame, inside a margin of one column.
pub fn put_rows(edit frame: Frame, rows: [List<Run>]) {
  for index, row in rows { frame.put_row(1, index, row) }
}

// A row that lists keys, each with what it does.
pub fn key_row(keys: [(Str, Str)]) -> List<Run> {
  keys.flat_map(((key, action)) => [styled(key, strong), styled(" {action}  ", quiet)])
}

// An amount of fuel as a percentage of a full tank, rounded down.
pub fn fuel_text(fuel: F64, capacity: F64) -> Text { "{(fuel * 100.0 / capacity).floor()}%" }

expect fuel_text(7.5, 7.5) == "100%" and fuel_text(4.999, 5.0) == "99%"

// A speed as a share of light's. It's rounded down, and has as many places as it takes to show two
// digits after its nines, so it never reads as 1.
pub fn speed_text(speed: F64) -> Text {
  require 0.0 <= speed < 1.0

  digits = speed.to_fixed(20)[2..]
  nines = digits.size - digits.trim_start_chars("9").size
  "0.{digits[..nines + 2]}c"
}

expect speed_text(0.0) == "0.00c" and speed_text(0.8999) == "0.89c"
expect speed_text(0.96789) == "0.967c" and speed_text(0.99999995551) == "0.999999955c"
expect speed_text(1.0.nextafter(0.0)) == "0.99999999999999988c"
