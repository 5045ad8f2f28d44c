const origin: Vector = vec2(0.0, 0.0)

fn painted(plot: Plot) -> Text {
  var frame = Frame.new((plot.columns, plot.rows))
  plot.paint(edit frame)
  frame.text()
}

test "up is north, and a light-year is twice as many columns as rows" {
  plot = Plot.new(40, 12, Region.around(origin, 5.0))
  expect plot.cell_at(origin) == (20, 6) and plot.cell_at(vec2(3.0, 3.0)) == (26, 3)
  expect plot.cell_at(vec2(0.0, 6.5)) is none and plot.cell_at(vec2(1e30, 0.0)) is none
}

test "the corners of the region are in sight" (columns: u8, rows: u8, x: i16, y: i16) {
  region = Region.around(origin, 1.0).joined(Region.around(vec2(F64(x), F64(y)), 1.0))
  plot = Plot.new(Int(columns) + 3, Int(rows) + 3, region)
  expect plot.cell_at(region.low) is not none and plot.cell_at(region.high) is not none
}

test "dots that share a cell join into one character" {
  var plot = Plot.new(6, 4, Region.around(origin, 4.0))
  plot.ray(vec2(-0.5, -0.5), vec2(1.0, 0.0), 1, :green)
  expect painted(plot).trim() == "⠉⠉⠉"
}

test "a label at the right edge goes on the left of its point" {
  var plot = Plot.new(12, 7, Region.around(origin, 5.0))
  var frame = Frame.new((12, 7))
  plot.mark(edit frame, vec2(4.0, 0.0), "o", Style {})
  plot.label(edit frame, vec2(4.0, 0.0), "Tern", Style {})
  expect frame.text().trim() == "Tern o"
}

test "a label keeps clear of a mark" {
  var plot = Plot.new(20, 7, Region.around(origin, 5.0)), frame = Frame.new((20, 7))
  plot.mark(edit frame, origin, "o", Style {})
  plot.mark(edit frame, vec2(3.0, 0.0), "x", Style {})
  plot.label(edit frame, origin, "Tern", Style {})
  expect frame.text().trim() == "Tern o  x"
}
