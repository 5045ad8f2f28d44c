// Draws places on the map into a terminal frame. A cell holds 2 by 4 braille dots, which are about
// square, so circles come out round.
import math { tau }
import vectors { vec2 }
import extra/tui { Color, Frame, Style }
import ./relativity { Vector }

// A rectangle of the map.
pub data Region { low: Vector, high: Vector }

pub fn Region.around(center: Vector, radius: F64) -> Region {
  Region { low: center - vec2(radius, radius), high: center + vec2(radius, radius) }
}

pub fn Region.joined(self, other: Region) -> Region {
  Region { low: @low.min(other.low), high: @high.max(other.high) }
}

type DotCell { dots: u8 = 0, color: Color = :usual, has_text: Bool = false }

pub type Plot {
  columns: Size,
  rows: Size,
  center: Vector,
  dots_per_light_year: F64,
  cells: List<DotCell>,
}

// The bit for each dot of a braille character, by row and then column.
const dot_bits: [[u8; 2]; 4] = [[0x01, 0x08], [0x02, 0x10], [0x04, 0x20], [0x40, 0x80]]
const blank_braille: u32 = 0x2800

// A blank plot that shows all of the region, as large as it fits inside a border of one cell.
pub fn Plot.new(columns: Size, rows: Size, region: Region) -> Plot {
  size = region.high - region.low
  room = vec2(F64(max(columns - 2, 1) * 2), F64(max(rows - 2, 1) * 4))
  Plot {
    columns,
    rows,
    center: (region.low + region.high) / 2.0,
    dots_per_light_year: min(room.x / size.x, room.y / size.y),
    cells: List.filled(columns * rows, DotCell {}),
  }
}

// The dot's column and row, or none if the point is out of sight.
fn Plot.dot_at(self, point: Vector) -> (Int, Int)? {
  offset = (point - @center) * @dots_per_light_year
  x = try (F64(@columns) + offset.x).floor().to_int()
  y = try (F64(@rows * 2) - offset.y).floor().to_int()
  if 0 <= x < @columns * 2 and 0 <= y < @rows * 4 { (x, y) } else { none }
}

pub fn Plot.cell_at(self, point: Vector) -> (Int, Int)? {
  (x, y) = try @dot_at(point)
  (x / 2, y / 4)
}

pub fn Plot.light_years_per_column(self) -> F64 { 2.0 / @dots_per_light_year }

// A cell has one color, which is that of the last dot drawn in it.
pub fn Plot.dot(edit self, point: Vector, color: Color) {
  (x, y) = @dot_at(point) else return
  edit cell = @cells[y / 4 * @columns + x / 2]
  cell.dots |= dot_bits[y % 4][x % 2]
  cell.color = color
}

// Draws a dot in every `spacing`, from `start` to the edge of the plot.
pub fn Plot.ray(edit self, start: Vector, direction: Vector, spacing: Int, color: Color) {
  for index in 1..(@columns * 2 + @rows * 4) / spacing {
    @dot(start + direction * (F64(index * spacing) / @dots_per_light_year), color)
  }
}

pub fn Plot.circle(edit self, center: Vector, radius: F64, spacing: Int, color: Color) {
  count = @dots_along(tau * radius) / spacing
  for index in 0..count {
    angle = tau * F64(index) / F64(count)
    @dot(center + vec2(angle.cos(), angle.sin()) * radius, color)
  }
}

// Draws a solid curve of about this length, whose points are `point_at` of 0 to 1.
pub fn Plot.curve(edit self, length: F64, color: Color, point_at: fn(F64) -> Vector) {
  count = @dots_along(length)
  for index in 0..count { @dot(point_at(F64(index) / F64(count)), color) }
}

fn Plot.dots_along(self, length: F64) -> Int {
  (length * @dots_per_light_year).ceil().to_int() else panic("a length isn't a number")
}

pub fn Plot.paint(self, edit frame: Frame) {
  for index, cell in @cells {
    if cell.dots == 0 { continue }
    char = Char.of(blank_braille + cell.dots) else panic("every braille pattern is a character")
    frame.put(index % @columns, index / @columns, "{char}", Style { color: cell.color })
  }
}

// Puts a character at a point, if that's in sight. Later labels keep clear of it.
pub fn Plot.mark(edit self, edit frame: Frame, point: Vector, glyph: Str, style: Style) {
  if @cell_at(point) is some((column, row)) { @write(edit frame, column, row, glyph, style) }
}

// Writes beside a point, on the first side where the text fits and hides no mark or other label.
pub fn Plot.label(edit self, edit frame: Frame, point: Vector, text: Str, style: Style) {
  (column, row) = @cell_at(point) else return
  width = text.char_count()
  centered = max(min(column - width / 2, @columns - width), 0)
  places = [(column + 2, row), (column - 1 - width, row), (centered, row - 1), (centered, row + 1)]
  (left, top) = places.first_where(((x, y)) => @is_free(x, y, width)) else return
  @write(edit frame, left, top, text, style)
}

fn Plot.is_free(self, column: Int, row: Int, width: Size) -> Bool {
  if column < 0 or column + width > @columns or row < 0 or row >= @rows { return false }
  start = row * @columns + column
  not @cells[start..start + width].any(cell => cell.has_text)
}

fn Plot.write(edit self, edit frame: Frame, column: Int, row: Int, text: Str, style: Style) {
  frame.put(column, row, text, style)
  for offset in 0..text.char_count() { @cells[row * @columns + column + offset].has_text = true }
}
