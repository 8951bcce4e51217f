// A drawing in braille dots, which are two to a column and four to a row, and so about square. It
// reads the same without colour.
import extra/tui { Frame, Style }
import ./plane { Point, Rect, point }

// The bit of a braille character for each of its dots, by row and column.
const dot_bits: [[u8; 2]; 4] = [[0x01, 0x08], [0x02, 0x10], [0x04, 0x20], [0x40, 0x80]]

data Cell { dots: u8 = 0, shading: u8 = 0, style: Style = Style {}, is_taken: Bool = false }

// `corner` is the point of the floor that's at the top left, and `scale` is the width of a dot.
pub type Sketch {
  columns: Size,
  rows: Size,
  corner: Point,
  pub readonly scale: Int,
  cells: List<Cell>,
  // A name is hidden by dots that are drawn on it later, and a mark isn't. Each is at a cell.
  names: List<(Point, Text, Style)> = [],
  marks: List<(Point, Text, Style)> = [],
}

// The scale at which all of `bounds` fits.
pub fn scale_to_fit(columns: Size, rows: Size, bounds: Rect) -> Int {
  size = bounds.size()
  max(size.x / max(2 * columns, 1), size.y / max(4 * rows, 1)) + 1
}

// Shows `focus` as near to the middle as it can, without showing more than it must beyond `bounds`.
pub fn Sketch.new(columns: Size, rows: Size, scale: Int, bounds: Rect, focus: Point) -> Sketch {
  corner = point(
    view_start(bounds.west, bounds.east, focus.x, columns, 2 * scale),
    view_start(bounds.north, bounds.south, focus.y, rows, 4 * scale),
  )
  Sketch { columns, rows, corner, scale, cells: List.filled(columns * rows, Cell {}) }
}

// The view moves by whole cells, so that lines keep their look as it scrolls.
fn view_start(low: Int, high: Int, focus: Int, cells: Size, cell_size: Int) -> Int {
  spare = (high - low).ceil_div(cell_size) - cells
  skipped = if spare <= 0 {
    spare / 2
  } else {
    ((focus - low) / cell_size - cells / 2).clamp(0, spare)
  }

  low + skipped * cell_size
}

fn Sketch.dot_at(self, at: Point) -> Point {
  point((at.x - @corner.x).floor_div(@scale), (at.y - @corner.y).floor_div(@scale))
}

fn Sketch.cell_at(self, at: Point) -> Point {
  dot = @dot_at(at)
  point(dot.x.floor_div(2), dot.y.floor_div(4))
}

// A cell has one colour, which is that of its latest dot.
fn Sketch.set(edit self, dot: Point, style: Style) {
  if not (0 <= dot.x < 2 * @columns and 0 <= dot.y < 4 * @rows) { return }
  edit cell = @cells[dot.y / 4 * @columns + dot.x / 2]
  cell.dots |= dot_bits[dot.y % 4][dot.x % 2]
  (cell.shading, cell.style) = (0, style)
}

pub fn Sketch.dot(edit self, at: Point, style: Style) { @set(@dot_at(at), style) }

pub fn Sketch.line(edit self, from: Point, to: Point, style: Style) {
  (start, run) = (@dot_at(from), @dot_at(to).minus(@dot_at(from)))
  steps = max(max(run.x.abs(), run.y.abs()), 1)
  for step in 0..=steps {
    twice = run.times(2 * step).plus(point(steps, steps))
    @set(start.plus(point(twice.x.floor_div(2 * steps), twice.y.floor_div(2 * steps))), style)
  }
}

pub fn Sketch.outline(edit self, corners: [Point], style: Style) {
  for index, corner in corners { @line(corner, corners[(index + 1) % corners.size], style) }
}

// The dots in view whose middles are inside, and at least one each way however thin the rectangle
// is.
fn Sketch.dots_in(self, rect: Rect) -> Rect {
  inset = point(min(@scale, rect.size().x) / 2, min(@scale, rect.size().y) / 2)
  first = @dot_at(rect.corner().plus(inset))
  last = @dot_at(point(rect.east, rect.south).minus(inset))
  Rect {
    west: max(first.x, 0),
    north: max(first.y, 0),
    east: min(last.x, 2 * @columns - 1),
    south: min(last.y, 4 * @rows - 1),
  }
}

pub fn Sketch.fill(edit self, rect: Rect, style: Style) {
  dots = @dots_in(rect)
  for y in dots.north..=dots.south {
    for x in dots.west..=dots.east { @set(point(x, y), style) }
  }
}

// Scatters dots inside the rectangle. They give way to a name, and to dots that are drawn later.
pub fn Sketch.shade(edit self, rect: Rect, style: Style) {
  dots = @dots_in(rect)
  for y in dots.north..=dots.south {
    for x in dots.west..=dots.east {
      if (y + 2 * x) % 4 != 0 { continue }
      edit cell = @cells[y / 4 * @columns + x / 2]
      cell.shading |= dot_bits[y % 4][x % 2]
      if cell.dots == 0 { cell.style = style }
    }
  }
}

// Writes a name on empty cells inside the rectangle, as near to its middle as there's room. Later
// names keep out of the rectangle.
pub fn Sketch.name(edit self, rect: Rect, text: Str, style: Style) {
  (first, last) = (@cell_at(rect.corner()), @cell_at(point(rect.east, rect.south)))
  (width, middle) = (tui.display_width(text), @cell_at(rect.middle()))
  (left, right) = (max(first.x, 0), min(last.x + 1, @columns))
  var places = List<Point>()
  for y in max(first.y, 0)..min(last.y + 1, @rows) {
    for x in left..=right - width {
      cells = @cells[y * @columns + x..][..width]
      if cells.all(cell => cell.dots == 0 and not cell.is_taken) { places.push(point(x, y)) }
    }

    for x in left..right { @cells[y * @columns + x].is_taken = true }
  }

  place = places.min_by(at => (at.x + width / 2 - middle.x).abs() + 2 * (at.y - middle.y).abs())
    else return
  @names.push((place, text, style))
}

// Puts one character over the drawing, and later names keep clear of it. One that's out of view
// goes on the nearest edge.
pub fn Sketch.mark(edit self, at: Point, symbol: Str, style: Style) {
  if @cells.is_empty() { return }
  cell = plane.between(plane.origin, point(@columns - 1, @rows - 1)).nearest_to(@cell_at(at))
  @cells[cell.y * @columns + cell.x].is_taken = true
  @marks.push((cell, symbol, style))
}

pub fn Sketch.shows(self, at: Point) -> Bool {
  cell = @cell_at(at)
  0 <= cell.x < @columns and 0 <= cell.y < @rows
}

pub fn Sketch.paint(self, edit frame: Frame) {
  for index, cell in @cells {
    dots = cell.dots | cell.shading
    if dots == 0 { continue }
    glyph = Char.of(u32(0x2800) + dots) else panic("every braille pattern is a character")
    frame.put(index % @columns, index / @columns, "{glyph}", cell.style)
  }

  for (at, text, style) in @names {
    under = @cells[at.y * @columns + at.x..][..tui.display_width(text)]
    if under.all(cell => cell.dots == 0) { frame.put(at.x, at.y, text, style) }
  }

  for (at, text, style) in @marks { frame.put(at.x, at.y, text, style) }
}
