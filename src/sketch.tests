import ./plane { between, origin }

fn painted(page: Sketch) -> Text {
  var frame = Frame.new((page.columns, page.rows))
  page.paint(edit frame)
  frame.text().trim_end()
}

// Each dot is 10 wide.
fn blank(columns: Size, rows: Size) -> Sketch {
  Sketch.new(columns, rows, 10, between(origin, point(columns * 20, rows * 40)), origin)
}

test "lines and fills become braille, and what's out of view is left out" {
  var page = blank(4, 1)
  page.line(point(-500, -500), point(500, 500), Style {})
  page.fill(between(point(60, -900), point(900, 900)), Style {})
  expect painted(page) == "⠑⢄ ⣿"
}

test "a wall that's thinner than a dot is still drawn" {
  var page = blank(1, 1)
  page.fill(between(point(11, 0), point(12, 40)), Style {})
  expect painted(page) == "⢸"
}

test "a name goes where nothing is drawn, or nowhere" {
  var page = blank(6, 1)
  everywhere = between(origin, point(119, 39))
  page.dot(point(40, 0), Style {})
  name = each("bed", "sofa")
  page.name(everywhere, name, Style {})
  page.name(everywhere, "a", Style {})
  expect painted(page) == if name == "bed" { "  ⠁bed" } else { "  ⠁" }
}

test "the view follows the focus as far as the bounds, and marks what's beyond it" {
  var page = Sketch.new(3, 1, 10, between(origin, point(200, 40)), point(199, 0))
  page.dot(point(199, 0), Style {})
  page.mark(origin, "*", Style {})
  expect painted(page) == "* ⠈" and not page.shows(origin)
}

test "shading looks the same where it overlaps, and gives way to a name and to later dots" {
  var page = blank(7, 1)
  page.shade(between(origin, point(120, 40)), Style {})
  page.shade(between(point(10, 10), point(60, 40)), Style {})
  page.name(between(origin, point(139, 39)), "bar", Style {})
  page.dot(point(0, 30), Style {})
  expect painted(page) == "⡀⠡bar⠡"
}

test "a name keeps clear of a mark" {
  var page = blank(6, 1)
  page.mark(point(40, 0), "*", Style {})
  page.name(between(origin, point(119, 39)), "bed", Style {})
  expect painted(page) == "  *bed"
}
