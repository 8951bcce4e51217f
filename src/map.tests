import ./samples { desk, jammed_pantry }

const pantry = Plan.from_text(jammed_pantry.replace("size 110 120", "size 110 100"))

fn drawn(columns: Int, rows: Int, overlay: Overlay, zoom: Zoom = :whole_home) -> Text {
  var frame = Frame.new((columns, rows))
  draw(edit frame, pantry, overlay, zoom)
  frame.text()
}

fn at_start() -> Overlay {
  Overlay { state: pantry.errands[0].first_state(), goal: pantry.errands[0].goal }
}

test "the map has the rooms, the chair, the door's swing and the goal" {
  expect drawn(46, 12, at_start()).trim_end() == """
    ⣿⣿⣿⣿⣿⣿⣿⣿⣿⣿⣿⣿⣿⣿⣿⣿⣿⣿⣿⣿⣿⣿⣿⣿⣿⣿⣿⣿⣿⣿⣿⣿⣿⣿⣿⣿⣿⣿⣿⣿⣿⣿⣿⣿⣿⣿
    ⣿⣿                  ⣿⣿                      ⣿⣿
    ⣿⣿                  ⣿⣿                      ⣿⣿
    ⣿⣿                  ⠛⣿⠐⠐⠐⢰⣲⠐⠐⠐⠐⢰            ⣿⣿
    ⣿⣿   ⢰⠒⠒⠶⣒⠒⠒⠒⢲       ⣿         ⢸            ⣿⣿
    ⣿⣿   ⢸    ⠉⠒⠤⣸       ⣿        ⢀⠏pantry     *⣿⣿
    ⣿⣿   ⢸   ⢀⡠⠔⠊⢹       ⣿       ⡠⠊             ⣿⣿
    ⣿⣿   ⠘⠒⠒⠚⠓⠒⠒⠒⠚       ⣿    ⢀⡠⠊⠁              ⣿⣿
    ⣿⣿                  ⣤⣿⠒⠒⠒⠋⠁                 ⣿⣿
    ⣿⣿                  ⣿⣿                      ⣿⣿
    ⣿⣿                  ⣿⣿                      ⣿⣿
    ⣿⣿⣿⣿⣿⣿⣿⣿⣿⣿⣿⣿⣿⣿⣿⣿⣿⣿⣿⣿⣿⣿⣿⣿⣿⣿⣿⣿⣿⣿⣿⣿⣿⣿⣿⣿⣿⣿⣿⣿⣿⣿⣿⣿⣿⣿
    """
}

test "a line across the chair shows where its knees end" {
  plan = Plan.from_text(pantry.text().replace("axle 10", "axle 10 knees 15 height 66"))
  var frame = Frame.new((46, 12))
  draw(edit frame, plan, at_start(), :whole_home)
  expect frame.text().lines()[4..8].join("\n") == """
    ⣿⣿   ⢰⠒⠒⠶⣒⢲⠒⠒⢲       ⣿         ⢸            ⣿⣿
    ⣿⣿   ⢸    ⢹⠒⠤⣸       ⣿        ⢀⠏pantry     *⣿⣿
    ⣿⣿   ⢸   ⢀⣸⠔⠊⢹       ⣿       ⡠⠊             ⣿⣿
    ⣿⣿   ⠘⠒⠒⠚⠓⠚⠒⠒⠚       ⣿    ⢀⡠⠊⠁              ⣿⣿
    """
}

test "knee room is shaded, and the rest of its piece isn't" {
  plan = Plan.from_text(desk.replace("size 400 400", "size 260 160").replace("150 300", "50 100"))
  var frame = Frame.new((46, 15))
  draw(edit frame, plan, Overlay { state: plan.errands[0].first_state() }, :whole_home)
  expect frame.text().trim_end() == """
    ⣿⡿⠿⠿⠿⠿⠿⠿⠿⠿⠿⠿⠿⠿⠿⠿⠿⠿⣿⣿⣿⣿⣿⣿⣿⣿⣿⣿⣿⣿⣿⣿⣿⣿⣿⣿⣿⣿⣿⣿⣿⡿⠿⠿⢿⣿
    ⣿⡇                ⡇                      ⡇  ⢸⣿
    ⣿⡇                ⡇⠠⠡⣀⣀⣀⣀⣀⣀⣀⣀⣀⣀⣀⠡        ⡇  ⢸⣿
    ⣿⡇                ⡇⠠⠡⡇⠡⠡⠡⡰⠱⡀⠡⠡⠡⢸⠡        ⡇  ⢸⣿
    ⣿⡇                ⡇⠠⠡⡇⠡⠡⢠⠃⠡⠱⡀⠡⠡⢸⠡        ⡇  ⢸⣿
    ⣿⡇                ⠧⠤⠥⡧⠥⢤⠧⠥⠥⠥⢧⠥⠥⢼⠥⠤⠤⠤⠤⠤⠤⠤⠤⠇  ⢸⣿
    ⣿⡇                   ⡧⠤⡮⠤⠤⠤⠤⠤⢧⠤⢼            ⢸⣿
    ⣿⡇                   ⡇⡜      ⠈⢆⢸            ⢸⣿
    ⣿⡇                   ⡷⠁       ⠈⢾            ⢸⣿
    ⣿⡇       ↑           ⡇    ↑    ⢸            ⢸⣿
    ⣿⡇                   ⡇         ⢸            ⢸⣿
    ⣿⡇                   ⠓⠒⠒⠒⠒⠒⠒⠒⠒⠒⠚            ⢸⣿
    ⣿⡇                                          ⢸⣿
    ⣿⡇                                          ⢸⣿
    ⠿⠿⠿⠿⠿⠿⠿⠿⠿⠿⠿⠿⠿⠿⠿⠿⠿⠿⠿⠿⠿⠿⠿⠿⠿⠿⠿⠿⠿⠿⠿⠿⠿⠿⠿⠿⠿⠿⠿⠿⠿⠿⠿⠿⠿⠿
    """
}

test "a map of any size can be drawn" (columns: u8, rows: u8, zoom: Zoom, is_holding: Bool) {
  overlay = if is_holding { Overlay { held: 0, troubles: [point(0, 0)] } } else { at_start() }
  expect drawn(columns, rows, overlay, zoom).lines().size <= rows
}
