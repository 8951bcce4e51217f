import ./chair { Pose }
import ./door
import ./samples { first_errand, small_chair, two_rooms, wide_door }

fn finished(text: Str) -> (Search, Progress) {
  (driven, errand) = first_errand(text)
  var search = Search.new(driven, errand.first_state(), errand.goal, :one_way)
  loop {
    progress = search.advance(100)
    if progress is not :searching { return (search, progress) }
  }
}

// Drives the route, and returns how many of its moves were tight.
fn tight_moves(search: Search, route: [Move]) -> Int {
  var state = search.start, count = 0
  for move in route {
    outcome = search.course.judge(state, move)
    expect outcome.is_allowed()
    count += Int(outcome is :tight(_))
    state = state.after(move)
  }

  expect state.doors == door.all_shut and search.course.is_ready(state, search.goal)
  count
}

test "the way through an opening is straight ahead" {
  (_, progress) = finished(two_rooms("opening arch in den east at 25 width 50"))
  expect progress is :found(route) and route == List.filled(26, Move.go(:forward))
}

test "a door is opened, passed and shut" {
  (search, :found(route)) = finished(two_rooms(wide_door)) else panic("there's a route")
  expect tight_moves(search, route) == 0 and route.count(move => move is :swing(_)) == 2
}

test "a long way round is preferred to a squeeze" {
  narrow = "opening narrow in den east at 33 width 34\n"
  (direct, :found(squeeze)) = finished(two_rooms(narrow)) else panic("there's a route")
  expect tight_moves(direct, squeeze) > 0

  passage = "room south at 0 100 size 80 70\nroom east at 0 110 size 210 60\nroom north at 130 100 size 80 70"
  (detour, :found(route)) = finished(two_rooms(narrow + passage)) else panic("there's a route")
  expect tight_moves(detour, route) == 0
}

test "a search ends only when it has visited every pose that fits" {
  (search, progress) = finished(two_rooms("opening slit in den east at 45 width 10"))
  expect progress == :exhausted

  // Wherever the chair can spin on the spot, it can get to at every heading.
  for column in 7..=11 {
    for row in 7..=13 {
      for heading in 0..16 {
        pose = Pose { column: i16(column), row: i16(row), heading: u8(heading) }
        expect search.visited.has(Visit { state: State { ..search.start, pose } })
      }
    }
  }
}

test "a chair that can't turn round in a passage can't face the other way" {
  (search, progress) = finished(
    small_chair + """
      room passage at 0 0 size 200 40
      spot there in passage at 50 20 facing east
      spot back in passage at 50 20 facing west
      errand turn from there to back
      """
  )
  expect progress == :exhausted and search.visited.size == 31
}
