import ./plane { point }
import ./shapes { rect }

const rooms: List<Area> = [
  Area { name: "hall", floor: rect(0, 0, 400, 100) },
  Area { name: "cellar", floor: rect(0, 400, 200, 100) },
  Area { name: "bath", floor: rect(0, 112, 200, 200) },
  Area { name: "nook", floor: rect(400, 0, 100, 100) },
]

fn cut(room: Size, side: Side, offset: Int) -> Rect {
  doorway(rooms, rooms[room].floor, side, offset * cm, 80 * cm)
}

test "a doorway goes through to the nearest room, from either side" {
  expect cut(0, :south, 20) == rect(20, 100, 80, 12)
  expect cut(2, :north, 20) == rect(20, 100, 80, 12)
}

test "a doorway needs a wall, with one room behind it" {
  expect cut(0, :south, each(-1, 321)) fails DoorwayProblem.past_corner
  expect cut(0, :north, 20) fails DoorwayProblem.no_room_beyond
  expect cut(0, :south, 121) fails DoorwayProblem.no_room_beyond
  expect cut(0, :east, 10) fails DoorwayProblem.no_wall
}

test "a doorway leads into an L-shaped room, whichever of its two parts comes first" {
  hall = rooms[0]
  lounge = Area { name: "lounge", floor: rect(0, 110, 400, 200) }
  wing = Area { name: "wing", floor: rect(0, 110, 150, 500) }
  all: List<Area> = each([hall, lounge, wing], [hall, wing, lounge])
  expect doorway(all, hall.floor, :south, 100 * cm, 80 * cm) == rect(100, 100, 80, 10)
}

fn with_arch() -> Home {
  Home.new(rooms, [Area { name: "arch", floor: cut(0, :south, 20) }], [], [])
}

test "everything that isn't a room or a doorway is wall" {
  home = with_arch()
  for x in -9..510 by 10 {
    for y in -9..510 by 10 {
      at = point(x * cm, y * cm)
      is_floor = (rooms + home.doorways).any(area => area.floor.has(at))
      expect home.obstacles.any(wall => wall.rect.has(at)) != is_floor
    }
  }
}

fn wall_name(x: Int, y: Int) -> Text {
  home = with_arch()
  home.name_of_landmark(home.wall_at(point(x * cm, y * cm), point(150 * cm, 50 * cm)))
}

test "a wall is named for its room or its doorway" {
  expect wall_name(150, 100) == "the south wall of the hall"
  expect wall_name(0, 200) == "the west wall of the bath"
  expect wall_name(100, 100) == "the frame of the arch"
}
