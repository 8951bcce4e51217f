import math { tau }
import ./chair { Heading, Knees, Outline }
import ./door { Door }
import ./home { Area, Furniture, KneeRoom }
import ./plane { Rect, Side, point }
import ./shapes { at, rect }

// A door from x = 100 to 180 opens north into the den, with its hinge at the west. The chair is
// 60 cm wide, and runs from 30 cm behind its axle to 70 cm ahead.
fn den_with(furniture: [Furniture], knees: Knees? = none) -> Course {
  gap = rect(100, 300, 80, 10)
  rooms = [
    Area { name: "den", floor: rect(0, 0, 400, 300) },
    Area { name: "hall", floor: rect(0, 310, 400, 200) },
  ]

  hung = Door.hung("door", gap, Side.west.outward, Side.north.outward, 100 * cm)
  Course.new(
    Home.new(rooms, [Area { name: "door", floor: gap }], [hung], furniture),
    Chair.new(Outline { ..Outline.measured(60 * cm, 100 * cm, 30 * cm), knees }),
    Reach.measured(80 * cm, 40 * cm, 120 * cm),
    5 * cm,
  )
}

fn opened(state: State) -> State { state.after(:swing(0)) }

test "rolling at a wall is clear, then tight, and then refused short of touching" {
  den = den_with([Furniture { name: "chest", rect: rect(302, 0, 98, 200) }])
  expect den.judge(at(220, 100, :east), :go(:forward)) == :clear
  expect den.judge(at(225, 100, :east), :go(:forward)) is :tight(pinch) and pinch.gap == 2 * cm
  expect den.judge(at(230, 100, :east), :go(:forward)) is :touches(_)
  expect den.judge(at(35, 100, :east), :go(:back)) is :touches(_)
}

test "a doorway can only be passed while its door is open, and the open leaf narrows it" {
  den = den_with([])
  expect den.judge(at(140, 225, :south), :go(:forward)) is :touches(_)
  expect den.judge(opened(at(140, 225, :south)), :go(:forward)) == :clear
  expect den.judge(opened(at(135, 225, :south)), :go(:forward)) is :tight(pinch) and pinch.gap == cm
}

test "a door won't swing through the chair" {
  expect den_with([]).judge(at(140, 225, :south), :swing(0)) == :touches(:swing(0))
  expect den_with([]).judge(opened(at(140, 300, :south)), :swing(0)) == :touches(:swing(0))
}

test "a door opens from beside its swing, if the handle is in reach" {
  expect den_with([]).judge(at(220, 220, :south), :swing(0)) == :clear
  expect den_with([]).judge(at(250, 220, :south), :swing(0)) is :misses(:too_far(_))
  expect den_with([]).judge(at(220, 220, :south), :swing(1)) == :no_door
}

test "a door is pulled shut from the other side, but not through the wall" {
  expect den_with([]).judge(opened(at(120, 345, :east)), :swing(0)) == :clear
  expect den_with([]).judge(opened(at(60, 345, :east)), :swing(0)) is :misses(:blocked(_))
}

test "furniture in a door's swing jams it" {
  den = den_with([Furniture { name: "bin", rect: rect(110, 230, 20, 20), height: 30 * cm }])
  expect den.judge(at(220, 220, :south), :swing(0)) is :jams(index)
    and den.home.obstacles[index].kind == :furniture(0)
}

fn shelf(x: Int, y: Int, height: Int) -> Shelf {
  Shelf { name: "shelf", at: point(x * cm, y * cm), height: height * cm }
}

test "a reach is limited in height, in distance and by the backrest" {
  (den, state) = (den_with([]), at(180, 100, :east))
  expect den.miss_of_shelf(state, shelf(279, 100, each(40, 120))) is none
  expect den.miss_of_shelf(state, shelf(200, 21, 100)) is none
  expect den.miss_of_shelf(state, shelf(280, 100, 100)) == :too_far(mm)
  expect den.miss_of_shelf(state, shelf(279, 100, 121)) == :too_high(cm)
  expect den.miss_of_shelf(state, shelf(279, 100, 39)) == :too_low(cm)
  expect den.miss_of_shelf(state, shelf(140, 110, 100)) == :behind
}

test "a hand passes over furniture that's no higher than the shelf" {
  top = each(some(75 * cm), some(76 * cm), none)
  den = den_with([Furniture { name: "desk", rect: rect(150, 0, 100, 30), height: top }])
  expect (den.miss_of_shelf(at(180, 70, :east), shelf(200, 0, 75)) is none) == (top == 75 * cm)
}

test "an errand isn't done until the door is shut" {
  spot = at(300, 400, :east).pose
  goal: Goal = :spot(Spot { name: "hall", typed: spot.axle(), pose: spot })
  expect den_with([]).is_ready(at(290, 410, :east), goal)
  expect not den_with([]).is_ready(opened(at(300, 400, :east)), goal)
  expect not den_with([]).is_ready(at(285, 400, :east), goal)
  expect not den_with([]).is_ready(at(300, 400, :west), goal)
}

test "a door may only be open for a reach that passes through its doorway" {
  (den, state) = (den_with([]), opened(at(120, 345, :east)))
  inside: Goal = :shelf(shelf(150, 280, 100))
  expect den.stage_at(state, :setting_out, inside) == :shutting
  expect den.stage_at(state.after(:swing(0)), :setting_out, inside) == :setting_out
  expect den.stage_at(state.after(:swing(0)), :shutting, inside) == :going_back

  // These are in the hall, and in the doorway short of where the leaf shuts.
  outside: Goal = :shelf(each(shelf(180, 380, 100), shelf(140, 306, 100)))
  expect den.is_at(state, outside) and den.door_to_shut_first(state, outside) == 0
}

test "a reach through a doorway is limited like any other, and by the open leaf" {
  (den, state) = (den_with([]), opened(at(120, 345, :east)))
  goal: Goal = :shelf(each(shelf(150, 280, 121), shelf(150, 260, 100), shelf(99, 285, 100)))
  expect not den.is_ready(state, goal)
  expect den.miss_of_shelf(state, shelf(99, 285, 100)) is some(:blocked(index))
    and den.home.obstacles[index].kind == :open_door(0)
}

test "reach is rounded inward" {
  expect Reach.measured(cm + 1, cm + 1, 2 * cm - 1)
    == Reach { radius: cm, lowest: cm + mm, highest: 2 * cm - mm }
}

const low_knees = Knees.measured(70 * cm, 40 * cm, 66 * cm)

fn open_to(height: Int, floor: Rect) -> KneeRoom { KneeRoom { rect: floor, height: height * cm } }

// A bench that runs south from 80 cm, and may have knee room.
fn bench(knee_rooms: [KneeRoom]) -> Furniture {
  Furniture { name: "bench", rect: rect(200, 0, 200, 80), height: 90 * cm, knee_rooms }
}

test "the knees roll and pivot in knee room, and the rest of the chair stays out" {
  den = den_with([bench([open_to(70, rect(200, 0, 200, 80))])], low_knees)
  expect den.judge(at(300, 130, :north), :go(each(Motion.all))) == :clear
  expect den.judge(at(300, 120, :north), :go(:forward)) == :clear
  expect den.judge(at(300, 115, :north), :go(each(Motion.forward, Motion.left))) is :touches(_)
  expect den.judge(at(300, 115, :south), :go(:back)) is :touches(_)
}

test "knee rooms join up, even at a fraction of a millimetre, but not across a hair's gap" {
  (seam, gap) = (300 * cm + 1234, each(-cm, 0, 1))
  west = open_to(70, Rect { ..rect(200, 0, 200, 80), east: seam })
  east = open_to(75, Rect { ..rect(200, 0, 200, 80), west: seam + gap })
  den = den_with([bench([west, east])], low_knees)
  expect (den.judge_rest(at(300, 120, :north)) == :clear) == (gap <= 0)
}

test "low knee room is solid, unless a higher one covers the same floor" {
  (low, high) = (open_to(66, rect(200, 0, 200, 80)), open_to(67, rect(260, 40, 80, 40)))
  expect den_with([bench([low])], low_knees).judge_rest(at(300, 120, :north)) is :touches(_)

  den = den_with([bench(each([low, high], [high, low]))], low_knees)
  expect den.judge_rest(at(300, 120, :north)) == :clear
  expect den.judge_rest(at(310, 120, :north)) is :touches(_)
}

test "knee room is rounded inward" {
  narrow = open_to(70, Rect { ..rect(200, 0, 200, 80), west: 270 * cm - mm - 1 })
  den = den_with([bench([narrow])], low_knees)
  expect den.judge_rest(at(300, 120, :north)) is :tight(pinch) and pinch.gap == mm
}

test "for an arm and a door, a piece with knee room is still whole" {
  floor = rect(110, 200, 60, 60)
  den = den_with([Furniture { ..bench([open_to(70, floor)]), rect: floor }], low_knees)
  expect den.judge(at(220, 220, :south), :swing(0)) is :jams(_)
  expect den.miss_of_shelf(at(140, 160, :south), shelf(140, 230, 50)) is some(:blocked(_))
}

type Step = Int where 0 <= it <= 10

// The bench is 100 by 40 cm. This leaves that many steps of it solid on each side, and is open from
// 64 to 68 cm high.
data Cut { west: Step, north: Step, east: Step, south: Bool, height: Step }

fn Cut.knee_room(self) -> KneeRoom {
  (west, north) = (2 * @west, 2 * @north)
  floor = rect(200 + west, 100 + north, 100 - west - 4 * @east, 40 - north - 2 * Int(@south))
  open_to(64 + @height / 2, floor)
}

// This model uses angles and floats, and takes the bench in squares of 2 cm. It returns the least
// distance that it finds from the chair's body to the bench, or from its knees to a solid square.
fn sampled_gap(outline: Outline, bench: Furniture, pose: Pose, motion: Motion) -> F64 {
  knees = outline.knees else panic("the chair has knees")
  (first, last) = (angle_of(pose.heading), angle_of(pose.after(motion).heading))
  turn = (last - first).sin().asin()
  (from, way) = (pose.axle(), pose.after(motion).axle().minus(pose.axle()))

  var least = F64.infinity()
  for instant in 0..=40 {
    part = F64(instant) / 40.0
    (cos, sin) = ((first + turn * part).cos(), (first + turn * part).sin())
    for x in 200..300 by 2 {
      for y in 100..140 by 2 {
        square = rect(x, y, 2, 2)
        is_open = bench.knee_rooms.any(
          room => room.height > knees.height and room.rect.has(square.middle())
        )
        front = if is_open { knees.start } else { outline.ahead }
        for corner in square.corners() {
          east = F64(corner.x - from.x) - F64(way.x) * part
          south = F64(corner.y - from.y) - F64(way.y) * part
          (along, across) = (east * cos + south * sin, south * cos - east * sin)
          beyond_ends = max(max(along - F64(front), -along - F64(outline.behind)), 0.0)
          beside = max(across.abs() - F64(outline.aside), 0.0)
          least = min(least, beyond_ends * beyond_ends + beside * beside)
        }
      }
    }
  }

  least.sqrt()
}

fn angle_of(heading: Heading) -> F64 {
  F64(heading / 4) * tau / 4.0 + [0.0, 0.5.atan(), tau / 8.0, 2.0.atan()][heading % 4]
}

test "a move near knee room is judged as a plain model does" (
  cuts: [Cut; 2],
  axle: Step,
  knee_length: Step,
  at: (Step, Step, Step),
  motion: Motion,
) {
  // The chair faces more or less north, with its front anywhere from short of the bench to well in.
  (behind, ahead) = (8 * axle * cm, (80 - 8 * axle) * cm)
  knees = Knees.measured(ahead, (20 + 2 * knee_length) * cm, 66 * cm)
  outline = Outline { ahead, behind, aside: 20 * cm, knees }
  pose =
    chair.pose_near(point((225 + 5 * at.0) * cm, (110 + 5 * at.1) * cm + ahead), u8(10 + at.2 / 2))
  piece = Furniture {
    name: "bench",
    rect: rect(200, 100, 100, 40),
    knee_rooms: cuts.map(cut => cut.knee_room()),
  }

  home = Home.new([Area { name: "den", floor: rect(0, 0, 500, 500) }], [], [], [piece])
  den = Course.new(home, Chair.new(outline), Reach.measured(0, 0, 0), 5 * cm)

  (state, move) = (State { pose, doors: door.all_shut }, Move.go(motion))
  expect den.judge_undo(state.after(move), move) == den.judge(state, move)

  gap = match den.judge(state, move) {
    :clear => 5 * cm
    :tight(pinch) => pinch.gap
    else => 0
  }

  // The model's squares and instants can miss by 15 mm. A hull takes in a hollow behind the axle.
  truth = min(sampled_gap(outline, piece, pose, motion), F64(5 * cm))
  expect truth - F64(15 * mm + max(-knees.start, 0) / 9) <= F64(gap) <= truth + 0.01
}
