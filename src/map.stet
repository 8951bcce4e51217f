// Draws the home from above.
import math { tau }
import extra/tui { Frame, Style }
import ./chair { Outline, Pose }
import ./course { Goal, State }
import ./door { Door }
import ./home { Home }
import ./length { cm, mm }
import ./plan { Plan }
import ./plane { Point, Rect, point }
import ./sketch { Sketch }

const wall_style = Style {}
const faint_style = Style { dim: true }
const furniture_style = Style { color: :yellow }
const knee_room_style = Style { color: :yellow, dim: true }
const held_style = Style { color: :green, bold: true }
const door_style = Style { color: :magenta }
const chair_style = Style { color: :cyan, bold: true }
const goal_style = Style { color: :green, bold: true, reverse: true }
const trouble_style = Style { color: :red, bold: true, reverse: true }

// Solid wall is drawn only this far from a room.
const drawn_wall = 10 * cm

// `dot` is the most floor that one dot may stand for.
pub table Zoom | dot: Int {
  whole_home   | Int.max_value()
  near         | 5 * cm
  nearest      | 25 * mm
}

// What's shown on top of the plan. `held` is a piece of furniture that's being moved.
pub data Overlay {
  state: State? = none,
  goal: Goal? = none,
  troubles: List<Point> = [],
  held: Size? = none,
}

pub fn draw(edit frame: Frame, plan: Plan, overlay: Overlay, zoom: Zoom) {
  home = plan.home
  if home.rooms.is_empty() { return }

  focus = overlay.held.map(index => home.furniture[index].rect.middle())
    else overlay.state?.pose.axle()
    else home.bounds.middle()
  scale = min(sketch.scale_to_fit(frame.columns, frame.rows, home.bounds), zoom.dot)
  var page = Sketch.new(frame.columns, frame.rows, scale, home.bounds, focus)

  doors = overlay.state?.doors else door.all_shut
  for each_door in home.doors { draw_arc(edit page, each_door) }
  for piece in home.furniture {
    page.outline(piece.rect.grown(-1).corners(), furniture_style)
  }

  for room in home.furniture.flat_map(piece => piece.knee_rooms) {
    page.shade(room.rect, knee_room_style)
  }

  draw_walls(edit page, home)
  for id in home.door_ids() {
    shown = home.doors[id]
    page.fill(if doors.is_open(id) { shown.open_leaf() } else { shown.shut_leaf() }, door_style)
  }

  draw_marks(edit page, plan, overlay)
  for piece in home.furniture { page.name(piece.rect, piece.name, furniture_style) }
  for room in home.rooms { page.name(room.floor, room.name, faint_style) }
  if overlay.state is some(state) and plan.course is some(course) {
    draw_chair(edit page, course.chair.outline, state.pose)
  }

  if overlay.held is some(index) {
    page.outline(home.furniture[index].rect.grown(-1).corners(), held_style)
    page.outline(home.furniture[index].rect.grown(-scale).corners(), held_style)
  }

  page.paint(edit frame)
}

fn draw_walls(edit page: Sketch, home: Home) {
  for room in home.rooms {
    around = room.floor.grown(drawn_wall)
    for wall in home.obstacles {
      if wall.kind is not :wall or not wall.rect.overlaps(around) { continue }
      [first, _, last, _] = wall.rect.corners()
      page.fill(plane.between(around.nearest_to(first), around.nearest_to(last)), wall_style)
    }
  }
}

// The edge of the floor that the door's swing takes up.
fn draw_arc(edit page: Sketch, swung: Door) {
  steps = 2 * swung.width / page.scale + 1
  for step in 1..=steps {
    angle = tau / 4.0 * F64(step) / F64(steps)
    along = (F64(swung.width) * angle.cos()).to_int_clamped(0, swung.width)
    into = (F64(swung.width) * angle.sin()).to_int_clamped(0, swung.width)
    page.dot(swung.locate(along, into), door_style)
  }

  for into in 0..swung.width by 2 * page.scale { page.dot(swung.locate(0, into), door_style) }
}

// The outline, with an arrowhead from the ends of the axle to the front, and a line across where
// the knees end.
fn draw_chair(edit page: Sketch, outline: Outline, pose: Pose) {
  page.outline(outline.corners().map(corner => pose.locate(corner)), chair_style)
  for side in [outline.aside, -outline.aside] {
    page.line(pose.locate(point(0, side)), pose.locate(point(outline.ahead, 0)), chair_style)
  }

  knees = outline.knees else return
  (left, right) = (point(knees.start, -outline.aside), point(knees.start, outline.aside))
  page.line(pose.locate(left), pose.locate(right), chair_style)
}

const arrows = ["→", "↓", "←", "↑"]

fn arrow_of(pose: Pose) -> Str { arrows[pose.heading * 4 / chair.heading_count] }

fn draw_marks(edit page: Sketch, plan: Plan, overlay: Overlay) {
  // The other shelves and spots would only be clutter during an errand.
  if overlay.goal is none {
    for shelf in plan.shelves {
      if page.shows(shelf.at) { page.mark(shelf.at, "*", held_style) }
    }

    for spot in plan.spots {
      if page.shows(spot.pose.axle()) {
        page.mark(spot.pose.axle(), arrow_of(spot.pose), chair_style)
      }
    }
  }

  for at in overlay.troubles {
    if page.shows(at) { page.mark(at, "!", trouble_style) }
  }

  if overlay.goal is some(goal) {
    page.mark(
      goal.position(),
      if goal is :spot(spot) { arrow_of(spot.pose) } else { "*" },
      goal_style,
    )
  }
}
