// Works out what the knees have to do with a tight spot or a refusal. This only chooses the words,
// as the course has already judged the move.
import ./chair { Chair, Motion, Outline, Stance, Sweep, heading_count }
import ./course { Course, least_gap }
import ./home { Obstacle }
import ./hull
import ./length { show }
import ./plane { Rect }

// With no motion, the chair stands still.
pub data Passage { stance: Stance, motion: Motion? = none }

fn Passage.floor_of(self, moved: Chair) -> read Sweep {
  motion = @motion else return moved.footprint(@stance.heading)
  moved.sweep(@stance.heading, motion)
}

pub fn Passage.gap_to(self, course: Course, obstacle: Obstacle) -> Size {
  course.gap_to(obstacle, @stance.axle, @floor_of(course.chair), @floor_of(course.body))
}

fn Passage.touches(self, moved: Chair, parts: [Obstacle]) -> Bool {
  least_gap(@floor_of(moved), @stance.axle, parts, 1) == 0
}

// How near the knees alone come to any of the parts, up to `enough`. They're shaped like the body
// of a chair that faces the other way.
fn Passage.gap_of_knees(self, whole: Outline, parts: [Obstacle], enough: Size) -> Size {
  turned = Outline { ahead: -whole.body().ahead, behind: whole.ahead, aside: whole.aside }
  reversed = Passage {
    stance: Stance { ..@stance, heading: (@stance.heading + heading_count / 2) % heading_count },
    motion: match @motion {
      some(:forward) => :back
      some(:back) => :forward
      else => @motion
    },
  }

  least_gap(reversed.floor_of(Chair.new(turned)), @stance.axle, parts, enough)
}

// Whether the knees are inside the obstacle's knee room, and come within `gap` of it, which is as
// near as the chair comes.
pub fn are_nearest(course: Course, passage: Passage, obstacle: Obstacle, gap: Size) -> Bool {
  :furniture(index) = obstacle.kind else return false
  (outline, axle) = (course.chair.outline, passage.stance.axle)
  is_inside = course.home.furniture[index].knee_rooms.any(room => {
    room.height > outline.knee_height()
      and passage.floor_of(course.chair).gap(axle, hull.of_rect(room.rect), 1) == 0
  })

  if not is_inside { return false }
  if passage.floor_of(course.body).gap(axle, obstacle.hull, gap + 1) > gap { return true }

  // The rest of the chair is that near too.
  passage.gap_of_knees(outline, course.home.solid_parts(index, outline.knee_height()), gap + 1)
    <= gap
}

// What the chair comes near, within `gap`: the obstacle, or the solid part of it that's by the
// knees.
pub fn part_at_fault(course: Course, passage: Passage, obstacle: Obstacle, gap: Size) -> Rect {
  :furniture(index) = obstacle.kind else return obstacle.rect
  if not are_nearest(course, passage, obstacle, gap) { return obstacle.rect }

  (whole, axle) = (passage.floor_of(course.chair), passage.stance.axle)
  solid = course.home.solid_parts(index, course.chair.outline.knee_height())
  nearest = solid.min_by(part => whole.gap(axle, part.hull, gap + 1))
    else panic("the knees are near something solid")
  nearest.rect
}

// The heights of a piece's knee rooms that are too low, with the highest first.
fn low_heights(course: Course, index: Size) -> List<Int> {
  heights = course.home.furniture[index].knee_rooms.map(room => room.height)
  heights
    .filter(height => height <= course.chair.outline.knee_height())
    .sorted_by(height => -height)
}

// Whether the chair touches a piece that has knee room.
pub fn is_touching(course: Course, passage: Passage, obstacle: Obstacle) -> Bool {
  :furniture(index) = obstacle.kind else return false
  (whole, body) = (passage.floor_of(course.chair), passage.floor_of(course.body))
  not course.home.furniture[index].knee_rooms.is_empty()
    and course.gap_with_knees_under(obstacle, passage.stance.axle, whole, body) == 0
}

// If the chair only touches the obstacle because its knee room is too low, this is the height of
// the lowest that the knees would be under.
pub fn low_room_over(course: Course, passage: Passage, obstacle: Obstacle) -> Int? {
  :furniture(index) = obstacle.kind else return none
  if passage.touches(course.body, [obstacle]) or not is_touching(course, passage, obstacle) {
    return none
  }

  low_heights(course, index).first_where(height => {
    not passage.touches(course.chair, course.home.solid_parts(index, height - 1))
  })
}

// The height of a piece's highest knee room that's too low. One that's covered by knee room that's
// high enough doesn't count.
pub fn low_room_under(course: Course, index: Size) -> Int? {
  solid = course.home.solid_parts(index, course.chair.outline.knee_height())
  rooms = course.home.furniture[index].knee_rooms
  rooms
    .filter(room => solid.any(part => part.rect.overlaps(room.rect)))
    .map(room => room.height)
    .max()
}

// Gives both heights.
pub fn too_low(course: Course, room_height: Int) -> Text {
  "too low ({show(room_height)}, for knees {show(course.chair.outline.knee_height())} high)"
}
