// Shapes and states in centimetres, which several modules' tests share.
import ./chair
import ./course { State }
import ./door
import ./length { cm }
import ./plane { Rect, Side, point }

pub fn rect(x: Int, y: Int, width: Int, depth: Int) -> Rect {
  plane.between(point(x * cm, y * cm), point((x + width) * cm, (y + depth) * cm))
}

// The chair with its axle there, and every door shut.
pub fn at(x: Int, y: Int, facing: Side) -> State {
  pose = chair.pose_near(point(x * cm, y * cm), chair.heading_toward(facing))
  State { pose, doors: door.all_shut }
}
