// The home: its rooms, doorways, doors and furniture, and the obstacles that they make.
import ./door { Door, DoorId, Doors, max_doors }
import ./hull { Hull, Place }
import ./length { cm }
import ./plane { Point, Rect, Side, between }

const outer_wall = 10 * cm

// A room or a doorway. Everywhere else is wall.
pub data Area { name: Text, floor: Rect }

// A piece with no height is too tall to reach over.
pub data Furniture { name: Text, rect: Rect, height: Int? = none }

pub table DoorwayProblem | message: Str {
  past_corner            | "it doesn't fit along that wall"
  no_room_beyond         | "no one room lies behind all of it (for a front door, add a porch)"
  no_wall                | "those rooms touch, so there's no wall between them"
}

// The gap in a room's wall that begins `offset` from the wall's north or west end, and goes through
// to the next room.
pub fn doorway(rooms: [Area], room: Rect, side: Side, offset: Int, width: Int) -> Rect {
  (along, outward) = (side.along(), side.outward)
  (start, face) = (room.extent(along).0 + offset, room.extent(outward).1)
  end = start + width
  if offset < 0 or end > room.extent(along).1 { fail DoorwayProblem.past_corner }

  behind = rooms.map(other => other.floor).filter(floor => {
    floor.extent(outward).1 > face and floor.extent(along).0 < end and floor.extent(along).1 > start
  })

  next = behind.min_by(floor => floor.extent(outward).0) else fail DoorwayProblem.no_room_beyond
  far_face = next.extent(outward).0
  if far_face <= face { fail DoorwayProblem.no_wall }
  if next.extent(along).0 > start or next.extent(along).1 < end {
    fail DoorwayProblem.no_room_beyond
  }

  between(
    along.times(start).plus(outward.times(face)),
    along.times(end).plus(outward.times(far_face)),
  )
}

pub type Kind = wall | furniture(Size) | shut_door(DoorId) | open_door(DoorId)

// `rect` is as it was measured. The chair has to clear `hull`, which is that rounded outward.
pub type Obstacle { pub readonly kind: Kind, pub readonly rect: Rect, pub readonly hull: Hull }
  claim every at: Place {
    if @rect.west <= at.x <= @rect.east and @rect.north <= at.y <= @rect.south {
      @hull.holds(at.x, at.y)
    }
  }

fn Obstacle.new(kind: Kind, rect: Rect) -> Obstacle {
  Obstacle { kind, rect, hull: hull.of_rect(rect.rounded_out()) }
}

pub fn Obstacle.is_present(self, doors: Doors) -> Bool {
  match @kind {
    :wall | :furniture(_) => true
    :shut_door(id) => doors.is_shut(id)
    :open_door(id) => doors.is_open(id)
  }
}

// The door that it's a leaf of.
pub fn Obstacle.door(self) -> DoorId? {
  match @kind {
    :wall | :furniture(_) => none
    :shut_door(id) | :open_door(id) => id
  }
}

pub type DoorList = List<Door> where it.size <= max_doors

pub type Home {
  pub readonly rooms: List<Area>,
  pub readonly doorways: List<Area>,
  pub readonly doors: DoorList,
  pub readonly furniture: List<Furniture>,
  // This takes in the outer walls.
  pub readonly bounds: Rect,
  pub readonly obstacles: List<Obstacle>,
}

pub fn Home.new(
  take rooms: List<Area>,
  take doorways: List<Area>,
  take doors: DoorList,
  take furniture: List<Furniture>,
) -> Home {
  var inside = rooms.first()?.floor else between(plane.origin, plane.origin)
  for room in rooms { inside = inside.joined(room.floor) }

  bounds = inside.grown(outer_wall)
  var walls: List<Rect> = [bounds]
  for area in rooms + doorways { walls = walls.flat_map(wall => wall.without(area.floor)) }

  var obstacles = walls.map(wall => Obstacle.new(:wall, wall))
  for index, piece in furniture { obstacles.push(Obstacle.new(:furniture(index), piece.rect)) }
  for id, each_door in doors {
    obstacles.push(Obstacle.new(:shut_door(u8(id)), each_door.shut_leaf()))
    obstacles.push(Obstacle.new(:open_door(u8(id)), each_door.open_leaf()))
  }

  Home { rooms, doorways, doors, furniture, bounds, obstacles }
}

pub fn Home.door_ids(self) -> List<DoorId> { List.filled_by(@doors.size, id => DoorId(id)) }

pub fn Home.area_at(self, at: Point) -> Area? {
  @rooms.first_where(room => room.floor.has(at))
    else @doorways.first_where(gap => gap.floor.has(at))
}

pub fn Home.has_floor_under(self, rect: Rect) -> Bool {
  rect.overlaps(@bounds)
    and not @obstacles.any(wall => wall.kind is :wall and wall.rect.overlaps(rect))
}

// A wall is named for the part of it that's nearest to `seen_from`.
pub fn Home.name_of(self, obstacle: Obstacle, seen_from: Point) -> Text {
  match obstacle.kind {
    :wall => @name_of_wall(obstacle.rect.nearest_to(seen_from), seen_from)
    :furniture(index) => "the {@furniture[index].name}"
    :shut_door(id) => "the shut {@doors[id].name}"
    :open_door(id) => "the open {@doors[id].name}"
  }
}

fn Home.name_of_wall(self, at: Point, seen_from: Point) -> Text {
  if @doorways.first_where(gap => gap.floor.grown(5 * cm).has(at)) is some(gap) {
    return "the frame of the {gap.name}"
  }

  beside = @rooms.filter(room => room.floor.has(at))
  room = beside.min_by(room => room.floor.nearest_to(seen_from).distance_to(seen_from))
    else return "a wall"
  side =
    Side.all.min_by(side => room.floor.extent(side.outward, at).1) else panic("a room has sides")
  "the {side.name} wall of the {room.name}"
}
