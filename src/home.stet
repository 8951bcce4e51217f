// The home: its rooms, doorways, doors and furniture, and the obstacles that they make.
import ./door { Door, DoorId, Doors, max_doors }
import ./fence { Fence }
import ./hull { Hull }
import ./length { cm, show }
import ./plane { Place, Point, Rect, Side, between }

const outer_wall = 10 * cm
const thickest_wall = 100 * cm

// A room or a doorway. Everywhere else is wall.
pub data Area { name: Text, floor: Rect }
  where floor.west < floor.east and floor.north < floor.south

// A part of a piece of furniture that's open from the floor up to `height`.
pub data KneeRoom { rect: Rect, height: Int }
  where rect.west < rect.east and rect.north < rect.south

// A piece with no height is too tall to reach over.
pub data Furniture { name: Text, rect: Rect, height: Int? = none, knee_rooms: List<KneeRoom> = [] }

// Whether there's knee room at a point that's higher than `height`.
pub spec fn Furniture.is_open_at(self, at: Place, height: Int) -> Bool {
  any room in @knee_rooms { room.height > height and room.rect.holds(at) }
}

// Whether a rectangle is part of the piece, and takes in none of that knee room.
pub spec fn Furniture.is_solid_over(self, part: Rect, height: Int) -> Bool {
  part.has_area() and part.is_within(@rect) and every room in @knee_rooms {
    if room.height > height { not part.overlaps(room.rect) }
  }
}

// Whether the parts make up all of the piece that's solid for knees this high, and no more.
pub spec fn Furniture.is_solid_as(self, parts: [Obstacle], height: Int) -> Bool {
  (every at: Place {
    if @rect.holds(at) and not @is_open_at(at, height) {
      any part in parts { part.rect.holds(at) }
    }
  }) and every part in parts { @is_solid_over(part.rect, height) }
}

pub type DoorwayProblem = past_corner | no_room_beyond | no_wall | too_thick(Int)

pub table DoorwayProblem.message(self) -> Text {
  :past_corner     => "it doesn't fit along that wall"
  :no_room_beyond  => "no one room lies behind all of it (for a front door, add a porch)"
  :no_wall         => "those rooms touch, so there's no wall between them"
  :too_thick(wall) => "the wall is {show(length.round_up(wall))} thick, and the limit is {show(thickest_wall)} (type a passage as a room)"
}

// Whether a gap goes through the wall from `room` to `next`, and no further. Rooms that are more
// than 100 cm apart don't share a wall.
pub spec fn is_gap_between(gap: Rect, room: Rect, side: Side, next: Rect) -> Bool {
  depth = if side is :east | :west { gap.east - gap.west } else { gap.south - gap.north }
  depth <= 100 * cm and match side {
    :east => gap.west == room.east and gap.east == next.west
    :west => gap.east == room.west and gap.west == next.east
    :south => gap.north == room.south and gap.south == next.north
    :north => gap.south == room.north and gap.north == next.south
  }
}

// Whether a gap is `width` wide, and begins `offset` from the north or west end of the wall.
pub spec fn is_gap_along(gap: Rect, room: Rect, side: Side, offset: Int, width: Int) -> Bool {
  match side {
    :east | :west => gap.north == room.north + offset and gap.south == gap.north + width
    :north | :south => gap.west == room.west + offset and gap.east == gap.west + width
  }
}

// Whether both ends of a gap are within the length of a room's wall.
spec fn is_gap_within(gap: Rect, room: Rect, side: Side) -> Bool {
  match side {
    :east | :west => room.north <= gap.north and gap.south <= room.south
    :north | :south => room.west <= gap.west and gap.east <= room.east
  }
}

// Whether a gap cuts through nothing but wall, with `room` before all of it and one room behind.
spec fn is_way_through(gap: Rect, room: Rect, side: Side, rooms: [Area]) -> Bool {
  gap.has_area()
    and is_gap_within(gap, room, side)
    and (every other in rooms { not gap.overlaps(other.floor) })
    and any next in rooms {
      is_gap_between(gap, room, side, next.floor) and is_gap_within(gap, next.floor, side)
    }
}

// The gap in a room's wall that begins `offset` from the wall's north or west end, and goes through
// to the next room.
pub fn doorway(rooms: [Area], room: Rect, side: Side, offset: Int, width: Int) -> Rect {
  require room.west < room.east and room.north < room.south and width > 0

  claim if succeeds {
    is_gap_along(result, room, side, offset, width)
      and any next in rooms { is_gap_between(result, room, side, next.floor) }
  }

  // A doorway is accepted just when it's a way through, whatever the order of the rooms.
  claim if succeeds { is_way_through(result, room, side, rooms) }
  claim every gap: Rect {
    if is_gap_along(gap, room, side, offset, width) and is_way_through(gap, room, side, rooms) {
      succeeds
    }
  }

  (along, outward) = (side.along(), side.outward)
  (start, face) = (room.extent(along).0 + offset, room.extent(outward).1)
  end = start + width
  if offset < 0 or end > room.extent(along).1 { fail DoorwayProblem.past_corner }

  behind = rooms.map(other => other.floor).filter(floor => {
    floor.extent(outward).1 > face and floor.extent(along).0 < end and floor.extent(along).1 > start
  })

  nearest = behind.min_by(floor => floor.extent(outward).0) else fail DoorwayProblem.no_room_beyond
  far_face = nearest.extent(outward).0
  if far_face <= face { fail DoorwayProblem.no_wall }

  // Rooms may overlap, so several can be that near.
  is_backed = behind.any(floor => {
    floor.extent(outward).0 == far_face
      and floor.extent(along).0 <= start
      and end <= floor.extent(along).1
  })

  if not is_backed { fail DoorwayProblem.no_room_beyond }
  if far_face - face > thickest_wall { fail DoorwayProblem.too_thick(far_face - face) }

  between(
    along.times(start).plus(outward.times(face)),
    along.times(end).plus(outward.times(far_face)),
  )
}

pub type Kind = wall | furniture(Size) | shut_door(DoorId) | open_door(DoorId)

// `rect` is as it was measured. The chair has to clear `hull`, which is that rounded outward.
pub type Obstacle { pub readonly kind: Kind, pub readonly rect: Rect, pub readonly hull: Hull }
  where rect.west < rect.east and rect.north < rect.south
  claim every at: Place {
    if @rect.holds(at) { @hull.holds(at.x, at.y) }
  }
  claim @hull.hugs(@rect)

fn Obstacle.new(kind: Kind, rect: Rect) -> Obstacle {
  claim result.kind == kind and result.rect == rect

  rounded = rect.rounded_out()

  // Rounding moves each side out by less than a millimetre.
  prove every fence: Fence {
    if fence.has_behind(rect) { fence.loosened().has_behind(rounded) }
  }

  Obstacle { kind, rect, hull: hull.of_rect(rounded) }
}

pub fn Obstacle.is_present(self, doors: Doors) -> Bool {
  // The claims about clearance and about room both rest on this.
  claim if @kind is :wall | :furniture(_) { result }
  claim if @kind is :shut_door(id) { result == doors.is_shut(id) }
  claim if @kind is :open_door(id) { result == doors.is_open(id) }

  match @kind {
    :wall | :furniture(_) => true
    :shut_door(id) => doors.is_shut(id)
    :open_door(id) => doors.is_open(id)
  }
}

// The door that it's a leaf of.
pub fn Obstacle.door(self) -> DoorId? {
  claim every id: DoorId {
    (result == some(id)) == (@kind == :shut_door(id) or @kind == :open_door(id))
  }

  match @kind {
    :wall | :furniture(_) => none
    :shut_door(id) | :open_door(id) => id
  }
}

pub type DoorList = List<Door> where it.size <= max_doors

pub type Home {
  pub readonly rooms: List<Area>,
  pub readonly doorways: List<Area>,
  pub readonly doors: DoorList,
  pub readonly furniture: List<Furniture>,
  // This takes in the outer walls.
  pub readonly bounds: Rect,
  pub readonly obstacles: List<Obstacle>,
}
  // **Nothing is left out.** Every point of a wall, a piece or a door leaf is in an obstacle.
  claim every room in @rooms { is_walled_in(room.floor, @bounds) }
  claim has_every_wall(@obstacles, @bounds, @rooms + @doorways)
  claim has_every_piece(@obstacles, @furniture)
  claim has_every_leaf(@obstacles, @doors)

  // **Nothing is made up.** No obstacle is any more than one of those.
  claim every obstacle in @obstacles {
    is_real(obstacle, @bounds, @rooms + @doorways, @furniture, @doors)
  }

spec fn is_walled_in(floor: Rect, bounds: Rect) -> Bool {
  bounds.west + outer_wall <= floor.west
    and floor.east <= bounds.east - outer_wall
    and bounds.north + outer_wall <= floor.north
    and floor.south <= bounds.south - outer_wall
}

spec fn is_wall(at: Place, bounds: Rect, areas: [Area]) -> Bool {
  bounds.holds(at) and every area in areas { not area.floor.holds(at) }
}

spec fn is_off_the_floor(wall: Rect, bounds: Rect, areas: [Area]) -> Bool {
  wall.has_area()
    and wall.is_within(bounds)
    and every area in areas { not wall.overlaps(area.floor) }
}

spec fn has_every_wall(obstacles: [Obstacle], bounds: Rect, areas: [Area]) -> Bool {
  opaque
  every at: Place {
    if is_wall(at, bounds, areas) {
      any obstacle in obstacles { obstacle.kind is :wall and obstacle.rect.holds(at) }
    }
  }
}

spec fn has_every_piece(obstacles: [Obstacle], furniture: [Furniture]) -> Bool {
  opaque
  every index, piece in furniture {
    any obstacle in obstacles {
      obstacle.kind is :furniture(listed) and listed == index and obstacle.rect == piece.rect
    }
  }
}

// `is_real` says where each of these is.
spec fn has_every_leaf(obstacles: [Obstacle], doors: [Door]) -> Bool {
  opaque
  every id in 0..doors.size {
    (any obstacle in obstacles { obstacle.kind is :shut_door(listed) and listed == id })
      and any obstacle in obstacles { obstacle.kind is :open_door(listed) and listed == id }
  }
}

spec fn is_real(
  obstacle: Obstacle,
  bounds: Rect,
  areas: [Area],
  furniture: [Furniture],
  doors: [Door],
) -> Bool {
  opaque
  match obstacle.kind {
    :wall => is_off_the_floor(obstacle.rect, bounds, areas)
    :furniture(index) => index < furniture.size and obstacle.rect == furniture[index].rect
    :shut_door(id) => id < doors.size
      and every at: Place { obstacle.rect.holds(at) == doors[id].is_shut_over(at) }
    :open_door(id) => id < doors.size
      and every at: Place { obstacle.rect.holds(at) == doors[id].is_open_over(at) }
  }
}

pub fn Home.new(
  take rooms: List<Area>,
  take doorways: List<Area>,
  take doors: DoorList,
  take furniture: List<Furniture>,
) -> Home {
  claim result.rooms == old rooms and result.doorways == old doorways
  claim result.doors == old doors and result.furniture == old furniture

  var inside = rooms.first()?.floor else between(plane.origin, plane.origin)
  for room in rooms { inside = inside.joined(room.floor) }

  bounds = inside.grown(outer_wall)
  var obstacles = walls_around(rooms + doorways, bounds).map(wall => Obstacle.new(:wall, wall))
  for index, piece in furniture { obstacles.push(Obstacle.new(:furniture(index), piece.rect)) }
  for id, each_door in doors {
    obstacles.push(Obstacle.new(:shut_door(u8(id)), each_door.shut_leaf()))
    obstacles.push(Obstacle.new(:open_door(u8(id)), each_door.open_leaf()))
  }

  Home { rooms, doorways, doors, furniture, bounds, obstacles }
}

// What's left of `bounds` when each floor is cut out of it.
fn walls_around(areas: [Area], bounds: Rect) -> List<Rect> {
  claim every at: Place {
    if is_wall(at, bounds, areas) {
      any wall in result { wall.holds(at) }
    }
  }

  claim if bounds.has_area() {
    every wall in result { is_off_the_floor(wall, bounds, areas) }
  }

  var walls: List<Rect> = [bounds]
  for area in areas { walls = walls.flat_map(wall => wall.without(area.floor)) }

  walls
}

// What's in the way of knees this high: the piece without the knee room that's higher. That's cut
// out before anything is rounded, so no sliver is left between knee rooms that touch.
pub fn Home.solid_parts(self, index: Size, height: Int) -> List<Obstacle> {
  require index < @furniture.size

  claim @furniture[index].is_solid_as(result, height)

  piece = @furniture[index]
  var parts: List<Rect> = [piece.rect]
  for done, room in piece.knee_rooms {
    invariant every at: Place {
      if piece.rect.holds(at) and not piece.is_open_at(at, height) {
        any part in parts { part.holds(at) }
      }
    }

    invariant every part in parts {
      part.is_within(piece.rect)
        and (if piece.rect.has_area() { part.has_area() })
        and every cut in piece.knee_rooms[..done] {
          if cut.height > height { not part.overlaps(cut.rect) }
        }
    }

    if room.height > height { parts = parts.flat_map(part => part.without(room.rect)) }
  }

  parts.map(part => Obstacle.new(:furniture(index), part))
}

pub fn Home.door_ids(self) -> List<DoorId> { List.filled_by(@doors.size, id => DoorId(id)) }

pub fn Home.area_at(self, at: Point) -> Area? {
  @rooms.first_where(room => room.floor.has(at))
    else @doorways.first_where(gap => gap.floor.has(at))
}

pub fn Home.has_floor_under(self, rect: Rect) -> Bool {
  rect.overlaps(@bounds)
    and not @obstacles.any(wall => wall.kind is :wall and wall.rect.overlaps(rect))
}

// An obstacle as a person tells it from the others. One wall may be made of several obstacles, and
// one obstacle may be a wall of several rooms. The numbers are positions in the home's lists.
pub type Landmark =
  | wall(room: Size, Side)
  | frame(doorway: Size)
  | other_wall
  | furniture(Size)
  | shut_door(DoorId)
  | open_door(DoorId)

// A wall is known by the part of it that's nearest to `seen_from`.
pub fn Home.landmark_of(self, obstacle: Obstacle, seen_from: Point) -> Landmark {
  match obstacle.kind {
    :wall => @wall_at(obstacle.rect.nearest_to(seen_from), seen_from)
    :furniture(index) => :furniture(index)
    :shut_door(id) => :shut_door(id)
    :open_door(id) => :open_door(id)
  }
}

fn Home.wall_at(self, at: Point, seen_from: Point) -> Landmark {
  if @doorways.find_where(gap => gap.floor.grown(5 * cm).has(at)) is some(index) {
    return :frame(index)
  }

  beside = List.filled_by(@rooms.size, index => index).filter(index => @rooms[index].floor.has(at))
  room = beside.min_by(index => @rooms[index].floor.nearest_to(seen_from).distance_to(seen_from))
    else return :other_wall
  side = Side.all.min_by(side => @rooms[room].floor.extent(side.outward, at).1)
    else panic("a room has sides")
  :wall(room, side)
}

pub fn Home.name_of(self, obstacle: Obstacle, seen_from: Point) -> Text {
  @name_of_landmark(@landmark_of(obstacle, seen_from))
}

fn Home.name_of_landmark(self, landmark: Landmark) -> Text {
  match landmark {
    :wall(room, side) => "the {side.name} wall of the {@rooms[room].name}"
    :frame(index) => "the frame of the {@doorways[index].name}"
    :other_wall => "a wall"
    :furniture(index) => "the {@furniture[index].name}"
    :shut_door(id) => "the shut {@doors[id].name}"
    :open_door(id) => "the open {@doors[id].name}"
  }
}
