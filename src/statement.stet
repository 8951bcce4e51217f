// What one line of a plan says, before its names are looked up.
import ./chair { Extent, Knees, Outline, largest_part }
import ./course { Reach }
import ./length { cm, longest }
import ./plane { Point, Side, origin, point }
import ./words { Words, mistake }

const usual_handle_height = 100 * cm

pub table Form | pattern: Str {
  chair        | "chair width W length L axle FROM-BACK [knees LENGTH height H]"
  reach        | "reach FROM-MIDDLE low HEIGHT high HEIGHT"
  margin       | "margin GAP"
  room         | "room NAME at X Y size W D"
  door         | "door NAME in ROOM SIDE at N width W hinge SIDE swings in|out [handle HEIGHT]"
  opening      | "opening NAME in ROOM SIDE at N width W"
  furniture    | "furniture NAME in ROOM at X Y size W D [height H]"
  kneeroom     | "kneeroom under FURNITURE at X Y size W D height H"
  shelf        | "shelf NAME in ROOM|on FURNITURE at X Y height H"
  spot         | "spot NAME in ROOM at X Y facing SIDE"
  errand       | "errand NAME from SPOT to SHELF|SPOT"
}

pub table Form.hint(self) -> Str {
  :chair     => "Measure over hands, feet and bags. The axle is the drive wheels'. Knees: that much of the front, with the rider and any armrests, is no higher than H."
  :reach     => "How far a hand gets from the middle of the chair, and between which heights."
  :margin    => "Any gap that's narrower than this is tight. It's 5 cm if you don't say."
  :room      => "X Y is its north-west corner, and W D its inside size, east and then south. Leave a gap between rooms for the wall."
  :door      => "N is from the north or west end of that wall. The width is inside the frame, and \"in\" means into ROOM."
  :opening   => "A doorway with no door. N is from the north or west end of that wall."
  :furniture => "X Y is from the room's north-west corner. Give a height to reach over it."
  :kneeroom  => "The part that's open from the floor. X Y is from the piece's north-west corner. Measure inside legs and pipes, and H up to the lowest rail or drawer."
  :shelf     => "Anything to reach for. X Y is from the north-west corner of what it's in or on."
  :spot      => "A place to start or stop. X Y is the middle of the axle, from the room's north-west corner."
  :errand    => "Something to do each day, from a spot to a shelf or to another spot."
}

pub data Hanging { hinge: Side, swings_in: Bool, handle_height: Int }

pub data Doorway { name: Text, room: Text, side: Side, offset: Int, width: Int, hanging: Hanging? }

// How far something runs east, and then south.
pub type Dimensions = Point where it.x > 0 and it.y > 0

pub type QuarterTurns = Int where 0 <= it < 4

// A shift is in whole centimetres.
pub type Shift = Int where -longest / cm <= it <= longest / cm

// How a piece of furniture has been moved from where it was measured. It turns clockwise, and keeps
// its north-west corner in place.
pub data Placement { turns: QuarterTurns = 0, east: Shift = 0, south: Shift = 0 }

// `measured_end` and `placed_end` are where its placement begins and ends in the line.
pub data Piece {
  name: Text,
  room: Text,
  at: Point,
  size: Dimensions,
  height: Int?,
  placement: Placement,
  measured_end: Size,
  placed_end: Size,
}

pub type Support = room(Text) | furniture(Text)

pub type Statement =
  | nothing
  | chair(Outline)
  | reach(Reach)
  | margin(Extent)
  | room(name: Text, at: Point, size: Dimensions)
  | doorway(Doorway)
  | furniture(Piece)
  | knee_room(piece: Text, at: Point, size: Dimensions, height: Int)
  | shelf(name: Text, support: Support, at: Point, height: Int)
  | spot(name: Text, room: Text, at: Point, facing: Side)
  | errand(name: Text, from: Text, to: Text)

pub fn parse(line: Str) -> Statement {
  var reader = Words.new(line)
  if reader.is_finished() { return :nothing }

  form = reader.read("one of {Form.all.map(known => known.name).join(", ")}", Form.from_name)
  statement: Statement = match form {
    :chair => :chair(read_chair(edit reader))
    :reach => :reach(read_reach(edit reader))
    :margin => :margin(length.round_up(reader.length_between("margin", 0, largest_part)))
    :room => :room(reader.name(), read_position(edit reader), read_size(edit reader))
    :door => :doorway(read_doorway(edit reader, has_door: true))
    :opening => :doorway(read_doorway(edit reader, has_door: false))
    :furniture => :furniture(read_piece(edit reader, line.size))
    :kneeroom => :knee_room(
      name_after(edit reader, "under"),
      read_position(edit reader),
      read_size(edit reader),
      reader.measurement("height", 0, longest),
    )
    :shelf => :shelf(
      reader.name(),
      if reader.accept("on") {
        :furniture(reader.name())
      } else {
        :room(name_after(edit reader, "in"))
      },
      read_position(edit reader),
      reader.measurement("height", 0, longest),
    )
    :spot => {
      (name, room, at) = (reader.name(), name_after(edit reader, "in"), read_position(edit reader))
      reader.keyword("facing")
      :spot(name, room, at, reader.side())
    }
    :errand =>
      :errand(reader.name(), name_after(edit reader, "from"), name_after(edit reader, "to"))
  }

  reader.finish()
  statement
}

fn name_after(edit reader: Words, keyword: Str) -> Text {
  reader.keyword(keyword)
  reader.name()
}

fn read_position(edit reader: Words) -> Point {
  reader.keyword("at")
  reader.point()
}

fn read_size(edit reader: Words) -> Dimensions {
  width = reader.measurement("size", length.mm, longest)
  point(width, reader.length_between("size", length.mm, longest))
}

fn read_chair(edit reader: Words) -> Outline {
  width = reader.measurement("width", length.mm, largest_part)
  full_length = reader.measurement("length", length.mm, largest_part)
  axle = reader.measurement("axle", 0, full_length)
  outline = Outline.measured(width, full_length, axle)
  if not reader.accept("knees") { return outline }

  knee_length = reader.length_between("knees' length", 0, full_length / 2)
  height = reader.measurement("height", 0, largest_part)
  Outline { ..outline, knees: Knees.measured(full_length - axle, knee_length, height) }
}

fn read_reach(edit reader: Words) -> Reach {
  radius = reader.length_between("reach", 0, largest_part)
  lowest = reader.measurement("low", 0, largest_part)
  Reach.measured(radius, lowest, reader.measurement("high", lowest, largest_part))
}

fn read_doorway(edit reader: Words, has_door: Bool) -> Doorway {
  (name, room, side) = (reader.name(), name_after(edit reader, "in"), reader.side())
  offset = reader.measurement("at", 0, longest)
  width = reader.measurement("width", length.mm, if has_door { largest_part } else { longest })
  hanging = if has_door { some(read_hanging(edit reader, side)) } else { none }
  Doorway { name, room, side, offset, width, hanging }
}

fn read_hanging(edit reader: Words, wall: Side) -> Hanging {
  reader.keyword("hinge")
  hinge = reader.side()
  if hinge.outward.dot(wall.outward) != 0 {
    fail mistake("a door in the {wall.name} wall has no {hinge.name} end for its hinge")
  }

  reader.keyword("swings")
  swings_in = reader.accept("in")
  if not swings_in and not reader.accept("out") { fail reader.expected("\"in\" or \"out\"") }

  handle_height = if reader.accept("handle") {
    reader.length_between("handle's height", 0, longest)
  } else {
    usual_handle_height
  }

  Hanging { hinge, swings_in, handle_height }
}

fn read_piece(edit reader: Words, line_size: Size) -> Piece {
  (name, room) = (reader.name(), name_after(edit reader, "in"))
  (at, size) = (read_position(edit reader), read_size(edit reader))
  height = if reader.accept("height") {
    some(reader.length_between("height", 0, longest))
  } else {
    none
  }

  measured_end = line_size - reader.rest.size
  var placement = Placement {}
  if reader.accept("turned") {
    placement.turns = reader.read("90, 180 or 270", quarter_turns)
  }

  if reader.accept("shifted") {
    placement.east = read_shift(edit reader)
    placement.south = read_shift(edit reader)
  }

  placed_end = line_size - reader.rest.size
  Piece { name, room, at, size, height, placement, measured_end, placed_end }
}

table quarter_turns(degrees: Str) -> QuarterTurns? {
  "90"  => 1
  "180" => 2
  "270" => 3
  else  => none
}

fn read_shift(edit reader: Words) -> Shift {
  reader.read("a whole number of centimetres", word => Shift.of(try word.to_int()))
}

// The piece's line with another placement. Its measurements and its comment stay as they were
// typed.
pub fn Piece.line_with(self, line: Str, placement: Placement) -> Text {
  claim result.starts_with(line[..@measured_end]) and result.ends_with(line[@placed_end..])

  var words = ""
  if placement.turns != 0 { words.add(" turned {placement.turns * 90}") }
  if (placement.east, placement.south) != (0, 0) {
    words.add(" shifted {placement.east} {placement.south}")
  }

  line[..@measured_end] + words + line[@placed_end..]
}

// This is empty for a piece that's where it was measured.
pub fn Placement.describe(self) -> Text {
  var parts = List<Text>()
  if @turns != 0 { parts.push("turned {@turns * 90} degrees clockwise") }
  if @east != 0 {
    parts.push("{@east.abs()} cm {if @east > 0 { "east" } else { "west" }}")
  }

  if @south != 0 {
    parts.push("{@south.abs()} cm {if @south > 0 { "south" } else { "north" }}")
  }

  parts.join(", ")
}
