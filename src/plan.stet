// A plan: the lines that were typed, and the home, chair and errands that they describe.
//
// A line with a mistake is kept, so that a plan can be mended in any order. Nothing can be driven
// until every line is right, since the one that's wrong might be an obstacle.
part proofs/plan

import ./chair { Chair, Extent, Outline }
import ./course { Course, Errand, Goal, Reach, Shelf, Spot }
import ./door { Door, max_doors }
import ./home { Area, Furniture, Home, KneeRoom }
import ./length { cm, show }
import ./plane { Point, Rect, between, point }
import ./statement { Doorway, Piece, Placement, Statement, Support }
import ./words { mistake }

const usual_margin = 5 * cm

pub type Plan {
  pub readonly lines: List<Text>,
  // By the line's position.
  pub readonly mistakes: Map<Size, Text>,
  pub readonly home: Home,
  // Each piece of the home's furniture, and its line's position.
  pub readonly pieces: List<(Size, Piece)>,
  pub readonly shelves: List<Shelf>,
  pub readonly spots: List<Spot>,
  pub readonly errands: List<Errand>,
  // This is none while there's a mistake, or the chair or the reach is missing.
  pub readonly course: Course?,
}
  // **As typed.** What's driven has all that each line says, and no floor or obstacle besides.
  claim if @course is some(course) {
    driven = contents_of(course, @pieces, @shelves, @spots, @errands)
    identical(course.home, @home)
      and (every line in @lines { is_heeded(line, driven) })
      and is_only_from(@lines, driven)
  }

pub fn Plan.from_text(text: Str) -> Plan {
  Plan.new(text.trim_prefix("\u{feff}").lines().map(line => Text(line)))
}

pub fn Plan.text(self) -> Text { @lines.map(line => line + "\n").join("") }

pub fn Plan.new(take lines: List<Text>) -> Plan {
  claim result.lines == old lines

  var mistakes = Map<Size, Text>()
  statements = read_statements(lines, edit mistakes)
  draft = Draft.of(statements, edit mistakes)
  spec drafted = draft.contents()
  home = Home.new(draft.rooms, draft.doorways, draft.doors, draft.furniture)
  for position, (index, _) in draft.pieces {
    if not home.has_floor_under(home.furniture[position].rect) {
      mistakes[index] = "it goes into a wall"
    }
  }

  course = if mistakes.is_empty()
      and draft.outline is some(outline)
      and draft.reach is some(reach) {
    some(Course.new(home, Chair.new(outline), reach, draft.margin else usual_margin))
  } else {
    none
  }

  if course is some(made) {
    spec driven = Contents { ..drafted, margin: made.margin }
    prove every said: Statement {
      if drafted.has(said) { driven.has(said) }
    }

    prove driven.is_within(statements)
    proof all_are_heeded(lines, statements, driven)
  }

  Plan {
    lines,
    mistakes,
    home,
    pieces: draft.pieces,
    shelves: draft.shelves,
    spots: draft.spots,
    errands: draft.errands,
    course,
  }
}

// What each line says, and its position.
fn read_statements(lines: [Text], edit mistakes: Map<Size, Text>) -> List<(Size, Statement)> {
  claim if mistakes.is_empty() {
    every line in lines {
      any entry in result { says(line, entry.1) }
    }
  }

  claim every entry in result {
    any line in lines { says(line, entry.1) }
  }

  var statements = List<(Size, Statement)>()
  for index, line in lines {
    statements.push((index, statement.parse(line))) catch e { mistakes[index] = e.message }
  }

  statements
}

// What has to be done before the plan can be driven.
pub fn Plan.lack(self) -> Text? {
  if @mistakes.keys().min() is some(index) { return "Line {index + 1}: {@mistakes[index]}." }
  if @course is none { return "The plan needs a chair line and a reach line." }
  if @errands.is_empty() {
    "The plan needs a room, a spot to start from, and an errand."
  } else {
    none
  }
}

// A statement names only those of earlier stages, so the lines can come in any order.
table stage_of(said: Statement) -> Int {
  :nothing or :chair(_) or :reach(_) or :margin(_) or :room(_, _, _) => 0
  :doorway(_) or :furniture(_) => 1
  :knee_room(_, _, _, _) or :shelf(_, _, _, _) or :spot(_, _, _, _) => 2
  :errand(_, _, _)             => 3
}

type Draft {
  outline: Outline? = none,
  reach: Reach? = none,
  margin: Extent? = none,
  rooms: List<Area> = [],
  doorways: List<Area> = [],
  doors: List<Door> = [],
  furniture: List<Furniture> = [],
  pieces: List<(Size, Piece)> = [],
  shelves: List<Shelf> = [],
  spots: List<Spot> = [],
  errands: List<Errand> = [],
}
  claim @pieces.size == @furniture.size
  claim every index, listed in @pieces { listed.1.name == @furniture[index].name }

fn Draft.of(statements: [(Size, Statement)], edit mistakes: Map<Size, Text>) -> Draft {
  claim if mistakes.is_empty() {
    (old mistakes).is_empty() and every entry in statements { result.contents().has(entry.1) }
  }

  claim result.contents().is_within(statements)

  var draft = Draft {}
  staged = statements.sorted_by(((_, said)) => stage_of(said))
  for done, (index, said) in staged {
    invariant if mistakes.is_empty() {
      (old mistakes).is_empty() and every entry in staged[..done] { draft.contents().has(entry.1) }
    }

    draft.add(index, said) catch e { mistakes[index] = e.message }
  }

  draft
}

fn Draft.add(edit self, index: Size, said: Statement) {
  claim if succeeds { @contents().has(said) }
  claim every earlier: Statement {
    if (old self).contents().has(earlier) { @contents().has(earlier) }
  }

  claim every all: List<(Size, Statement)> {
    if all.has((index, said)) and (old self).contents().is_within(all) {
      @contents().is_within(all)
    }
  }

  match said {
    :nothing => {}
    :chair(outline) => set_once(edit @outline, outline, "chair")
    :reach(reach) => set_once(edit @reach, reach, "reach")
    :margin(margin) => set_once(edit @margin, margin, "margin")
    :room(name, at, size) => {
      refuse_repeat(@rooms.any(room => room.name == name), name)
      @rooms.push(Area { name, floor: between(at, at.plus(size)) })
    }
    :doorway(doorway) => @add_doorway(doorway)
    :furniture(piece) => @add_piece(index, piece)
    :knee_room(name, at, size, height) => @add_knee_room(name, at, size, height)
    :shelf(name, support, at, height) => {
      refuse_repeat(@goal(name) is not none, name)
      piece = if support is :furniture(on) { some(@piece_named(on)) } else { none }
      @shelves.push(Shelf { name, at: @shelf_position(support, at, height), height, piece })
    }
    :spot(name, room, at, facing) => {
      refuse_repeat(@goal(name) is not none, name)
      typed = @position_in(room, at)
      @spots.push(Spot { name, typed, pose: chair.pose_near(typed, chair.heading_toward(facing)) })
    }
    :errand(name, from, to) => {
      refuse_repeat(@errands.any(errand => errand.name == name), name)
      some(:spot(start)) = @goal(from) else fail unknown("spot", from)
      @errands.push(Errand { name, start, goal: @goal(to) else fail unknown("shelf or spot", to) })
    }
  }
}

fn set_once<T: Owned>(edit slot: T?, take value: T, what: Str) {
  if slot is not none { fail mistake("an earlier line gives the {what}") }
  slot = value
}

fn refuse_repeat(is_taken: Bool, name: Str) {
  if is_taken { fail mistake("an earlier line has the name \"{name}\"") }
}

fn unknown(what: Str, name: Str) -> words.Mistake { mistake("there's no {what} named \"{name}\"") }

fn Draft.floor_of(self, name: Str) -> Rect {
  (@rooms.first_where(room => room.name == name) else fail unknown("room", name)).floor
}

// Its position among the pieces, and so in the furniture.
fn Draft.piece_named(self, name: Str) -> Size {
  @pieces.find_where(((_, piece)) => piece.name == name) else fail unknown("furniture", name)
}

fn Draft.goal(self, name: Str) -> Goal? {
  if @spots.first_where(spot => spot.name == name) is some(spot) { return :spot(spot) }
  :shelf(try @shelves.first_where(shelf => shelf.name == name))
}

fn Draft.position_in(self, room: Str, at: Point) -> Point {
  floor = @floor_of(room)
  position = floor.corner().plus(at)
  if not floor.has(position) { fail mistake("it's outside the {room}") }
  position
}

fn Draft.add_doorway(edit self, doorway: Doorway) {
  refuse_repeat(@doorways.any(other => other.name == doorway.name), doorway.name)
  room = @floor_of(doorway.room)
  floor = home.doorway(@rooms, room, doorway.side, doorway.offset, doorway.width) catch problem {
    fail mistake(problem.message())
  }

  if doorway.hanging is some(hanging) {
    if @doors.size == max_doors { fail mistake("a plan can have {max_doors} doors at most") }
    into = doorway.side.outward.times(if hanging.swings_in { -1 } else { 1 })
    @doors.push(Door.hung(doorway.name, floor, hanging.hinge.outward, into, hanging.handle_height))
  }

  @doorways.push(Area { name: doorway.name, floor })
}

fn Draft.add_piece(edit self, index: Size, piece: Piece) {
  refuse_repeat(@furniture.any(other => other.name == piece.name), piece.name)
  rect = between(@place(piece, plane.origin), @place(piece, piece.size))
  @furniture.push(Furniture { name: piece.name, rect, height: piece.height })
  @pieces.push((index, piece))
}

fn Draft.add_knee_room(edit self, name: Str, at: Point, size: Point, height: Int) {
  index = @piece_named(name)
  (_, piece) = @pieces[index]
  (outline, far_corner) = (between(plane.origin, piece.size), at.plus(size))
  if not (outline.has(at) and outline.has(far_corner)) {
    fail mistake("it sticks out of the {name}")
  }

  if piece.height is some(top) and top <= height {
    fail mistake("it has to be lower than the {name}, which is {show(top)} high")
  }

  if @outline is some(Outline { knees: none, .. }) {
    fail mistake("the chair has no knees, so add \"knees LENGTH height H\" to its line")
  }

  rect = between(@place(piece, at), @place(piece, far_corner))
  @furniture[index].knee_rooms.push(KneeRoom { rect, height: length.round_down(height) })
}

// Where a point of a piece is, now that the piece has been turned and shifted.
fn Draft.place(self, piece: Piece, at: Point) -> Point {
  var size = piece.size, turned = at
  for _ in 0..piece.placement.turns {
    (size, turned) = (point(size.y, size.x), point(size.y - turned.y, turned.x))
  }

  shift = point(piece.placement.east, piece.placement.south).times(cm)
  @floor_of(piece.room).corner().plus(piece.at).plus(shift).plus(turned)
}

fn Draft.shelf_position(self, support: Support, at: Point, height: Int) -> Point {
  match support {
    :room(name) => @position_in(name, at)
    :furniture(name) => {
      (_, piece) = @pieces[@piece_named(name)]
      outline = between(plane.origin, piece.size)
      if not outline.has(at) { fail mistake("it's outside the {name}") }

      is_on_top = piece.height is some(top) and top <= height
      if not is_on_top and outline.grown(-1).has(at) {
        fail mistake("it's shut inside the {name}, so put it on top or at the front edge")
      }

      @place(piece, at)
    }
  }
}

// The plan with one piece of furniture somewhere else, which may be in a wall.
pub fn Plan.with_placement(self, piece_index: Size, placement: Placement) -> Plan {
  require piece_index < @pieces.size and @pieces[piece_index].0 < @lines.size

  // Only the piece's own line changes, and `line_with` says how little.
  claim {
    (index, piece) = @pieces[piece_index]
    result.lines == @lines.with_item_at(index, piece.line_with(@lines[index], placement))
  }

  (index, piece) = @pieces[piece_index]
  var lines = @lines
  lines[index] = piece.line_with(@lines[index], placement)
  Plan.new(lines)
}
