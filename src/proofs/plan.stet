// What it means for a plan's contents to be as its lines say.
part of plan

// The parts of a plan that are driven.
spec data Contents {
  outline: Outline?,
  reach: Reach?,
  margin: Extent?,
  rooms: [Area],
  doorways: [Area],
  doors: [Door],
  furniture: [Furniture],
  pieces: [(Size, Piece)],
  shelves: [Shelf],
  spots: [Spot],
  errands: [Errand],
}

spec fn contents_of(
  course: Course,
  pieces: [(Size, Piece)],
  shelves: [Shelf],
  spots: [Spot],
  errands: [Errand],
) -> Contents {
  Contents {
    outline: course.chair.outline,
    reach: course.reach,
    margin: course.margin,
    rooms: course.home.rooms,
    doorways: course.home.doorways,
    doors: course.home.doors,
    furniture: course.home.furniture,
    pieces,
    shelves,
    spots,
    errands,
  }
}

spec fn says(line: Str, said: Statement) -> Bool {
  if statement.parse(line) returns read { read == said } else { false }
}

// Whether the line can be read, and the contents have what it says.
spec fn is_heeded(line: Str, contents: Contents) -> Bool {
  any said: Statement { says(line, said) and contents.has(said) }
}

proof fn all_are_heeded(lines: [Text], statements: [(Size, Statement)], contents: Contents) {
  require every line in lines {
    any entry in statements { says(line, entry.1) }
  }

  require every entry in statements { contents.has(entry.1) }

  claim every line in lines { is_heeded(line, contents) }
}

spec fn is_only_from(lines: [Text], contents: Contents) -> Bool {
  any statements: List<(Size, Statement)> {
    contents.is_within(statements) and every entry in statements {
      any line in lines { says(line, entry.1) }
    }
  }
}

spec fn Draft.contents(self) -> Contents {
  Contents {
    outline: @outline,
    reach: @reach,
    margin: @margin,
    rooms: @rooms,
    doorways: @doorways,
    doors: @doors,
    furniture: @furniture,
    pieces: @pieces,
    shelves: @shelves,
    spots: @spots,
    errands: @errands,
  }
}

spec fn Contents.has(self, said: Statement) -> Bool {
  opaque
  match said {
    :nothing => true
    :chair(outline) => @outline == some(outline)
    :reach(reach) => @reach == some(reach)
    :margin(margin) => @margin == some(margin)
    :room(_, _, _) => any room in @rooms { is_room(said, room) }
    :doorway(doorway) => any gap in @doorways {
      is_doorway(said, @rooms, gap)
        and (doorway.hanging is none or any door in @doors { is_door(said, gap, door) })
    }
    :furniture(_) => any piece in @furniture { is_furniture(said, @rooms, piece) }
    :knee_room(_, _, _, _) => any piece in @furniture {
      any knee_room in piece.knee_rooms {
        is_knee_room(said, @rooms, @pieces, piece.name, knee_room)
      }
    }
    :shelf(_, _, _, _) => any shelf in @shelves { is_shelf(said, @rooms, @pieces, shelf) }
    :spot(_, _, _, _) => any spot in @spots { is_spot(said, @rooms, spot) }
    :errand(name, from, to) => any errand in @errands {
      errand.name == name
        and errand.start.name == from
        and errand.goal.name() == to
        and @spots.has(errand.start)
        and match errand.goal {
          :shelf(shelf) => @shelves.has(shelf)
          :spot(spot) => @spots.has(spot)
        }
    }
  }
}

// Whether each room, doorway, door, piece, knee room, shelf and spot comes from one of the
// statements.
spec fn Contents.is_within(self, statements: [(Size, Statement)]) -> Bool {
  opaque
  (every room in @rooms {
    any entry in statements { is_room(entry.1, room) }
  })
    and (every gap in @doorways {
      any entry in statements { is_doorway(entry.1, @rooms, gap) }
    })
    and (every door in @doors {
      any entry in statements {
        any gap in @doorways { is_door(entry.1, gap, door) }
      }
    })
    and (every piece in @furniture {
      any entry in statements { is_furniture(entry.1, @rooms, piece) }
    })
    and (every piece in @furniture {
      every knee_room in piece.knee_rooms {
        any entry in statements {
          is_knee_room(entry.1, @rooms, @pieces, piece.name, knee_room)
        }
      }
    })
    and (every listed in @pieces {
      any entry in statements { entry.1 == :furniture(listed.1) }
    })
    and (every shelf in @shelves {
      any entry in statements { is_shelf(entry.1, @rooms, @pieces, shelf) }
    })
    and (every spot in @spots {
      any entry in statements { is_spot(entry.1, @rooms, spot) }
    })
}

spec fn is_room(said: Statement, room: Area) -> Bool {
  :room(name, at, size) = said else return false
  room.name == name and is_laid_out(room.floor, at.x, at.y, size.x, size.y)
}

spec fn is_laid_out(rect: Rect, west: Int, north: Int, width: Int, depth: Int) -> Bool {
  rect.west == west
    and rect.north == north
    and rect.east == west + width
    and rect.south == north + depth
}

spec fn is_doorway(said: Statement, rooms: [Area], gap: Area) -> Bool {
  :doorway(doorway) = said else return false
  gap.name == doorway.name and any room in rooms {
    room.name == doorway.room
      and home.is_gap_along(gap.floor, room.floor, doorway.side, doorway.offset, doorway.width)
      and any next in rooms {
        home.is_gap_between(gap.floor, room.floor, doorway.side, next.floor)
      }
  }
}

// The door is as wide as the gap, and its hinge is at the gap's corner on the side that it opens
// to.
spec fn is_door(said: Statement, gap: Area, door: Door) -> Bool {
  :doorway(doorway) = said else return false
  hanging = doorway.hanging else return false
  (hinge, outward) = (hanging.hinge.outward, doorway.side.outward)
  sign = if hanging.swings_in { -1 } else { 1 }
  gap.name == doorway.name
    and door.name == doorway.name
    and door.width == doorway.width
    and door.handle_height == hanging.handle_height
    and door.along.x == -hinge.x
    and door.along.y == -hinge.y
    and door.into.x == sign * outward.x
    and door.into.y == sign * outward.y
    and door.hinge.x == (if hinge.x + door.into.x > 0 { gap.floor.east } else { gap.floor.west })
    and door.hinge.y == (if hinge.y + door.into.y > 0 { gap.floor.south } else { gap.floor.north })
}

spec fn is_furniture(said: Statement, rooms: [Area], furniture: Furniture) -> Bool {
  :furniture(piece) = said else return false
  is_sideways = piece.placement.turns % 2 == 1
  furniture.name == piece.name and furniture.height == piece.height and any room in rooms {
    room.name == piece.room
      and is_laid_out(
        furniture.rect,
        room.floor.west + piece.at.x + piece.placement.east * cm,
        room.floor.north + piece.at.y + piece.placement.south * cm,
        if is_sideways { piece.size.y } else { piece.size.x },
        if is_sideways { piece.size.x } else { piece.size.y },
      )
  }
}

// A knee room goes with its piece, and its height is rounded down to a millimetre.
spec fn is_knee_room(
  said: Statement,
  rooms: [Area],
  pieces: [(Size, Piece)],
  under: Str,
  knee_room: KneeRoom,
) -> Bool {
  :knee_room(name, at, size, height) = said else return false
  name == under and 0 <= height - knee_room.height < length.mm and any listed in pieces {
    listed.1.name == name and any room in rooms {
      room.name == listed.1.room and is_placed_whole(listed.1, room.floor, at, size, knee_room.rect)
    }
  }
}

// Whether the part of a piece that begins at `at` has been turned and shifted to `placed`.
spec fn is_placed_whole(piece: Piece, room: Rect, at: Point, size: Point, placed: Rect) -> Bool {
  west = room.west + piece.at.x + piece.placement.east * cm
  north = room.north + piece.at.y + piece.placement.south * cm
  (to_east, to_south) = (piece.size.x - at.x - size.x, piece.size.y - at.y - size.y)
  match piece.placement.turns {
    0 => is_laid_out(placed, west + at.x, north + at.y, size.x, size.y)
    1 => is_laid_out(placed, west + to_south, north + at.x, size.y, size.x)
    2 => is_laid_out(placed, west + to_east, north + to_south, size.x, size.y)
    else => is_laid_out(placed, west + at.y, north + to_east, size.y, size.x)
  }
}

spec fn is_shelf(said: Statement, rooms: [Area], pieces: [(Size, Piece)], shelf: Shelf) -> Bool {
  :shelf(name, support, at, height) = said else return false
  shelf.name == name and shelf.height == height and match support {
    :room(room_name) => any room in rooms {
      room.name == room_name
        and shelf.at.x == room.floor.west + at.x
        and shelf.at.y == room.floor.north + at.y
    }
    :furniture(piece_name) => any listed in pieces {
      listed.1.name == piece_name and any room in rooms {
        room.name == listed.1.room and is_placed(listed.1, room.floor, at, shelf.at)
      }
    }
  }
}

// Whether the point `at` of a piece has been turned and shifted to `placed`.
spec fn is_placed(piece: Piece, room: Rect, at: Point, placed: Point) -> Bool {
  x = placed.x - (room.west + piece.at.x + piece.placement.east * cm)
  y = placed.y - (room.north + piece.at.y + piece.placement.south * cm)
  match piece.placement.turns {
    0 => x == at.x and y == at.y
    1 => x == piece.size.y - at.y and y == at.x
    2 => x == piece.size.x - at.x and y == piece.size.y - at.y
    else => x == at.y and y == piece.size.x - at.x
  }
}

// A spot is where it was typed, and its pose is at the nearest grid position.
spec fn is_spot(said: Statement, rooms: [Area], spot: Spot) -> Bool {
  :spot(name, room_name, at, facing) = said else return false
  spot.name == name and chair.step_of(spot.pose.heading) == facing.outward and any room in rooms {
    room.name == room_name
      and spot.typed.x == room.floor.west + at.x
      and spot.typed.y == room.floor.north + at.y
      and 2 * (room.floor.west + at.x - spot.pose.column * chair.grid).abs() <= chair.grid
      and 2 * (room.floor.north + at.y - spot.pose.row * chair.grid).abs() <= chair.grid
  }
}
