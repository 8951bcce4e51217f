// How an errand's first spot bears on its verdict.
import ./check { verdict_of }
import ./length { mm }
import ./plane { Side, point }
import ./samples { real_chair, small_chair, two_rooms, wide_door }

// The chair's side is 32 west of the spot, which needn't be on the grid.
fn bedside(bed: Int, spot: Int) -> Text {
  real_chair + """
    room bedroom at 0 0 size 300 400
    furniture bed in bedroom at 0 0 size {bed} 200 height 50
    shelf book in bedroom at 200 400 height 100
    spot s in bedroom at {spot} 100 facing south
    errand read from s to book
    """
}

test "an errand that takes no move is tight if the chair stands within the margin" {
  text = small_chair + """
    room den at 0 0 size 90 100
    furniture bed in den at 0 66 size 90 34
    spot bedside in den at 30 50 facing east
    shelf lamp in den at 60 50 height 100
    errand read from bedside to lamp
    """
  expect verdict_of(text) is :tight([], spots)
    and spots.map(spot => spot.text) == ["Standing in the den: only 1 cm from the bed."]
  expect verdict_of("{text}\nmargin 1") == :clear([])
}

test "an errand that can't start isn't called unreachable" {
  expect verdict_of(two_rooms("{wide_door}\nfurniture rug in den at 20 40 size 5 5"))
    == :no_start(`At the spot "desk", the chair would touch the rug.`)
}

test "the chair can arrive at a spot that it doesn't quite fit on, but can't start from it" {
  text = real_chair + """
    room bath at 0 0 size 300 300
    furniture toilet in bath at 0 0 size 122 70
    spot transfer in bath at 150 100 facing north
    spot s in bath at 200 200 facing north
    errand go from s to transfer
    errand leave from transfer to s
    """
  expect verdict_of(text) is :clear(_)
  expect verdict_of(text.replace("errand go", "#"))
    == :no_start(`At the spot "transfer", the chair would touch the toilet.`)
}

test "a first spot isn't given room by its move to the grid" {
  expect verdict_of(bedside(93, 128)) is :tight(_, spots)
    and spots.map(spot => spot.text) == ["Standing in the bedroom: only 3 cm from the bed."]
  expect verdict_of(bedside(93, 130)) is :clear(_)
  expect verdict_of(bedside(97, each(127, 128)))
    == :no_start(`At the spot "s", the chair would touch the bed.`)
}

test "the reason says so if only the nearest grid position touches" {
  expect verdict_of(bedside(93, 127)) == :no_start(
    `There's room at the spot "s", but at the nearest grid position the chair would touch the bed.`
  )
}

type Millimetres = Int where 0 <= it < 100

// The chair faces any way, with a chest along any one side of the room. Lengths are in millimetres.
test "a first spot is judged by the worse of where it's typed and its grid position" (
  facing: Side,
  side: Side,
  east: Millimetres,
  south: Millimetres,
  room: Millimetres,
) {
  (typed, outward) = (point(950 + east, 950 + south), side.outward)
  on_grid = point((typed.x + 25) / 50 * 50, (typed.y + 25) / 50 * 50)
  typed_gap = room - 20
  grid_gap = typed_gap + typed.minus(on_grid).dot(outward)

  sticks_out = [100, 150, 300][facing.outward.dot(outward) + 1]
  face = typed.plus(outward.times(sticks_out + typed_gap))
  ends = side.along().times(500)
  chest = plane.between(face.minus(ends), face.plus(ends).plus(outward.times(100)))
  text = small_chair + """
    room den at 0 0 size 200 200
    furniture chest in den at {chest.west}mm {chest.north}mm size {chest.size().x}mm {chest.size().y}mm
    spot s in den at {typed.x}mm {typed.y}mm facing {facing.name}
    spot t in den at 100 100 facing {facing.name}
    errand stay from s to t
    """
  (verdict, gap) = (verdict_of(text), min(typed_gap, grid_gap))
  if gap <= 0 {
    expect verdict is :no_start(why) and why.contains("nearest grid position") == (typed_gap > 0)
  } else if gap < 50 {
    expect verdict is :tight(_, spots) and spots.map(spot => spot.gap) == [gap * mm]
  } else {
    expect verdict is :clear(_)
  }
}
