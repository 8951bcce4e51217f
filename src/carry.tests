import ./samples { dining_table, two_rooms, wide_door }

const furnished = Plan.from_text(two_rooms("""
  furniture stool in den at 0 0 size 20 10
  furniture table in den at 10 0 size 40 30
  """))

test "a piece is put down only on free floor, or where it was measured" {
  var carry = Carry.new(furnished, 0)
  expect carry.obstruction() is none
  carry.shift(5, 0)
  expect carry.obstruction() == "the table"
  carry.shift(45, 0)
  expect carry.obstruction() is none
  carry.shift(21, 0)
  expect carry.obstruction() == "a wall"
  carry.turn()
  expect carry.obstruction() is none and carry.placement() == Placement { turns: 1, east: 71 }
  carry.return_to_measured()
  expect carry.preview.lines == furnished.lines
}

test "a piece can't be put down in another's knee room" {
  stool = "\nfurniture stool in lounge at 165 100 size 30 30 height 45"
  var carry = Carry.new(Plan.from_text(dining_table + stool), 1)
  carry.shift(0, -50)
  expect carry.obstruction() == "the table"
}

test "a piece can't be carried out of the home" {
  var carry = Carry.new(furnished, 0)
  for _ in 0..10 { carry.shift(0, -5) }
  expect carry.placement() == Placement { south: -15 }
}

test "a piece can't go back to where it was measured once another has been moved there" {
  var carry = Carry.new(furnished, 0)
  carry.shift(0, 80)
  carry = Carry.new(carry.preview, 1)
  carry.shift(-10, 0)
  expect carry.obstruction() is none

  carry = Carry.new(carry.preview, 0)
  carry.return_to_measured()
  expect carry.obstruction() == "the table"
}

test "a piece can't be put down through a shut door" {
  plan = Plan.from_text(two_rooms("{wide_door}\nfurniture bench in den at 50 40 size 30 10"))
  var carry = Carry.new(plan, 0)
  carry.shift(16, 0)
  expect carry.obstruction() is none
  carry.shift(1, 0)
  expect carry.obstruction() == "the shut pantry door"
}

test "a piece can be left where it was picked up, whatever the plan's lines put there" {
  plan = furnished.with_placement(1, Placement { east: -10 })
  expect Carry.new(plan, each(0, 1)).obstruction() is none
}

type Steps = Int where -3 <= it <= 3
type Handling = shift(east: Steps, south: Steps) | turn | return_to_measured

test "however furniture is handled, two things only share floor as they were measured" (
  handlings: List<(Bool, Handling)>,
) {
  measured = Plan.from_text(two_rooms("""
    {wide_door}
    furniture stool in den at 60 30 size 20 20
    furniture table in den at 50 40 size 30 20
    """))

  var plan = measured
  for (is_table, handling) in handlings {
    var carry = Carry.new(plan, Int(is_table))
    match handling {
      :shift(east, south) => carry.shift(10 * east, 10 * south)
      :turn => carry.turn()
      :return_to_measured => carry.return_to_measured()
    }

    if carry.obstruction() is none { plan = carry.preview }
    home = plan.home
    expect plan.mistakes.is_empty()
    expect not home.furniture.any(piece => piece.rect.overlaps(home.doors[0].shut_leaf()))
    expect not home.furniture[0].rect.overlaps(home.furniture[1].rect)
      or plan.lines == measured.lines
  }
}
