import ./samples { two_rooms }

const furnished = Plan.from_text(two_rooms("""
  furniture stool in den at 0 0 size 20 10
  furniture table in den at 10 0 size 40 30
  """))

test "a piece is put down only on free floor, or where it was measured" {
  var carry = Carry.new(furnished, 0)
  expect carry.obstruction() is none
  carry.shift(5, 0)
  expect carry.obstruction() == "the table"
  carry.shift(45, 0)
  expect carry.obstruction() is none
  carry.shift(21, 0)
  expect carry.obstruction() == "a wall"
  carry.turn()
  expect carry.obstruction() is none and carry.placement() == Placement { turns: 1, east: 71 }
  carry.return_to_measured()
  expect carry.preview.lines == furnished.lines
}

test "a piece can't be carried out of the home" {
  var carry = Carry.new(furnished, 0)
  for _ in 0..10 { carry.shift(0, -5) }
  expect carry.placement() == Placement { south: -15 }
}
