// A piece of furniture that has been picked up. It can be carried past anything, but can only be
// put down on free floor.
import ./plan { Plan }
import ./statement { Placement, Shift }

// `preview` is the plan with the piece where it's being held.
pub type Carry { pub readonly piece: Size, pub readonly preview: Plan }

pub fn Carry.new(take plan: Plan, piece: Size) -> Carry {
  require piece < plan.pieces.size

  Carry { piece, preview: plan }
}

pub fn Carry.placement(self) -> Placement { @preview.pieces[@piece].1.placement }

pub fn Carry.name(self) -> Str { @preview.home.furniture[@piece].name }

// The piece can't be carried right out of the home.
fn Carry.hold_at(edit self, placement: Placement) {
  moved = @preview.with_placement(@piece, placement)
  if moved.home.furniture[@piece].rect.overlaps(moved.home.bounds) { @preview = moved }
}

// The distances are in centimetres.
pub fn Carry.shift(edit self, east: Int, south: Int) {
  now = @placement()
  @hold_at(Placement {
    ..now,
    east: Shift.of(now.east + east) else return,
    south: Shift.of(now.south + south) else return,
  })
}

pub fn Carry.turn(edit self) {
  @hold_at(Placement { ..@placement(), turns: (@placement().turns + 1) % 4 })
}

pub fn Carry.return_to_measured(edit self) { @hold_at(Placement {}) }

// What keeps the piece from being put down here. It may always overlap other furniture where it was
// measured, as a stool under a table does.
pub fn Carry.obstruction(self) -> Text? {
  home = @preview.home
  rect = home.furniture[@piece].rect
  if not home.has_floor_under(rect) { return "a wall" }
  if @placement() == Placement {} { return none }

  other =
    try home.furniture.first_where(other => other.name != @name() and other.rect.overlaps(rect))
  "the {other.name}"
}
