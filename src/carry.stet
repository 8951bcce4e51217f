// A piece of furniture that has been picked up. It can be carried past anything, but can only be
// put down on free floor.
import ./plan { Plan }
import ./statement { Placement, Shift }

// `preview` is the plan with the piece where it's being held, and `from` is where it was picked up.
pub type Carry { pub readonly piece: Size, pub readonly preview: Plan, from: Placement }

pub fn Carry.new(take plan: Plan, piece: Size) -> Carry {
  require piece < plan.pieces.size

  from = plan.pieces[piece].1.placement
  Carry { piece, preview: plan, from }
}

pub fn Carry.placement(self) -> Placement { @preview.pieces[@piece].1.placement }

pub fn Carry.has_moved(self) -> Bool { @placement() != @from }

pub fn Carry.name(self) -> Str { @preview.home.furniture[@piece].name }

// The piece can't be carried right out of the home.
fn Carry.hold_at(edit self, placement: Placement) {
  moved = @preview.with_placement(@piece, placement)
  if moved.home.furniture[@piece].rect.overlaps(moved.home.bounds) { @preview = moved }
}

// The distances are in centimetres.
pub fn Carry.shift(edit self, east: Int, south: Int) {
  now = @placement()
  @hold_at(Placement {
    ..now,
    east: Shift.of(now.east + east) else return,
    south: Shift.of(now.south + south) else return,
  })
}

pub fn Carry.turn(edit self) {
  @hold_at(Placement { ..@placement(), turns: (@placement().turns + 1) % 4 })
}

pub fn Carry.return_to_measured(edit self) { @hold_at(Placement {}) }

fn Carry.is_as_measured(self, piece: Size) -> Bool {
  @preview.pieces[piece].1.placement == Placement {}
}

// What keeps the piece from being put down here. It can always be left where it was picked up. Two
// things may also overlap if both are where they were measured, as a stool and its table do.
pub fn Carry.obstruction(self) -> Text? {
  if not @has_moved() { return none }

  home = @preview.home
  rect = home.furniture[@piece].rect
  if not home.has_floor_under(rect) { return "a wall" }

  other = try home.obstacles.first_where(other => {
    other.rect.overlaps(rect) and match other.kind {
      :furniture(index) =>
        index != @piece and not (@is_as_measured(@piece) and @is_as_measured(index))
      :shut_door(_) => not @is_as_measured(@piece)
      :wall | :open_door(_) => false
    }
  })

  home.name_of(other, rect.middle())
}
