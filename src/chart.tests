import ./course { Move }
import ./samples { first_errand, small_chair }

// The doors are close enough to get in each other's way, and the cup is reached through one.
const lobby = small_chair + """
  margin 2
  room den at 0 0 size 80 65
  room lobby at 85 0 size 65 90
  room pantry at 155 0 size 50 65
  door first in den east at 5 width 50 hinge north swings out
  door second in lobby east at 10 width 45 hinge south swings in
  spot desk in den at 20 30 facing east
  shelf cup in pantry at 10 30 height 100
  errand fetch from desk to cup
  """

test "with any mix of doors, a chart has just the ways in and out of a patch that its poses have" {
  (driven, errand) = first_errand(lobby)
  var chart = Chart.new(errand, each(true, false))
  while not chart.is_complete() { chart.advance(driven, errand, 100) }
  expect chart.patches.size * 5 < chart.patch_of.size

  open = u32(each(0..4))
  doors = Doors { open, shut: 3 - open }
  moves = Motion.all.map(motion => Move.go(motion)) + [Move.swing(0), Move.swing(1)]
  var steps = Set<(Size, Size, DoorId?)>(), finishing = Set<Size>()
  for pose, from in chart.patch_of {
    state = State { pose, doors }
    if driven.is_ready(state, errand.goal) { finishing.add(from) }
    steps.add((from, from, none))
    for move in moves.filter(move => chart.accepts(driven.judge(state, move))) {
      to = chart.patch_of.get(state.after(move).pose) else panic("it's charted")
      steps.add((from, to, if move is :swing(id) { id } else { none }))
    }
  }

  var charted = Set<(Size, Size, DoorId?)>()
  for from, patch in chart.patches {
    expect patch.finishes.any(bars => not doors.has_any(bars)) == finishing.has(from)
    charted.add((from, from, none))
    for link in patch.links {
      if not doors.has_any(link.bars) { charted.add((from, link.to, link.swung)) }
    }
  }

  expect charted == steps
}
