// A chart of the floor that holds for every mix of open and shut doors.
//
// A door only matters to a chair that's near it. So the poses are gathered into patches, in each of
// which the same leaves would be in the chair's way. A chair that's in a patch can get to all of
// it, whatever the other doors are doing, since every roll and pivot can be taken back. A room's
// open floor is one patch, so a home has far fewer patches than poses.
import ./chair { Motion, Pose }
import ./course { Course, Errand, Outcome, State }
import ./door { DoorId, Doors }

// A way into a patch: by a motion, or by swinging a door and staying put. `bars` is the leaves,
// open or shut, of which any one rules it out.
pub data Link { to: Size, swung: DoorId? = none, bars: Doors }

pub data Patch {
  bars: Doors,
  links: List<Link> = [],
  // What bars each way of stopping at the errand's spot, or reaching for its shelf.
  finishes: List<Doors> = [],
  has_first_spot: Bool = false,
}

// A motion out of a patch, to a pose that may not have been charted yet.
data Exit { from: Size, pose: Pose, bars: Doors }

// If it keeps the margin, tight moves are left out.
pub type Chart {
  keeps_margin: Bool,
  // The errand starts in the first.
  pub readonly patches: List<Patch> = [],
  pub readonly patch_of: Map<Pose, Size> = Map(),
  // The poses of the last patch whose moves haven't been tried yet.
  waiting: List<Pose> = [],
  exits: List<Exit>,
}

pub fn Chart.new(errand: Errand, keeps_margin: Bool) -> Chart {
  Chart { keeps_margin, exits: [Exit { from: 0, pose: errand.start.pose, bars: Doors {} }] }
}

pub fn Chart.is_complete(self) -> Bool { @waiting.is_empty() and @exits.is_empty() }

// Does about `count` poses' worth of work.
pub fn Chart.advance(edit self, course: Course, errand: Errand, count: Size) {
  var work = 0
  while work < count {
    if @waiting.pop() is some(pose) {
      @try_motions(course, pose)
      @try_swings(course, pose)
      @try_goal(course, errand, pose)

      // Near a door, each move is tried against every leaf.
      if @patches[@patches.size - 1].bars != Doors {} { work += course.home.doors.size }
    } else {
      @follow(course, @exits.pop() else return)
    }

    work += 1
  }
}

fn Chart.follow(edit self, course: Course, exit: Exit) {
  to = @patch_of.get(exit.pose) else @patches.size
  if to == @patches.size {
    @patches.push(Patch { bars: @bars_at(course, exit.pose) })
    @take_in(exit.pose)
  }

  @patches[exit.from].links.push_unique(Link { to, bars: exit.bars })
}

fn Chart.take_in(edit self, pose: Pose) {
  @patch_of[pose] = @patches.size - 1
  @waiting.push(pose)
}

fn Chart.try_motions(edit self, course: Course, pose: Pose) {
  here = @patches.size - 1
  for motion in Motion.all {
    next = pose.after(motion)
    there = @patch_of.get(next)
    if there == some(here) { continue }

    bars = bars_to(course, doors => @accepts(course.judge(State { pose, doors }, :go(motion))))
      else continue
    if there is none and bars == @patches[here].bars and bars == @bars_at(course, next) {
      @take_in(next)
    } else {
      @exits.push(Exit { from: here, pose: next, bars })
    }
  }
}

// A door that's both open and shut can't be worked, so each swing is barred by its other leaf.
fn Chart.try_swings(edit self, course: Course, pose: Pose) {
  (here, seat) = (@patches.size - 1, course.seat(pose))
  for index, worked in course.home.doors {
    id = DoorId(index)
    shut = Doors {}.hung(id)
    for (held, leaf) in [(shut, worked.shut_leaf()), (shut.swung(id), worked.open_leaf())] {
      if not leaf.grown(course.reach.radius).has(seat) { continue }
      bars = bars_to(course, others => {
        @accepts(course.judge(State { pose, doors: others.joined(held) }, :swing(id)))
      }) else continue

      @patches[here].links.push_unique(Link { to: here, swung: id, bars })
    }
  }
}

fn Chart.try_goal(edit self, course: Course, errand: Errand, pose: Pose) {
  edit patch = @patches[@patches.size - 1]
  if course.is_on(pose, errand.start.pose) { patch.has_first_spot = true }
  bars = bars_to(course, doors => course.is_ready(State { pose, doors }, errand.goal)) else return
  patch.finishes.push_unique(bars)
}

fn Chart.accepts(self, outcome: Outcome) -> Bool {
  if @keeps_margin { outcome is :clear } else { outcome.is_allowed() }
}

// No leaf is to blame if the chair is too near a wall or a piece, as it may be at its first spot.
fn Chart.bars_at(self, course: Course, pose: Pose) -> Doors {
  bars_to(course, doors => @accepts(course.judge_rest(State { pose, doors }))) else Doors {}
}

const every_leaf = Doors { open: u32.max_value(), shut: u32.max_value() }

// The leaves of which any one keeps something from working, or none if it doesn't work even with no
// doors.
fn bars_to(course: Course, works: fn(Doors) -> Bool) -> Doors? {
  if works(every_leaf) { return Doors {} }
  if not works(Doors {}) { return none }

  var bars = Doors {}
  for id in course.home.door_ids() {
    for leaf in [Doors { open: door.bit_of(id) }, Doors { shut: door.bit_of(id) }] {
      if not works(leaf) { bars = bars.joined(leaf) }
    }
  }

  bars
}
