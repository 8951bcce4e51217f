// A plan's errands, with what's been found out about each. Every verdict here is about the plan as
// it stands, since changing the plan drops them all.
import ./attempt { Attempt }
import ./check { Check, Verdict }
import ./plan { Plan }
import ./statement { Placement }
import ./tight_spots

pub type Survey {
  pub readonly plan: Plan,
  // These have an item for each errand, or none at all if the plan can't be driven.
  pub attempts: List<Attempt>,
  pub readonly verdicts: List<Verdict?>,
  running: (Size, Check)? = none,
}

pub fn Survey.new(take plan: Plan) -> Survey {
  errands = if plan.course is none { [] } else { plan.errands }
  attempts = errands.map(errand => Attempt.new(errand))
  verdicts: List<Verdict?> = List.filled(errands.size, none)
  Survey { plan, attempts, verdicts }
}

// Every errand starts again, and keeps the tight spots that the move hasn't cured.
pub fn Survey.move_furniture(edit self, piece: Size, placement: Placement) {
  var moved = Survey.new(@plan.with_placement(piece, placement))
  if moved.plan.course is some(course) {
    for index, before in @attempts {
      edit attempt = moved.attempts[index]
      attempt.spots = tight_spots.retried(course, attempt.errand.goal, before.spots)
    }
  }

  self = moved
}

pub fn Survey.is_complete(self) -> Bool { @verdicts.all(verdict => verdict is not none) }

// Does about `count` states' worth of checking. A new check is of the errand `first`, if it needs
// one.
pub fn Survey.advance(edit self, count: Size, first: Size) {
  course = @plan.course else return
  if @running is none {
    is_first_waiting = first < @verdicts.size and @verdicts[first] is none
    index = if is_first_waiting {
      first
    } else {
      @verdicts.find_where(verdict => verdict is none) else return
    }

    @running = (index, Check.new(course, @plan.errands[index]))
  }

  edit running = @running else panic("a check has just been started")
  verdict = running.1.advance(count) else return
  @verdicts[running.0] = verdict
  @running = none
}

// How many states the errand's current search has visited.
pub fn Survey.progress(self, errand: Size) -> Size {
  if @running is some((index, check)) and index == errand { check.search.visited.size } else { 0 }
}
