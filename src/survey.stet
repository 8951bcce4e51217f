// A plan's errands, with what's been found out about each. Every verdict here is about the plan as
// it stands, since changing the plan drops them all.
import ./attempt { Attempt }
import ./check { Check, Verdict }
import ./plan { Plan }
import ./statement { Placement }

pub type Survey {
  pub readonly plan: Plan,
  // These have an item for each errand, or none at all if the plan can't be driven.
  pub attempts: List<Attempt>,
  pub readonly verdicts: List<Verdict?>,
  running: (Size, Check)? = none,
}
  // **As it stands.** Each errand of a plan that can be driven has a place for its verdict. Every
  // verdict, and the check that's under way, is about that errand in this plan.
  claim @verdicts.size == if @plan.course is none { 0 } else { @plan.errands.size }
  claim if @plan.course is some(course) {
    every index, known in @verdicts {
      if known is some(verdict) { verdict.is_true_of(course, @plan.errands[index]) }
    }
  }
  claim if @running is some((index, check)) {
    index < @verdicts.size
      and check.errand == @plan.errands[index]
      and @plan.course is some(course)
      and identical(check.search.course, course)
  }

pub fn Survey.new(take plan: Plan) -> Survey {
  errands = if plan.course is none { [] } else { plan.errands }
  attempts = errands.map(errand => Attempt.new(errand))
  verdicts: List<Verdict?> = List.filled(errands.size, none)
  Survey { plan, attempts, verdicts }
}

// Every errand is checked again, and carries on from where its chair is. Returns the names of those
// that had to start again instead.
pub fn Survey.move_furniture(edit self, piece: Size, placement: Placement) -> List<Text> {
  // **Wherever we've driven,** the plan gets just this shift, and no verdict or check is left over.
  claim identical(@plan, (old @plan).with_placement(piece, placement))
  claim @running is none and every verdict in @verdicts { verdict is none }

  // **Carrying on.** Every errand carries on, toward its goal in the new plan.
  claim if @plan.course is some(course) {
    every index, before in old @attempts {
      @attempts[index].errand == @plan.errands[index]
        and @attempts[index].carries_on_from(before, course)
    }
  }

  var moved = Survey.new(@plan.with_placement(piece, placement)), restarted = List<Text>()
  if moved.plan.course is some(course) {
    for index, before in @attempts {
      edit attempt = moved.attempts[index]
      attempt = before.resumed(course, attempt.errand, piece)
      if attempt.moves.size < before.moves.size { restarted.push(attempt.errand.name) }
    }
  }

  self = moved
  restarted
}

pub fn Survey.is_complete(self) -> Bool { @verdicts.all(verdict => verdict is not none) }

// Does about `count` states' worth of checking. A new check is of the errand `first`, if it needs
// one.
pub fn Survey.advance(edit self, count: Size, first: Size) {
  claim identical(@plan, old @plan)

  course = @plan.course else return
  if @running is none {
    is_first_waiting = first < @verdicts.size and @verdicts[first] is none
    index = if is_first_waiting {
      first
    } else {
      @verdicts.find_where(verdict => verdict is none) else return
    }

    @running = (index, Check.new(course, @plan.errands[index]))
  }

  edit running = @running else panic("a check has just been started")
  verdict = running.1.advance(count) else return
  @verdicts[running.0] = verdict
  @running = none
}

// How many states the errand's current search has visited.
pub fn Survey.progress(self, errand: Size) -> Size {
  if @running is some((index, check)) and index == errand { check.search.visited.size } else { 0 }
}
