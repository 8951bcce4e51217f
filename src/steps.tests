// Driving by hand, for the tests that draw their inputs.
import ./attempt { Attempt, Remark }
import ./chair { Motion }
import ./course { Course }

pub type Times = Int where 1 <= it <= 12

pub type Step = drive(Motion, Times) | work_door | reach | undo

// The home has one door.
pub fn take_step(edit attempt: Attempt, course: Course, step: Step) {
  match step {
    :drive(motion, times) => for _ in 0..times { _ = attempt.try_move(course, :go(motion)) }
    :work_door => _ = attempt.try_move(course, :swing(0))
    :reach => _ = attempt.try_finish(course)
    :undo => expect_undo(edit attempt, course)
  }
}

// A move can be undone just when there would be room to make it again.
fn expect_undo(edit attempt: Attempt, course: Course) {
  was = attempt
  remark = attempt.undo(course)
  last = was.moves.last() else {
    expect remark == Remark {}
    return
  }

  earlier = was.state.after(last.opposite())
  has_room = match last {
    :go(_) => course.judge(earlier, last).is_allowed()
    :swing(id) => not course.home.furniture.any(piece => course.home.doors[id].hits(piece.rect))
  }

  if has_room {
    expect attempt.state == earlier and remark == Remark {}
  } else {
    expect attempt == was
  }
}
