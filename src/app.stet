// The state of the interface, and what the user can do to it. There are no ports here.
import ./attempt { Attempt, Remark }
import ./carry { Carry }
import ./chair { Motion }
import ./check { Verdict }
import ./course { Course, Move }
import ./door { DoorId }
import ./editor { Editor }
import ./map { Zoom }
import ./plan { Plan }
import ./survey { Survey }

// This takes about 10 ms, so keys are still answered promptly during a check.
const states_per_slice = 8000

pub type Mode =
  | driving
  | watching(List<Move>)  // The moves that are left, with the next one last.
  | carrying(Carry)
  | editing
  | list
  | help

pub type App {
  pub readonly survey: Survey,
  pub readonly errand: Size = 0,
  pub mode: Mode = :driving,
  pub editor: Editor,
  pub zoom: Zoom = :whole_home,
  pub remark: Remark = Remark {},
  pub wants_list_saved: Bool = false,
  // Why the plan or the list couldn't be saved, for as long as that lasts.
  pub plan_failure: Text? = none,
  pub list_failure: Text? = none,
  // Which of the doors at hand is the one to work. It's the nearest again after each roll or pivot.
  door_choice: Size = 0,
}

pub fn App.new(take plan: Plan) -> App {
  mode: Mode = if plan.lack() is none { :driving } else { :editing }
  App { editor: Editor.new(plan), survey: Survey.new(plan), mode }
}

// This is none while there's nothing to drive.
pub fn App.attempt(self) -> read Attempt? { @survey.attempts.get(@errand) }

pub fn App.verdict(self) -> Verdict? { try @survey.verdicts.get(@errand) }

pub fn App.check_errands(edit self) { @survey.advance(states_per_slice, @errand) }

// Does something in the current errand, and shows what came of it.
fn App.act(edit self, action: fn(edit Attempt, Course) -> Remark) {
  course = @survey.plan.course else return
  edit attempt = @survey.attempts.get(@errand) else return
  @remark = action(edit attempt, course)
}

pub fn App.drive(edit self, motion: Motion) {
  @door_choice = 0
  @act((edit attempt, course) => attempt.try_move(course, :go(motion)))
}

pub fn App.door_at_hand(self) -> DoorId? {
  doors = (try @attempt()).doors_at_hand(try @survey.plan.course)
  if doors.is_empty() { none } else { doors[@door_choice % doors.size] }
}

pub fn App.choose_next_door(edit self) { @door_choice += 1 }

pub fn App.work_door(edit self) {
  id = @door_at_hand() else return
  @act((edit attempt, course) => attempt.try_move(course, :swing(id)))

  // Another door may be nearer now, but pressing the key again should swing this one back.
  while @door_at_hand() != some(id) { @choose_next_door() }
}

pub fn App.finish(edit self) { @act((edit attempt, course) => attempt.try_finish(course)) }

fn App.tidy(edit self, change: fn(edit Attempt)) {
  @door_choice = 0
  @act((edit attempt, _) => {
    change(edit attempt)
    Remark {}
  })
}

pub fn App.undo(edit self) {
  // **Only the move.** Undoing never changes the plan, or a verdict.
  claim identical(@survey.plan, old @survey.plan) and @survey.verdicts == old @survey.verdicts

  @door_choice = 0
  @act((edit attempt, course) => attempt.undo(course))
}

pub fn App.restart(edit self) { @tidy((edit attempt) => attempt.restart()) }

pub fn App.forget_spots(edit self) { @tidy((edit attempt) => attempt.spots.clear()) }

pub fn App.step_errand(edit self, step: Int) {
  count = @survey.attempts.size
  if count > 0 {
    (@errand, @door_choice, @remark) = ((@errand + step).floor_mod(count), 0, Remark {})
  }
}

pub fn App.step_zoom(edit self, step: Int) {
  @zoom = Zoom.all[(Int(@zoom) + step).clamp(0, Zoom.all.size - 1)]
}

// Starts the errand again, and drives the best route, there and back.
pub fn App.watch(edit self) {
  match @verdict() {
    some(:clear(route) | :tight(route, _)) => {
      @restart()
      @mode = :watching(route.reversed())
    }
    some(_) => @remark = Remark { text: "There's no route to watch.", tone: :bad }
    none => @remark = Remark { text: "This errand is still being checked." }
  }
}

pub fn App.watch_next_move(edit self) {
  next = if edit @mode is :watching(left) { left.pop() } else { return }
  if next is some(move) {
    @act((edit attempt, course) => attempt.replay(course, move))
  } else {
    @mode = :driving

    // A route with no moves hasn't finished the errand yet.
    if @attempt() is some(attempt) and not attempt.has_been_done() { @finish() }
  }
}

pub fn App.ask_to_save_list(edit self) {
  @wants_list_saved = true
  @remark = Remark { text: "The list will be saved once every errand has been checked." }
}

// Picks up the piece of furniture that's nearest to the chair.
pub fn App.pick_up(edit self) {
  axle = (@attempt() else return).state.pose.axle()
  nearest =
    @survey.plan.home.furniture.find_min_by(piece => piece.rect.nearest_to(axle).distance_to(axle))
  if nearest is some(piece) {
    (@mode, @remark) = (:carrying(Carry.new(@survey.plan, piece)), Remark {})
  } else {
    @remark = Remark { text: "The plan has no furniture." }
  }
}

// Does nothing if something is in the way.
pub fn App.put_down(edit self) {
  :carrying(carry) = @mode else return
  if carry.obstruction() is not none { return }
  if carry.has_moved() {
    restarted = @survey.move_furniture(carry.piece, carry.placement())
    @remark = remark_on_shift(carry.name(), restarted)
  }

  @mode = :driving
}

fn remark_on_shift(piece: Str, restarted: [Text]) -> Remark {
  moved = "The {piece} is moved."
  if restarted.is_empty() { return Remark { text: moved } }

  errands = "{restarted.size.with_noun("errand", "errands")}: {restarted.join(", ")}"
  text = "{moved} The chair or an open door no longer fits, which restarts {errands}."
  Remark { text, tone: :tight }
}

// Puts this piece down, and picks up another.
pub fn App.step_piece(edit self, step: Int) {
  :carrying(carry) = @mode else return
  next = (carry.piece + step).floor_mod(@survey.plan.pieces.size)
  @put_down()
  if @mode is :driving { @mode = :carrying(Carry.new(@survey.plan, next)) }
}

// The editor starts afresh, so that its undo can't take back a shift of the furniture.
pub fn App.edit_plan(edit self) { (@mode, @editor) = (:editing, Editor.new(@survey.plan)) }

pub fn App.replace_plan(edit self, take lines: List<Text>) {
  name = @attempt()?.errand.name
  @survey = Survey.new(Plan.new(lines))
  @errand = @survey.plan.errands.find_where(errand => some(errand.name) == name) else 0
  (@door_choice, @remark) = (0, Remark {})
}

pub fn App.leave_plan(edit self) {
  if @survey.plan.lack() is none { @mode = :driving }
}
