// The stages of a trip, which does an errand and gets back.
part of course

// How far a trip has got. It's shutting after a reach through an open door, and going back once the
// errand is done.
pub type Stage = setting_out | shutting | going_back

// The stage of a trip that has come to this state. It moves on at the first chance, which can't
// hurt, as the chair may do the same at every stage.
pub fn Course.stage_at(self, state: State, before: Stage, goal: Goal) -> Stage {
  if before is :going_back { return :going_back }
  if before is :setting_out and not @is_ready(state, goal) { return :setting_out }
  if state.doors.open == 0 { :going_back } else { :shutting }
}
