// Where a moving chair goes.
part of chair

// Where the chair stands after a motion is where the motion's last instant has it.
pub proof fn ends_within_its_sweep(
  outline: Outline,
  pose: Pose,
  motion: Motion,
  next: Pose,
  own: Place,
) {
  require pose.after(motion) returns _ and next == pose.after(motion)
  require outline.stands_over(next.heading, own)

  claim outline.is_ever_over(pose.heading, motion, Place {
    x: own.x + (next.column - pose.column) * grid,
    y: own.y + (next.row - pose.row) * grid,
  })

  spec rolled = (Int(motion is :forward) - Int(motion is :back)) * grid
  prove every facing: Facing {
    if facing.is_between(step_of(next.heading), step_of(next.heading)) {
      Instant { facing, rolled }.is_during(pose.heading, motion)
    }
  } by {
    cases pose.heading
  }
}
