// Narrows some doors that leave no way down to those that matter. Each is taken off in turn, and
// stays off if there's still no way. The caller finds that out, as it may take many slices of work.
import ./door { DoorId }

pub type Blame {
  // These leave no way between them.
  pub readonly doors: List<DoorId>,
  // How many of them, from the first, have had their turn.
  settled: Size = 0,
}

// There has to be a way with no doors at all.
pub fn Blame.new(take doors: List<DoorId>) -> Blame { Blame { doors } }

// The doors to hang next, or none once they're all known to matter. One that's left alone does.
pub fn Blame.next_trial(self) -> List<DoorId>? {
  if @doors.size <= 1 { return none }
  off = try @doors.get(@settled)
  @doors.filter(id => id != off)
}

// What's known once that trial has been made.
pub fn Blame.after_trial(take self, has_no_way: Bool) -> Blame {
  hung = @next_trial() else panic("there was a trial to make")
  if has_no_way { Blame { ..self, doors: hung } } else { Blame { ..self, settled: @settled + 1 } }
}
