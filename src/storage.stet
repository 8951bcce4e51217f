// The plan's file and the list's file.
import io
import ./plan { Plan }

pub type Storage {
  plan_file: Path,
  pub readonly list_file: Path,
  // What the plan's file held when it was last read or saved, and that as lines. It's none if there
  // was no file.
  contents: Text?,
  lines: List<Text>,
  // A save can fail after it has replaced the file, so the file may hold one of these instead.
  unconfirmed: List<Text> = [],
}

pub type SaveError = list_is_plan | changed_elsewhere

pub SaveError is Shown {
  fn text(self) -> LogLine {
    match self {
      :list_is_plan => "that's the plan's own file"
      :changed_elsewhere => "another program has changed its file"
    }
  }
}

// A missing file is an empty plan.
pub fn open(take plan_file: Path, take list_file: Path) -> (Storage, Plan) {
  contents = some(io.read_text(plan_file)) catch io.Error { reason: :missing, .. } { none }
  plan = Plan.from_text(contents else "")
  (Storage { plan_file, list_file, contents, lines: plan.lines }, plan)
}

pub fn Storage.is_behind(self, plan: Plan) -> Bool {
  plan.lines != @lines or not @unconfirmed.is_empty()
}

// Saves the plan if it has changed. What someone else has put in the file isn't overwritten.
pub fn Storage.save_plan(edit self, plan: Plan) {
  if not @is_behind(plan) { return }

  text = plan.text()
  io.update(@plan_file, wait: 1s, had => {
    is_ours = had is none
      or had == @contents?.bytes
      or had == text.bytes
      or @unconfirmed.any(tried => had == tried.bytes)
    if not is_ours { fail SaveError.changed_elsewhere }
    copy text.bytes
  }) catch io.Error(e) {
    @unconfirmed.push_unique(text)
    fail e
  }

  (@contents, @lines, @unconfirmed) = (text, plan.lines, [])
}

pub fn Storage.save_list(self, text: Str) {
  claim before io.save(_, saved) { saved == text }
  claim if succeeds { io.save returned _ }

  if io.is_same_file(@list_file, @plan_file) { fail SaveError.list_is_plan }
  io.save(@list_file, text)
}
