// The plan's file and the list's file.
import io
import ./plan { Plan }

pub type Storage { plan_file: Path, pub readonly list_file: Path }

pub type SaveError = list_is_plan

pub SaveError is Shown {
  fn text(self) -> LogLine {
    match self {
      :list_is_plan => "that's the plan's own file"
    }
  }
}

pub fn open(take plan_file: Path, take list_file: Path) -> (Storage, Plan) {
  plan = Plan.from_text(io.read_text(plan_file))
  (Storage { plan_file, list_file }, plan)
}

pub fn Storage.save_list(self, text: Str) {
  if io.is_same_file(@list_file, @plan_file) { fail SaveError.list_is_plan }
  io.save(@list_file, text)
}
