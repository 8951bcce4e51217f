import sim
import system { FakeDisk }
import tasks

const before = "margin 1\n"

fn disk_with_plan() -> FakeDisk {
  var disk = FakeDisk.new()
  disk.files["home.plan"] = copy before.bytes
  disk
}

with Fs, Disk, FileInfo, FileControl = disk_with_plan()

fn saved() -> Text {
  Fs.files.get("home.plan")?.utf8_lossy() else "there's no such file"
}

fn opened() -> Storage { open("home.plan", "list.txt").0 }

test "an edit by another program isn't overwritten" {
  var files = opened()
  io.save("home.plan", "margin 2\n")
  expect files.save_plan(Plan.from_text("margin 3")) fails SaveError.changed_elsewhere
  expect saved() == "margin 2\n"
}

test "of three copies that save at once, one wins and the others are told" {
  copies = [opened(), opened(), opened()]
  simulate(only: [], () => {
    winners = tasks.map([0, 1, 2], index => {
      var files = copy copies[index]
      files.save_plan(Plan.from_text("# copy {index}")) catch _ { return false }
      true
    })

    expect winners.count(won => won) == 1
    expect winners.find(true) is some(index) and saved() == "# copy {index}\n"
  })
}

test "a crash or a power cut leaves the old plan or the new one" {
  simulate(() => sim.with_crashes(() => {
    var files = opened() catch _ { return }
    files.save_plan(Plan.from_text("margin 3")) catch _ {}
  }))

  Disk.restart(Sim.below(9))
  expect saved() == before or saved() == "margin 3\n"
}

fn try_to_save(edit files: Storage) {
  files.save_plan(Plan.from_text("# No margin.")) catch _ {}
}

// The next plan undoes the change, or makes another.
fn expect_next_save_to_work(edit files: Storage) {
  next = each(before, "margin 3\n")
  files.save_plan(Plan.from_text(next))
  expect saved() == next and not files.is_behind(Plan.from_text(next))
}

test "however a save fails, the next puts the plan in its file" {
  var files = opened()
  simulate(() => try_to_save(edit files))
  expect_next_save_to_work(edit files)
}

test "a save that failed after it replaced the file isn't taken for another program's" {
  var files = opened()
  faults = "lost_request(Disk.sync_yielding, 2), errors(Disk.sync, 1, failed(full))"
  simulate(replay: faults, () => try_to_save(edit files))
  expect saved() == "# No margin.\n"
  expect_next_save_to_work(edit files)
}
