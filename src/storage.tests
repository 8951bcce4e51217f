import sim
import system { FakeDisk }
import tasks

const before = "margin 1\n"

fn disk_with_plan() -> FakeDisk {
  var disk = FakeDisk.new()
  disk.files["home.plan"] = copy before.bytes
  disk
}

with Fs, Disk, FileInfo, FileControl = disk_with_plan()

fn saved() -> Text {
  Fs.files.get("home.plan")?.utf8_lossy() else "there's no such file"
}

fn opened() -> Storage { open("home.plan", "list.txt").0 }

test "an edit by another program isn't overwritten" {
  var files = opened()
  io.save("home.plan", "margin 2\n")
  expect files.save_plan(Plan.from_text("margin 3")) fails SaveError.changed_elsewhere
  expect saved() == "margin 2\n"
}

test "of three copies that save at once, one wins and the others are told" {
  copies = [opened(), opened(), opened()]
  simulate(only: [], () => {
    winners = tasks.map([0, 1, 2], index => {
      var files = copy copies[index]
      files.save_plan(Plan.from_text("# copy {index}")) catch _ { return false }
      true
    })

    expect winners.count(won => won) == 1
    expect winners.find(true) is some(index) and saved() == "# copy {index}\n"
  })
}

test "a crash or a power cut leaves the old plan or the new one" {
  simulate(() => sim.with_crashes(() => {
    var files = opened() catch _ { return }
    files.save_plan(Plan.from_text("margin 3")) catch _ {}
  }))

  Disk.restart(Sim.below(9))
  expect saved() == before or saved() == "margin 3\n"
}
