// These tests run the real main on a fake terminal. Time is simulated, so waiting takes no time.
import sim
import sockets { FakeSignals }
import system { FakeDisk, FakeEnv, FakeLog, FakeStdin, FakeStdout }
import tasks
import unix { FakeTerminal }
import ./samples { jammed_pantry }

fn disk_with_plan() -> FakeDisk {
  var disk = FakeDisk.new()
  disk.files["home.plan"] = copy jammed_pantry.bytes
  disk
}

with Env = FakeEnv { vars: Map(), arguments: ["home.plan"] },
  Fs, Disk, FileInfo, FileControl = disk_with_plan(),
  Log = FakeLog.new(),
  Signals = FakeSignals.new(),
  Stdin = FakeStdin { input: [], stays_open: true },
  Stdout, Console = FakeStdout.new(),
  Terminal = FakeTerminal.new()

test "q quits, and the terminal is put back" {
  // If the q were lost, the program would rightly keep running.
  run_as_written()
  Stdin.after(1s, "+")
  Stdin.after(2s, "q")
  expect main() == 0 and Terminal.mode is :normal
  expect Stdout.out.contains("Fetch the cup")
}

test "Ctrl-C isn't a success" {
  run_as_written()
  Stdin.after(1s, "\x03")
  expect main() == 130
}

test "the terminal is put back after SIGTERM" {
  run_as_written()  // If the signal were lost, the program would rightly keep running.
  Signals.after(1s, :term)
  _ = main()
  expect Terminal.mode is :normal and Signals.exit_signal == :term
}

test "it says so if there's no terminal" {
  Terminal.attached = false
  expect main() == 1 and Log.lines.any(line => line.contains("can't use the terminal"))
}

fn saved(name: Str) -> Text { Fs.files.get(name)?.utf8_lossy() else "there's no such file" }

test "s saves the list, after waiting for the checks" {
  run_as_written()
  Stdin.after(0s, "s")
  Stdin.after(2s, "q")
  expect main() == 0 and Stdout.out.contains("The list is saved in")
  expect saved("awkward-errands.txt").contains("Fetch the cup: unreachable")
}

test "quitting before the checks end saves no list, and says so" {
  run_as_written()
  sim.set_max_delay(0ms)  // A slow terminal would give the checks time to end.
  Stdin.after(0s, "sq")
  expect main() == 1 and not Fs.files.has("awkward-errands.txt")
  expect Log.lines.any(line => line.contains("the list wasn't saved"))
}

test "the list is never saved over the plan" {
  run_as_written()
  Env.arguments = ["home.plan", "--list", "./home.plan"]
  Stdin.after(1s, "s")
  Stdin.after(2s, "q")
  expect main() == 1 and Stdout.out.contains("the plan's own file")
  expect saved("home.plan") == jammed_pantry
}

test "a list that can't be saved is reported, though we've gone on to the plan" {
  run_as_written()
  Fs.free_bytes = 0
  Stdin.after(1s, "sp")
  Stdin.after(2s, "q")
  expect main() == 1 and Log.lines.any(line => line.contains("the list wasn't saved"))
  expect Stdout.out.contains("The list isn't saved")
}

test "a list that couldn't be saved is saved once it can be" {
  run_as_written()
  Env.arguments = ["home.plan", "--list", "lists/awkward.txt"]
  Stdin.after(1s, "s")
  Stdin.after(3s, "q")
  _ = tasks.all(
    () => expect main() == 0,
    () => {
      _ = tasks.sleep(2s)
      io.make_folders("lists")
    },
  )

  expect Stdout.out.contains("The list isn't saved") and Stdout.out.contains("The list is saved")
  expect saved("lists/awkward.txt").contains("Fetch the cup: unreachable")
}

// These keys shift the bin 5 cm east.
const shift_bin = "f\x1b[C\r"
const shifted = jammed_pantry.replace("size 5 5", "size 5 5 shifted 5 0") + "\n"

test "a change is saved, however soon the program is ended" {
  run_as_written()
  Stdin.after(1s, shift_bin + each("q", "\x03", ""))
  Signals.after(1100ms, :hup)
  _ = main()
  expect saved("home.plan") == shifted
}

test "a plan that isn't changed isn't written" {
  run_as_written()
  Stdin.after(1s, "f\rq")
  expect main() == 0 and saved("home.plan") == jammed_pantry
}

test "a plan that can't be saved is printed at the end" {
  run_as_written()
  Fs.free_bytes = 0
  Stdin.after(1s, shift_bin)
  Stdin.after(2s, "q")
  expect main() == 1 and saved("home.plan") == jammed_pantry
  expect Stdout.out.contains("The plan isn't saved") and Stdout.out.contains(shifted)
}

test "the list isn't dropped in silence when the plan can't be saved either" {
  run_as_written()
  Fs.free_bytes = 0
  Stdin.after(1s, shift_bin)
  Stdin.after(2s, "sq")
  expect main() == 1 and Log.lines.any(line => line.contains("the plan wasn't saved"))
  expect Log.lines.any(line => line.contains("the list wasn't saved"))
}

test "a file that isn't text is left alone" {
  run_as_written()
  Fs.files["home.plan"] = [0xff, 0xfe]
  expect main() == 1 and Log.lines.any(line => line.contains("can't read the plan"))
}

test "a new plan's file is made when its first line is typed" {
  run_as_written()
  Env.arguments = ["new.plan"]
  Stdin.after(1s, "margin 3\r\rq")
  expect main() == 0 and saved("new.plan") == "margin 3\n"
}
