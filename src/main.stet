// wheels PLAN [--list FILE]
//
// Takes a wheelchair through a planned home, one move at a time.
import cli
import io
import screen_io { ScreenIo }
import terminal
import extra/term_ui as ui
import ./app { App }
import ./attempt { Remark }
import ./report
import ./storage { Storage }
import ./view

// Takes a wheelchair through the home in PLAN, to find the turns, doors and reaches that won't
// work.
data Options {
  plan: cli.File,
  list: cli.File?,  // where to save the awkward errands, in place of awkward-errands.txt
}

Options is cli.Cli { plan as "PLAN", list as "--list FILE" }

// A list is only saved by these two, which claim that it's the one for the plan as it stands.
claim never uses Storage.save_list except [save_list, save_last_list]
claim never uses files except [storage.open, Storage.save_plan, Storage.save_list]

// How long the program has to finish after a signal such as SIGTERM.
const time_to_stop = 5s

const save_interval = 250ms

type Failure { message: LogLine }

// A save that fails is tried again, and the screen says so meanwhile.
fn autosave(edit files: Storage, edit app: App) {
  is_waiting =
    files.is_behind(app.survey.plan) or app.plan_failure is not none or app.wants_list_saved
  if not is_waiting or not ui.every("save", save_interval) { return }

  app.plan_failure = none
  files.save_plan(app.survey.plan) catch e { app.plan_failure = "{e}" }
  save_list(files, edit app)
}

// Saves the list if it's been asked for, once every errand has been checked.
fn save_list(files: Storage, edit app: App) {
  claim before Storage.save_list(_, saved) { report.text(old app.survey) == some(saved) }

  // **Never dropped.** A list that's been asked for stays wanted until it has been saved.
  claim if old app.wants_list_saved and not app.wants_list_saved { Storage.save_list returned _ }

  if not app.wants_list_saved { return }
  text = report.text(app.survey) else return
  files.save_list(text) catch e {
    app.list_failure = "{e}"
    return
  }

  (app.wants_list_saved, app.list_failure) = (false, none)
  app.remark = Remark { text: "The list is saved in {files.list_file.display()}.", tone: :good }
}

// Takes over the terminal, runs the view until it ends, and then puts the terminal back. A search
// can hold millions of states, so the app isn't copied for each event, as `ui.run` would do.
fn run_on_screen(edit files: Storage, edit app: App) -> ui.Ending {
  options = ui.Options { uses_mouse: false, uses_alt: false }
  (ending, received) = terminal.full_screen(time_to_stop, screen => with ScreenIo = screen.io() {
    ui.run_without_undo(options, (edit provider) => with ui.View = edit provider {
      view.show(edit app)
      autosave(edit files, edit app)
    })
  })

  // If a signal stopped the program, it exits by that signal once main has returned.
  if received is some(signal) { Signals.exit_with_signal(signal) }
  ending
}

fn save_last_list(files: Storage, app: App) {
  claim before Storage.save_list(_, saved) { report.text(app.survey) == some(saved) }
  claim if app.wants_list_saved and report.text(app.survey) is not none { Storage.save_list called }
  claim if app.wants_list_saved and succeeds { Storage.save_list returned _ }

  if not app.wants_list_saved { return }
  text = report.text(app.survey)
    else fail Failure { message: "the list wasn't saved, as the checks hadn't ended" }
  files.save_list(text) catch e { fail Failure { message: "the list wasn't saved: {e}" } }
}

fn save_last_changes(edit files: Storage, app: App) {
  // The list is tried whatever becomes of the plan, and this fails unless both are saved.
  claim save_last_list called
  claim if succeeds { Storage.save_plan returned _ and save_last_list returned _ }

  files.save_plan(app.survey.plan) catch e {
    Console.print(app.survey.plan.lines.join("\n"))
    save_last_list(files, app) catch failure { Log.line("wheels: {failure.message}") }
    fail Failure { message: "the plan wasn't saved, so it's printed above: {e}" }
  }

  save_last_list(files, app)
}

fn run(options: Options) -> ui.Ending {
  list_file: Path = options.list?.path() else "awkward-errands.txt"
  (opened, plan) = storage.open(options.plan.path(), list_file) catch e {
    fail Failure { message: "can't read the plan: {e}" }
  }

  var files = opened, app = App.new(plan)
  ending = run_on_screen(edit files, edit app) catch e {
    save_last_changes(edit files, app)
    fail Failure { message: "can't use the terminal: {e}" }
  }

  save_last_changes(edit files, app)
  ending
}

fn main() -> u8 {
  options = cli.read<Options>("wheels") catch e { return cli.report(e) }
  ending = run(options) catch failure { return io.report(1, "wheels: {failure.message}") }
  match ending {
    :quit => 0
    :interrupted => 130  // as a shell reports Ctrl-C
  }
}
