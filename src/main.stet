// wheels PLAN [--list FILE]
//
// Takes a wheelchair through a planned home, one move at a time.
import cli
import io
import screen_io { ScreenIo }
import terminal
import extra/term_ui as ui
import ./app { App }
import ./attempt { Remark }
import ./report
import ./storage { Storage }
import ./view

// Takes a wheelchair through the home in PLAN, to find the turns, doors and reaches that won't
// work.
data Options {
  plan: cli.File,
  list: cli.File?,  // where to save the awkward errands, in place of awkward-errands.txt
}

Options is cli.Cli { plan as "PLAN", list as "--list FILE" }

// How long the program has to finish after a signal such as SIGTERM.
const time_to_stop = 5s

const save_interval = 100ms

// Saves the list if it's been asked for, once every errand has been checked.
fn save_list(files: Storage, edit app: App) {
  if not app.wants_list_saved { return }
  text = report.text(app.survey) else return
  app.wants_list_saved = false
  files.save_list(text) catch e {
    app.remark = Remark { text: "The list wasn't saved: {e}", tone: :bad }
    return
  }

  app.remark = Remark { text: "The list is saved in {files.list_file.display()}.", tone: :good }
}

// Takes over the terminal, runs the view until it ends, and then puts the terminal back. A search
// can hold millions of states, so the app isn't copied for each event, as `ui.run` would do.
fn run_on_screen(files: Storage, edit app: App) -> ui.Ending {
  options = ui.Options { uses_mouse: false, uses_alt: false }
  (ending, received) = terminal.full_screen(time_to_stop, screen => with ScreenIo = screen.io() {
    ui.run_without_undo(options, (edit provider) => with ui.View = edit provider {
      view.show(edit app)
      if app.wants_list_saved and ui.every("save", save_interval) { save_list(files, edit app) }
    })
  })

  // If a signal stopped the program, it exits by that signal once main has returned.
  if received is some(signal) { Signals.exit_with_signal(signal) }
  ending
}

fn main() -> u8 {
  options = cli.read<Options>("wheels") catch e { return cli.report(e) }
  list_file: Path = options.list?.path() else "awkward-errands.txt"
  (files, plan) = storage.open(options.plan.path(), list_file) catch e {
    return io.report(1, "wheels: can't read the plan: {e}")
  }

  var app = App.new(plan)
  ending = run_on_screen(files, edit app) catch e {
    return io.report(1, "wheels: can't use the terminal: {e}")
  }

  if app.wants_list_saved {
    text = report.text(app.survey)
      else return io.report(1, "wheels: the list wasn't saved, as the checks hadn't ended")
    files.save_list(text) catch e { return io.report(1, "wheels: the list wasn't saved: {e}") }
  }

  match ending {
    :quit => 0
    :interrupted => 130  // as a shell reports Ctrl-C
  }
}
