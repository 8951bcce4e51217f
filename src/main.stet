// wheels PLAN
//
// Takes a wheelchair through a planned home, one move at a time.
import cli
import io
import screen_io { ScreenIo }
import terminal
import extra/term_ui as ui
import ./app { App }
import ./plan { Plan }
import ./view

// Takes a wheelchair through the home in PLAN, to find the turns, doors and reaches that won't
// work.
data Options { plan: cli.File }

Options is cli.Cli { plan as "PLAN" }

// How long the program has to finish after a signal such as SIGTERM.
const time_to_stop = 5s

// Takes over the terminal, runs the view until it ends, and then puts the terminal back. A search
// can hold millions of states, so the app isn't copied for each event, as `ui.run` would do.
fn run_on_screen(edit app: App) -> ui.Ending {
  options = ui.Options { uses_mouse: false, uses_alt: false }
  (ending, received) = terminal.full_screen(time_to_stop, screen => with ScreenIo = screen.io() {
    ui.run_without_undo(options, (edit provider) => with ui.View = edit provider {
      view.show(edit app)
    })
  })

  // If a signal stopped the program, it exits by that signal once main has returned.
  if received is some(signal) { Signals.exit_with_signal(signal) }
  ending
}

fn main() -> u8 {
  options = cli.read<Options>("wheels") catch e { return cli.report(e) }
  text = io.read_text(options.plan.path()) catch e {
    return io.report(1, "wheels: can't read the plan: {e}")
  }

  var app = App.new(Plan.from_text(text))
  ending = run_on_screen(edit app) catch e {
    return io.report(1, "wheels: can't use the terminal: {e}")
  }

  match ending {
    :quit => 0
    :interrupted => 130  // as a shell reports Ctrl-C
  }
}
