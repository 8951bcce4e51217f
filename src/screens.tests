// Runs the view with no terminal, for view.tests, shifting.tests and typing.tests.
import extra/term_ui as ui
import ./app { App }
import ./course { Move }
import ./plan { Plan }
import ./view

pub const up = "\x1b[A"
pub const down = "\x1b[B"
pub const left = "\x1b[D"
pub const right = "\x1b[C"
pub const shift_right = "\x1b[1;2C"
pub const shift_tab = "\x1b[Z"
pub const backspace = "\x7f"
pub const delete = "\x1b[3~"
pub const escape = "\x1b"

pub table key_for(move: Move) -> Text {
  :go(:forward) => up
  :go(:back)    => down
  :go(:left)    => left
  :go(:right)   => right
  :swing(_)     => "d"
}

pub fn pasted(text: Str) -> Text { "\x1b[200~{text}\x1b[201~" }

pub data Screen { app: App, session: ui.Session }

pub fn Screen.new(plan: Str, size: (Int, Int) = (80, 24)) -> Screen {
  Screen { app: App.new(Plan.from_text(plan)), session: ui.Session.new(size) }
}

pub fn Screen.text(edit self) -> Text {
  edit app = @app
  @session.render((edit provider) => with ui.View = edit provider { view.show(edit app) }).text()
}

// Returns the text on the screen after these keys are typed.
pub fn Screen.press(edit self, keys: Str) -> Text {
  @session.send_keys(keys, uses_alt: false)
  @text()
}

// Lets time pass until nothing is being checked or watched.
pub fn Screen.settle(edit self) -> Text {
  var shown = @text()
  while @session.next_timeout() is some(delay) {
    @session.advance(delay)
    shown = @text()
  }

  shown
}

// Drives the best route by hand until the coat is in reach, and returns the keys that shut the
// cupboard from there.
pub fn Screen.open_cupboard(edit self) -> Text {
  _ = @settle()
  some(:clear(route)) = @app.verdict() else panic("it's clear")
  keys = route.map(move => key_for(move))
  var made = 0
  while not @press(keys[made]).contains("Press Enter to reach for the coat.") { made += 1 }
  rest = keys[made + 1..].join("")
  rest[..=(rest.find('d') else panic("the route shuts the door"))]
}

pub fn has_row(screen: Str, words: [Str]) -> Bool {
  screen.lines().any(line => words.all(word => line.contains(word)))
}

// The words of a screen, as one line.
pub fn unwrapped(screen: Str) -> Text { screen.words().list().join(" ") }

// The last few lines of a screen, as one.
pub fn foot_of(screen: Str, rows: Size = 5) -> Text {
  unwrapped(screen.lines().last_items(rows).join(" "))
}
