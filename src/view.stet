// What the screen shows, and what each key does. This runs again after every key or timer, so the
// state changes only inside a handler.
part plan_view

import extra/term_ui as ui
import extra/tui { Key, Run, Style }
import ./app { App }
import ./attempt { Tone }
import ./carry { Carry }
import ./check { Verdict }
import ./editor { Editor }
import ./map { Overlay }
import ./plan { Plan }
import ./plane { Side }
import ./report
import ./statement { Form }
import ./tight_spots { TightSpot }

const sidebar_width = 33
const errands_shown = 7
const watch_pace = 60ms

const faint = Style { dim: true }
const strong = Style { bold: true }

table style_of(tone: Tone) -> Style {
  :plain => Style {}
  :good  => Style { color: :green }
  :tight => Style { color: :yellow }
  :bad   => Style { color: :red, bold: true }
}

table tone_of(verdict: Verdict) -> Tone {
  :clear(_)                       => :good
  :tight(_, _) or :undecided      => :tight
  :unreachable(_) or :no_start(_) => :bad
}

pub fn show(edit app: App) {
  match app.mode {
    :driving => driving_screen(edit app)
    :watching(_) => watching_screen(edit app)
    :carrying(_) => carrying_screen(edit app)
    :editing => plan_screen(edit app)
    :list => list_screen(edit app)
    :help => help_screen(edit app)
  }

  if app.plan_failure is some(why) {
    ui.text("The plan isn't saved: {why}", style: style_of(:bad))
  }

  if app.list_failure is some(why) {
    ui.text("The list isn't saved: {why}", style: style_of(:bad))
  }

  if not app.survey.is_complete() and ui.every("check", 1ms) { app.check_errands() }
}

fn driving_screen(edit app: App) {
  errand_layout(app)
  key_line([
    ("↑↓", "roll"),
    ("←→", "pivot"),
    ("Enter", "reach"),
    ("Tab", "errand"),
    ("f", "furniture"),
    ("p", "plan"),
    ("l", "list"),
    ("?", "more"),
  ])

  if ui.is_pressed(:up) { app.drive(:forward) }
  if ui.is_pressed(:down) { app.drive(:back) }
  if ui.is_pressed(:left) { app.drive(:left) }
  if ui.is_pressed(:right) { app.drive(:right) }
  if ui.is_pressed(:char('d')) { app.work_door() }
  if ui.is_pressed(:char('D')) { app.choose_next_door() }
  if ui.is_pressed(:enter) { app.finish() }
  if ui.is_pressed(:char('u')) or ui.is_pressed(:backspace) { app.undo() }
  if ui.is_pressed(:char('r')) { app.restart() }
  if ui.is_pressed(:char('x')) { app.forget_spots() }
  if ui.is_pressed(:tab) { app.step_errand(1) }
  if ui.is_pressed(:tab, mods: :shift) { app.step_errand(-1) }
  if ui.is_pressed(:char('w')) { app.watch() }
  if ui.is_pressed(:char('f')) { app.pick_up() }
  if ui.is_pressed(:char('p')) { app.edit_plan() }
  if ui.is_pressed(:char('l')) { app.mode = :list }
  if ui.is_pressed(:char('s')) { app.ask_to_save_list() }
  if ui.is_pressed(:char('?')) { app.mode = :help }
  if ui.is_pressed(:char('q')) { ui.quit() }
  zoom_keys(edit app)
}

fn watching_screen(edit app: App) {
  errand_layout(app)
  key_line([("Esc", "take over from here"), ("+ -", "zoom"), ("q", "quit")])
  if ui.every("watch", watch_pace) { app.watch_next_move() }
  if ui.is_pressed(:escape) { app.mode = :driving }
  if ui.is_pressed(:char('q')) { ui.quit() }
  zoom_keys(edit app)
}

fn zoom_keys(edit app: App) {
  if ui.is_pressed(:char('+')) or ui.is_pressed(:char('=')) { app.step_zoom(1) }
  if ui.is_pressed(:char('-')) { app.step_zoom(-1) }
}

fn key_line(keys: [(Str, Str)]) {
  runs = keys.flat_map(((key, action)) => {
    [Run { text: key, style: strong }, Run { text: " {action}  ", style: faint }]
  })

  ui.styled_text(runs, wraps: false)
}

fn errand_layout(app: App) {
  map_and_errands(app, app.survey.plan, errand_overlay(app))
  task_line(app)
  remark_lines(app)
}

fn map_and_errands(app: App, plan: Plan, overlay: Overlay) {
  ui.row(height: :fill, gap: 1, () => {
    ui.canvas((edit frame) => map.draw(edit frame, plan, overlay, app.zoom))
    ui.column(width: :fixed(sidebar_width), () => {
      errand_list(app)
      ui.separator()
      errand_details(app)
    })
  })
}

fn remark_lines(app: App) {
  ui.column(height: :fixed(2), () => ui.text(app.remark.text, style: style_of(app.remark.tone)))
}

fn route_spots(app: App) -> List<TightSpot> {
  if app.verdict() is some(:tight(_, spots)) { spots } else { [] }
}

fn errand_overlay(app: App) -> Overlay {
  attempt = app.attempt() else return Overlay {}
  troubles = (route_spots(app) + attempt.spots).map(spot => spot.at)
  Overlay { state: attempt.state, goal: attempt.errand.goal, troubles }
}

fn errand_list(app: App) {
  count = app.survey.attempts.size
  first = max(min(app.errand - errands_shown / 2, count - errands_shown), 0)
  ui.label(
    if count > errands_shown { "Errand {app.errand + 1} of {count}" } else { "Errands" },
    style: strong,
  )
  for index in first..min(first + errands_shown, count) {
    attempt = app.survey.attempts[index]
    is_current = index == app.errand
    ui.row(gap: 1, () => {
      name = "{if is_current { ">" } else { " " }} {attempt.errand.name}{if attempt.has_been_done() { " ✓" } else { "" }}"
      ui.label(name, style: Style { bold: is_current }, width: :fill)
      match app.survey.verdicts[index] {
        some(verdict) => ui.label(report.label(verdict), style: style_of(tone_of(verdict)))
        none => ui.label("checking", style: faint)
      }
    })
  }
}

fn errand_details(app: App) {
  (some(attempt), some(course)) = (app.attempt(), app.survey.plan.course) else return
  match app.verdict() {
    some(verdict) => ui.text(report.summary(course, verdict), style: style_of(tone_of(verdict)))
    none =>
      ui.text("Checked {app.survey.progress(app.errand).with_commas()} positions", style: faint)
  }

  if app.verdict() is some(:clear(_) | :tight(_, _)) { key_line([("w", "watch the best route")]) }
  spot_list("Met while driving", attempt.spots.reversed())
  spot_list("On the best route", route_spots(app))
}

fn spot_list(title: Str, spots: [TightSpot]) {
  if spots.is_empty() { return }
  ui.label(title, style: strong)
  for spot in spots { ui.text("! {spot.text}") }
}

fn task_line(app: App) {
  (some(attempt), some(course)) = (app.attempt(), app.survey.plan.course) else return
  goal = attempt.errand.goal
  ui.row(gap: 2, () => {
    task = if attempt.doors_to_shut(course) is some(doors) {
      "Shut {doors}"
    } else if goal is :shelf(_) {
      "Reach the {goal.name()} (*)"
    } else {
      "Stop at the {goal.name()} spot"
    }

    ui.label(task, style: strong, width: :fill)
    if app.door_at_hand() is some(id) {
      verb = if attempt.state.doors.is_open(id) { "shut" } else { "open" }
      key_line([("d", "{verb} the {app.survey.plan.home.doors[id].name}")])
    }
  })
}

table arrow_toward(side: Side) -> Key {
  :east  => :right
  :south => :down
  :west  => :left
  :north => :up
}

fn carrying_screen(edit app: App) {
  if app.mode is :carrying(carry) { carrying_layout(app, carry) }
  if edit app.mode is :carrying(carry) {
    for side in Side.all {
      step = side.outward
      if ui.is_pressed(arrow_toward(side)) { carry.shift(5 * step.x, 5 * step.y) }
      if ui.is_pressed(arrow_toward(side), mods: :shift) { carry.shift(step.x, step.y) }
    }

    if ui.is_pressed(:char('t')) { carry.turn() }
    if ui.is_pressed(:char('r')) { carry.return_to_measured() }
  }

  if ui.is_pressed(:tab) { app.step_piece(1) }
  if ui.is_pressed(:tab, mods: :shift) { app.step_piece(-1) }
  if ui.is_pressed(:enter) { app.put_down() }
  if ui.is_pressed(:escape) { app.mode = :driving }
  zoom_keys(edit app)
}

fn carrying_layout(app: App, carry: Carry) {
  overlay = Overlay { ..errand_overlay(app), goal: none, held: carry.piece }
  map_and_errands(app, carry.preview, overlay)

  moved = carry.placement().describe()
  ui.label(
    "The {carry.name()}: {if moved.is_empty() { "where it was measured" } else { moved }}",
    style: strong,
  )
  if carry.obstruction() is some(other) {
    ui.label("It can't be put down on {other}.", style: style_of(:bad))
  } else {
    // This tells of the piece that Tab has put down.
    ui.text(app.remark.text, style: style_of(app.remark.tone))
  }

  key_line([
    ("Arrows", "move 5 cm"),
    ("Shift-arrows", "1 cm"),
    ("t", "turn"),
    ("r", "back to where it was measured"),
  ])
  key_line([("Enter", "put it down"), ("Tab", "next piece"), ("Esc", "cancel")])
}

fn list_screen(edit app: App) {
  ui.panel("Awkward errands", height: :fill, padding: (1, 0), () => ui.scroll("list", () => {
    ui.text(report.text(app.survey) else "The errands are still being checked.")
  }))

  remark_lines(app)
  key_line([("↑↓", "scroll"), ("s", "save"), ("Esc", "back")])
  if ui.is_pressed(:char('s')) { app.ask_to_save_list() }
  if is_going_back('l') { app.mode = :driving }
}

// The key that opened a screen closes it too.
fn is_going_back(opener: Char) -> Bool {
  ui.is_pressed(:escape) or ui.is_pressed(:char('q')) or ui.is_pressed(:char(opener))
}

const all_keys = [
  ("↑ ↓", "Roll forward or back"),
  ("← →", "Pivot left or right, about the middle of the axle"),
  ("d  D", "Open or shut the nearest door, or choose another door"),
  ("Enter", "Reach for the shelf, or stop at the spot"),
  ("u  r  x", "Undo a move, restart the errand, or forget its tight spots"),
  ("Tab", "Go to the next errand, or back with Shift"),
  ("w", "Watch the best route, there and back"),
  ("f", "Shift or turn the furniture"),
  ("p", "Type in the plan, or change it"),
  ("l  s", "Show the list of errands that remain awkward, or save it"),
  ("+  -", "Zoom in or out"),
  ("q", "Quit"),
]

fn help_screen(edit app: App) {
  ui.panel("Try It on Wheels", height: :fill, padding: (1, 0), () => ui.scroll("help", () => {
    for (keys, action) in all_keys {
      ui.row(() => {
        ui.label(keys, style: strong, width: :fixed(10))
        ui.text(action, width: :fill)
      })
    }

    ui.text(
      "\nEvery door starts shut, and has to be shut again to finish. To reach into a cupboard, open it, press Enter, shut it and press Enter again. The verdict includes the way back, on which doors may be left open. To work a door, stop outside its arc with the handle in reach. ! marks a tight spot. Knee room is shaded, and only the chair's knees, ahead of the line across it, go in there."
    )
    ui.text("\n{report.caution}")
  }))

  key_line([("Esc", "back")])
  if is_going_back('?') { app.mode = :driving }
}
