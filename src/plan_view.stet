// The screen on which the plan is typed.
part of view

const side_by_side_width = 130
const lines_width = 80
const lines_height = 6

// This has to be above 1, or the field would join the lines of a paste, and a comment would swallow
// those after it.
const typing_rows = 4

fn plan_screen(edit app: App) {
  edit editor = app.editor
  plan = app.survey.plan
  proposal = editor.proposal(plan.lines).map(((lines, at)) => (Plan.new(lines), at))
  mistake = match proposal {
    some((proposed, at)) => proposed.mistakes.get(at)
    none => plan.mistakes.get(editor.selected)
  }

  // The map follows the typing, whenever the line makes sense so far.
  shown = if proposal is some((proposed, _)) and mistake is none { proposed } else { plan }
  lines_and_map(edit editor, plan, shown)
  ui.separator()

  changed = if editor.typing is none {
    browse(edit editor, plan, mistake)
  } else {
    type_line(edit editor, plan, mistake)
  }

  if changed is some(lines) { app.replace_plan(lines) }
  if app.editor.typing is none {
    if ui.is_pressed(:escape) or ui.is_pressed(:char('p')) { app.leave_plan() }
    if ui.is_pressed(:char('q')) { ui.quit() }
  }
}

fn lines_and_map(edit editor: Editor, plan: Plan, shown: Plan) {
  ui.with_size((columns, _) => if columns >= side_by_side_width {
    ui.row(gap: 1, () => {
      ui.column(width: :fixed(lines_width), () => line_list(edit editor, plan, :fill))
      ui.canvas((edit frame) => map.draw(edit frame, shown, Overlay {}, :whole_home))
    })
  } else {
    ui.canvas((edit frame) => map.draw(edit frame, shown, Overlay {}, :whole_home))
    line_list(edit editor, plan, :fixed(lines_height))
  })
}

fn line_list(edit editor: Editor, plan: Plan, height: ui.Length) {
  selected = ui.list(
    "lines",
    plan.lines.size,
    editor.selected,
    takes_focus: false,
    height: height,
    index => {
      (flag, tone): (Str, Tone) = if plan.mistakes.has(index) { ("!", :bad) } else { (" ", :plain) }
      ui.label("{"{index + 1}".pad_start(3)}{flag} {plan.lines[index]}", style: style_of(tone))
    },
  )

  // What's being typed stays with the line that it began at.
  if editor.typing is none { editor.selected = selected }
}

// Returns the plan's new lines, if a key changed them.
fn browse(edit editor: Editor, plan: Plan, mistake: Text?) -> List<Text>? {
  ui.column(height: :fixed(2), () => match (mistake, plan.lack()) {
    (some(why), _) => ui.text("This line: {why}.", style: style_of(:bad))
    (none, some(lack)) => ui.text(lack, style: style_of(:tight))
    (none, none) => ui.text("The plan is ready to drive.", style: style_of(:good))
  })

  key_line([
    ("Enter", "change"),
    ("a", "add below"),
    ("x", "delete"),
    ("u", "undo"),
    ("Esc", "drive"),
    ("q", "quit"),
  ])

  if ui.is_pressed(:enter) { editor.change_line(plan.lines) }
  if ui.is_pressed(:char('a')) { editor.add_line() }
  if ui.is_pressed(:char('x')) or ui.is_pressed(:delete) { return editor.delete_line(plan.lines) }
  if ui.is_pressed(:char('u')) { editor.undo() } else { none }
}

// Returns the plan's new lines, if the line was accepted.
fn type_line(edit editor: Editor, plan: Plan, mistake: Text?) -> List<Text>? {
  edit typing = editor.typing else return none
  is_entered = ui.text_input(
    "line",
    edit typing.text,
    placeholder: "Type a line of the plan",
    max_rows: typing_rows,
  )
  form = typing.lines().last()?.words().first().map(word => Form.from_name(word)) else none
  ui.column(height: :fixed(4), () => if form is some(known) {
    ui.label(known.pattern, style: strong)
    ui.text(known.hint())
    ui.label(mistake else "", style: style_of(:tight))
  } else {
    ui.text("Begin with {Form.all.map(known => known.name).join(", ")}.")
    ui.text(
      `Lengths are in cm, unless they end in mm, m, in or ft. A name of several words goes in "quotes".`
    )
    ui.label(plan.lack() else "", style: style_of(:tight))
  })

  key_line([("Enter", "accept"), ("Esc", "stop typing")])

  if ui.is_pressed(:escape) { editor.typing = none }
  if is_entered { editor.accept(plan.lines) } else { none }
}
