// Typing a plan in, a line at a time. Each change returns the plan's new lines.
import ./plan { Plan }

// A line that's being typed, which replaces the selected one or goes in after it.
pub data Typing { text: Text, is_new: Bool }

// A paste can make it several lines.
pub fn Typing.lines(self) -> List<Text> {
  claim result.size > 0

  typed = @text.lines().map(line => Text(line))
  if typed.is_empty() { [""] } else { typed }
}

pub type Editor { pub selected: Size, pub typing: Typing? = none, earlier: List<List<Text>> = [] }

// Begins at the first mistake, or with a new line if the plan is empty.
pub fn Editor.new(plan: Plan) -> Editor {
  var editor = Editor { selected: plan.mistakes.keys().min() else max(plan.lines.size - 1, 0) }
  if plan.lines.is_empty() { editor.add_line() }
  editor
}

pub fn Editor.add_line(edit self) { @typing = Typing { text: "", is_new: true } }

pub fn Editor.change_line(edit self, lines: [Text]) {
  text = lines.get(@selected) else return @add_line()
  @typing = Typing { text, is_new: false }
}

// The lines as they would be if what's typed were accepted, and the position of the last typed one.
pub fn Editor.proposal(self, lines: [Text]) -> (List<Text>, Size)? {
  typing = try @typing
  typed = typing.lines()
  start = if typing.is_new { min(@selected + 1, lines.size) } else { @selected }
  end = start + Int(not typing.is_new)
  (lines[..start] + typed + lines[end..], start + typed.size - 1)
}

// After a new line it goes on to another, until one is left blank.
pub fn Editor.accept(edit self, lines: [Text]) -> List<Text>? {
  // The lines go in as they were typed, no other changes, and `undo` can take them back.
  claim if result is some(changed) {
    old @typing is some(typing) and {
      start = @selected + 1 - typing.lines().size
      changed == lines[..start] + typing.lines() + lines[start + Int(not typing.is_new)..]
        and @earlier == old @earlier + [lines]
    }
  }

  (changed, at) = try @proposal(lines)
  typing = try @typing.take()
  if typing.is_new and typing.text.is_blank() { return none }
  if typing.is_new { @add_line() }
  if changed == lines { return none }

  @earlier.push(copy lines)
  @selected = at
  changed
}

pub fn Editor.delete_line(edit self, lines: [Text]) -> List<Text>? {
  claim if result is some(changed) {
    changed == lines.without(old @selected) and @earlier == old @earlier + [lines]
  }

  if @selected >= lines.size { return none }
  @earlier.push(copy lines)
  var changed = copy lines
  changed.remove(@selected)
  @select_within(changed)
  changed
}

pub fn Editor.undo(edit self) -> List<Text>? {
  claim if result is some(restored) {
    old @earlier == @earlier + [restored]
  } else {
    (old @earlier).is_empty()
  }

  restored = try @earlier.pop()
  @select_within(restored)
  restored
}

fn Editor.select_within(edit self, lines: [Text]) {
  @selected = max(min(@selected, lines.size - 1), 0)
}
