import ./stages { stages }

fn editor_at(letters: Str, cursor: Size) -> Editor {
  var editor = Editor.new(Replay.from_letters(stages[0].layout, letters) else panic("no script"))
  editor.go_to(cursor)
  editor
}

fn after_edit(cursor: Size, change: Edit) -> (Text, Int) {
  var editor = editor_at("<<^^>>^<", cursor)
  editor.apply(change)
  (editor.replay.letters(), editor.cursor)
}

test "each edit starts at the cursor, and keeps the script's length" {
  expect after_edit(2, :set(:right)) == ("<<>^>>^<", 3)
  expect after_edit(2, :insert) == ("<<.^^>>^", 2)
  expect after_edit(2, :remove) == ("<<^>>^<.", 2)
  expect after_edit(2, :clear_rest) == ("<<......", 2)
}

test "there's nothing to edit after the last frame" (change: Edit) {
  expect after_edit(8, change) == ("<<^^>>^<", 8)
}

test "the cursor stops at both ends" {
  var editor = editor_at("........", 99)
  expect editor.cursor == 8
  editor.go_to(-1)
  expect editor.cursor == 0
}

test "the best script outlasts worse ones, and restoring it can be undone" {
  var editor = editor_at("........", 0)
  editor.apply(:set(:hop))
  editor.apply(:set(:left))
  expect editor.best.score() == 1000 and editor.replay.score() == 0

  editor.restore_best()
  expect editor.replay.letters() == "^......."
  expect editor.undo() and editor.replay.letters() == "^<......"
}

test "a new edit ends what could be redone, but one that changes nothing doesn't" {
  var editor = editor_at("........", 0)
  editor.apply(:set(:hop))
  expect editor.undo() and editor.cursor == 0

  editor.apply(:set(:center))
  expect editor.redo() and editor.undo()

  editor.apply(:set(:left))
  expect not editor.redo()
}

test "undo and redo walk through every version in order" (changes: List<(u8, Edit)>) {
  var editor = Editor.new(Replay.idle(stages[2].layout)), versions: List<Replay> = [editor.replay]
  for (frame, change) in changes {
    editor.go_to(frame % 21)
    editor.apply(change)
    if versions.last() != editor.replay { versions.push(editor.replay) }
  }

  for version in reverse versions[..versions.size - 1] {
    expect editor.undo() and editor.replay == version
  }

  expect not editor.undo()
  for version in versions[1..] { expect editor.redo() and editor.replay == version }
  expect editor.best.score() == versions.map(version => version.score()).max()
}
