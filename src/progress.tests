import system { FakeDisk }

with Fs, Disk, FileInfo, FileControl = FakeDisk.new()

fn editor_for(current: Str, best: Str) -> Editor {
  Editor.resume(play(stages[0], current), play(stages[0], best))
}

// Saves as a copy of the program would in which she has played only this stage.
fn save_stage(index: Size, editor: Editor) {
  var editors = editors_in(Progress {})
  editors[index] = editor
  save("demo.json", editors, [index])
}

test "a missing file is a new player" {
  expect load("demo.json").map(editor => editor.replay)
    == stages.map(stage => Replay.idle(stage.layout))
}

test "both scripts come back" {
  save_stage(0, editor_for("<.......", "^......."))
  expect scripts_of(load("demo.json")[0]) == Scripts { current: "<.......", best: "^......." }
}

test "a save keeps other stages, and a better script that's already there" {
  save_stage(0, editor_for("^.......", "^......."))
  save_stage(1, Editor.new(stages[1].targets[0]))
  save_stage(0, editor_for("<.......", "<<<....."))
  editors = load("demo.json")
  expect scripts_of(editors[0]) == Scripts { current: "<.......", best: "^......." }
  expect editors[1].replay == stages[1].targets[0]
}

test "a stage that she hasn't edited keeps the file's script, and the better best one" {
  (in_file, own) = each(("<<<.....", "^......."), ("^.......", "<<<....."))
  save_stage(0, editor_for("<.......", in_file))
  var editors = editors_in(Progress {})
  editors[0] = editor_for(">.......", own)
  editors[1] = Editor.new(stages[1].targets[0])
  save("demo.json", editors, [1])
  expect scripts_of(load("demo.json")[0]) == Scripts { current: "<.......", best: "^......." }
}

test "a script that was improved by hand in the file becomes the best" {
  expect editor_for("^.......", "........").best.score() == 1000
}

test "and a save doesn't lose it" {
  io.save("demo.json", `{"stages": {"One Bad Apple": {"current": "^.......", "best": "........"}}}`)
  save_stage(0, editor_for("<<<.....", "<<<....."))
  expect scripts_of(load("demo.json")[0]) == Scripts { current: "<<<.....", best: "^......." }
}

test "a damaged file is refused, and never overwritten" {
  contents = each(
    "",
    "my notes",
    `{"score": 9}`,
    `{"stages": {"One Bad Apple": {"current": "........", "best": "^"}}}`,
    `{"stages": {"One Bad Apple": {"current": "^", "best": "........"}}}`,
    `{"stages": {"Dusty Boots": {"current": "^", "best": "^"}}}`,
  )
  Fs.files["demo.json"] = copy contents.bytes
  expect load("demo.json") fails Damaged { .. }
  expect save_stage(0, editor_for("^.......", "^.......")) fails Damaged { .. }
  expect io.read_text("demo.json") == contents
}

test "a power cut during a save leaves the old scripts or the new ones" {
  save_stage(0, editor_for("<<<.....", "<<<....."))
  Disk.power_loss_after = each(0..10)
  save_stage(0, editor_for("^.......", "^.......")) catch io.Error(_) {}
  Disk.restart(each(0..10))
  expect load("demo.json")[0].best.score() is 700 | 1000
}

// This would also fail if two stages had the same name.
test "every stage gets back its own scripts" {
  editors = stages.map(stage => Editor.resume(stage.targets[0], stage.targets[2]))
  for index, editor in editors { save_stage(index, editor) }
  expect load("demo.json") == editors
}

// A script in a file that anyone may have written.
type Written = idle | one_star | two_stars | three_stars | too_short | unknown_letter

fn Written.letters(self, stage: Stage) -> Text {
  idle = Replay.idle(stage.layout).letters()
  match self {
    :idle => idle
    :one_star => stage.targets[0].letters()
    :two_stars => stage.targets[1].letters()
    :three_stars => stage.targets[2].letters()
    :too_short => idle[1..]
    :unknown_letter => "w{idle[1..]}"
  }
}

test "a save refuses just the files that a load does, and lowers no best score in the rest" (
  entries: [(Written, Written)?; 2],
) {
  var progress = Progress {}
  for index, entry in entries {
    (current, best) = entry else continue
    stage = stages[index]
    progress.stages[stage.name] = Scripts {
      current: current.letters(stage),
      best: best.letters(stage),
    }
  }

  contents = json.encode(progress)
  io.save("demo.json", contents)
  editor = Editor.new(stages[0].targets[each(0..3)])
  before = load("demo.json") catch Damaged(_) {
    expect save_stage(0, editor) fails Damaged { .. }
    expect io.read("demo.json") == contents
    return
  }

  save_stage(0, editor)
  after = load("demo.json")
  expect after[0].replay == editor.replay and after[1..] == before[1..]
  expect after[0].best.score() == max(before[0].best.score(), editor.best.score())
}
