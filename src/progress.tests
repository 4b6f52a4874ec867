import system { FakeDisk }
import ./app { App }
import ./puzzle { originals }
import ./stages { Stage, stages }

with Fs, Disk, FileInfo, FileControl = FakeDisk.new()

fn editor_for(current: Str, best: Str) -> Editor {
  Scripts { current, best }.resume(stages[0].layout)
}

// The editor that each stage starts with.
fn load_stages(path: Path) -> List<Editor> {
  app = App.resume(load(path).scripts)
  originals.map(puzzle => app.editors[puzzle].value)
}

// Saves as a copy of the program would in which she has played only this stage.
fn save_stage(index: Size, editor: Editor) {
  var own = App.new().scripts()
  own[originals[index]] = scripts_of(editor)
  _ = save("demo.json", Work { scripts: own }, [originals[index]])
}

test "a missing file is a new player" {
  expect load_stages("demo.json").map(editor => editor.replay)
    == stages.map(stage => Replay.idle(stage.layout))
}

test "a stage's script and best script both come back from the file" {
  save_stage(0, editor_for("<.......", "^......."))
  expect scripts_of(load_stages("demo.json")[0])
    == Scripts { current: "<.......", best: "^......." }
}

test "a save keeps other stages, and a better script that's already there" {
  save_stage(0, editor_for("^.......", "^......."))
  save_stage(1, Editor.new(stages[1].targets[0]))
  save_stage(0, editor_for("<.......", "<<<....."))
  editors = load_stages("demo.json")
  expect scripts_of(editors[0]) == Scripts { current: "<.......", best: "^......." }
  expect editors[1].replay == stages[1].targets[0]
}

test "a stage that she hasn't edited keeps the file's script, and the better best one" {
  (in_file, own) = each(("<<<.....", "^......."), ("^.......", "<<<....."))
  save_stage(0, editor_for("<.......", in_file))
  var scripts = App.new().scripts()
  scripts[originals[0]] = Scripts { current: ">.......", best: own }
  scripts[originals[1]] = scripts_of(Editor.new(stages[1].targets[0]))
  _ = save("demo.json", Work { scripts }, [originals[1]])
  expect scripts_of(load_stages("demo.json")[0])
    == Scripts { current: "<.......", best: "^......." }
}

test "a script that was improved by hand in the file becomes the best" {
  expect editor_for("^.......", "........").best.score() == 1000
}

test "a save keeps a script that was improved by hand in the file as the best" {
  io.save("demo.json", `{"stages": {"One Bad Apple": {"current": "^.......", "best": "........"}}}`)
  save_stage(0, editor_for("<<<.....", "<<<....."))
  expect scripts_of(load_stages("demo.json")[0])
    == Scripts { current: "<<<.....", best: "^......." }
}

test "a damaged file is refused, and never overwritten" {
  contents = each(
    "",
    "my notes",
    `{"score": 9}`,
    `{"stages": {"One Bad Apple": {"current": "........", "best": "^"}}}`,
    `{"stages": {"One Bad Apple": {"current": "^", "best": "........"}}}`,
    `{"stages": {"Dusty Boots": {"current": "^", "best": "^"}}}`,
    `{"stages": {"One Bad Apple #5": {"current": "........", "best": "^"}}}`,
    `{"stages": {"One Bad Apple #5": {"current": "w.......", "best": "........"}}}`,
  )
  Fs.files["demo.json"] = copy contents.bytes
  expect load_stages("demo.json") fails Damaged { .. }
  expect save_stage(0, editor_for("^.......", "^.......")) fails Damaged { .. }
  expect io.read_text("demo.json") == contents
}

test "a power cut during a save leaves the old scripts or the new ones" {
  save_stage(0, editor_for("<<<.....", "<<<....."))
  Disk.power_loss_after = each(0..10)
  save_stage(0, editor_for("^.......", "^.......")) catch io.Error(_) {}
  Disk.restart(each(0..10))
  expect load_stages("demo.json")[0].best.score() is 700 | 1000
}

// This would also fail if two stages had the same name.
test "every stage gets back its own scripts" {
  editors = stages.map(stage => Editor.resume(stage.targets[0], stage.targets[2]))
  for index, editor in editors { save_stage(index, editor) }
  expect load_stages("demo.json") == editors
}

// A script in a file that anyone may have written.
type Written = idle | one_star | two_stars | three_stars | too_short | unknown_letter

fn Written.letters(self, stage: Stage) -> Text {
  idle = Replay.idle(stage.layout).letters()
  match self {
    :idle => idle
    :one_star => stage.targets[0].letters()
    :two_stars => stage.targets[1].letters()
    :three_stars => stage.targets[2].letters()
    :too_short => idle[1..]
    :unknown_letter => "w{idle[1..]}"
  }
}

test "a save refuses just the files that a load does, and lowers no best score in the rest" (
  entries: [(Written, Written)?; 2],
) {
  var progress = Progress {}
  for index, entry in entries {
    (current, best) = entry else continue
    stage = stages[index]
    progress.stages[stage.name] = Scripts {
      current: current.letters(stage),
      best: best.letters(stage),
    }
  }

  contents = json.encode(progress)
  io.save("demo.json", contents)
  editor = Editor.new(stages[0].targets[each(0..3)])
  before = load_stages("demo.json") catch Damaged(_) {
    expect save_stage(0, editor) fails Damaged { .. }
    expect io.read("demo.json") == contents
    return
  }

  save_stage(0, editor)
  after = load_stages("demo.json")
  expect after[0].replay == editor.replay and after[1..] == before[1..]
  expect after[0].best.score() == max(before[0].best.score(), editor.best.score())
}

// On this list, ...>>>>> scores 1000. On the stage's own list it scores nothing.
const remix = Puzzle { stage: 0, remix: 5 }

fn save_remix(current: Str, best: Str, is_edited: Bool) {
  own = Map.of_pairs([(remix, Scripts { current, best })])
  _ = save("demo.json", Work { scripts: own }, if is_edited { [remix] } else { [] })
}

test "a remix is saved under its name, apart from its stage" {
  save_remix("<.......", "...>>>>>", true)
  expect io.read_text("demo.json").contains(`"One Bad Apple #5"`)
  expect load("demo.json").scripts.into_list()
    == [(remix, Scripts { current: "<.......", best: "...>>>>>" })]
}

test "a remix keeps the script that was edited last, and the best one on its own list" {
  (in_file, own) = each(("...>>>>>", "^......."), ("^.......", "...>>>>>"))
  is_edited = each(true, false)
  save_remix("^.......", in_file, true)
  save_remix("........", own, is_edited)
  current = if is_edited { "........" } else { "^......." }
  expect load("demo.json").scripts[remix] == Scripts { current, best: "...>>>>>" }
}

test "a remix that she hasn't worked on isn't saved" {
  save_remix("........", "........", each(true, false))
  expect load("demo.json").scripts.is_empty() and not io.read_text("demo.json").contains("#")
}

test "an entry that names no stage or remix is left alone" {
  name = each("Ninth Stage", "Ninth Stage #5", "One Bad Apple #05", "One Bad Apple #0")
  entry = Scripts { current: "^", best: "?" }
  io.save("demo.json", json.encode(Progress { stages: Map.of_pairs([(Text(name), entry)]) }))
  expect load("demo.json").scripts.is_empty()
  save_remix("<.......", "...>>>>>", true)
  expect decode(io.read("demo.json")).stages.get(name) == entry
}

test "a file from before remixes could be taken off has none off, and a save adds no list to it" {
  io.save(
    "demo.json",
    `{"stages": {"One Bad Apple #5": {"current": "<.......", "best": "...>>>>>"}}}`,
  )
  expect load("demo.json").scripts.has(remix) and load("demo.json").off_list.is_empty()
  save_remix(">.......", "...>>>>>", true)
  expect not io.read_text("demo.json").contains("off_list")
}

test "a save only overrules what the file says of her list if she has changed that" {
  (in_file, own, is_changed) = (each("", "true", "false"), each(true, false), each(true, false))
  if in_file != "" {
    io.save("demo.json", "\{\"off_list\": \{\"{remix.name()}\": {in_file}}}")
  }

  only_if = [Set<Puzzle>(), Set.of([remix])]
  scripts = Map.of_pairs([(remix, Scripts { current: "<.......", best: "...>>>>>" })])
  _ = save("demo.json", Work { scripts, off_list: only_if[Int(own)] }, [], only_if[Int(is_changed)])
  loaded = load("demo.json")
  expect loaded.off_list.has(remix)
    == if is_changed or in_file == "" { own } else { in_file == "true" }
  expect loaded.scripts == scripts
}

test "a name that's off the list and names no remix is left alone" {
  io.save("demo.json", `{"off_list": {"Ninth Stage #5": true}}`)
  expect load("demo.json").off_list.is_empty()
  save_remix("<.......", "...>>>>>", true)
  expect decode(io.read("demo.json")).off_list.get("Ninth Stage #5") == true
}

test "a file lacks a remix's scripts, a better best script or an x, but not a script that differs" {
  (entry, record, is_lacking) = each(
    (`{"current": "<.......", "best": "...>>>>>"}`, "true", false),
    (`{"current": ">.......", "best": "...>>>>>"}`, "false", false),
    (`{"current": "...>>>>>", "best": "........"}`, "true", false),
    (`{"current": "<.......", "best": "<......."}`, "true", true),
    (`{"current": "<.......", "best": "...>>>>>"}`, "", true),
    ("", "true", true),
    ("damaged", "true", true),
  )
  [entries, records] = [entry, record].map(value => if value == "" {
    ""
  } else {
    "\"{remix.name()}\": {value}"
  }) else panic("there are two")

  io.save("demo.json", "\{\"stages\": \{{entries}}, \"off_list\": \{{records}}}")

  var own = Work { scripts: App.new().scripts(), off_list: Set.of([remix]) }
  own.scripts[remix] = Scripts { current: "<.......", best: "...>>>>>" }
  expect lacking("demo.json", own).keys() == if is_lacking { [remix] } else { [] }
}

test "a file from before changes had times keeps its x, until an edit is saved" {
  entries = `"stages": {"One Bad Apple #5": {"current": "<.......", "best": "...>>>>>"}}`
  records = `"off_list": {"One Bad Apple #5": true}`
  io.save("demo.json", "\{{entries}, {records}}")
  own = load("demo.json")
  io.remove("demo.json")
  is_edited = each(true, false)
  if is_edited {
    _ = save("demo.json", Work { scripts: own.scripts }, [remix], Set.of([remix]))
  }

  _ = save("demo.json", own, [])
  expect load("demo.json").off_list.has(remix) == not is_edited
}

test "changing a remix that she hasn't worked on leaves no trace of it" {
  scripts = Map.of_pairs([(remix, Scripts { current: "........", best: "........" })])
  _ = save("demo.json", Work { scripts }, [], Set.of([remix]))
  expect not io.read_text("demo.json").contains("#")
}

test "once a copy that knows of a later edit has saved over a backup, an old x isn't restored" {
  save_remix("<.......", "<.......", true)
  backup = io.read("demo.json")
  _ = save("demo.json", Work { ..load("demo.json"), off_list: Set.of([remix]) }, [], Set.of([
    remix,
  ]))
  with_x = load("demo.json")
  edited = Map.of_pairs([(remix, Scripts { current: "...>>>>>", best: "...>>>>>" })])
  _ = save("demo.json", Work { scripts: edited }, [remix], Set.of([remix]))
  with_edit = load("demo.json")

  io.save("demo.json", backup)
  for own in [with_edit, with_x] { _ = save("demo.json", own, []) }
  loaded = load("demo.json")
  expect loaded.scripts[remix] == Scripts { current: "<.......", best: "...>>>>>" }
  expect loaded.off_list.is_empty()
}
