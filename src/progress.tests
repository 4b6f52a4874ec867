import system { FakeDisk }
import ./app { App }
import ./puzzle { originals }
import ./saved_file { SavedFile }
import ./stages { Stage, stages }

with Fs, Disk, FileInfo, FileControl = FakeDisk.new()

// On this list, ...>>>>> scores 1000. On the stage's own list it scores nothing.
const remix = Puzzle { stage: 0, remix: 5 }
const remix_scripts = Scripts { current: "<.......", best: "...>>>>>" }

// These are as earlier versions wrote them, before there was an x, and before it had a time.
const file_before_x =
  `{"stages": {"One Bad Apple #5": {"current": "<.......", "best": "...>>>>>"}}}`

const file_before_times =
  `{"stages": {"One Bad Apple #5": {"current": "<.......", "best": "...>>>>>"}},`
    + ` "off_list": {"One Bad Apple #5": true}}`

// A script in a file that anyone may have written.
type Written = idle | one_star | two_stars | three_stars | too_short | unknown_letter

fn Written.letters(self, stage: Stage) -> Text {
  idle = Replay.idle(stage.layout).letters()
  match self {
    :idle => idle
    :one_star => stage.targets[0].letters()
    :two_stars => stage.targets[1].letters()
    :three_stars => stage.targets[2].letters()
    :too_short => idle[1..]
    :unknown_letter => "w{idle[1..]}"
  }
}

// Writes a file that has just these entries for one name.
fn write_entries(name: Str, scripts: Scripts? = none, is_off: Bool? = none) {
  var file = SavedFile {}
  if scripts is some(entry) { file.stages[name] = entry }
  if is_off is some(entry) { file.off_list[name] = entry }
  io.save("demo.json", json.encode(file))
}

fn editor_for(current: Str, best: Str) -> Editor {
  Scripts { current, best }.resume(stages[0].layout)
}

// The editor that each stage starts with.
fn load_stages(path: Path) -> List<Editor> {
  app = App.resume(load(path).scripts)
  originals.map(puzzle => app.editors[puzzle].value)
}

// Saves as a copy of the program would in which she has played only this stage.
fn save_stage(index: Size, editor: Editor) {
  var own = App.new().scripts()
  own[originals[index]] = scripts_of(editor)
  _ = save("demo.json", Work { scripts: own }, Map.of_pairs([
    (originals[index], Change.stage_edited),
  ]))
}

// What a copy of the program has if it only knows of the remix.
fn work_on_remix(scripts: Scripts, is_off: Bool = false) -> Work {
  var own = Work { scripts: Map.of_pairs([(remix, scripts)]) }
  if is_off { own.taken_off.add(remix) }
  own
}

fn save_remix(own: Work, change: Change) {
  _ = save("demo.json", own, Map.of_pairs([(remix, change)]))
}

const remix_changes: List<Change> = [:nothing, :remix_edited, :taken_off_or_put_back]

// Stages.

test "a missing file is a new player" {
  expect load_stages("demo.json").map(editor => editor.replay)
    == stages.map(stage => Replay.idle(stage.layout))
}

test "a stage's script and best script both come back from the file" {
  save_stage(0, editor_for("<.......", "^......."))
  expect scripts_of(load_stages("demo.json")[0])
    == Scripts { current: "<.......", best: "^......." }
}

test "a save keeps other stages, and a better script that's already there" {
  save_stage(0, editor_for("^.......", "^......."))
  save_stage(1, Editor.new(stages[1].targets[0]))
  save_stage(0, editor_for("<.......", "<<<....."))
  editors = load_stages("demo.json")
  expect scripts_of(editors[0]) == Scripts { current: "<.......", best: "^......." }
  expect editors[1].replay == stages[1].targets[0]
}

test "a stage that she hasn't edited keeps the file's script, and the better best one" {
  (in_file, own) = each(("<<<.....", "^......."), ("^.......", "<<<....."))
  save_stage(0, editor_for("<.......", in_file))
  var scripts = App.new().scripts()
  scripts[originals[0]] = Scripts { current: ">.......", best: own }
  scripts[originals[1]] = scripts_of(Editor.new(stages[1].targets[0]))
  _ = save("demo.json", Work { scripts }, Map.of_pairs([(originals[1], Change.stage_edited)]))
  expect scripts_of(load_stages("demo.json")[0])
    == Scripts { current: "<.......", best: "^......." }
}

test "a script that was improved by hand in the file becomes the best" {
  expect editor_for("^.......", "........").best.score() == 1000
}

test "a save keeps a script that was improved by hand in the file as the best" {
  write_entries("One Bad Apple", Scripts { current: "^.......", best: "........" })
  save_stage(0, editor_for("<<<.....", "<<<....."))
  expect scripts_of(load_stages("demo.json")[0])
    == Scripts { current: "<<<.....", best: "^......." }
}

test "a damaged file is refused, and never overwritten" {
  contents = each(
    "",
    "my notes",
    `{"score": 9}`,
    `{"stages": {"One Bad Apple": {"current": "........", "best": "^"}}}`,
    `{"stages": {"One Bad Apple": {"current": "^", "best": "........"}}}`,
    `{"stages": {"Dusty Boots": {"current": "^", "best": "^"}}}`,
    `{"stages": {"One Bad Apple #5": {"current": "........", "best": "^"}}}`,
    `{"stages": {"One Bad Apple #5": {"current": "w.......", "best": "........"}}}`,
  )
  Fs.files["demo.json"] = copy contents.bytes
  expect load_stages("demo.json") fails Damaged { .. }
  expect save_stage(0, editor_for("^.......", "^.......")) fails Damaged { .. }
  expect io.read_text("demo.json") == contents
}

test "a power cut during a save leaves the old scripts or the new ones" {
  save_stage(0, editor_for("<<<.....", "<<<....."))
  Disk.power_loss_after = each(0..10)
  save_stage(0, editor_for("^.......", "^.......")) catch io.Error(_) {}
  Disk.restart(each(0..10))
  expect load_stages("demo.json")[0].best.score() is 700 | 1000
}

// This would also fail if two stages had the same name.
test "every stage gets back its own scripts" {
  editors = stages.map(stage => Editor.resume(stage.targets[0], stage.targets[2]))
  for index, editor in editors { save_stage(index, editor) }
  expect load_stages("demo.json") == editors
}

test "a save refuses just the files that a load does, and lowers no best score in the rest" (
  entries: [(Written, Written)?; 2],
) {
  var file = SavedFile {}
  for index, entry in entries {
    (current, best) = entry else continue
    stage = stages[index]
    file.stages[stage.name] = Scripts { current: current.letters(stage), best: best.letters(stage) }
  }

  contents = json.encode(file)
  io.save("demo.json", contents)
  editor = Editor.new(stages[0].targets[each(0..3)])
  before = load_stages("demo.json") catch Damaged(_) {
    expect save_stage(0, editor) fails Damaged { .. }
    expect io.read("demo.json") == contents
    return
  }

  save_stage(0, editor)
  after = load_stages("demo.json")
  expect after[0].replay == editor.replay and after[1..] == before[1..]
  expect after[0].best.score() == max(before[0].best.score(), editor.best.score())
}

// Remixes.

test "a remix is saved under its name, apart from its stage" {
  save_remix(work_on_remix(remix_scripts), :remix_edited)
  expect io.read_text("demo.json").contains(`"One Bad Apple #5"`)
  expect load("demo.json").scripts.into_list() == [(remix, remix_scripts)]
}

test "a remix keeps the script that was edited last, and the best one on its own list" {
  (in_file, own) = each(("...>>>>>", "^......."), ("^.......", "...>>>>>"))
  (change, current) = each((Change.remix_edited, "........"), (Change.nothing, "^......."))
  save_remix(work_on_remix(Scripts { current: "^.......", best: in_file }), :remix_edited)
  save_remix(work_on_remix(Scripts { current: "........", best: own }), change)
  expect load("demo.json").scripts[remix] == Scripts { current, best: "...>>>>>" }
}

test "a remix that she hasn't worked on leaves no trace in the file, whatever she did to it" {
  save_remix(work_on_remix(Scripts { current: "........", best: "........" }), each(remix_changes))
  expect load("demo.json").scripts.is_empty() and not io.read_text("demo.json").contains("#")
}

test "an entry that names no stage or remix is left alone" {
  name = each("Ninth Stage", "Ninth Stage #5", "One Bad Apple #05", "One Bad Apple #0")
  entry = Scripts { current: "^", best: "?" }
  write_entries(name, entry)
  expect load("demo.json").scripts.is_empty()
  save_remix(work_on_remix(remix_scripts), :remix_edited)
  expect decode(io.read("demo.json")).stages.get(name) == entry
}

// Her list.

test "a file from before remixes could be taken off has none off, and a save adds no list to it" {
  io.save("demo.json", file_before_x)
  expect load("demo.json").scripts.has(remix) and load("demo.json").taken_off.is_empty()
  save_remix(work_on_remix(Scripts { ..remix_scripts, current: ">......." }), :remix_edited)
  expect not io.read_text("demo.json").contains("off_list")
}

test "a save only overrules what the file says of her list if she has changed that" {
  in_file: Bool? = each(none, some(true), some(false))
  (is_off, change) = (each(true, false), each(remix_changes))
  if in_file is not none { write_entries(remix.name(), is_off: in_file) }
  own = work_on_remix(remix_scripts, is_off)
  save_remix(own, change)
  loaded = load("demo.json")
  expect loaded.taken_off.has(remix)
    == if change is :nothing { in_file else is_off } else { is_off }
  expect loaded.scripts == own.scripts
}

test "a name that's off the list and names no remix is left alone" {
  io.save("demo.json", `{"off_list": {"Ninth Stage #5": true}}`)
  expect load("demo.json").taken_off.is_empty()
  save_remix(work_on_remix(remix_scripts), :remix_edited)
  expect decode(io.read("demo.json")).off_list.get("Ninth Stage #5") == true
}

// Work that the file has lost.

type Loss = scripts | best_script | x

// She has taken the remix off her list, and hasn't worked on any stage.
fn lacking_after_x() -> List<Puzzle> {
  var own = work_on_remix(remix_scripts, is_off: true)
  for puzzle, scripts in App.new().scripts() { own.scripts[puzzle] = scripts }
  lacking("demo.json", own).keys()
}

test "a file lacks a remix's scripts, a better best script or an x" {
  match each(Loss.all) {
    :scripts => write_entries(remix.name(), is_off: true)
    :best_script => write_entries(remix.name(), Scripts { ..remix_scripts, best: "<......." }, true)
    :x => write_entries(remix.name(), remix_scripts)
  }

  expect lacking_after_x() == [remix]
}

test "a damaged file lacks all her work" {
  io.save("demo.json", `{"stages": {"One Bad Apple #5": damaged}}`)
  expect lacking_after_x() == [remix]
}

test "a file lacks nothing just because its script, or its record of her list, differs" {
  (current, best, is_off) = each(
    ("<.......", "...>>>>>", true),
    (">.......", "...>>>>>", false),
    ("...>>>>>", "........", true),
  )
  write_entries(remix.name(), Scripts { current, best }, is_off)
  expect lacking_after_x().is_empty()
}

test "a file from before changes had times keeps its x, until an edit is saved" {
  io.save("demo.json", file_before_times)
  own = load("demo.json")
  io.remove("demo.json")
  is_edited = each(true, false)
  if is_edited { save_remix(work_on_remix(remix_scripts), :remix_edited) }
  save_remix(own, :nothing)
  expect load("demo.json").taken_off.has(remix) == not is_edited
}

test "once a copy that knows of a later edit has saved over a backup, an old x isn't restored" {
  write_entries(remix.name(), Scripts { current: "<.......", best: "<......." })
  backup = io.read("demo.json")
  save_remix(Work { ..load("demo.json"), taken_off: Set.of([remix]) }, :taken_off_or_put_back)
  with_x = load("demo.json")
  save_remix(work_on_remix(Scripts { current: "...>>>>>", best: "...>>>>>" }), :remix_edited)
  with_edit = load("demo.json")

  io.save("demo.json", backup)
  for own in [with_edit, with_x] { save_remix(own, :nothing) }
  loaded = load("demo.json")
  expect loaded.scripts[remix] == remix_scripts and loaded.taken_off.is_empty()
}

test "a backup's x keeps its own time, so it can't later be restored over a newer edit" {
  io.save("demo.json", file_before_times)
  save_remix(work_on_remix(remix_scripts), :remix_edited)
  with_edit = load("demo.json")

  io.save("demo.json", file_before_times)
  save_remix(with_edit, :nothing)
  with_x = load("demo.json")
  expect with_x.taken_off.has(remix)

  io.remove("demo.json")
  for own in [with_edit, with_x] { save_remix(own, :nothing) }
  expect load("demo.json").taken_off.is_empty()
}
