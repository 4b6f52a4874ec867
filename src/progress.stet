// Keeps the player's scripts in a file. It holds no scores, which always come from playing a
// script.
import io
import json { Json }
import ./editor { Editor }
import ./replay { Replay }
import ./stages { Stage, stages }

// Both are in the sticks' letters.
pub data Scripts is Json { current: Text, best: Text }

// The keys are the stages' names, so renaming a stage would orphan its scripts.
data Progress { stages: Map<Text, Scripts> = Map() }

Progress is Json { is_saved = true }

pub data Damaged { reason: LogLine }

Damaged is Shown {
  fn text(self) -> LogLine { "that file doesn't hold valid progress: {@reason}" }
}

pub fn scripts_of(editor: Editor) -> Scripts {
  Scripts { current: editor.replay.letters(), best: editor.best.letters() }
}

// Returns an editor for each stage. A missing file means a new player.
pub fn load(path: Path) -> List<Editor> {
  progress = decode(io.read(path)) catch io.Error { reason: :missing, .. } { Progress {} }
  editors_in(progress)
}

// Merges her editors into the file, which may have been removed or replaced, or may be shared with
// another copy of the program. A stage that's already there keeps its script unless it's one of
// those that she has `edited`, and keeps its best script unless she has a better one.
pub fn save(path: Path, editors: [Editor], edited: [Size]) {
  io.update(path, wait: 1s, contents => {
    var progress = if contents is some(bytes) { decode(bytes) } else { Progress {} }
    for index, saved in editors_in(progress) {
      name = stages[index].name
      own = editors[index]
      if progress.stages.has(name) {
        current = if edited.has(index) { own.replay } else { saved.replay }
        best = if own.best.score() > saved.best.score() { own.best } else { saved.best }
        progress.stages[name] = Scripts { current: current.letters(), best: best.letters() }
      } else if own.has_work() {
        progress.stages[name] = scripts_of(own)
      }
    }

    concat([json.pretty(json.encode(progress)), "\n"])
  })
}

fn decode(bytes: [u8]) -> Progress {
  json.decode_saved<Progress>(bytes) catch e { fail Damaged { reason: "{e}" } }
}

// Plays every stage's scripts. Loading and saving both read the file this way, so they agree on
// whether it's damaged, and on its best scores.
fn editors_in(progress: Progress) -> List<Editor> {
  var editors = List<Editor>()
  for stage in stages {
    editors.push(
      if progress.stages.get(stage.name) is some(scripts) {
        Editor.resume(play(stage, scripts.current), play(stage, scripts.best))
      } else {
        Editor.new(Replay.idle(stage.layout))
      }
    )
  }

  editors
}

fn play(stage: Stage, letters: Str) -> Replay {
  Replay.from_letters(stage.layout, letters)
    else fail Damaged { reason: "a script doesn't fit the stage {stage.name}" }
}
