// The file that keeps her scripts, and which remixes she has taken off her list: how it's read, and
// what a save writes. It holds no scores, which always come from playing a script.
import io
import json { Json }
import ./editor { Editor }
import ./game { Layout, Stick }
import ./puzzle { Puzzle }
import ./replay { Replay }

// Both are in the sticks' letters.
pub data Scripts is Json { current: Text, best: Text }

// The keys are the names of stages and remixes, so renaming a stage would orphan its scripts. An
// entry with any other key is kept as it is.
data Progress {
  stages: Map<Text, Scripts> = Map(),
  // Each remix that she has ever taken off her list, and whether it's still off. One that she has
  // put back keeps its entry, so that another copy doesn't think that the file has lost it.
  off_list: Map<Text, Bool> = Map(),
  // When an edit or an x of each remix was last saved. If the file has lost an x, only this can
  // tell an edit that came after it from a backup that came before.
  changed_at: Map<Text, Moment> = Map(),
}

// Earlier versions refuse a file with a field that they don't know, so an empty one is left out.
Progress is Json {
  is_saved = true
  omits_defaults = true
}

// What a copy of the program loads from the file, and merges back into it.
pub data Work {
  scripts: Map<Puzzle, Scripts>,
  taken_off: Set<Puzzle> = Set(),
  changed_at: Map<Puzzle, Moment> = Map(),
}

// What she has done to a puzzle since this copy's last save. A save only overrules the file's
// script, or its record of whether a remix is off her list, if she has changed that here.
pub table Change        | overrules_script: Bool | overrules_record: Bool {
  nothing               | false                  | false
  stage_edited          | true                   | false
  remix_edited          | true                   | true
  taken_off_or_put_back | false                  | true
}

pub data Damaged { reason: LogLine }

Damaged is Shown {
  fn text(self) -> LogLine { "that file doesn't hold valid progress: {@reason}" }
}

pub fn scripts_of(editor: Editor) -> Scripts {
  Scripts { current: editor.replay.letters(), best: editor.best.letters() }
}

pub fn Scripts.has_work(self) -> Bool {
  [@current[..], @best[..]].any(
    letters => letters.chars.any(letter => letter != Stick.center.letter)
  )
}

// The scripts have to fit the layout, as those from `load` do.
pub fn Scripts.resume(self, layout: Layout) -> Editor {
  Editor.resume(play(layout, @current), play(layout, @best))
}

fn play(layout: Layout, letters: Str) -> Replay {
  Replay.from_letters(layout, letters) else panic("a script wasn't checked as it was read")
}

// Returns the scripts that are in the file, as an editor would have them: one that was improved by
// hand has become the best. A missing file means a new player.
pub fn load(path: Path) -> Work {
  progress = decode(io.read(path)) catch io.Error { reason: :missing, .. } { Progress {} }
  var loaded = Map<Puzzle, Scripts>()
  for name, scripts in progress.stages {
    puzzle = Puzzle.from_name(name) else continue
    loaded[puzzle] = scripts_of(scripts.resume(puzzle.layout()))
  }

  off = progress.off_list.filter_map((name, is_off) => if is_off {
    Puzzle.from_name(name)
  } else {
    none
  })

  times = progress.changed_at.filter_map((name, time) => (try Puzzle.from_name(name), time))
  Work { scripts: loaded, taken_off: Set.of(off), changed_at: Map.of_pairs(times) }
}

// Merges her work into the file, which may have been removed or replaced, or may be shared with
// another copy of the program. Returns her `changed_at`, in which each remix that's among the
// `changes` now has the time of this save.
pub fn save(path: Path, take own: Work, changes: Map<Puzzle, Change>) -> Map<Puzzle, Moment> {
  io.update(path, wait: 1s, contents => {
    var progress = if contents is some(bytes) { decode(bytes) } else { Progress {} }
    for puzzle, change in changes {
      if change.overrules_record {
        own.changed_at[puzzle] = progress.time_of_change(own, puzzle)
      }
    }

    for puzzle, _ in own.scripts {
      progress.merge(own, puzzle, changes.get(puzzle) else :nothing)
    }

    concat([json.pretty(json.encode(progress)), "\n"])
  })

  own.changed_at
}

// The puzzles that she has worked on, of which a save would put something back. A file that's
// missing or can't be read lacks them all.
pub fn lacking(path: Path, own: Work) -> Set<Puzzle> {
  var trial = decode(io.read(path)) catch _ { Progress {} }
  var lacking = Set<Puzzle>()
  for puzzle, scripts in own.scripts {
    if scripts.has_work() and trial.put_back(own, puzzle) { lacking.add(puzzle) }
  }

  lacking
}

fn Progress.merge(edit self, own: Work, puzzle: Puzzle, change: Change) {
  does_record_stand = @off_list.has(puzzle.name()) and not change.overrules_record
  _ = @put_back(own, puzzle)
  @overrule(own, puzzle, change)

  // A record that stands keeps its own time. With hers, a backup's old x would look as new as her
  // later edit, and another copy could then restore it over that edit.
  if not does_record_stand { @keep_later_time(own, puzzle) }
}

// Puts back the scripts, the better best script or the x that the file lacks. Returns whether it
// lacked any of those.
fn Progress.put_back(edit self, own: Work, puzzle: Puzzle) -> Bool {
  lacked_scripts = @put_back_scripts(puzzle, own.scripts[puzzle])
  lacked_x = @put_back_x(own, puzzle)
  lacked_scripts or lacked_x
}

fn Progress.put_back_scripts(edit self, puzzle: Puzzle, own: Scripts) -> Bool {
  name = puzzle.name()
  edit saved = @stages.get(name) else {
    if not own.has_work() { return false }
    @stages[name] = own
    return true
  }

  // She can't type during a save, so it only plays the scripts that differ.
  if saved == own { return false }

  // The file's current script is its best one if that was improved by hand.
  layout = puzzle.layout()
  saved_best = saved.resume(layout).best
  is_better = play(layout, own.best).score() > saved_best.score()
  saved.best = if is_better { own.best } else { saved_best.letters() }
  is_better
}

// The file lacks her x if it has no record of that, nor of a later edit.
fn Progress.put_back_x(edit self, own: Work, puzzle: Puzzle) -> Bool {
  is_lacking = own.taken_off.has(puzzle)
    and not @off_list.has(puzzle.name())
    and @last_change(puzzle) <= own.last_change(puzzle)
  if is_lacking { @off_list[puzzle.name()] = true }
  is_lacking
}

// This only changes entries that are there. `put_back` has added any others that are needed.
fn Progress.overrule(edit self, own: Work, puzzle: Puzzle, change: Change) {
  if change.overrules_script and edit @stages.get(puzzle.name()) is some(saved) {
    saved.current = own.scripts[puzzle].current
  }

  if change.overrules_record and edit @off_list.get(puzzle.name()) is some(is_off) {
    is_off = own.taken_off.has(puzzle)
  }
}

fn Progress.keep_later_time(edit self, own: Work, puzzle: Puzzle) {
  time = own.last_change(puzzle)
  if time <= @last_change(puzzle) { return }
  name = puzzle.name()
  if @stages.has(name) { @changed_at[name] = time }
}

// This is after any change that she or the file knows of, even if the clock has been set back.
fn Progress.time_of_change(self, own: Work, puzzle: Puzzle) -> Moment {
  max(Clock.now(), max(@last_change(puzzle), own.last_change(puzzle)) + 1ms)
}

// In both of these, a change that an earlier version saved has no time, and comes before all
// others.
fn Progress.last_change(self, puzzle: Puzzle) -> Moment {
  @changed_at.get(puzzle.name()) else Moment.epoch()
}

fn Work.last_change(self, puzzle: Puzzle) -> Moment { @changed_at.get(puzzle) else Moment.epoch() }

// Loading and saving both read the file this way, so they agree on whether it's damaged.
fn decode(bytes: [u8]) -> Progress {
  progress = json.decode_saved<Progress>(bytes) catch e { fail Damaged { reason: "{e}" } }
  for name, scripts in progress.stages {
    puzzle = Puzzle.from_name(name) else continue
    layout = puzzle.layout()
    for letters in [scripts.current[..], scripts.best[..]] {
      if replay.script_from_letters(layout, letters) is none {
        fail Damaged { reason: "a script doesn't fit the stage {name}" }
      }
    }
  }

  progress
}
