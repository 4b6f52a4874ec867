// What she has changed since the last save that worked.
import ./editor { Editor }
import ./progress { Change, Scripts }
import ./puzzle { Puzzle }

type Entry =
  // She has taken the remix off her list, and hasn't edited it.
  | only_taken_off
  // This holds the scripts from before her first edit, since she may go back to them.
  | edited(Frozen<Scripts>)
  // A save of her edit failed. That may have left either the old scripts or the new ones, so they
  // have to be saved even if she goes back.
  | in_doubt

pub type Unsaved { entries: Map<Puzzle, Entry> = Map() }

pub fn Unsaved.new() -> Unsaved { Unsaved {} }

pub fn Unsaved.add_x(edit self, remix: Puzzle) {
  if not @entries.has(remix) { @entries[remix] = :only_taken_off }
}

pub fn Unsaved.add_edit(edit self, puzzle: Puzzle, take before: Scripts) {
  if @entries.get(puzzle) is none | some(:only_taken_off) {
    @entries[puzzle] = :edited(Frozen.of(before))
  }
}

// `changes` are those that the failed save was given.
pub fn Unsaved.add_failure(edit self, changes: Map<Puzzle, Change>) {
  for puzzle, change in changes {
    if change.overrules_script { @entries[puzzle] = :in_doubt }
  }
}

pub fn Unsaved.is_empty(self, editors: Map<Puzzle, Frozen<Editor>>) -> Bool {
  @entries.all((puzzle, entry) => entry.change(puzzle, editors) is :nothing)
}

// What the next save has to write.
pub fn Unsaved.changes(self, editors: Map<Puzzle, Frozen<Editor>>) -> Map<Puzzle, Change> {
  var changes = Map<Puzzle, Change>()
  for puzzle, entry in @entries {
    change = entry.change(puzzle, editors)
    if change is not :nothing { changes[puzzle] = change }
  }

  changes
}

fn Entry.change(self, puzzle: Puzzle, editors: Map<Puzzle, Frozen<Editor>>) -> Change {
  has_new_scripts = match self {
    :only_taken_off => false
    :edited(before) => progress.scripts_of(editors[puzzle].value) != before.value
    :in_doubt => true
  }

  // An edit of a remix counts even if she undid it, and even if the remix was on her list already,
  // as another copy of the program may have taken it off.
  if puzzle.remix is none {
    if has_new_scripts { :stage_edited } else { :nothing }
  } else {
    if has_new_scripts { :remix_edited } else { :taken_off_or_put_back }
  }
}
