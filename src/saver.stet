// Decides when her work is saved, and prints it if the last save fails. src/progress.stet decides
// what a save writes.
import extra/term_ui as ui
import ./app { App }
import ./progress { Work }
import ./puzzle { Puzzle }

const save_interval = 500ms

pub type Saver {
  path: Path,
  // When the last edit or x that this copy knows of was saved, for each remix.
  changed_at: Frozen<Map<Puzzle, Moment>>,
}

// Carries on from the file, which may be missing.
pub fn Saver.open(path: Path) -> (App, Saver) {
  Work { scripts, taken_off, changed_at } = progress.load(path)
  (App.resume(scripts, taken_off), Saver { path, changed_at: Frozen.of(changed_at) })
}

// The view calls this. She can play on after a failure, and the save is tried again.
pub fn Saver.autosave(edit self, edit app: App) {
  if not app.is_saved() and ui.every("save", save_interval) {
    app.warning.clear()
    @save(edit app, @work(app)) catch e { app.warning = "Not saved: {e}" }
  }
}

// The last save is also made just to put back what the file lacks. If it fails, this prints all
// that the file may not have.
pub fn Saver.save_at_end(edit self, edit app: App) {
  work = @work(app)
  lacking = progress.lacking(@path, work)
  if app.is_saved() and lacking.is_empty() { return }

  @save(edit app, work) catch e {
    @print_at_risk(app, lacking)
    fail e
  }
}

fn Saver.save(edit self, edit app: App, take work: Work) {
  changed_at = progress.save(@path, work, app.unsaved_changes()) catch e {
    app.mark_save_failed()
    fail e
  }

  @changed_at = Frozen.of(changed_at)
  app.mark_saved()
}

fn Saver.work(self, app: App) -> Work {
  Work { scripts: app.scripts(), taken_off: app.taken_off.value, changed_at: @changed_at.value }
}

// Prints scripts in the letters that she can type back in. What the file `lacked` before the failed
// save may not last even if it was put back, and the file may have lost more since.
fn Saver.print_at_risk(self, app: App, lacked: Set<Puzzle>) {
  work = @work(app)
  unsaved = Set.of(app.unsaved_changes().keys())
  at_risk = lacked.union(progress.lacking(@path, work)).union(unsaved)
  for puzzle in at_risk.keys().sorted_by(puzzle => (puzzle.stage, puzzle.remix else 0)) {
    scripts = work.scripts[puzzle]
    mark = if work.taken_off.has(puzzle) { "  (off your list)" } else { "" }
    Console.print("{puzzle.name()}: script {scripts.current}  best {scripts.best}{mark}")
  }
}
