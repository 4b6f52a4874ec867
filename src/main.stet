// attract [FILE]
//
// Runs the puzzle on the terminal until the player quits. Her scripts are saved in FILE as they
// change, and if FILE is already there, she carries on from it.
import cli
import io
import screen_io { ScreenIo }
import terminal
import extra/term_ui as ui
import ./app { App }
import ./progress { Work }
import ./puzzle { Puzzle }
import ./view

// A frame-by-frame puzzle about scripting an arcade cabinet's demo.
data Options {
  file: cli.File?,  // where to keep your scripts between sessions
}

Options is cli.Cli { file as "FILE" }

// How long the program has to finish after a signal such as SIGTERM.
const time_to_stop = 5s
const save_interval = 500ms

data State {
  app: App,
  // When the last edit or x that this copy knows of was saved, for each remix.
  changed_at: Frozen<Map<Puzzle, Moment>>,
}

fn State.new(file: Path?) -> State {
  var changed_at = Map<Puzzle, Moment>()
  var app = if file is some(path) {
    loaded = progress.load(path)
    changed_at = loaded.changed_at
    App.resume(loaded.scripts, loaded.off_list)
  } else {
    App.new()
  }

  if not app.has_work() { app.dialog = :help }
  State { app, changed_at: Frozen.of(changed_at) }
}

fn State.work(self) -> Work {
  Work { scripts: @app.scripts(), off_list: @app.off_list.value, changed_at: @changed_at.value }
}

fn State.save(edit self, path: Path) {
  changed_at = progress.save(path, @work(), @app.unsaved_changes()) catch e {
    @app.mark_save_failed()
    fail e
  }

  @changed_at = Frozen.of(changed_at)
  @app.mark_saved()
}

// She can play on after a failure, and the save is tried again.
fn State.autosave(edit self, path: Path) {
  if not @app.is_saved() and ui.every("save", save_interval) {
    @app.warning.clear()
    @save(path) catch e { @app.warning = "Not saved: {e}" }
  }
}

// Takes over the terminal, runs the view until it ends, and then puts the terminal back.
fn run_on_screen(edit state: State, file: Path?) -> ui.Ending {
  (ending, received) = terminal.full_screen(time_to_stop, screen => with ScreenIo = screen.io() {
    options = ui.Options { uses_mouse: false, uses_alt: false }
    ui.run(edit state, options, (edit draft, edit provider) => with ui.View = edit provider {
      view.show(edit draft.app, screen.size())
      if file is some(path) { draft.autosave(path) }
    })
  })

  // If a signal stopped the program, it exits by that signal once main has returned.
  if received is some(signal) { Signals.exit_with_signal(signal) }
  ending
}

// The last save is also made just to put back what the file lacks. If it fails, this prints all
// that the file may not have.
fn State.save_at_end(edit self, path: Path) {
  work = @work()
  lacking = progress.lacking(path, work)
  if @app.is_saved() and lacking.is_empty() { return }

  @save(path) catch e {
    // The file may have changed meanwhile, and what this save put back may not last.
    at_risk = lacking.union(progress.lacking(path, work))
    print_scripts(work, at_risk.union(Set.of(@app.unsaved_changes().keys())))
    fail e
  }
}

// These are in the letters that she can type back in.
fn print_scripts(work: Work, puzzles: Set<Puzzle>) {
  for puzzle in puzzles.keys().sorted_by(puzzle => (puzzle.stage, puzzle.remix else 0)) {
    scripts = work.scripts[puzzle]
    mark = if work.off_list.has(puzzle) { "  (off your list)" } else { "" }
    Console.print("{puzzle.name()}: script {scripts.current}  best {scripts.best}{mark}")
  }
}

fn main() -> u8 {
  options = cli.read<Options>("attract") catch e { return cli.report(e) }
  file = options.file?.path()
  var state = State.new(file) catch e { return io.report(1, "attract: {e}") }
  ending = run_on_screen(edit state, file) catch e {
    return io.report(1, "attract: can't use the terminal: {e}")
  }

  if file is some(path) {
    state.save_at_end(path) catch e {
      return io.report(1, "attract: can't save your scripts, so they're printed above: {e}")
    }
  }

  match ending {
    :quit => 0
    :interrupted => 130  // as a shell reports Ctrl-C
  }
}
