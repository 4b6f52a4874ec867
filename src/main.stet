// attract [FILE]
//
// Runs the puzzle on the terminal until the player quits. Her scripts are saved in FILE as they
// change, and if FILE is already there, she carries on from it.
import cli
import io
import screen_io { ScreenIo }
import terminal
import extra/term_ui as ui
import ./app { App }
import ./saver { Saver }
import ./view

// A frame-by-frame puzzle about scripting an arcade cabinet's demo.
data Options {
  file: cli.File?,  // where to keep your scripts between sessions
}

Options is cli.Cli { file as "FILE" }

// How long the program has to finish after a signal such as SIGTERM.
const time_to_stop = 5s

// There's no saver if the command line names no file.
data State { app: App, saver: Saver? = none }

fn State.new(file: Path?) -> State {
  var state = if file is some(path) {
    (app, saver) = Saver.open(path)
    State { app, saver }
  } else {
    State { app: App.new() }
  }

  if not state.app.has_work() { state.app.dialog = :help }
  state
}

// Takes over the terminal, runs the view until it ends, and then puts the terminal back.
fn run_on_screen(edit state: State) -> ui.Ending {
  (ending, received) = terminal.full_screen(time_to_stop, screen => with ScreenIo = screen.io() {
    options = ui.Options { uses_mouse: false, uses_alt: false }
    ui.run(edit state, options, (edit draft, edit provider) => with ui.View = edit provider {
      view.show(edit draft.app, screen.size())
      if edit draft.saver is some(saver) { saver.autosave(edit draft.app) }
    })
  })

  // If a signal stopped the program, it exits by that signal once main has returned.
  if received is some(signal) { Signals.exit_with_signal(signal) }
  ending
}

fn main() -> u8 {
  options = cli.read<Options>("attract") catch e { return cli.report(e) }
  var state = State.new(options.file?.path()) catch e { return io.report(1, "attract: {e}") }
  ending = run_on_screen(edit state) catch e {
    return io.report(1, "attract: can't use the terminal: {e}")
  }

  if edit state.saver is some(saver) {
    saver.save_at_end(edit state.app) catch e {
      return io.report(1, "attract: can't save your scripts, so they're printed above: {e}")
    }
  }

  match ending {
    :quit => 0
    :interrupted => 130  // as a shell reports Ctrl-C
  }
}
