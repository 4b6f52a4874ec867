// Shows the dialog that's open. The help page and the question that q asks are laid out here.
import extra/term_ui as ui
import extra/tui
import ./app { App, Dialog }
import ./box_view
import ./game
import ./keys
import ./look

pub fn show(edit app: App) {
  dialog = app.dialog else return
  match dialog {
    :help => show_help(edit app)
    :remix_box(box) => box_view.show(app, box)
    :quit_question(return_to) => show_quit_question(edit app, return_to)
  }
}

fn show_quit_question(edit app: App, return_to: Dialog?) {
  ui.dialog("quit", "Quit and lose your scripts?", width: :fixed(56), gap: 1, () => {
    ui.text(
      "They're only kept if you start the program with a file's name, as in: attract demo.json"
    )
    if ui.is_pressed(:char('y'), help: "quit") { ui.quit() }
    if ui.is_pressed(:escape, help: "keep playing") or ui.is_pressed(:char('n')) {
      app.dialog = return_to
    }

    ui.key_help()
  })
}

// Keep this to 22 rows of 76 columns, so that it fits a small terminal.
fn show_help(edit app: App) {
  ui.dialog("help", "The Perfect Attract Mode", width: :fixed(80), () => {
    ui.column(gap: 1, padding: (1, 0), () => {
      ui.text("""
        Script this cabinet's demo, a frame at a time, to draw a crowd. Everything
        in it takes its luck from one list of numbers, in this order each frame:
        """)
      ui.text("""
        1. DUST   Each step or hop uses up a number, even a step against a wall.
        2. BIRDS  On its beat, or if you hop right under it, a bird takes a number
                  and flaps toward its last digit. It eats fruit that falls on it.
        3. DROPS  The first digit picks the fruit and the last its column, so 94
                  is golden, in column 4. It lands {game.drop_height} frames later. A hop can
                  catch it one frame early.
        Catch every good fruit and no rotten one for a flawless bonus of {game.flawless_bonus}.
        """)
      ui.text("""
        a d w s    set the next frame's stick   ← →       step a frame
        Backspace  rub out the last frame       ↑ ↓       jump between drops
        i x        insert or delete a frame     Home End  jump to either end
        c          clear the rest               Space     play or pause
        u r        undo or redo                 1-8       choose a stage
        b          restore your best script     t         watch a target's run
        n          remix this stage on another list of numbers
        """)
      ui.label("Press Enter to play, and ? to see this again.", style: look.gold)
    })

    for key in [tui.Key.enter, :escape, :char(' '), :char('?')] {
      if ui.is_pressed(key) { app.dialog = none }
    }

    keys.handle_quit(edit app)  // Only the keys that are handled inside a dialog work.
  })
}
