// The page that explains the puzzle. Keep it to 22 rows of 76 columns, to fit a small terminal.
import extra/term_ui as ui
import extra/tui
import ./app { App }
import ./game
import ./look

pub fn show(edit app: App) {
  ui.dialog("help", "The Perfect Attract Mode", width: :fixed(80), () => {
    ui.column(gap: 1, padding: (1, 0), () => {
      ui.text("""
        Script this cabinet's demo, a frame at a time, to draw a crowd. Everything
        in it takes its luck from one list of numbers, in this order each frame:
        """)
      ui.text("""
        1. DUST   Each step or hop uses up a number, even a step against a wall.
        2. BIRDS  On its beat, or if you hop right under it, a bird takes a number
                  and flaps toward its last digit. It eats any fruit it touches.
        3. DROPS  The first digit picks the fruit and the last its column, so 94
                  is golden, in column 4. It lands {game.drop_height} frames later. A hop can
                  catch it one frame early.
        """)
      ui.text(
        "Catch every good fruit and no rotten one for a flawless bonus of {game.flawless_bonus}."
      )
      ui.text("""
        a d w s    set the next frame's stick   ← →       step a frame
        Backspace  rub out the last frame       ↑ ↓       jump between drops
        i x        insert or delete a frame     Home End  jump to either end
        c          clear the rest               Space     play or pause
        u r        undo or redo                 1-8       choose a stage
        b          restore your best script     t         watch a target's run
        """)
      ui.label("Press Enter to play, and ? to see this again.", style: look.gold)
    })

    for key in [tui.Key.enter, :escape, :char(' '), :char('?')] {
      if ui.is_pressed(key) { app.is_help_open = false }
    }

    if ui.is_pressed(:char('q')) { ui.quit() }
  })
}
