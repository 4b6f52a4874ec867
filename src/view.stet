// Lays out the panels on the screen.
import extra/term_ui as ui
import extra/tui { Frame }
import ./app { App }
import ./cabinet
import ./keys
import ./look
import ./number_list

const width = 80
const height = 24

const key_rows = [
  [("a", "left"), ("d", "right"), ("w", "hop"), ("s", "rest"), ("←→", "step"), ("↑↓", "drops")],
  [("u", "undo"), ("r", "redo"), ("i", "insert"), ("x", "delete"), ("1-8", "stage"), ("q", "quit")],
]

// This runs again after every key or timer, so the state only changes inside a handler.
pub fn show(edit app: App) {
  keys.handle(edit app)
  ui.canvas((edit frame) => {
    if frame.columns < width or frame.rows < height {
      frame.put(0, 0, "Enlarge to {width}x{height},", look.strong)
      frame.put(0, 1, "or press q to quit.", look.plain)
    } else {
      frame.put_frame((frame.columns - width) / 2, (frame.rows - height) / 2, screen(app))
    }
  })
}

fn screen(app: App) -> Frame {
  stage = app.stage()
  editor = app.shown()
  var frame = Frame.new((width, height))
  frame.put(1, 0, "THE PERFECT ATTRACT MODE", look.strong)

  var machine = Frame.new((cabinet.width, cabinet.height))
  cabinet.draw(
    edit machine,
    "FRUIT HOPPER · {stage.name}",
    editor.world(),
    editor.replay.script.size,
  )
  frame.put_frame(0, 1, machine)

  var numbers = Frame.new((number_list.width, number_list.height))
  number_list.draw(edit numbers, editor)
  frame.put_frame(width - number_list.width, 1, numbers)

  frame.put(1, height - 4, app.notice, look.strong)
  frame.put(1, height - 3, stage.hint, look.plain)
  for index, row in key_rows { draw_keys(edit frame, height - 2 + index, row) }
  frame
}

fn draw_keys(edit frame: Frame, row: Int, labels: [(Str, Str)]) {
  frame.put(0, row, " ", look.plain)
  for (key, action) in labels {
    frame.append(key, look.strong)
    frame.append(" {action}  ", look.faint)
  }
}
