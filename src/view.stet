// Lays out the panels on the screen.
import extra/term_ui as ui
import extra/tui { Frame }
import ./app { App }
import ./cabinet
import ./keys
import ./look
import ./number_list
import ./timeline

const width = 80
const height = 24

const key_rows = [
  [("a", "left"), ("d", "right"), ("w", "hop"), ("s", "rest"), ("←→", "step"), ("↑↓", "drops")],
  [("u", "undo"), ("r", "redo"), ("i", "insert"), ("x", "delete"), ("1-8", "stage"), ("q", "quit")],
]

// This runs again after every key or timer, so the state only changes inside a handler.
pub fn show(edit app: App) {
  keys.handle(edit app)
  ui.canvas((edit frame) => {
    if frame.columns < width or frame.rows < height {
      frame.put(0, 0, "Enlarge to {width}x{height},", look.strong)
      frame.put(0, 1, "or press q to quit.", look.plain)
    } else {
      frame.put_frame((frame.columns - width) / 2, (frame.rows - height) / 2, screen(app))
    }
  })
}

fn screen(app: App) -> Frame {
  stage = app.stage()
  editor = app.shown()
  var frame = Frame.new((width, height))
  frame.put(1, 0, "THE PERFECT ATTRACT MODE", look.strong)

  title = "FRUIT HOPPER · {stage.name}"
  place(edit frame, (0, 1), (cabinet.width, cabinet.height), (edit panel) => {
    cabinet.draw(edit panel, title, editor.world(), editor.replay.script.size)
  })

  place(edit frame, (0, 13), (timeline.width, timeline.height), (edit panel) => {
    timeline.draw(edit panel, editor)
  })

  place(edit frame, (44, 1), (number_list.width, number_list.height), (edit panel) => {
    number_list.draw(edit panel, editor)
  })

  frame.put(1, height - 4, app.notice, look.strong)
  frame.put(1, height - 3, stage.hint, look.plain)
  for index, row in key_rows { draw_keys(edit frame, height - 2 + index, row) }
  frame
}

fn place(edit frame: Frame, corner: (Size, Size), size: (Int, Int), draw: fn(edit Frame)) {
  var panel = Frame.new(size)
  draw(edit panel)
  frame.put_frame(corner.0, corner.1, panel)
}

fn draw_keys(edit frame: Frame, row: Int, labels: [(Str, Str)]) {
  frame.put(0, row, " ", look.plain)
  for (key, action) in labels {
    frame.append(key, look.strong)
    frame.append(" {action}  ", look.faint)
  }
}
