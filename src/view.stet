// Lays out the panels on the screen.
import extra/term_ui as ui
import extra/tui { Frame, Style }
import ./app { App }
import ./cabinet
import ./commentary
import ./dialogs
import ./keys
import ./look
import ./number_list
import ./puzzle { originals }
import ./scoreboard
import ./stages { stages }
import ./timeline

const width = 80
const height = 24

const key_rows = [
  "a:left d:right w:hop s:rest ←→:step ↑↓:drops Space:play t:target ?:help",
  "u:undo r:redo i:insert x:delete c:clear b:best 1-8:stage n:remix q:quit",
]

// This runs again after every key or timer, so the state only changes inside a handler.
// `size` is the terminal's own, since a key can arrive before the layout has heard of a resize.
pub fn show(edit app: App, size: (Int, Int)) {
  if size.0 < width or size.1 < height { return show_too_small(edit app) }

  keys.handle(edit app)
  ui.canvas((edit frame) => {
    frame.put_frame((size.0 - width) / 2, (size.1 - height) / 2, screen(app))
  })

  dialogs.show(edit app)
}

// She can't see what a key would do, so all she can do is quit. Playback and any dialog wait.
fn show_too_small(edit app: App) {
  keys.handle_quit(edit app, return_to: app.dialog)
  ui.canvas((edit frame) => {
    frame.put(0, 0, "Enlarge to {width}x{height},", look.strong)
    frame.put(0, 1, "or press q to quit.", look.plain)
  })

  if app.dialog is some(:quit_question(_)) { dialogs.show(edit app) }
}

fn screen(app: App) -> Frame {
  stage = app.stage()
  editor = app.shown()
  var frame = Frame.new((width, height))
  draw_header(edit frame, app)

  title = "FRUIT HOPPER · {stage.name}"
  place(edit frame, (0, 1), (cabinet.width, cabinet.height), (edit panel) => {
    cabinet.draw(edit panel, title, editor.world(), editor.replay.script.size)
  })

  place(edit frame, (0, 12), (scoreboard.width, 1), (edit panel) => {
    scoreboard.draw_crowd(edit panel, stage, editor.world())
  })

  place(edit frame, (0, 13), (timeline.width, timeline.height), (edit panel) => {
    timeline.draw(edit panel, editor)
  })

  place(edit frame, (0, 18), (scoreboard.width, scoreboard.height), (edit panel) => {
    name = if app.screening is none { "your script" } else { "recording" }
    scoreboard.draw(edit panel, stage, name, editor.replay, app.own().best)
  })

  place(edit frame, (44, 1), (number_list.width, number_list.height), (edit panel) => {
    number_list.draw(edit panel, editor)
  })

  frame.put(1, height - 4, status(app), look.strong)
  if not app.warning.is_empty() {
    frame.put(1, height - 3, app.warning, look.bad)
  } else if app.screening is some(screening) {
    stars = "★".repeat(screening.star + 1)
    frame.put(
      1,
      height - 3,
      "This is the recorded run for {stars}. Esc returns to your script.",
      look.gold,
    )
  } else {
    frame.put(1, height - 3, stage.hint, look.plain)
  }

  for index, row in key_rows { draw_keys(edit frame, height - 2 + index, row) }
  frame
}

fn draw_header(edit frame: Frame, app: App) {
  frame.put(1, 0, "THE PERFECT ATTRACT MODE", look.strong)
  for index, stage in stages {
    best = app.editors[originals[index]].best
    style = if stage.stars_for(best) > 0 { look.gold } else { look.plain }
    badge = scoreboard.badge(index, stage, best)
    column = width - (stages.size - index) * 6
    frame.put(column, 0, " {badge} ", Style { ..style, reverse: index == app.puzzle.stage })
  }
}

fn status(app: App) -> Text {
  editor = app.shown()
  if app.dialog?.awaited() is some(puzzle) {
    return "Wait, working out the targets of {puzzle.name()}…"
  }

  if not app.notice.is_empty() { return app.notice }
  if editor.is_at_end() { return commentary.on_ending(app.stage(), editor.replay) }
  commentary.on_frame(editor.world())
}

fn place(edit frame: Frame, corner: (Size, Size), size: (Int, Int), draw: fn(edit Frame)) {
  var panel = Frame.new(size)
  draw(edit panel)
  frame.put_frame(corner.0, corner.1, panel)
}

fn draw_keys(edit frame: Frame, row: Int, labels: Str) {
  frame.put(0, row, " ", look.plain)
  for label in labels.words() {
    (key, some(action)) = label.cut(':') else panic("a key has no action")
    frame.append(key, look.strong)
    frame.append(" {action}  ", look.faint)
  }
}
