// After Enter, the remix box waits while each remix that it needs is searched and judged.
import extra/term_ui as ui
import ./app { App }
import ./box_answers
import ./puzzle { Puzzle }
import ./remix

// The screen stands still during a search, so this leaves it time to say why first.
const search_delay = 10ms

pub fn awaited(app: App) -> Puzzle? {
  if app.dialog is some(:remix_box(box)) { box.awaited } else { none }
}

// Makes one search at a time, so that the screen can name each remix in between.
pub fn continue_on_timer(edit app: App) {
  if awaited(app) is not none and ui.every("search", search_delay) { search_awaited(edit app) }
}

// Searches until the box has its answer.
pub fn finish(edit app: App) {
  while awaited(app) is not none { search_awaited(edit app) }
}

// Enter is then answered again, which may leave the box waiting for the next remix.
fn search_awaited(edit app: App) {
  some(:remix_box(box)) = app.dialog else panic("the box is closed")
  puzzle = box.awaited else panic("the box isn't waiting")
  number = puzzle.remix else panic("that isn't a remix")
  app.add_verdict(puzzle, remix.judge(puzzle.stage, number))
  box_answers.enter(edit app, box.typed)
}
