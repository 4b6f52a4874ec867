// After Enter, the remix box waits while each remix that it needs is searched and judged.
import extra/term_ui as ui
import ./app { App }
import ./box_answers
import ./remix

// The screen stands still during a search, so this leaves it time to say why first.
const search_delay = 10ms

// Makes one search at a time, so that the screen can name each remix in between.
pub fn continue_on_timer(edit app: App) {
  if is_waiting(app) and ui.every("search", search_delay) { search_awaited(edit app) }
}

// Searches until the box has its answer.
pub fn finish(edit app: App) {
  while is_waiting(app) { search_awaited(edit app) }
}

fn is_waiting(app: App) -> Bool {
  app.dialog is some(:remix_box(box)) and box.awaited is not none
}

// Enter is then answered again, which may leave the box waiting for the next remix.
fn search_awaited(edit app: App) {
  some(:remix_box(box)) = copy app.dialog else panic("the box is closed")
  puzzle = box.awaited else panic("the box isn't waiting")
  number = puzzle.remix else panic("that isn't a remix")
  app.add_verdict(puzzle, remix.judge(puzzle.stage, number))
  box_answers.enter(edit app, box.typed)
}
