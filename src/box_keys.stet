// What each key does in the remix box, which takes them all while it's open.
import extra/term_ui as ui
import extra/tui { Event }
import ./app { App }
import ./box_answers
import ./box_search
import ./remix_box { RemixBox }

// A key that's typed ahead of an answer waits for it. The key then goes to the remix that opened,
// or to the box if none did, and never to the script that was on screen before.
pub fn handle(edit app: App) {
  ui.intercept_keys(event => {
    if event is :key(:char('c' | 'z' | 'l'), :ctrl) { return false }  // These are the terminal's.
    box_search.finish(edit app)
    some(:remix_box(box)) = app.dialog else return false
    press(edit app, box, event)
    true
  })
}

fn press(edit app: App, take box: RemixBox, event: Event) {
  // No key in the box reaches a script, or chooses another stage.
  claim every puzzle, earlier in (old app).editors { app.editors.get(puzzle) == earlier }
  claim app.puzzle.stage == (old app).puzzle.stage
  claim if event is not :key(:enter, _) { app.puzzle == (old app).puzzle }

  // No key in the box puts a remix back, and only x takes one off: the one whose number is there.
  claim every puzzle in (old app).taken_off.value { app.taken_off.has(puzzle) }
  claim every puzzle in app.taken_off.value {
    (old app).taken_off.has(puzzle)
      or (event is :key(:char('x'), _)
        and puzzle.stage == app.puzzle.stage
        and puzzle.remix is some(number)
        and (old box).typed == number)
  }

  match event {
    :key(:char('x'), :plain) => if box.typed is some(number) {
      box.reply = box_answers.take_off(edit app, number)
    }
    :key(:char(letter), :plain) => if letter.to_digit(10) is some(digit) { box.type_digit(digit) }
    :key(:backspace, :plain) | :key(:char('h'), :ctrl) => box.rub_out()
    :key(:up, :plain) => box.pick_previous(app.kept_remixes())
    :key(:down, :plain) => box.pick_next(app.kept_remixes())
    :key(:enter, :plain) => return box_answers.enter(edit app, box.typed)
    :key(:escape, :plain) => {
      app.dialog = none
      return
    }
    else => {}
  }

  app.dialog = :remix_box(box)
}
