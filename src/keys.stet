// What each key does.
import extra/term_ui as ui
import extra/tui { Key, Mods }
import ./app { App, Dialog }
import ./box_keys
import ./box_search
import ./game { Stick }
import ./remix_box { RemixBox }
import ./stages { stages }

const frame_time = 200ms

table joystick_key(stick: Stick) -> Char {
  :left   => 'a'
  :right  => 'd'
  :hop    => 'w'
  :center => 's'
}

// Any key that does something also pauses the playback and clears the notice.
fn is_pressed(edit app: App, key: Key, mods: Mods = :plain) -> Bool {
  if not ui.is_pressed(key, mods: mods) { return false }
  app.is_playing = false
  app.notice.clear()
  true
}

// While a dialog is drawn, the library keeps these keys from working.
pub fn handle(edit app: App) {
  box_keys.handle(edit app)
  box_search.continue_on_timer(edit app)
  handle_playback(edit app)
  handle_moves(edit app)
  handle_edits(edit app)
  if is_pressed(edit app, :char('n')) { app.dialog = :remix_box(RemixBox {}) }
  if is_pressed(edit app, :char('?')) { app.dialog = :help }
  handle_quit(edit app)
}

// q is next to the joystick's keys, and easy to hit by mistake, so it asks before it loses work.
// The question replaces any dialog. Only `return_to` comes back if she keeps playing.
pub fn handle_quit(edit app: App, return_to: Dialog? = none) {
  if not is_pressed(edit app, :char('q')) { return }
  if app.has_work() and not app.has_file {
    app.dialog = :quit_question(return_to)
  } else {
    ui.quit()
  }
}

fn handle_playback(edit app: App) {
  if ui.is_pressed(:char(' ')) {
    app.notice.clear()
    app.play_or_pause()
  }

  if is_pressed(edit app, :char('t')) { app.watch_next_target(app.stage()) }
  if is_pressed(edit app, :escape) { app.stop_watching() }
  if app.is_playing and ui.every("playback", frame_time) { app.play_frame() }
}

fn handle_moves(edit app: App) {
  if is_pressed(edit app, :left) { app.step(-1) }
  if is_pressed(edit app, :right) { app.step(1) }
  if is_pressed(edit app, :up) { app.go_to_previous_drop() }
  if is_pressed(edit app, :down) { app.go_to_next_drop() }
  if is_pressed(edit app, :home) { app.go_to(0) }
  if is_pressed(edit app, :end) { app.go_to(app.shown().replay.script.size) }
  for index in 0..stages.size {
    if is_pressed(edit app, :char(Char('1' + u8(index)))) { app.choose_stage(index) }
  }
}

fn handle_edits(edit app: App) {
  // The letters that a script is shown in work too, so a run can be typed in as it's written.
  for stick in Stick.all {
    for key in [joystick_key(stick), stick.letter] {
      if is_pressed(edit app, :char(key)) { app.apply(:set(stick)) }
    }
  }

  // Some terminals send Ctrl-H for Backspace.
  if is_pressed(edit app, :backspace) or is_pressed(edit app, :char('h'), :ctrl) { app.rub_out() }
  if is_pressed(edit app, :char('i')) { app.apply(:insert) }
  if is_pressed(edit app, :char('x')) { app.apply(:remove) }
  if is_pressed(edit app, :char('c')) { app.apply(:clear_rest) }
  if is_pressed(edit app, :char('b')) { app.restore_best() }
  if is_pressed(edit app, :char('u')) { app.undo() }
  if is_pressed(edit app, :char('r')) { app.redo() }
}
