// The state of the interface, and what the player can do to it.
import ./editor { Edit, Editor }
import ./replay { Replay }
import ./stages { Stage, stages }

pub type App {
  // One for each stage.
  pub readonly editors: List<Editor>,
  pub readonly stage_index: Size = 0,
  // The answer to the last key, if it needs one.
  pub notice: Text = "",
}

pub fn App.new() -> App {
  App { editors: stages.map(stage => Editor.new(Replay.idle(stage.layout))) }
}

pub fn App.stage(self) -> read Stage { stages[@stage_index] }

pub fn App.shown(self) -> read Editor { @editors[@stage_index] }

pub fn App.choose_stage(edit self, index: Size) {
  require index < stages.size

  @stage_index = index
}

pub fn App.go_to(edit self, frame: Int) { @editors[@stage_index].go_to(frame) }

pub fn App.step(edit self, frames: Int) { @go_to(@shown().cursor + frames) }

// The stops are just before each drop, where there's a last chance to change its number.
pub fn App.go_to_next_drop(edit self) {
  cursor = @shown().cursor
  later = @stage().layout.drop_frames.filter(frame => frame - 1 > cursor)
  @go_to(if later.min() is some(frame) { frame - 1 } else { @shown().replay.script.size })
}

pub fn App.go_to_previous_drop(edit self) {
  cursor = @shown().cursor
  earlier = @stage().layout.drop_frames.filter(frame => frame - 1 < cursor)
  @go_to(if earlier.max() is some(frame) { frame - 1 } else { 0 })
}

pub fn App.apply(edit self, change: Edit) {
  if @shown().is_at_end() { @notice = "The demo is over. Step back to change it." }
  @editors[@stage_index].apply(change)
}

// Takes back the frame that was just played, and centers its stick.
pub fn App.rub_out(edit self) {
  if @shown().cursor == 0 { return }
  @step(-1)
  @apply(:set(:center))
  @step(-1)
}

pub fn App.restore_best(edit self) {
  @editors[@stage_index].restore_best()
  @notice = "This is your best script."
}

pub fn App.undo(edit self) {
  if not @editors[@stage_index].undo() { @notice = "There's nothing to undo." }
}

pub fn App.redo(edit self) {
  if not @editors[@stage_index].redo() { @notice = "There's nothing to redo." }
}
