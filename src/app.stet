// The state of the interface, and what the player can do to it.
import ./editor { Edit, Editor }
import ./replay { Replay }
import ./stages { Stage, stages }

// A target's recorded run, which she can step through but not change.
pub data Screening { star: Size, viewer: Editor }

pub type Dialog = help | quit_warning

pub type App {
  // One for each stage.
  pub readonly editors: List<Editor>,
  pub readonly stage_index: Size = 0,
  pub readonly screening: Screening? = none,
  pub is_playing: Bool = false,
  pub dialog: Dialog? = none,
  pub readonly has_file: Bool = false,
  // The answer to the last key, if it needs one.
  pub notice: Text = "",
  // Why her scripts aren't saved, for as long as that lasts.
  pub warning: Text = "",
}
  // Nothing lowers a best score, touches another stage's editor or edits behind a recorded run.
  claim every pub method {
    @editors.size == (old @editors).size and every index, earlier in old @editors {
      @editors[index].best.score() >= earlier.best.score()
        and if index != old @stage_index or old @screening is not none {
          @editors[index] == earlier
        }
    }
  }

  // Whatever else she does is at most one edit, which keeps the old script for undo.
  claim every pub method except [undo, redo] {
    every index, earlier in old @editors { @editors[index].is_edit_of(earlier) }
  }

  // Only going back to another version can change a frame that's still behind the cursor.
  claim every pub method except [undo, redo, restore_best] {
    every index, earlier in old @editors { @editors[index].keeps_played_frames_of(earlier) }
  }

  // Stepping, playing and watching change no script, and earn no star.
  claim every pub method except [apply, rub_out, restore_best, undo, redo] {
    every index, earlier in old @editors {
      @editors[index].replay == earlier.replay and @editors[index].best == earlier.best
    }
  }

pub fn App.new() -> App {
  App { editors: stages.map(stage => Editor.new(Replay.idle(stage.layout))) }
}

// Carries on from a file, at the first stage that isn't perfect yet.
pub fn App.resume(editors: [Editor]) -> App {
  require editors.size == stages.size

  for index, stage in stages {
    if stage.stars_for(editors[index].best) < stage.targets.size {
      return App { editors, stage_index: index, has_file: true }
    }
  }

  App { editors, has_file: true }
}

pub fn App.has_work(self) -> Bool { @editors.any(editor => editor.has_work()) }

// The methods that edit an App don't call this, since their proofs would then have to work through
// every recorded run, which takes minutes and fails.
pub fn App.stage(self) -> read Stage { stages[@stage_index] }

// The editor of her own script, which a recorded run may be hiding.
spec fn App.own(self) -> Editor { @editors[@stage_index] }

pub fn App.shown(self) -> read Editor {
  if @screening is some(screening) { screening.viewer } else { @editors[@stage_index] }
}

pub fn App.choose_stage(edit self, index: Size) {
  require index < @editors.size

  @stage_index = index
  @screening = none
}

pub fn App.go_to(edit self, frame: Int) {
  if edit @screening is some(screening) {
    screening.viewer.go_to(frame)
  } else {
    @editors[@stage_index].go_to(frame)
  }
}

pub fn App.step(edit self, frames: Int) { @go_to(@shown().cursor + frames) }

// The stops are just before each drop, where there's a last chance to change its number.
pub fn App.go_to_next_drop(edit self) {
  cursor = @shown().cursor
  later = @shown().replay.layout.drop_frames.filter(frame => frame - 1 > cursor)
  @go_to(if later.min() is some(frame) { frame - 1 } else { @shown().replay.script.size })
}

pub fn App.go_to_previous_drop(edit self) {
  cursor = @shown().cursor
  earlier = @shown().replay.layout.drop_frames.filter(frame => frame - 1 < cursor)
  @go_to(if earlier.max() is some(frame) { frame - 1 } else { 0 })
}

pub fn App.play_or_pause(edit self) {
  @is_playing = not @is_playing
  if @is_playing and @shown().is_at_end() { @go_to(0) }
}

pub fn App.play_frame(edit self) {
  @step(1)
  if @shown().is_at_end() { @is_playing = false }
}

// Begins with the first target that she hasn't reached, so as not to give away the harder ones.
// After the top target it returns to her own script.
pub fn App.watch_next_target(edit self, stage: Stage) {
  targets = stage.targets
  star = if @screening is some(screening) {
    screening.star + 1
  } else {
    min(stage.stars_for(@editors[@stage_index].best), targets.size - 1)
  }

  @screening = targets.get(star).map(target => Screening { star, viewer: Editor.new(target) })
  @is_playing = @screening is not none
}

pub fn App.stop_watching(edit self) { @screening = none }

// Calls `change` on her script, unless that's hidden behind a recorded run. It returns the notice.
fn App.edit_script(edit self, change: fn(edit Editor) -> Text) {
  @notice = if @screening is none {
    change(edit @editors[@stage_index])
  } else {
    "This is a recorded run. Press Esc to return to your script."
  }
}

pub fn App.apply(edit self, change: Edit) {
  // The cursor doesn't go back, so App's claims keep every frame that was behind it.
  claim every index, earlier in old @editors { @editors[index].cursor >= earlier.cursor }

  // The stick that she chose is in her script, and its frame has been played.
  spec at = (old self).own().cursor
  claim if change is :set(stick) and @screening is none and at < @own().replay.script.size {
    @own().replay.script[at] == stick and @own().cursor == at + 1
  }

  @edit_script((edit editor) => {
    if editor.is_at_end() { return "The demo is over. Step back to change it." }
    editor.apply(change)
    ""
  })
}

// Takes back the frame that was just played, and centers its stick.
pub fn App.rub_out(edit self) {
  // The cursor goes back no further, so App's claims keep every frame before that one.
  claim every index, earlier in old @editors { @editors[index].cursor >= earlier.cursor - 1 }

  @edit_script((edit editor) => {
    if editor.cursor == 0 { return "No frame has been played yet." }
    editor.go_to(editor.cursor - 1)
    editor.apply(:set(:center))
    editor.go_to(editor.cursor - 1)
    ""
  })
}

pub fn App.restore_best(edit self) {
  @edit_script((edit editor) => {
    editor.restore_best()
    "This is your best script."
  })
}

pub fn App.undo(edit self) {
  claim if @screening is none and (old self).own().undo_scripts().size > 0 {
    @own().is_just_before((old self).own())
  } else {
    @editors == old @editors
  }

  @edit_script((edit editor) => if editor.undo() { "" } else { "There's nothing to undo." })
}

pub fn App.redo(edit self) {
  claim if @screening is none and (old self).own().redo_scripts().size > 0 {
    (old self).own().is_just_before(@own())
  } else {
    @editors == old @editors
  }

  @edit_script((edit editor) => if editor.redo() { "" } else { "There's nothing to redo." })
}

pub type AnyEdit = at_cursor(Edit) | rub_out | restore_best

// Undo brings back the script from before an edit of any kind, and redo the one from after it.
pub fn undo_reverses_any_edit(take app: App, change: AnyEdit) -> Bool {
  claim result

  before = app.shown().replay.script
  match change {
    :at_cursor(at_cursor) => app.apply(at_cursor)
    :rub_out => app.rub_out()
    :restore_best => app.restore_best()
  }

  after = app.shown().replay.script
  if after == before { return true }
  app.undo()
  undone = app.shown().replay.script
  app.redo()
  undone == before and app.shown().replay.script == after
}
