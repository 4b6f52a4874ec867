// The state of the interface, and what the player can do to it.
import ./editor { Edit, Editor }
import ./game { Layout }
import ./progress { Change, Scripts }
import ./puzzle { RemixNumber, Puzzle, originals }
import ./remix { Verdict }
import ./remix_box { RemixBox }
import ./replay { Replay }
import ./stages { Stage, stages }
import ./unsaved { Unsaved }

// A target's recorded run, which she can step through but not change.
pub data Screening { star: Size, viewer: Editor }

// If she answers the question by playing on, it gives way to `return_to`.
pub type Dialog = help | remix_box(RemixBox) | quit_question(return_to: Dialog?)

// The remix that the box is waiting for, even if the question has interrupted that.
pub fn Dialog.awaited(self) -> Puzzle? {
  match self {
    :help => none
    :remix_box(box) => box.awaited
    :quit_question(return_to) => return_to?.awaited()
  }
}

pub type App {
  // One for each stage, and one for each remix that she has opened. The whole App is copied at
  // every key, so whatever grows with the number of remixes is frozen.
  pub readonly editors: Map<Puzzle, Frozen<Editor>>,
  // What the file held at the start. A remix only gets an editor when she opens it.
  pub readonly loaded: Frozen<Map<Puzzle, Scripts>>,
  // The remixes that she has taken off her list. They keep their scripts, so no work is lost.
  pub readonly taken_off: Frozen<Set<Puzzle>> = Frozen.of(Set()),
  unsaved: Unsaved = Unsaved.new(),
  // The one on screen.
  pub readonly puzzle: Puzzle = Puzzle { stage: 0 },
  // Every remix that has been judged, so that none is searched twice. A fair one has its targets.
  pub readonly verdicts: Map<Puzzle, Verdict> = Map(),
  pub readonly screening: Screening? = none,
  pub is_playing: Bool = false,
  pub dialog: Dialog? = none,
  pub readonly has_file: Bool = false,
  // The answer to the last key, if it needs one.
  pub notice: Text = "",
  // Why her scripts aren't saved, for as long as that lasts.
  pub warning: Text = "",
}
  // Nothing drops an editor, lowers a best score, touches the editor of another stage or remix, or
  // edits behind a recorded run.
  claim every pub method {
    @loaded == old @loaded and every puzzle, earlier in old @editors {
      @editors.has(puzzle)
        and @editors[puzzle].best.score() >= earlier.best.score()
        and if puzzle != old @puzzle or old @screening is not none { @editors[puzzle] == earlier }
    }
  }

  // Whatever else she does is at most one edit, which keeps the old script for undo.
  claim every pub method except [undo, redo] {
    every puzzle, earlier in old @editors { @editors[puzzle].is_edit_of(earlier.value) }
  }

  // Only going back to another version can change a frame that's still behind the cursor.
  claim every pub method except [undo, redo, restore_best] {
    every puzzle, earlier in old @editors { @editors[puzzle].keeps_played_frames_of(earlier.value) }
  }

  // Stepping, playing and watching change no script, and earn no star.
  claim every pub method except [apply, rub_out, restore_best, undo, redo] {
    every puzzle, earlier in old @editors {
      @editors[puzzle].replay == earlier.replay and @editors[puzzle].best == earlier.best
    }
  }

  // A remix that's off her list stays off just until its script changes.
  claim every pub method {
    every puzzle in old @taken_off.value {
      is_changed = (old @editors).has(puzzle)
        and @editors[puzzle].replay.script != (old @editors)[puzzle].replay.script
      if puzzle.remix is not none { @taken_off.has(puzzle) == not is_changed }
    }
  }

  // Nothing else takes one off.
  claim every pub method except [take_off] {
    every puzzle in @taken_off.value { (old @taken_off).has(puzzle) }
  }

pub fn App.new(take loaded: Map<Puzzle, Scripts> = Map()) -> App {
  editors = Map.of(originals, puzzle => (puzzle, first_editor(puzzle.layout(), loaded.get(puzzle))))
  App { editors, loaded: Frozen.of(loaded) }
}

fn first_editor(layout: Layout, loaded: read Scripts?) -> Frozen<Editor> {
  Frozen.of(
    if loaded is some(scripts) { scripts.resume(layout) } else { Editor.new(Replay.idle(layout)) }
  )
}

// Carries on from a file, at the first stage that isn't perfect yet.
pub fn App.resume(take loaded: Map<Puzzle, Scripts>, take taken_off: Set<Puzzle> = Set()) -> App {
  app = App.new(loaded)
  unfinished = originals.first_where(puzzle => {
    stage = stages[puzzle.stage]
    stage.stars_for(app.editors[puzzle].best) < stage.targets.size
  })

  App {
    ..app,
    taken_off: Frozen.of(taken_off),
    puzzle: unfinished else originals[0],
    has_file: true,
  }
}

// Her scripts as they are now, including those of the remixes that she hasn't opened.
pub fn App.scripts(self) -> Map<Puzzle, Scripts> {
  var scripts = copy @loaded.value
  for puzzle, editor in @editors { scripts[puzzle] = progress.scripts_of(editor.value) }
  scripts
}

// The numbers of the remixes of the stage on screen that she has worked on and hasn't taken off her
// list, in order.
pub fn App.kept_remixes(self) -> List<RemixNumber> {
  @scripts()
    .filter_map((puzzle, scripts) => {
      is_kept = puzzle.stage == @puzzle.stage and scripts.has_work() and not @taken_off.has(puzzle)
      if is_kept { puzzle.remix } else { none }
    })
    .sorted()
}

// Takes a remix of the stage on screen off her list.
pub fn App.take_off(edit self, number: RemixNumber) {
  // That remix goes off her list, and no other goes off or comes back.
  claim every other: Puzzle {
    @taken_off.has(other)
      == ((old @taken_off).has(other) or (other.stage == @puzzle.stage and other.remix == number))
  }

  // Every script, best script, cursor and history is as it was, and so is what's on screen.
  claim identical(self, App { ..old self, taken_off: @taken_off, unsaved: @unsaved })

  puzzle = Puzzle { stage: @puzzle.stage, remix: number }
  @taken_off.edit_value(taken_off => _ = taken_off.add(puzzle))
  @unsaved.add_x(puzzle)
}

// The puzzle has to be one that she has opened, or that was loaded.
pub fn App.best_score(self, puzzle: Puzzle) -> Int {
  if @editors.get(puzzle) is some(editor) { return editor.best.score() }
  @loaded.value[puzzle].resume(puzzle.layout()).best.score()
}

pub fn App.has_work(self) -> Bool { @scripts().any((_, scripts) => scripts.has_work()) }

pub fn App.is_saved(self) -> Bool { @unsaved.is_empty(@editors) }

pub fn App.unsaved_changes(self) -> Map<Puzzle, Change> { @unsaved.changes(@editors) }

pub fn App.mark_saved(edit self) { @unsaved = Unsaved.new() }

pub fn App.mark_save_failed(edit self) { @unsaved.add_failure(@unsaved_changes()) }

// The methods that edit an App don't call this, since their proofs would then have to work through
// every recorded run, which takes minutes and fails.
pub fn App.stage(self) -> read Stage {
  if @verdicts.get(@puzzle) is some(:fair(stage)) { stage.value } else { stages[@puzzle.stage] }
}

// The editor of her own script, which a recorded run may be hiding.
pub fn App.own(self) -> read Editor { @editors[@puzzle].value }

pub fn App.shown(self) -> read Editor {
  if @screening is some(screening) { screening.viewer } else { @own() }
}

pub fn App.choose_stage(edit self, index: Size) {
  require @editors.has(Puzzle { stage: index })
  claim @editors == old @editors

  @puzzle = Puzzle { stage: index }
  @screening = none
}

pub fn App.add_verdict(edit self, puzzle: Puzzle, take verdict: Verdict) {
  @verdicts[puzzle] = verdict
}

pub fn App.open_remix(edit self, puzzle: Puzzle) {
  claim @puzzle == puzzle and @screening is none

  // Every script, best script, cursor and history stays as she left it, including this remix's.
  claim every opened, earlier in old @editors { @editors[opened] == earlier }

  some(:fair(stage)) = @verdicts.get(puzzle) else panic("that remix wasn't judged fair")
  if not @editors.has(puzzle) {
    @editors[puzzle] = first_editor(stage.layout, @loaded.get(puzzle))
  }

  @puzzle = puzzle
  @screening = none
}

pub fn App.go_to(edit self, frame: Int) {
  if edit @screening is some(screening) {
    screening.viewer.go_to(frame)
  } else {
    @editors[@puzzle].edit_value(editor => editor.go_to(frame))
  }
}

pub fn App.step(edit self, frames: Int) { @go_to(@shown().cursor + frames) }

// The stops are just before each drop, where there's a last chance to change its number.
pub fn App.go_to_next_drop(edit self) {
  cursor = @shown().cursor
  later = @shown().replay.layout.drop_frames.filter(frame => frame - 1 > cursor)
  @go_to(if later.min() is some(frame) { frame - 1 } else { @shown().replay.script.size })
}

pub fn App.go_to_previous_drop(edit self) {
  cursor = @shown().cursor
  earlier = @shown().replay.layout.drop_frames.filter(frame => frame - 1 < cursor)
  @go_to(if earlier.max() is some(frame) { frame - 1 } else { 0 })
}

pub fn App.play_or_pause(edit self) {
  @is_playing = not @is_playing
  if @is_playing and @shown().is_at_end() { @go_to(0) }
}

pub fn App.play_frame(edit self) {
  @step(1)
  if @shown().is_at_end() { @is_playing = false }
}

// Begins with the first target that she hasn't reached, so as not to give away the harder ones.
// After the top target it returns to her own script.
pub fn App.watch_next_target(edit self, stage: Stage) {
  targets = stage.targets
  star = if @screening is some(screening) {
    screening.star + 1
  } else {
    min(stage.stars_for(@own().best), targets.size - 1)
  }

  @screening = targets.get(star).map(target => Screening { star, viewer: Editor.new(target) })
  @is_playing = @screening is not none
}

pub fn App.stop_watching(edit self) { @screening = none }

// Calls `change` on her script, unless that's hidden behind a recorded run. It returns the notice.
fn App.edit_script(edit self, change: fn(edit Editor) -> Text) {
  old_script = @own().replay.script
  old_letters = progress.scripts_of(@own())
  @notice = if @screening is none {
    @editors[@puzzle].edit_value(editor => change(edit editor))
  } else {
    "This is a recorded run. Press Esc to return to your script."
  }

  if @own().replay.script == old_script { return }
  @unsaved.add_edit(@puzzle, old_letters)

  // Changing a remix's script puts it back on her list.
  if @puzzle.remix is not none and @taken_off.has(@puzzle) {
    @taken_off.edit_value(taken_off => _ = taken_off.swap_remove(@puzzle))
  }
}

pub fn App.apply(edit self, change: Edit) {
  // The cursor doesn't go back, so App's claims keep every frame that was behind it.
  claim every puzzle, earlier in old @editors { @editors[puzzle].cursor >= earlier.cursor }

  // The stick that she chose is in her script, and its frame has been played.
  spec at = (old self).own().cursor
  claim if change is :set(stick) and @screening is none and at < @own().replay.script.size {
    @own().replay.script[at] == stick and @own().cursor == at + 1
  }

  @edit_script((edit editor) => {
    if editor.is_at_end() { return "The demo is over. Step back to change it." }
    editor.apply(change)
    ""
  })
}

// Takes back the frame that was just played, and centers its stick.
pub fn App.rub_out(edit self) {
  // The cursor goes back no further, so App's claims keep every frame before that one.
  claim every puzzle, earlier in old @editors { @editors[puzzle].cursor >= earlier.cursor - 1 }

  @edit_script((edit editor) => {
    if editor.cursor == 0 { return "No frame has been played yet." }
    editor.go_to(editor.cursor - 1)
    editor.apply(:set(:center))
    editor.go_to(editor.cursor - 1)
    ""
  })
}

pub fn App.restore_best(edit self) {
  @edit_script((edit editor) => {
    editor.restore_best()
    "This is your best script."
  })
}

pub fn App.undo(edit self) {
  claim if @screening is none and (old self).own().undo_scripts().size > 0 {
    @own().is_just_before((old self).own())
  } else {
    @editors == old @editors
  }

  @edit_script((edit editor) => if editor.undo() { "" } else { "There's nothing to undo." })
}

pub fn App.redo(edit self) {
  claim if @screening is none and (old self).own().redo_scripts().size > 0 {
    (old self).own().is_just_before(@own())
  } else {
    @editors == old @editors
  }

  @edit_script((edit editor) => if editor.redo() { "" } else { "There's nothing to redo." })
}

pub type AnyEdit = at_cursor(Edit) | rub_out | restore_best

// Undo brings back the script from before an edit of any kind, and redo the one from after it.
pub fn undo_reverses_any_edit(take app: App, change: AnyEdit) -> Bool {
  claim result

  before = app.shown().replay.script
  match change {
    :at_cursor(at_cursor) => app.apply(at_cursor)
    :rub_out => app.rub_out()
    :restore_best => app.restore_best()
  }

  after = app.shown().replay.script
  if after == before { return true }
  app.undo()
  undone = app.shown().replay.script
  app.redo()
  undone == before and app.shown().replay.script == after
}
