// The player's script for one stage or remix, her place in it, and her way back to earlier
// versions.
import ./game { Stick, World }
import ./replay { Replay }

// Each of these starts at the cursor. The script keeps its length, so `insert` pushes the last
// frame's input off the end, and `remove` leaves the last frame centered.
pub type Edit = set(Stick) | insert | remove | clear_rest

data Version { script: List<Stick>, cursor: Size }

pub type Editor {
  pub readonly replay: Replay,
  // How many frames have been played, which is also the position of the next input in the script.
  pub readonly cursor: Size,
  // The first script that reached her highest score.
  pub readonly best: Replay,
  past: List<Version>,
  undone: List<Version>,
}
  claim @cursor <= @replay.script.size
  claim every version in @past { version.fits(@replay) }
  claim every version in @undone { version.fits(@replay) }
  claim @best.layout == @replay.layout and @best.score() >= @replay.score()
  claim every method { @best.score() >= (old @best).score() }
  claim every method { @replay.layout == (old @replay).layout }

  // Whatever changes the script keeps the old one for undo, even a method that's added later.
  claim every pub method except [undo, redo] { @is_edit_of(old self) }

// The scripts that undo and redo would bring back. The last of each comes back first.
pub spec fn Editor.undo_scripts(self) -> [List<Stick>] { @past.map(version => version.script) }

pub spec fn Editor.redo_scripts(self) -> [List<Stick>] { @undone.map(version => version.script) }

// Whether the script and its history are as they were, or else one edit further on.
pub spec fn Editor.is_edit_of(self, earlier: Editor) -> Bool {
  if @replay.script == earlier.replay.script {
    @undo_scripts() == earlier.undo_scripts() and @redo_scripts() == earlier.redo_scripts()
  } else {
    @undo_scripts() == earlier.undo_scripts() + [earlier.replay.script]
      and @redo_scripts().size == 0
  }
}

// Whether this is one version before `later`, in the same history.
pub spec fn Editor.is_just_before(self, later: Editor) -> Bool {
  later.undo_scripts() == @undo_scripts() + [@replay.script]
    and @redo_scripts() == later.redo_scripts() + [later.replay.script]
}

// Whether the frames that both editors have played are the same, in their inputs and their events.
pub spec fn Editor.keeps_played_frames_of(self, earlier: Editor) -> Bool {
  played = min(@cursor, earlier.cursor)
  @replay.script[..played] == earlier.replay.script[..played]
    and @replay.worlds[..played + 1] == earlier.replay.worlds[..played + 1]
}

spec fn Version.fits(self, replay: Replay) -> Bool {
  @cursor <= @script.size and @script.size == replay.script.size
}

pub fn Editor.new(replay: Replay) -> Editor {
  Editor { replay, cursor: 0, best: replay, past: [], undone: [] }
}

pub fn Editor.resume(replay: Replay, best: Replay) -> Editor {
  require replay.layout == best.layout
  claim result.replay.script == replay.script and result.best.score() >= best.score()

  var editor = Editor.new(best)
  editor.load(Version { script: replay.script, cursor: 0 })
  editor
}

pub fn Editor.world(self) -> read World { @replay.worlds[@cursor] }

pub fn Editor.is_at_end(self) -> Bool { @cursor == @replay.script.size }

// Stops at either end of the script.
pub fn Editor.go_to(edit self, frame: Int) {
  claim @replay == old @replay and @best == old @best
  claim if 0 <= frame <= @replay.script.size { @cursor == frame }

  @cursor = frame.clamp(0, @replay.script.size)
}

// Setting the stick also plays that frame. Past the last frame there's nothing to edit.
pub fn Editor.apply(edit self, change: Edit) {
  // No frame that's already been played changes: not its input, and not what happened in it.
  claim @replay.script[..old @cursor] == (old @replay).script[..old @cursor]
  claim @replay.worlds[..old @cursor + 1] == (old @replay).worlds[..old @cursor + 1]

  // Setting the stick changes that one input.
  claim if change is :set(stick) and not (old self).is_at_end() {
    every at, input in @replay.script {
      input == if at == old @cursor { stick } else { (old @replay).script[at] }
    }
  }

  claim @cursor
    == old @cursor + if change is :set(_) and not (old self).is_at_end() { 1 } else { 0 }

  if @is_at_end() { return }

  spec before = @replay
  @rewrite(edited(@replay.script, @cursor, change))
  proof replay.same_start_same_frames(before, @replay, @cursor)
  if change is :set(_) { @cursor += 1 }
}

fn edited(script: [Stick], at: Size, change: Edit) -> List<Stick> {
  var changed = copy script
  match change {
    :set(stick) => changed[at] = stick
    :insert => changed.insert(at, :center)
    :remove => _ = changed.remove(at)
    :clear_rest => changed.truncate(at)
  }

  changed.truncate(script.size)
  changed.grow_to(script.size, :center)
  changed
}

pub fn Editor.restore_best(edit self) {
  claim @replay.script == (old @best).script

  @rewrite(@best.script)
}

// Returns false if there's nothing to undo.
pub fn Editor.undo(edit self) -> Bool {
  claim result == ((old self).undo_scripts().size > 0)
  claim if result { @is_just_before(old self) } else { self == old self }

  version = @past.pop() else return false
  @undone.push(@version())
  @load(version)
  true
}

// Returns false if there's nothing to redo.
pub fn Editor.redo(edit self) -> Bool {
  claim result == ((old self).redo_scripts().size > 0)
  claim if result { (old self).is_just_before(self) } else { self == old self }

  version = @undone.pop() else return false
  @past.push(@version())
  @load(version)
  true
}

fn Editor.version(self) -> Version { Version { script: @replay.script, cursor: @cursor } }

fn Editor.rewrite(edit self, script: [Stick]) {
  if script == @replay.script { return }
  @past.push(@version())
  @undone.clear()
  @load(Version { script, cursor: @cursor })
}

fn Editor.load(edit self, version: Version) {
  require version.cursor <= version.script.size

  replay = Replay.new(@replay.layout, version.script)
  if replay.score() > @best.score() { @best = replay }
  @replay = replay
  @cursor = version.cursor
}
