// These tests take generated steps on an App and its Saver, with a fake disk and no terminal.
import io
import random
import system { FakeDisk }
import tasks
import ./puzzle { RemixNumber }
import ./remix

with Fs, Disk, FileInfo, FileControl = FakeDisk.new()

// Opens a remix of the first stage.
fn open_remix(edit app: App, number: RemixNumber) {
  puzzle = Puzzle { stage: 0, remix: number }
  if not app.verdicts.has(puzzle) { app.add_verdict(puzzle, remix.judge(0, number)) }
  app.open_remix(puzzle)
}

// One copy of the program.

type Step =
  | step_left
  | hop
  | clear
  | undo
  | other_stage
  | remix
  | take_off
  | save
  | save_on_failing_disk
  | lose_file

test "after a save, the file has every script, whatever came before" (seed: u64) {
  var rng = random.new(seed)
  var (app, saver) = Saver.open("demo.json")
  for _ in 0..40 {
    match Step.all[rng.below(Step.all.size)] {
      :step_left => app.apply(:set(:left))
      :hop => app.apply(:set(:hop))
      :clear => {
        app.go_to(0)
        app.apply(:clear_rest)
      }
      :undo => app.undo()
      :other_stage => app.choose_stage(rng.below(2))
      :remix => open_remix(edit app, RemixNumber([5, 9][rng.below(2)]))
      :take_off => if app.kept_remixes().first() is some(number) { app.take_off(number) }
      :save => {
        saver.save_at_end(edit app)
        loaded = progress.load("demo.json")
        expect loaded.scripts.filter((_, scripts) => scripts.has_work())
          == app.scripts().filter((_, scripts) => scripts.has_work())
        expect loaded.taken_off == app.taken_off.value
      }
      :save_on_failing_disk => {
        app.apply(:set(:right))
        Fs.failing_changes = [rng.below(8)]
        saver.save(edit app, saver.work(app)) catch io.Error(_) {}
        Fs.failing_changes = []

        // She may take back the edit that this was saving.
        if rng.below(2) == 0 { app.undo() }
      }
      :lose_file => io.remove("demo.json")
    }
  }
}

// Three copies take turns on one file, and each saves at the end of its turn. They all work on one
// remix. Time is counted in turns.

type Turn = edit_remix | take_off | edit_stage | restart
type FileEvent = nothing | backed_up | restored | removed

const shared_remix = Puzzle { stage: 0, remix: 5 }

// `known_x` is when the x that it knows of was saved, if it has the remix off its list.
data RunningCopy { app: App, saver: Saver, known_x: Int? }

// The file as it was, and when the x in it was saved, if it has the remix off.
data Backup { contents: Text = `{}`, x: Int? = none }

// What has really happened, whatever the file and the copies know of it.
data Model {
  // The turn in which each script was typed.
  edits: Map<Text, Int> = Map(),
  last_edit: Int = -1,
  last_x: Int = -1,
  x_in_file: Int? = none,
  backup: Backup = Backup {},
  // Whether the file is a backup whose record says that she has put the remix back.
  is_back_by_backup: Bool = false,
}

fn RunningCopy.new(known_x: Int? = none) -> RunningCopy {
  (app, saver) = Saver.open("demo.json")
  RunningCopy { app, saver, known_x }
}

// Each turn has a script of its own, so the file shows which edit it holds.
fn script_for(turn: Int) -> Text { turn.to_radix(2, 8).replace("0", "<").replace("1", ">") }

fn type_script(edit app: App, turn: Int) {
  app.go_to(0)
  for letter in script_for(turn).chars {
    app.apply(:set(if letter == '<' { :left } else { :right }))
  }
}

fn Model.change_file(edit self, event: FileEvent) {
  match event {
    :nothing => {}
    :backed_up => if io.exists("demo.json") {
      @backup = Backup { contents: io.read_text("demo.json"), x: @x_in_file }
    }
    :restored => {
      io.save("demo.json", @backup.contents)
      (@x_in_file, @is_back_by_backup) = (@backup.x, @backup.contents.contains("false"))
    }
    :removed => {
      io.remove("demo.json")
      (@x_in_file, @is_back_by_backup) = (none, false)
    }
  }
}

fn Model.take_turn(edit self, edit running: RunningCopy, kind: Turn, turn: Int) {
  match kind {
    :edit_remix => {
      open_remix(edit running.app, 5)
      type_script(edit running.app, turn)
      @edits[script_for(turn)] = turn
      (@last_edit, running.known_x, @x_in_file) = (turn, none, none)
    }
    :take_off => if running.app.kept_remixes() == [5] {
      running.app.take_off(5)
      (@last_x, running.known_x, @x_in_file) = (turn, turn, turn)
    }
    :edit_stage => {
      running.app.choose_stage(0)
      type_script(edit running.app, turn)
    }
    :restart => running = RunningCopy(known_x: @x_in_file)
  }

  running.saver.save_at_end(edit running.app)
}

test "an x never hides a later edit, and is restored if there has been none" (seed: u64) {
  var rng = random.new(seed), copies = List.filled(3, RunningCopy()), model = Model {}
  for turn in 0..100 {
    _ = tasks.sleep(1s)
    model.change_file(FileEvent.all[rng.below(FileEvent.all.size)])
    edit running = copies[rng.below(copies.size)]
    model.take_turn(edit running, Turn.all[rng.below(Turn.all.size)], turn)

    file = progress.load("demo.json")
    script = file.scripts.get(shared_remix)?.current else continue
    is_off = file.taken_off.has(shared_remix)
    if is_off and model.x_in_file is none { model.x_in_file = running.known_x }

    if model.edits[script] > model.last_x { expect not is_off }
    if running.known_x is some(x) and x > model.last_edit and not model.is_back_by_backup {
      expect is_off
    }
  }
}
