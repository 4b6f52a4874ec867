// These tests run the real main on a fake terminal. Time is simulated, so waiting takes no time.
import random
import sockets { FakeSignals }
import system { FakeDisk, FakeEnv, FakeLog, FakeStdin, FakeStdout }
import tasks
import unix { FakeTerminal }
import ./puzzle { ListNumber }
import ./remix

with Env = FakeEnv.new(),
  Log = FakeLog.new(),
  Signals = FakeSignals.new(),
  Stdin = FakeStdin { input: [], stays_open: true },
  Stdout, Console = FakeStdout.new(),
  Terminal = FakeTerminal.new()

test "q quits, and the terminal is put back" {
  // If the q were lost, the program would rightly keep running.
  run_as_written()
  Stdin.after(1s, "\rw")
  Stdin.after(2s, "qy")
  expect main() == 0 and Terminal.mode is :normal
  expect Stdout.out.contains("FRUIT HOPPER")
}

test "Ctrl-C isn't a success" {
  run_as_written()
  Stdin.after(1s, "\x03")
  expect main() == 130
}

test "the terminal is put back after SIGTERM" {
  run_as_written()  // If the signal were lost, the program would rightly keep running.
  Signals.after(1s, :term)
  _ = main()
  expect Terminal.mode is :normal and Signals.exit_signal == :term
}

test "the program says so if there's no terminal" {
  Terminal.attached = false
  expect main() == 1 and Log.lines.any(line => line.contains("can't use the terminal"))
}

type Step =
  | step_left
  | hop
  | clear
  | undo
  | other_stage
  | remix
  | take_off
  | save
  | save_on_failing_disk
  | lose_file

test "after a save, the file has every script, whatever came before" (seed: u64)
    with Fs, Disk, FileInfo, FileControl = FakeDisk.new() {
  var rng = random.new(seed), state = State.new("demo.json")
  for _ in 0..40 {
    match Step.all[rng.below(Step.all.size)] {
      :step_left => state.app.apply(:set(:left))
      :hop => state.app.apply(:set(:hop))
      :clear => {
        state.app.go_to(0)
        state.app.apply(:clear_rest)
      }
      :undo => state.app.undo()
      :other_stage => state.app.choose_stage(rng.below(2))
      :remix => {
        list = ListNumber([5, 9][rng.below(2)])
        :fair(stage) = remix.judge(0, list) else panic("it's unfair")
        state.app.open_remix(Puzzle { stage: 0, remix: list }, stage)
      }
      :take_off => if state.app.listed().first() is some(list) { state.app.take_off_list(list) }
      :save => {
        state.save_at_end("demo.json")
        loaded = progress.load("demo.json")
        expect loaded.scripts.filter((_, scripts) => scripts.has_work())
          == state.app.scripts().filter((_, scripts) => scripts.has_work())
        expect loaded.off_list == state.app.off_list.value
      }
      :save_on_failing_disk => {
        state.app.apply(:set(:right))
        Fs.failing_changes = [rng.below(8)]
        state.save("demo.json") catch io.Error(_) {}
        Fs.failing_changes = []

        // She may take back the edit that this was saving.
        if rng.below(2) == 0 { state.app.undo() }
      }
      :lose_file => io.remove("demo.json")
    }
  }
}

// Copies take turns on one file, and each saves at the end of its turn. Time is counted in turns.
type Turn = edit_remix | take_off | edit_stage | restart
type FileEvent = nothing | backed_up | restored | removed

// `known_x` is when the x that it knows of was saved, if it has the remix off its list.
data Player { state: State, known_x: Int? = none }

const shared_remix = Puzzle { stage: 0, remix: 5 }

// Each turn has a script of its own, so the file shows which edit it holds.
fn script_for(turn: Int) -> Text { turn.to_radix(2, 8).replace("0", "<").replace("1", ">") }

fn State.type_script(edit self, turn: Int) {
  @app.go_to(0)
  for letter in script_for(turn).chars {
    @app.apply(:set(if letter == '<' { :left } else { :right }))
  }
}

test "an x never hides a later edit, and is restored if there has been none" (seed: u64)
    with Fs, Disk, FileInfo, FileControl = FakeDisk.new() {
  :fair(stage) = remix.judge(0, 5) else panic("it's unfair")
  var rng = random.new(seed), players = List.filled(3, Player { state: State.new("demo.json") })
  var edits = Map<Text, Int>(), last_edit = -1, last_x = -1
  var backup = `{}`, x_in_backup: Int? = none, x_in_file: Int? = none, is_back_by_backup = false
  for turn in 0..100 {
    _ = tasks.sleep(1s)
    match FileEvent.all[rng.below(FileEvent.all.size)] {
      :nothing => {}
      :backed_up => if io.exists("demo.json") {
        (backup, x_in_backup) = (io.read_text("demo.json"), x_in_file)
      }
      :restored => {
        io.save("demo.json", backup)
        (x_in_file, is_back_by_backup) = (x_in_backup, backup.contains("false"))
      }
      :removed => {
        io.remove("demo.json")
        (x_in_file, is_back_by_backup) = (none, false)
      }
    }

    edit player = players[rng.below(players.size)]
    match Turn.all[rng.below(Turn.all.size)] {
      :edit_remix => {
        player.state.app.open_remix(shared_remix, stage)
        player.state.type_script(turn)
        edits[script_for(turn)] = turn
        (last_edit, player.known_x, x_in_file) = (turn, none, none)
      }
      :take_off => if player.state.app.listed() == [5] {
        player.state.app.take_off_list(5)
        (last_x, player.known_x, x_in_file) = (turn, turn, turn)
      }
      :edit_stage => {
        player.state.app.choose_stage(0)
        player.state.type_script(turn)
      }
      :restart => player = Player { state: State.new("demo.json"), known_x: x_in_file }
    }

    player.state.save_at_end("demo.json")
    file = progress.load("demo.json")
    script = file.scripts.get(shared_remix)?.current else continue
    is_off = file.off_list.has(shared_remix)
    if is_off and x_in_file is none { x_in_file = player.known_x }

    if edits[script] > last_x { expect not is_off }
    if player.known_x is some(x) and x > last_edit and not is_back_by_backup { expect is_off }
  }
}
