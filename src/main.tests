// These tests run the real main on a fake terminal. Time is simulated, so waiting takes no time.
import random
import sockets { FakeSignals }
import system { FakeDisk, FakeEnv, FakeLog, FakeStdin, FakeStdout }
import unix { FakeTerminal }
import ./puzzle { ListNumber }
import ./remix

with Env = FakeEnv.new(),
  Log = FakeLog.new(),
  Signals = FakeSignals.new(),
  Stdin = FakeStdin { input: [], stays_open: true },
  Stdout, Console = FakeStdout.new(),
  Terminal = FakeTerminal.new()

test "q quits, and the terminal is put back" {
  // If the q were lost, the program would rightly keep running.
  run_as_written()
  Stdin.after(1s, "\rw")
  Stdin.after(2s, "qy")
  expect main() == 0 and Terminal.mode is :normal
  expect Stdout.out.contains("FRUIT HOPPER")
}

test "Ctrl-C isn't a success" {
  run_as_written()
  Stdin.after(1s, "\x03")
  expect main() == 130
}

test "the terminal is put back after SIGTERM" {
  run_as_written()  // If the signal were lost, the program would rightly keep running.
  Signals.after(1s, :term)
  _ = main()
  expect Terminal.mode is :normal and Signals.exit_signal == :term
}

test "it says so if there's no terminal" {
  Terminal.attached = false
  expect main() == 1 and Log.lines.any(line => line.contains("can't use the terminal"))
}

type Step =
  | step_left
  | hop
  | clear
  | undo
  | other_stage
  | remix
  | take_off
  | save
  | save_on_failing_disk
  | lose_file

test "after a save, the file has every script, whatever came before" (seed: u64)
    with Fs, Disk, FileInfo, FileControl = FakeDisk.new() {
  var rng = random.new(seed), state = State.new("demo.json")
  for _ in 0..40 {
    match Step.all[rng.below(Step.all.size)] {
      :step_left => state.app.apply(:set(:left))
      :hop => state.app.apply(:set(:hop))
      :clear => {
        state.app.go_to(0)
        state.app.apply(:clear_rest)
      }
      :undo => state.app.undo()
      :other_stage => state.app.choose_stage(rng.below(2))
      :remix => {
        list = ListNumber([5, 9][rng.below(2)])
        :fair(stage) = remix.judge(0, list) else panic("it's unfair")
        state.app.open_remix(Puzzle { stage: 0, remix: list }, stage)
      }
      :take_off => if state.app.listed().first() is some(list) { state.app.take_off_list(list) }
      :save => {
        state.save_at_end("demo.json")
        loaded = progress.load("demo.json")
        expect loaded.scripts.filter((_, scripts) => scripts.has_work())
          == state.app.scripts().filter((_, scripts) => scripts.has_work())
        expect loaded.off_list == state.app.off_list.value
      }
      :save_on_failing_disk => {
        state.app.apply(:set(:right))
        Fs.failing_changes = [rng.below(8)]
        state.save("demo.json") catch io.Error(_) {}
        Fs.failing_changes = []

        // She may take back the edit that this was saving.
        if rng.below(2) == 0 { state.app.undo() }
      }
      :lose_file => io.remove("demo.json")
    }
  }
}
