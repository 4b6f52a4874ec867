// Runs the real main in tests, as processes on a simulated machine with a disk and a terminal.
import extra/tui
import server/scenarios { HostProcess, becomes_true, read_file, start_command }
import ./main
import ./player { perfect_early_bird_7 }

pub fn on_machine(files: [(Str, [u8])] = [], scene: fn()) {
  scenarios.run(main.main, autostart: false, files: files, scene)
}

pub fn start(file: Str = "demo.json") -> HostProcess { start_command(file, has_terminal: true) }

// Starts a copy, and waits until it has read the file.
pub fn resume(file: Str = "demo.json") -> HostProcess {
  process = start(file)
  press(process, "", "THE PERFECT ATTRACT MODE")
  process
}

pub fn screen(process: HostProcess) -> Text {
  var pane = tui.Pane.new(80, 24, 0)
  _ = pane.push(process.terminal_output().bytes)
  pane.frame(0).text()
}

// Types the keys, and waits for the screen to show the text.
pub fn press(process: HostProcess, keys: Str, expected: Str) {
  process.type_text(keys)
  expect becomes_true(2s, () => screen(process).contains(expected))
}

// Opens a stage's box, reads the numbers that it lists, and closes it.
pub fn numbers_in_box(process: HostProcess, stage: Int) -> List<Text> {
  press(process, "{stage}n", "List number")
  rows = player.box_rows(screen(process))
  close_box(process)
  rows.map(row => Text(row.cut(' ').0.trim_prefix("#")))
}

// Takes a remix of the third stage, Early Bird, off her list.
pub fn take_off(process: HostProcess, number: Int) {
  press(process, "3n{number}x", "#{number} is off your list.")
  close_box(process)
}

fn close_box(process: HostProcess) {
  process.type_text("\x1b")
  expect becomes_true(2s, () => not screen(process).contains("List number"))
}

pub fn quit(process: HostProcess) {
  process.type_text("q")
  expect process.wait_for_exit(5s) == 0
}

// The lines that it printed once it had left the screen.
pub fn printed_lines(process: HostProcess) -> List<Text> {
  (_, some(output)) = process.terminal_output().cut_text("\x1b[?1049l") else panic("it's running")
  var pane = tui.Pane.new(200, 50, 0)
  _ = pane.push(output.bytes)
  pane.frame(0).text().lines().filter(line => not line.is_blank()).map(line => Text(line))
}

pub fn printed_scripts(process: HostProcess) -> List<Text> {
  printed_lines(process).filter(line => line.contains(": script "))
}

pub fn back_up() -> Text { read_file("demo.json") else panic("it wasn't saved") }

// Leaves perfect scripts for One Bad Apple and Early Bird #7 in the file.
pub fn save_perfect_scripts(file: Str = "demo.json") {
  process = start(file)
  press(process, "\rw3n7\r{perfect_early_bird_7}", "your script 1900")
  quit(process)
}

// Leaves Early Bird #2, #4 and #7 in the file. The last has a perfect script.
pub fn save_three_remixes() {
  process = start()
  press(process, "\r3n2\r<n4\r<n7\r{perfect_early_bird_7}", "your script 1900")
  quit(process)
}
