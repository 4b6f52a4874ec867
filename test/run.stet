// Types into the built program, PROGRAM, on a terminal of its own, and checks what it draws. It
// perfects the first stage and the longest, and then starts again from the saved file. Then it
// times the longest stage's remixes, with 1,000 of them in the file, takes those off her list, and
// has them put back in a file that was removed.
import exec
import io
import net
import settings
import tasks
import extra/tui

// Plays the program's output on `screen`, which is a terminal emulator, until that shows `text`.
fn wait_for(terminal: net.Conn, edit screen: tui.Pane, text: Str) {
  while not screen.frame(0).text().contains(text) {
    output = tasks.limit_waits(10s, () => terminal.next()) catch _ { none }
    bytes = output else panic("it didn't show {text}, but {screen.frame(0).text()}")
    _ = screen.push(bytes)
    if bytes.contains(text) { return }  // On a busy machine, the next frame may have come too.
  }
}

// Runs the program once. Each step has keys to type, and text that the screen must then show.
// Returns how long it took to start, then how long each step took, and then how long it took to
// quit.
fn play(steps: [(Str, Str)], loses_file: Bool = false) -> List<Duration> {
  program = settings.program("PROGRAM") else panic("PROGRAM isn't set")
  options = exec.Start {
    input: :terminal,
    output: :terminal,
    rows: 24,
    columns: 80,
    input_permit: exec.any_input(),
  }

  started = Clock.monotonic()
  :started(child) = exec.start("{program} demo.json", options) else panic("it didn't start")
  terminal = Exec.stream(child, :input) else panic("it has no terminal")
  var screen = tui.Pane.new(80, 24, 0)
  wait_for(terminal, edit screen, "THE PERFECT ATTRACT MODE")
  var times: List<Duration> = [Clock.monotonic() - started]
  for (keys, expected) in steps {
    typed = Clock.monotonic()
    terminal.add(keys.bytes)
    wait_for(terminal, edit screen, expected)
    times.push(Clock.monotonic() - typed)
  }

  if loses_file { io.remove("demo.json") }
  quit_at = Clock.monotonic()
  terminal.add("q".bytes)

  // Read to the end, since it can't end while the terminal's buffer is full.
  while tasks.limit_waits(10s, () => terminal.next()) is not none {}
  if not exec.wait_for_end(child) is :exited(0) { panic("it didn't end cleanly") }
  times.push(Clock.monotonic() - quit_at)
  times
}

fn check_time(what: Str, time: Duration, limit: Duration) {
  if time >= limit { panic("{what} took {time}") }
}

fn play_remixes() {
  scripts = "\{\"current\": \"{"<^>.".repeat(9)}\", \"best\": \"{">^<.".repeat(9)}\"}"
  entries = List.filled_by(1000, index => "\"Saturday Night #{index + 8}\": {scripts}")
  io.save("demo.json", "\{\"stages\": \{{entries.join(", ")}}}")

  times = play([
    ("8n", "1,000 remixes"),
    ("7\r", "working"),
    ("", "☆ 1200   ☆☆ 2400   ☆☆☆ 3600"),
    ("n\r", "Saturday Night #1008 ═"),
    ("n7\r", "Saturday Night #7 ═"),
    (".<^>^^<<>^^<<^.<.<>>>^>^>^<^<<>>>>>>", "your script 3600 flawless"),
  ])
  check_time("starting", times[0], 1s)
  check_time("opening a remix", times[2] + times[3], 5s)
  check_time("opening the next one", times[4], 5s)

  // She types for long enough that several saves fall between her keys.
  var steps: List<(Str, Str)> = [("8n7\r", "your script 3600 flawless"), ("1", "FRAME 00/08")]
  for _ in 0..1000 {
    steps.extend([("w", "FRAME 01/08"), ("\x7f", "FRAME 00/08")])
  }

  for time in play(steps)[3..=steps.size] { check_time("a key", time, 500ms) }
}

// This carries on from `play_remixes`, which leaves #7 to #1007 on her list.
fn take_remixes_off() {
  var steps: List<(Str, Str)> = [("8n7", "1,001 remixes")]
  replies = List.filled_by(1000, index => "#{index + 8} is off your list.")
  for reply in replies { steps.push(("\x1b[Bx", reply)) }
  steps.push(("\x7f\x7f\x7f\x7f7\r", "Saturday Night #7 ═"))
  for time in play(steps)[2..2 + replies.size] { check_time("taking a remix off", time, 500ms) }
  check_time("starting", play([("8n", "1 remix of"), ("7\r", "#7 ═")])[0], 1s)
}

// The order of the file's entries doesn't matter.
fn sorted_lines(text: Str) -> List<Text> {
  text.lines().map(line => Text(line.trim_suffix(","))).sorted()
}

// This carries on from `take_remixes_off`.
fn put_file_back() {
  before = io.read_text("demo.json")
  check_time("putting the file back", play([], loses_file: true)[1], 5s)
  if sorted_lines(io.read_text("demo.json")) != sorted_lines(before) {
    panic("it didn't put everything back")
  }
}

fn main() {
  _ = play([
    ("\r", "FRAME 00/08"),
    ("w ", "SCORE 1000"),
    ("8.....^^>.^^>>.^^^.<>...<.<..<<.<.<<.", "PERFECT! No script can score more than 3900."),
  ])
  _ = play([("8", "your script 3900 flawless"), ("1", "your script 1000 flawless")])
  play_remixes()
  take_remixes_off()
  put_file_back()
}
