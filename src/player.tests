// Plays the game in tests, with no terminal.
import extra/term_ui as ui
import ./app { App }
import ./keys as bindings
import ./view

pub const up = "\x1b[A"
pub const down = "\x1b[B"
pub const right = "\x1b[C"
pub const left = "\x1b[D"
pub const home = "\x1b[H"
pub const escape = "\x1b"
pub const end = "\x1b[F"

pub const perfect_early_bird_7 = "<<<.<>>><<>>.<<>>>>>"

pub data Player { app: App, session: ui.Session, size: (Int, Int) }

pub fn Player.new(size: (Int, Int) = (80, 24)) -> Player {
  Player { app: App.new(), session: ui.Session.new(size), size }
}

// Returns the text on the screen after these keys.
pub fn Player.press(edit self, keys: Str) -> Text {
  @session.send_keys(keys, uses_alt: false)
  frame =
    @session.render((edit provider) => with ui.View = edit provider { view.show(edit @app, @size) })
  frame.text()
}

// Types the keys, and returns the screen once any search has ended.
pub fn Player.enter(edit self, keys: Str) -> Text {
  var shown = @press(keys)
  while shown.contains("working") { shown = @wait(100ms) }
  shown
}

// This is much quicker than `press`, as it draws nothing.
pub fn Player.press_unseen(edit self, keys: Str) {
  @session.send_keys(keys, uses_alt: false)
  _ = @session.render((edit provider) => with ui.View = edit provider {
    bindings.handle(edit @app)
  })
}

// Lets time pass, a tenth of a second at a time.
pub fn Player.wait(edit self, time: Duration) -> Text {
  for _ in 0..time.ms() / 100 {
    @session.advance(100ms)
    _ = @press("")
  }

  @press("")
}

pub fn Player.resize(edit self, size: (Int, Int)) -> Text {
  @size = size
  @session.resize(size)
  @press("")
}

pub fn screen_after(keys: Str) -> Text {
  var player = Player.new()
  player.press(keys)
}

// Returns the script on the screen after these keys, and the cursor's place in it.
pub fn script_after(keys: Str) -> (Text, Int) {
  var player = Player.new()
  _ = player.press(keys)
  (player.app.shown().replay.letters(), player.app.shown().cursor)
}

// The rows of the remix box's list on this screen, without their padding.
pub fn box_rows(shown: Str) -> List<Text> {
  shown.lines().filter_map(line => {
    (_, some(row)) = line.cut('#') else return none
    [number, "best", score, ..] = row.words().list() else return none
    some("#{number} best {score}")
  })
}
