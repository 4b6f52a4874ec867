// Below 80 by 24 she can only quit, and everything else waits until she enlarges the terminal.
import server/scenarios { read_file }
import ./machine { on_machine, press, resume, start }
import ./player { Player, down, end, escape, home, left, right, up }

// Ways to start: on a script with something to undo and redo, under each dialog, during a search,
// and while her script or a recorded run is playing.
const openings: List<Text> = ["", "?", "n", "n5", "n9\r", " ", "t"]

// Every key that has a character, and those that the program names.
fn any_key(choice: u8) -> Text {
  if 32 <= choice < 128 { return "{Char(choice)}" }
  others: List<Text> = ["\r", escape, "\t", "\x08", left, right, up, down, home, end]
  others[choice % others.size]
}

test "a small terminal is asked to grow, and q still quits" {
  var player = Player.new(each((79, 24), (80, 23)))
  expect player.press("").contains("Enlarge to 80x24")
  _ = player.press("q")
  expect player.session.has_quit()
}

test "on a small terminal, nothing covers the message, and no key edits a script" {
  var player = Player.new((60, 20))
  player.app.dialog = :help
  small = player.press("")
  expect small.contains("Enlarge to 80x24") and not small.contains("Script this")
  expect player.press("\rw") == small
  expect player.resize((80, 24)).contains("Press Enter to play")
  expect player.press("\r").contains("stick ........ ")

  _ = player.press("w")
  _ = player.resize((80, 23))
  expect player.press("uq").contains("Quit and lose your scripts?")
  _ = player.press(escape)
  expect player.resize((80, 24)).contains("stick ^....... ") and not player.session.has_quit()
}

test "on a small terminal, the box takes no key, and comes back with its number" {
  var player = Player.new()
  before = player.press("3n2\r<n4\r<n7\r<3n4")
  expect not player.resize((79, 24)).contains("List number")
  _ = player.press("x5\r")
  expect player.resize((80, 24)) == before
  expect before.contains("List number: 4_") and before.contains("3 remixes")
}

test "whatever she types on a small screen, enlarging it brings back just what was there" (
  choices: List<u8>,
  columns: u8,
  rows: u8,
) {
  set_time_limit(120s)
  opening = each(openings)
  size = if columns < 80 { (Int(columns), Int(rows)) } else { (Int(columns), Int(rows) % 24) }
  var player = Player.new()
  before = player.press("n5\radwu{opening}")
  app = copy player.app
  small = player.resize(size)
  for choice in choices {
    key = any_key(choice)
    if key == "q" { continue }
    expect player.press(key) == small
  }

  expect player.wait(500ms) == small and player.app == app
  expect player.resize((80, 24)) == before and not player.session.has_quit()
}

test "on a small screen, q asks over whatever was open, and saying no brings that back" {
  var player = Player.new()
  before = player.press("n5\radwu{each(openings)}")
  small = player.resize(each((79, 24), (80, 23), (60, 20)))
  asking = player.press("q")
  expect asking.contains("Enlarge to 80x24") and asking.contains("Quit and lose your scripts?")
  expect player.press("wx5\r") == asking

  // The question stays if she enlarges the screen before she answers.
  is_enlarged = each(false, true)
  if is_enlarged {
    expect player.resize((80, 24)).contains("Quit and lose your scripts?")
  }

  _ = player.press("wx5\r")
  answer = each("y", "n", escape)
  after = player.press(answer)
  expect player.session.has_quit() == (answer == "y")
  if answer != "y" {
    expect (is_enlarged or after == small) and player.resize((80, 24)) == before
  }
}

test "a search waits behind the question, and goes on once she says no" {
  var player = Player.new()
  _ = player.press("wn9\r")
  _ = player.resize((79, 24))
  _ = player.press("q")
  _ = player.resize((80, 24))
  asking = player.wait(1s)
  expect asking.contains("Quit and lose your scripts?") and player.app.verdicts.is_empty()
  expect asking.contains("Wait, working out the targets of One Bad Apple #9")
  expect player.enter("n").contains("One Bad Apple #9 ═")
}

test "on a small terminal, q and Ctrl-C end the program even from the box, and it saves"
    with scenarios {
  on_machine(() => {
    process = start()
    press(process, "\rwn5", "List number: 5_")
    process.resize(60, 20)
    press(process, "", "Enlarge to 80x24")
    (key, exit_code) = each(("q", 0), ("\x03", 130))
    process.type_text("\x1bu{key}")
    expect process.wait_for_exit(5s) == exit_code
    press(resume(), "1", "stick ^.......")
  })
}

test "a key that's read before a resize has been drawn edits no hidden script" with scenarios {
  on_machine(() => {
    process = start()
    (keys, shown) = each(("", "FRAME 00/08"), ("?", "Press Enter to play"), ("n", "List number"))
    press(process, "\r", "FRAME 00/08")
    press(process, keys, shown)
    process.type_text("w")
    process.resize(80, 23)
    press(process, "", "Enlarge to 80x24")
    if keys != "" { process.type_text("a") }
    process.resize(80, 24)
    press(process, "", shown)
    process.type_text("\x03")
    expect process.wait_for_exit(5s) == 130 and read_file("demo.json") is none
  })
}
