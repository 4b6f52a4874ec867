import ./editor { Editor }
import ./player { Player, down, end, escape, home, left, right, screen_after, up }

test "the cabinet shows the frame at the cursor" {
  expect screen_after("").contains("FRAME 00/08")
  expect screen_after("ssss").lines()[4].starts_with("║                 \{×}")
  expect screen_after("wsss").lines()[4].starts_with("║                 «◆»")
  expect screen_after("wsssssss").contains("SCORE 1000")
}

// The part of the screen that has this top left corner and size.
fn crop(shown: Str, corner: (Size, Size), size: (Size, Size)) -> List<Text> {
  lines = shown.lines()
  List.filled_by(size.1, row => {
    cells = Text(lines.get(corner.1 + row) else "").pad_end(corner.0 + size.0).char_list()
    cells[corner.0..corner.0 + size.0].map(cell => "{cell}").join("")
  })
}

fn expect_panel(shown: Str, corner: (Size, Size), size: (Size, Size), draw: fn(edit Frame)) {
  var alone = Frame.new((size.0, size.1))
  draw(edit alone)
  expect crop(shown, corner, size) == crop(alone.text(), (0, 0), size)
}

// The panels' own tests say what's in them. This one checks that it reaches the screen.
test "every panel is whole, and shows the run that she's looking at" {
  stage = stages[7]
  own = stage.targets[1]
  (keys, name, run) = each(("", "your script", own), ("t", "recording", stage.targets[2]))
  var player = Player.new(), editor = Editor.new(run)
  var shown = player.press("8{own.letters()}{keys}{home}")
  for cursor in 0..=36 {
    editor.go_to(cursor)
    expect_panel(shown, (0, 1), (43, 11), (edit panel) => {
      cabinet.draw(edit panel, "FRUIT HOPPER · Saturday Night", run.worlds[cursor], 36)
    })

    expect_panel(shown, (44, 1), (36, 19), (edit panel) => number_list.draw(edit panel, editor))
    expect_panel(shown, (0, 13), (44, 5), (edit panel) => timeline.draw(edit panel, editor))
    expect_panel(shown, (0, 18), (43, 2), (edit panel) => {
      scoreboard.draw(edit panel, stage, name, run, own)
    })

    shown = player.press(right)
  }
}

test "each stage's hint is shown whole" {
  index = each(0..stages.size)
  expect screen_after("{index + 1}").contains(stages[index].hint)
}

test "a larger terminal has the same screen, in its middle" {
  var player = Player.new((100, 30))
  blank_rows = List.filled(3, Text(" ".repeat(100)))
  margin = " ".repeat(10)
  middle = crop(screen_after("w"), (0, 0), (80, 24)).map(row => "{margin}{row}{margin}")
  expect crop(player.press("w"), (0, 0), (100, 30)) == blank_rows + middle + blank_rows
}

test "a screen of any size can be drawn" (columns: u8, rows: u8) {
  var player = Player.new((Int(columns), Int(rows)))
  _ = player.press("8wad")
  _ = player.press("1n5\rwn0\r")
}

test "typing in any recorded run earns exactly its score and its stars" {
  index = each(0..stages.size)
  star = each(0..3)
  target = stages[index].targets[star]
  shown = screen_after("{index + 1}{target.letters()}")
  expect shown.contains("SCORE {target.score()} ") and shown.contains("your best {target.score()} ")
  expect shown.contains(" {"★".repeat(star + 1)} {target.score()}")
  expect shown.contains("{index + 1}{["★☆☆", "★★☆", "★★★"][star]}")
}

test "only the targets that she has reached have their stars filled" {
  expect screen_after("").contains("targets   ☆ 500   ☆☆ 700   ☆☆☆ 1000")
  expect screen_after("aaa").contains("targets   ★ 500   ★★ 700   ☆☆☆ 1000")
}

test "stars are kept after a worse edit, and b brings the best script back" {
  worse = screen_after("w{home}s")
  expect worse.contains("your script -200 flawed") and worse.contains("1★★★")
  expect worse.contains("your best 1000") and worse.contains("★ 500   ★★ 700   ★★★ 1000")
  expect screen_after("w{home}sb").contains("your script 1000 flawless")
}

test "the ending says how far off the next target is" {
  expect screen_after(end).contains("Flawed, so there's no bonus. This run is 700 short of 500.")
  expect screen_after("sssd{end}").contains("Flawless, +500. This run is 200 short of 700.")
  expect screen_after("w{end}").contains("PERFECT!")
}

test "a frame's catch is told in words" {
  expect screen_after("wssssss").lines()[20].is_blank()
  expect screen_after("wsssssw").contains("Caught the golden fruit, +500.")
}

test "a perfect demo draws a full crowd, and an idle one nobody" {
  expect screen_after("w{end}").count(`\o/`) == 9
  expect screen_after(end).lines()[12][..43].is_blank()
}

test "the crowd grows with the score, and cheers a golden catch and a flawless ending" {
  (frame, person, count) = each(
    (6, "(o)", 0),
    (7, `\o/`, 2),
    (8, "(o)", 2),
    (12, `\o/`, 4),
    (13, "(o)", 4),
    (16, `\o/`, 9),
  )
  shown = screen_after("2^>>...^<<<<.<...{home}{right.repeat(frame)}")
  expect crop(shown, (0, 12), (43, 1))[0].words().list().join(" ")
    == List.filled(count, Text(person)).join(" ")
}

test "the status row answers Backspace, r and b, and the next key clears it" {
  var player = Player.new()
  expect player.press("\x7f").lines()[20].trim() == "No frame has been played yet."
  expect player.press("r").lines()[20].trim() == "There's nothing to redo."
  expect player.press("b").lines()[20].trim() == "This is your best script."
  expect player.press(right).lines()[20].is_blank()
}

test "the hint gives way to the stars of the recorded run that she's watching" {
  var player = Player.new()
  for stars in ["★", "★★", "★★★"] {
    expect player.press("t").lines()[21].trim()
      == "This is the recorded run for {stars}. Esc returns to your script."
  }

  expect player.press("t").lines()[21].trim() == stages[0].hint
}

// The remix box takes every key itself, so the session can't list the ones that it uses.
const keys_in_box: List<tui.Key> = [
  :enter,
  :escape,
  :char('0'),
  :char('5'),
  :char('x'),
  :backspace,
  :up,
  :down,
]

test "no key lowers a best score, and only undo, redo and b change earlier frames" (
  choices: List<u8>,
) {
  set_time_limit(120s)
  var player = Player.new()
  _ = player.press("")
  for choice in choices {
    events = if player.app.dialog is some(:remix_box(_)) {
      keys_in_box.map(key => tui.Event.key(key, :plain))
    } else {
      player.session.active_events().filter(event => event != :key(:char('q'), :plain))
    }

    event = events[choice % events.size]
    before = player.app.editors
    player.session.send_event(event)
    _ = player.press("")

    for puzzle, earlier in before {
      editor = player.app.editors[puzzle]
      expect editor.best.score() >= earlier.best.score()
      if event is not :key(:char('u' | 'r' | 'b'), _) {
        kept = min(editor.cursor, earlier.cursor) + 1
        expect editor.replay.worlds[..kept] == earlier.replay.worlds[..kept]
      }
    }
  }
}

test "the whole help fits, and no key edits the script behind it" {
  var player = Player.new()
  shown = player.press("?w")
  expect shown.contains("THE PERFECT ATTRACT MODE") and shown.contains("q quit")
  expect shown.contains("Script this cabinet's demo") and shown.contains("Press Enter to play")
  expect player.press("\r").contains("FRAME 00/08") and player.app.dialog is none
}

test "Esc, Space and ? each close the help, and do nothing else" {
  var player = Player.new()
  player.app.dialog = :help
  expect player.press("").contains("Press Enter to play")
  _ = player.press(each(escape, " ", "?"))
  shown = player.wait(1s)
  expect shown.contains("FRAME 00/08") and shown == screen_after("")
}

test "q on the help page asks, and saying no leaves nothing open" {
  var player = Player.new()
  before = player.press("w")
  expect player.press("?q").contains("Quit and lose your scripts?")
  expect player.press("n") == before and not player.session.has_quit()
}

test "the key rows are shown whole, and they and the help name n" {
  rows = screen_after("").lines()[22..]
  expect rows[0].ends_with("t target  ? help") and rows[1].ends_with("1-8 stage  n remix  q quit")
  expect screen_after("?").contains("n          remix this stage")
}
