import ./player { Player, end, home, screen_after }

test "the cabinet shows the frame at the cursor" {
  expect screen_after("").contains("FRAME 00/08")
  expect screen_after("ssss").lines()[4].starts_with("║                 \{×}")
  expect screen_after("wsss").lines()[4].starts_with("║                 «◆»")
  expect screen_after("wsssssss").contains("SCORE 1000")
}

test "a small terminal is asked to grow, and q still quits" {
  var player = Player.new(each((79, 24), (80, 23)))
  expect player.press("").contains("Enlarge to 80x24")
  _ = player.press("q")
  expect player.session.has_quit()
}

test "a screen of any size can be drawn" (columns: u8, rows: u8) {
  var player = Player.new((Int(columns), Int(rows)))
  _ = player.press("8wad")
}

test "typing in any recorded run earns exactly its score and its stars" {
  index = each(0..stages.size)
  star = each(0..3)
  target = stages[index].targets[star]
  shown = screen_after("{index + 1}{target.letters()}")
  expect shown.contains("SCORE {target.score()} ") and shown.contains("your best {target.score()} ")
  expect shown.contains(" {"★".repeat(star + 1)} {target.score()}")
  expect shown.contains("{index + 1}{["★☆☆", "★★☆", "★★★"][star]}")
}

test "stars are kept after a worse edit, and b brings the best script back" {
  worse = screen_after("w{home}s")
  expect worse.contains("your script -200 flawed") and worse.contains("1★★★")
  expect screen_after("w{home}sb").contains("your script 1000 flawless")
}

test "the ending says how far off the next target is" {
  expect screen_after(end).contains("Flawed, so there's no bonus. This run is 700 short of 500.")
  expect screen_after("sssd{end}").contains("Flawless, +500. This run is 200 short of 700.")
  expect screen_after("w{end}").contains("PERFECT!")
}

test "a frame's catch is told in words" {
  expect screen_after("wssssss").lines()[20].is_blank()
  expect screen_after("wsssssw").contains("Caught the golden fruit, +500.")
}

test "a perfect demo draws a full crowd, and an idle one nobody" {
  expect screen_after("w{end}").count(`\o/`) == 9
  expect screen_after(end).lines()[12][..43].is_blank()
}

test "no key lowers a best score, and only undo, redo and b change earlier frames" (
  choices: List<u8>,
) {
  set_time_limit(120s)
  var player = Player.new()
  _ = player.press("")
  for choice in choices {
    events = player.session.active_events().filter(event => event != :key(:char('q'), :plain))
    event = events[choice % events.size]
    before = player.app.editors
    player.session.send_event(event)
    _ = player.press("")

    for index, editor in player.app.editors {
      expect editor.best.score() >= before[index].best.score()
      if event is not :key(:char('u' | 'r' | 'b'), _) {
        kept = min(editor.cursor, before[index].cursor) + 1
        expect editor.replay.worlds[..kept] == before[index].replay.worlds[..kept]
      }
    }
  }
}

test "the whole help fits, and no key edits the script behind it" {
  var player = Player.new()
  shown = player.press("?w")
  expect shown.contains("Script this cabinet's demo") and shown.contains("Press Enter to play")
  expect player.press("\r").contains("FRAME 00/08") and player.app.dialog is none
}
