import ./player { Player, screen_after }

test "the cabinet shows the frame at the cursor" {
  expect screen_after("").contains("FRAME 00/08")
  expect screen_after("ssss").lines()[4].starts_with("║                 \{×}")
  expect screen_after("wsss").lines()[4].starts_with("║                 «◆»")
  expect screen_after("wsssssss").contains("SCORE 1000")
}

test "a small terminal is asked to grow, and q still quits" {
  var player = Player.new(each((79, 24), (80, 23)))
  expect player.press("").contains("Enlarge to 80x24")
  _ = player.press("q")
  expect player.session.has_quit()
}

test "a screen of any size can be drawn" (columns: u8, rows: u8) {
  var player = Player.new((Int(columns), Int(rows)))
  _ = player.press("8wad")
}
