import ./app { App }
import ./player {
  Player, box_rows, down, end, escape, home, left, perfect_early_bird_7, right, screen_after, up,
}
import ./progress { Scripts }

// The first numbers in the list on the screen, before any frame has been played.
fn first_numbers(shown: Str, count: Size) -> Text {
  shown.lines()[3..3 + count]
    .map(line => line.char_list()[46..48].map(cell => "{cell}").join(""))
    .join(" ")
}

test "a remix has its own list, targets, script and stars" {
  var player = Player.new()
  opened = player.enter("3n7\r")
  expect opened.contains("Early Bird #7") and first_numbers(opened, 6) == "11 99 57 16 73 28"
  expect opened.contains("☆ 700   ☆☆ 1300   ☆☆☆ 1900")
  expect opened.contains("This is a remix, on another list. Press 3 to go back")

  solved = player.press(perfect_early_bird_7)
  expect solved.contains("your script 1900 flawless") and solved.contains("3☆☆☆")
  expect solved.contains("★ 700   ★★ 1300   ★★★ 1900")

  original = player.press("3u")
  expect original.contains("stick .................... ") and not original.contains("#7")
  expect original.contains("☆ 800   ☆☆ 1600   ☆☆☆ 2200") and original.contains("nothing to undo")

  expect box_rows(player.press("n")) == ["#7 best 1900"]
  back = player.press("007\r")
  expect back.contains("Early Bird #7")
    and back.contains("FRAME 20/20")
    and not back.contains("working")
  expect player.press("u").contains("stick <<<.<>>><<>>.<<>>>>. ")
}

test "a remix on a stage's own list earns that stage nothing" {
  var player = Player.new()
  opened = player.enter("2n20523\r")
  expect first_numbers(opened, 4) == "89 85 57 96" and opened.contains("☆ 700   ☆☆ 1400   ☆☆☆ 2000")
  solved = player.press("^>>...^<<<<.<...")
  expect solved.contains("your script 2000 flawless") and solved.contains("2☆☆☆")
  expect player.press("2").contains("☆ 800   ☆☆ 1400   ☆☆☆ 2000")
}

test "t shows a remix's three runs, and earns no star" {
  var player = Player.new()
  opened = player.enter("8n7\r")
  expect opened.contains("Saturday Night #7") and not opened.contains("six golden")
  for score in [1200, 2400, 3600] { expect player.press("t{end}").contains("SCORE {score} ") }
  expect player.press("t").contains("☆ 1200   ☆☆ 2400   ☆☆☆ 3600")
  expect player.press(".<^>^^<<>^^<<^.<.<>>>^>^>^<^<<>>>>>>").contains("your script 3600 flawless")
}

test "typing in a remix's recorded run earns exactly its score and its stars" {
  var player = Player.new()
  _ = player.enter(each("1n5\r", "2n20523\r", "3n7\r", "6n99999\r"))
  star = each(0..3)
  target = copy player.app.stage().targets[star]
  shown = player.press(target.letters())
  expect player.app.puzzle.remix is not none and shown.contains("SCORE {target.score()} ")
  expect player.app.stage().stars_for(player.app.own().best) == star + 1
}

test "an unfair remix, or 0, is refused with its reason, and nothing changes" {
  (stage, number, reason) = each(
    (1, 2, "#2 is unfair: two of its targets would be 1000."),
    (1, 3, "#3 is unfair: resting throughout scores 700, which earns a star."),
    (3, 284, "#284 is unfair: a flawed script gets its highest score, 1500."),
    (4, 592, "#592 is unfair: a flawed script gets its highest score, 1700."),
    (3, 0, "Lists are numbered from 1 to 99999."),
  )
  var player = Player.new()
  before = player.press("{stage}ad{each("", "t ")}")
  editors = player.app.editors
  refused = player.enter("n{number}\r")
  expect refused.contains(reason) and refused.contains("List number: _")
  expect player.press(escape) == before and player.app.editors == editors
}

test "the screen says that it's working before a search, which is only made once" {
  var player = Player.new()
  (keys, answer) = each(
    ("n5\r", "FRUIT HOPPER · One Bad Apple #5"),
    ("n2\r", "#2 is unfair"),
    ("n\r", "FRUIT HOPPER · One Bad Apple #5"),
  )
  expect player.press(keys).contains("working") and player.app.verdicts.is_empty()
  expect player.wait(500ms).contains(answer)
  expect player.press("{escape}1{keys}").contains(answer)
}

test "keys that are typed ahead go to the remix, or to the box if it's refused" {
  var player = Player.new()
  expect player.press("3n7\r{perfect_early_bird_7}").contains("your script 1900 flawless")
  expect player.press("1n2\rw5").contains("List number: 5_")
  expect player.app.scripts().count((_, scripts) => scripts.has_work()) == 1
}

test "the box holds five digits, not counting leading zeros, and Backspace rubs one out" {
  (keys, number) = each(
    ("wx123456", "12345"),
    ("00", "0"),
    ("000000123456", "12345"),
    ("100000", "10000"),
    ("123\x7f", "12"),
    ("123\x08\x7f9", "19"),
    ("07\x7f", ""),
    ("\x7f\x7f4", "4"),
  )
  expect screen_after("3n{keys}").contains("List number: {number}_")
}

test "no key in the box reaches a script, or chooses a stage" {
  var player = Player.new()
  before = player.press("3adw{left}")
  editors = player.app.editors
  _ = player.press("nwx123456adsw<>^.icburtnq? \x7f\x08{left}{right}{up}{down}{home}{end}")
  expect player.press(escape) == before and player.app.editors == editors
  expect not player.session.has_quit()
}

test "a paste in the box is ignored" {
  var player = player_with([5, 9])
  before = player.press("n5")
  expect player.press("\x1b[200~{each("7", "7\r", "x")}\x1b[201~") == before
}

test "n pauses the playback" {
  var player = Player.new()
  _ = player.press(" ")
  _ = player.wait(400ms)
  _ = player.press("n")
  _ = player.wait(1s)
  _ = player.press(escape)
  expect player.wait(1s).contains("FRAME 02/08")
}

test "opening a remix ends a recorded run" {
  var player = Player.new()
  expect player.enter("tn5\r").contains("your script") and player.app.screening is none
}

test "the longest title is shown whole" {
  var player = Player.new()
  expect player.enter("7n99999\r").contains("═ FRUIT HOPPER · Two in the Bush #99999 ═")
}

test "with no file, q asks about a remix that she has worked on, and no other" {
  var player = Player.new()
  keys = each("", perfect_early_bird_7)
  _ = player.enter("3n7\r{keys}n2\r")
  expect player.press("q").contains("Quit and lose your scripts?") == (keys != "")
  expect player.session.has_quit() == (keys == "")
}

test "Enter alone opens the next fair remix that isn't on her list" {
  var player = Player.new()
  opened = player.enter("n\r")
  expect opened.contains("One Bad Apple #5 ") and first_numbers(opened, 4) == "99 39 05 70"
  expect opened.contains("☆ 500   ☆☆ 700   ☆☆☆ 1000")
  expect player.press("...>>>>>").contains("your script 1000")
  expect player.enter("1n\r").contains("One Bad Apple #9 ")

  expect player.enter("n99998\r").contains("One Bad Apple #99998 ")
  expect player.enter("n\r").contains("none is left") and player.app.puzzle.remix == 99_998
}

test "Enter alone counts from after the remix on screen, or from 1 on a stage" {
  var player = Player.new()
  expect player.enter("n5\rn\r").contains("One Bad Apple #9 ")
  expect player.enter("1n\r").contains("One Bad Apple #5 ")
  expect player.enter("3n\r").contains("Early Bird #1 ")
  expect player.enter("7n99998\rn\r").contains("Two in the Bush #99999 ")
  expect player.enter("n\r").contains("none is left")
}

test "a best script puts a remix on her list, but an edit that's undone without one doesn't" {
  (keys, next) = each(("...>>>>>{home}c", 9), ("w", 9), ("wu", 5), ("t{end}", 5))
  var player = Player.new()
  _ = player.enter("n5\r{keys}1n\r")
  expect player.app.puzzle.remix == next
}

test "the box lists this stage's remixes that she has worked on, in order, with their best scores" {
  var player = Player.new()
  _ = player.enter("3n100\rwn7\r{perfect_early_bird_7}{home}cn2\r1n5\r...>>>>>n9\r")
  expect box_rows(player.press("n")) == ["#5 best 1000"]
  expect box_rows(player.press("{escape}3n")) == ["#7 best 1900", "#100 best 0"]
  expect box_rows(player.press("{escape}8n")).is_empty()
}

// A player whose file has these remixes of the first stage, each with a hop.
fn player_with(numbers: [RemixNumber]) -> Player {
  scripts = Scripts { current: "^.......", best: "^......." }
  app = App.resume(Map.of(numbers, number => (Puzzle { stage: 0, remix: number }, scripts)))
  Player { ..Player.new(), app }
}

test "Up and Down start from the number in the box, and stop at the ends" {
  (keys, number) = each(
    (down, 5),
    (up, 99_999),
    (down + down, 9),
    (down + up, 5),
    (up + down, 99_999),
    ("10" + up, 9),
    ("10" + down, 100),
    ("0" + up, 5),
  )
  var player = player_with([100, 5, 99_999, 9])
  expect player.press("n{keys}").contains("List number: {number}_")
}

test "Up and Down reach every remix of a long list, which scrolls to show it" {
  numbers = List<RemixNumber>.filled_by(120, index => 7 * (index + 1))
  (key, order) = each((down, numbers), (up, numbers.reversed()))
  var player = player_with(numbers.reversed())
  _ = player.press("n0\r")
  for number in order {
    shown = player.press(key)
    expect shown.contains("List number: {number}_") and shown.contains("▸ #{number} ")
    expect box_rows(shown).size == 7 and shown.contains("120 remixes")
  }
}

test "a remix from the file opens with its scripts, and one that's unfair is refused but kept" {
  var player = player_with([2, 5])
  expect player.enter("n{down}\r").contains("#2 is unfair")
  expect player.enter("{up}\r").contains("stick ^....... ") and player.app.puzzle.remix == 5
  expect player.app.kept_remixes() == [2, 5]
}

// Works on three remixes of the third stage, and goes back to that stage.
fn player_with_three() -> Player {
  var player = Player.new()
  _ = player.enter("3n2\r<n4\r<n7\r{perfect_early_bird_7}3")
  player
}

const all_three: List<Text> = ["#2 best 0", "#4 best 0", "#7 best 1900"]

test "x takes the number in the box off her list, and Up and Down go on from there" {
  var player = player_with_three()
  before = player.press("")
  expect box_rows(player.press("n")) == all_three

  shown = player.press("{down}{down}x")
  expect shown.contains("List number: 4_") and shown.contains("#4 is off your list.")
  expect shown.contains("2 remixes") and box_rows(shown) == ["#2 best 0", "#7 best 1900"]
  expect player.press(down).contains("List number: 7_")
  expect player.press(up).contains("List number: 2_")
  expect player.press(escape) == before and before.contains("stick .................... ")
}

test "x does nothing with nothing typed, and says so if the number isn't listed" {
  var player = player_with_three()
  opened = player.press("n")
  expect player.press("x") == opened

  number = each(9, 0)
  refused = player.press("{number}x")
  expect refused.contains("#{number} isn't on your list.") and box_rows(refused) == all_three

  twice = player.press("\x7f2xx")
  expect twice.contains("#2 isn't on your list.") and box_rows(twice) == all_three[1..]
}

test "Enter alone can open a remix that's off her list, and looking at it doesn't put it back" {
  var player = Player.new()
  expect player.enter("3n1\r<3n\r").contains("Early Bird #2 ")
  expect box_rows(player.press("n1x")).is_empty()
  _ = player.press(escape)
  expect player.enter("3n\r").contains("Early Bird #1 ")
  _ = player.press("{right}t{escape}")
  expect box_rows(player.press("n")).is_empty()
}

test "x leaves the remix on screen, and any change to its script puts it back on her list" {
  var player = player_with_three()
  before = player.press("n4\r")
  expect player.press("n4x{escape}") == before and before.contains("Early Bird #4 ")
  keys = each("{home}w", "{home}wu", "{home}i", "\x7fw", "ur", "bw", "{home}xw", "{home}cw")
  expect box_rows(player.press("{keys}n")) == all_three
}

test "a key that leaves a remix's script as it was doesn't put it back on her list" {
  var player = player_with_three()
  _ = player.press("n4\rn4x{escape}")
  keys = each("{home}<", "s", "s\x7f", "x", "i", "c", "r", "{end}w", "tw", " ", "3w", "n7\r{home}w")
  expect box_rows(player.press("{keys}n")) == ["#2 best 0", "#7 best 1900"]
}

test "a remix that's off her list keeps its script, its best score and its history" {
  var player = player_with_three()
  _ = player.press("n7\r{home}c3n7x{escape}")
  shown = player.press("n7\r")
  expect shown.contains("stick .................... ") and shown.contains("your best 1900")
  expect player.press("u").contains("your script 1900 flawless")
  expect box_rows(player.press("n")) == all_three
}

test "x leaves the same number on another stage's list" {
  var player = player_with_three()
  expect player.enter("4n2x").contains("#2 isn't on your list.")
  expect box_rows(player.enter("\r>n2x")).is_empty()
  expect box_rows(player.press("{escape}3n")) == all_three
}

test "with no file, q still asks about a remix that's off her list" {
  var player = Player.new()
  _ = player.enter("3n2\r<n2x{escape}")
  expect player.press("q").contains("Quit and lose your scripts?")
}

test "the box names x just when it lists something, and fits the screen at its fullest" {
  var player = player_with([5])
  expect player.press("n").contains("x takes") and not player.press("5x").contains("x takes")

  player = player_with(List<RemixNumber>.filled_by(20, index => index + 1))
  shown = player.enter(each("n9x", "n99999x", "n3\r"))
  expect shown.contains("x takes it off this list, until you next change its script.")
  expect box_rows(shown).size == 7 and shown.contains("Remix One Bad Apple")
  expect shown.contains("THE PERFECT ATTRACT MODE") and shown.contains("q quit")
}

test "the box counts her list, and doesn't call that what she has worked on" {
  var player = Player.new()
  _ = player.enter("3n2\r<n4\r<n7\r<3n4")
  for (keys, count) in [("", "3 remixes"), ("x", "2 remixes"), (down + "x", "1 remix")] {
    shown = player.press(keys)
    expect shown.contains("Your list has {count} of this stage.")
      and not shown.contains("worked on")
    expect shown.contains("the next fair remix that isn't on your list.")
  }
}

type Standing = untouched | kept | taken_off

test "what the box says of her list and of Enter is true, whichever remixes are on it" {
  var player = Player.new(), kept = List<Int>()
  fair = [5, 9, 13, 14]
  for number in fair[..3] {
    standing = each(Standing.all)
    if standing is not :untouched { _ = player.enter("n{number}\rw1") }
    if standing is :taken_off { _ = player.press("n{number}x{escape}") }
    if standing is :kept { kept.push(number) }
  }

  shown = player.press("n")
  count = shown.cut_text("Your list has ").1?.words().first()?.to_int()
  expect count == if kept.is_empty() { none } else { some(kept.size) }
  expect box_rows(shown).size == kept.size

  expect shown.contains("the next fair remix that isn't on your list")
  _ = player.enter("\r")
  expect player.app.puzzle.remix is some(opened)
    and fair.first_where(number => not kept.has(number)) == opened
}
