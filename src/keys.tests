import random
import ./model
import ./player { Player, down, end, escape, home, left, right, screen_after, script_after, up }
import ./puzzle { RemixNumber, Puzzle }

test "a joystick key sets the next frame and plays it" {
  expect script_after("adsw") == ("<>.^....", 4)
  expect script_after("<>.^") == ("<>.^....", 4)
  expect script_after("aaa{left}{left}w") == ("<^<.....", 2)
}

test "stepping changes no input" {
  expect script_after("ad{home}{right}") == ("<>......", 1)
  expect script_after("ad{end}{left}") == ("<>......", 7)
}

test "up and down stop just before each drop" {
  expect [1, 2, 3, 4].map(count => script_after("2" + down.repeat(count)).1) == [2, 6, 10, 16]
  expect [1, 2, 3, 4].map(count => script_after("2" + end + up.repeat(count)).1) == [10, 6, 2, 0]
}

test "Backspace rubs out the frame that was just played" {
  expect script_after("adw{left}\x7f") == ("<.^.....", 1)
  expect script_after("a{left}\x7f") == ("<.......", 0)
  expect script_after("wwwwwwww\x7f") == ("^^^^^^^.", 7)
}

test "Backspace works on a terminal that sends Ctrl-H for it" {
  expect script_after("adw{left}\x08") == ("<.^.....", 1)
}

test "one u takes back a Backspace or a b, and r does it again" {
  expect ["", "u", "ur"].map(keys => script_after("adw\x7f{keys}").0)
    == ["<>......", "<>^.....", "<>......"]
  expect ["", "u", "ur"].map(keys => script_after("wa{home}b{keys}").0)
    == ["^.......", "^<......", "^......."]
}

test "frames can be inserted, deleted and cleared, and that can be undone" {
  expect script_after("adw{home}i").0 == ".<>^...."
  expect script_after("adw{home}x").0 == ">^......"
  expect script_after("adw{left}{left}c").0 == "<......."
  expect script_after("adw{home}xxuur").0 == ">^......"
}

test "each stage keeps its own script" {
  expect script_after("w2aa1") == ("^.......", 1)
  expect script_after("w2aa12") == ("<<..............", 2)
}

test "a key that can't work says why, until the next key" {
  expect screen_after("{end}w").contains("The demo is over")
  expect screen_after("u").contains("nothing to undo")
  expect not screen_after("u{right}").contains("nothing to undo")
}

test "Space plays to the end, and from there plays again from the start" {
  var player = Player.new()
  _ = player.press(" ")
  expect player.wait(600ms).contains("FRAME 03/08")
  expect player.wait(5s).contains("FRAME 08/08") and not player.app.is_playing
  expect player.press(" ").contains("FRAME 00/08") and player.app.is_playing
}

test "Space or any other key pauses the playback" {
  var player = Player.new()
  _ = player.press(" ")
  _ = player.wait(400ms)
  _ = player.press(each(" ", "u", "1"))
  expect player.wait(2s).contains("FRAME 02/08")
}

test "t shows each recorded run from the first that she hasn't matched" {
  expect ["t", "tt", "ttt", "tttt"].map(keys => script_after(keys).0)
    == ["...>....", "<<<.....", "^.......", "........"]
  expect script_after("sssat").0 == "<<<....."
  expect script_after("wt").0 == "^......."
}

test "watching a recorded run earns nothing, and leaves her script alone" {
  var player = Player.new()
  _ = player.press("a")
  before = player.app.editors
  _ = player.press("ttt")
  expect player.wait(3s).contains("SCORE 1000")
  expect player.press(left + each("w", "\x7f", "i", "x", "c", "b", "u", "r")).contains("Press Esc")
  expect player.press(escape).contains("FRAME 01/08") and player.app.editors == before
}

test "with no file, q asks before it loses a script, or a best score" {
  var player = Player.new()
  expect player.press(each("wq", "wuq", "w?q")).contains("Quit and lose your scripts?")
  expect not player.press("q" + escape).contains("Quit and lose") and not player.session.has_quit()
  _ = player.press("qy")
  expect player.session.has_quit()
}

// A plain version of one puzzle's editor. Each version is a script and a cursor, and `at` is the
// current one.
data PlainEditor {
  layout: game.Layout,
  versions: List<(List<Stick>, Int)>,
  at: Size = 0,
  best: List<Stick>,
  is_taken_off: Bool = false,
}

fn PlainEditor.new(puzzle: Puzzle) -> PlainEditor {
  var layout = copy stages[puzzle.stage].layout
  if puzzle.remix is some(number) { layout.seed = u64(number) }
  idle = List.filled(stages[puzzle.stage].targets[0].script.size, Stick.center)
  PlainEditor { layout, versions: [(idle, 0)], best: idle }
}

fn PlainEditor.score(self, script: [Stick]) -> Int {
  model.snapshots(@layout, script)[script.size].score
}

fn PlainEditor.is_kept(self) -> Bool {
  not @is_taken_off and (@versions[@at].0 + @best).any(stick => stick != :center)
}

fn PlainEditor.move_to(edit self, cursor: Int) { @versions[@at].1 = cursor.clamp(0, @best.size) }

// The script is cut or padded to the demo's length.
fn PlainEditor.write(edit self, sticks: [Stick]) {
  script = List.filled_by(@best.size, at => sticks.get(at) else :center)
  if script == @versions[@at].0 { return }
  @versions = @versions[..@at + 1] + [(script, @versions[@at].1)]
  @at += 1
  if @score(script) > @score(@best) { @best = script }
}

fn PlainEditor.press(edit self, key: Str) {
  (script, cursor) = copy @versions[@at]
  played = script[..cursor]
  later = script[min(cursor + 1, script.size)..]
  match key {
    "s" | "a" | "d" | "w" => {
      @write(played + [Stick.all["sadw".find(key[0]) else panic("no stick")]] + later)
      @move_to(cursor + 1)
    }
    "\x7f" => if cursor > 0 {
      @move_to(cursor - 1)
      @write(script[..cursor - 1] + [Stick.center] + script[cursor..])
    }
    "i" => @write(played + [Stick.center] + script[cursor..])
    "x" => @write(played + later)
    "c" => @write(played)
    "b" => @write(@best)
    "u" => @at = max(@at - 1, 0)
    "r" => @at = min(@at + 1, @versions.size - 1)
    else => @move_to(if key == left { cursor - 1 } else if key == home { 0 } else { script.size })
  }

  if @versions[@at].0 != script { @is_taken_off = false }
}

// Undo is here twice, so that runs of it are common.
const some_keys: List<Text> = [
  "w",
  "a",
  "u",
  "\x7f",
  "b",
  "r",
  "d",
  "s",
  "i",
  "x",
  "c",
  "u",
  left,
  home,
  end,
]

// The keys that choose each puzzle. Two remixes share a stage, and two share a list.
const some_puzzles: List<(Text, Puzzle)> = [
  ("1", Puzzle { stage: 0 }),
  ("2", Puzzle { stage: 1 }),
  ("1n5\r", Puzzle { stage: 0, remix: 5 }),
  ("1n9\r", Puzzle { stage: 0, remix: 9 }),
  ("2n5\r", Puzzle { stage: 1, remix: 5 }),
]

test "the editing keys agree with a plain list of versions for each stage and remix" (seed: u64) {
  var rng = random.new(seed), player = Player.new(), current = Puzzle { stage: 0 }
  var plain = Map.of_pairs([(current, PlainEditor.new(current))])
  for _ in 0..270 {
    if rng.below(8) == 0 {
      (keys, puzzle) = some_puzzles[rng.below(some_puzzles.size)]
      player.press_unseen("{keys}!")  // A key that does nothing still waits for the search.
      current = puzzle
      _ = plain.get_or_insert(current, PlainEditor.new(current))
    } else if rng.below(12) == 0 {
      number = RemixNumber([5, 9][rng.below(2)])
      player.press_unseen("n{number}x{escape}")
      if edit plain.get(Puzzle { ..current, remix: number }) is some(taken) and taken.is_kept() {
        taken.is_taken_off = true
      }
    } else {
      key = some_keys[rng.below(some_keys.size)]
      player.press_unseen(key)
      plain[current].press(key)
    }

    expect player.app.puzzle == current
    kept = player.app.kept_remixes()
    for puzzle, expected in plain {
      editor = player.app.editors[puzzle]
      expect (editor.replay.script, editor.cursor) == expected.versions[expected.at]
      expect editor.best.script == expected.best
      if puzzle.stage == current.stage and puzzle.remix is some(number) {
        expect kept.has(number) == expected.is_kept()
      }
    }
  }
}
