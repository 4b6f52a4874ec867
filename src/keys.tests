import ./player { down, end, home, left, right, screen_after, script_after, up }

test "a joystick key sets the next frame and plays it" {
  expect script_after("adsw") == ("<>.^....", 4)
  expect script_after("<>.^") == ("<>.^....", 4)
  expect script_after("aaa{left}{left}w") == ("<^<.....", 2)
}

test "stepping changes no input" {
  expect script_after("ad{home}{right}") == ("<>......", 1)
  expect script_after("ad{end}{left}") == ("<>......", 7)
}

test "up and down stop just before each drop" {
  expect [1, 2, 3, 4].map(count => script_after("2" + down.repeat(count)).1) == [2, 6, 10, 16]
  expect [1, 2, 3, 4].map(count => script_after("2" + end + up.repeat(count)).1) == [10, 6, 2, 0]
}

test "Backspace rubs out the frame that was just played" {
  expect script_after("adw{left}\x7f") == ("<.^.....", 1)
  expect script_after("a{left}\x7f") == ("<.......", 0)
  expect script_after("wwwwwwww\x7f") == ("^^^^^^^.", 7)
}

test "frames can be inserted, deleted and cleared, and that can be undone" {
  expect script_after("adw{home}i").0 == ".<>^...."
  expect script_after("adw{home}x").0 == ">^......"
  expect script_after("adw{left}{left}c").0 == "<......."
  expect script_after("adw{home}xxuur").0 == ">^......"
}

test "each stage keeps its own script" {
  expect script_after("w2aa1") == ("^.......", 1)
  expect script_after("w2aa12") == ("<<..............", 2)
}

test "a key that can't work says why, until the next key" {
  expect screen_after("{end}w").contains("The demo is over")
  expect screen_after("u").contains("nothing to undo")
  expect not screen_after("u{right}").contains("nothing to undo")
}
