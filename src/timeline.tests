import ./replay { Replay }
import ./stages { stages }

fn lines_at(replay: Replay, cursor: Size) -> List<Text> {
  var editor = Editor.new(replay), frame = Frame.new((width, height))
  editor.go_to(cursor)
  draw(edit frame, editor)
  frame.text().lines().map(line => Text(line.trim_end()))
}

test "each frame has its input, its drop and its landing" {
  expect lines_at(stages[1].targets[2], 4) == [
    " frame 1   5    10   15",
    " stick ^>>...^<<<<.<...",
    " drops   ◆   ◆   ◆",
    " lands       +    +   +",  // The hop in frame 7 makes the first catch early.
    "           ▲ next is 5",
  ]
}

test "a flaw is marked, and a rotten fruit that's dodged isn't one" {
  expect lines_at(Replay.idle(stages[0].layout), 0)[3] == " lands        !"
  expect lines_at(stages[0].targets[0], 0)[3] == " lands        -"
}

test "every stage's script fits, and so does the cursor at its end" {
  for stage in stages {
    replay = stage.targets[2]
    lines = lines_at(replay, replay.script.size)
    expect lines[1] == " stick {replay.letters()}"
    expect lines[4].contains("the end") and lines[4].contains("▲")
  }
}
