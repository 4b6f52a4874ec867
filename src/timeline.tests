import ./game { Stick }
import ./model
import ./replay { Replay }
import ./stages { stages }

fn lines_at(replay: Replay, cursor: Size) -> List<Text> {
  var editor = Editor.new(replay), frame = Frame.new((width, height))
  editor.go_to(cursor)
  draw(edit frame, editor)
  frame.text().lines().map(line => Text(line.trim_end()))
}

test "each frame has its input, its drop and its landing" {
  expect lines_at(stages[1].targets[2], 4) == [
    " frame 1   5    10   15",
    " stick ^>>...^<<<<.<...",
    " drops   ◆   ◆   ◆",
    " lands       +    +   +",  // The hop in frame 7 makes the first catch early.
    "           ▲ next is 5",
  ]
}

test "a flaw is marked, and a rotten fruit that's dodged isn't one" {
  expect lines_at(Replay.idle(stages[0].layout), 0)[3] == " lands        !"
  expect lines_at(stages[0].targets[0], 0)[3] == " lands        -"
}

test "every stage's script fits, and so does the cursor at its end" {
  for stage in stages {
    replay = stage.targets[2]
    lines = lines_at(replay, replay.script.size)
    expect lines[1] == " stick {replay.letters()}"
    expect lines[4].contains("the end") and lines[4].contains("▲")
  }
}

test "any script's drops and landings are those of the plain model" (sticks: [Stick; 36]) {
  layout = stages[each(0..stages.size)].layout
  script = sticks[..layout.frame_count()]
  var drops = " drops ", lands = " lands "
  for now in model.snapshots(layout, script)[1..] {
    drop = now.draws.first_where(used => used.user == :drop)
    drops += drop.map(used => ["×", "•", "●", "◆"][Int(model.kind_for(used.number))]) else " "

    caught = now.outcomes.filter(outcome => outcome.fate == :caught)
    lost = now.outcomes.filter(outcome => outcome.fate != :caught)
    is_flawed = caught.any(outcome => outcome.fruit.kind == :rotten)
      or lost.any(outcome => outcome.fruit.kind != :rotten)
    lands += if is_flawed {
      "!"
    } else if caught.size > 0 {
      "+"
    } else if lost.size > 0 {
      "-"
    } else {
      " "
    }
  }

  expect lines_at(Replay.new(layout, script), 0)[2..4] == [drops.trim_end(), lands.trim_end()]
}
