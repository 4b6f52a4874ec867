import ./game { Bird, Layout, Stick }
import ./replay { Replay }
import ./stages { stages }

fn lines_at(replay: Replay, cursor: Size) -> List<Text> {
  var editor = Editor.new(replay), frame = Frame.new((width, height))
  editor.go_to(cursor)
  draw(edit frame, editor)
  frame.text().lines().map(line => line.words().list().join(" "))
}

test "a hop moves the drop down the list, and the numbers stay where they are" {
  idle = lines_at(Replay.idle(stages[0].layout), 0)
  expect idle[1].starts_with("── next")
  expect idle[2..4] == [`04 {×} rotten 3 DROP column 4`, "94 «◆» golden unused"]

  hopped = lines_at(stages[0].targets[2], 1)
  expect hopped[1] == `▸ 04 {×} rotten 1 dust of a hop` and hopped[2].starts_with("── next")
  expect hopped[3] == "94 «◆» golden 3 DROP column 4"
}

test "the legend gives each fruit's numbers and points" {
  expect lines_at(stages[0].targets[0], 0)[17..]
    == [`00-19 {×} -200 20-59 •^• +100`, "60-89 (●) +200 90-99 «◆» +500"]
}

test "the busiest possible frame lists all of its draws" {
  birds = [Bird { column: 4, height: 2, period: 1 }, Bird { column: 4, height: 3, period: 1 }]
  layout = Layout { seed: 46, start: 4, drop_frames: [1], birds }
  expect lines_at(Replay.new(layout, [Stick.hop; 6]), 1)[1..7] == [
    "▸ 87 (●) apple 1 dust of a hop",
    "▸ 46 •^• cherry 1 jay startled",
    "▸ 87 (●) apple 1 jay wanders",
    "▸ 91 «◆» golden 1 crow startled",
    "▸ 64 (●) apple 1 crow wanders",
    "▸ 20 •^• cherry 1 DROP column 0",
  ]
}

test "stepping through any script shows each draw once, as it was foretold" (sticks: [Stick; 36]) {
  layout = stages[each(0..stages.size)].layout
  replay = Replay.new(layout, sticks[..layout.frame_count()])
  var marked = List<Text>()
  for cursor in 0..=replay.script.size {
    lines = lines_at(replay, cursor)
    marked.extend(lines.filter(line => line.starts_with("▸")))

    // Below the divider, the list and then the glimpse carry on from the last number drawn.
    divider = lines.find_where(line => line.starts_with("── next")) else panic("no divider")
    upcoming = lines[divider + 1..15].map(line => Text(line[..2])) + [lines[15][5..], lines[16]]
    expected = List.filled_by(34 - divider, ahead => {
      stream.number_at(layout.seed, marked.size + ahead).zero_pad(2)
    })

    expect upcoming.join(" ") == expected.join(" ")
  }

  draws = replay.last_world().stream.draws
  expect marked.size == draws.size
  for position, used in draws {
    expect marked[position].starts_with("▸ {used.number.zero_pad(2)} ")
    expect marked[position].ends_with(" {used.frame} {user_name(used)}")
  }
}
