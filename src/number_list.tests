import extra/tui { Color }
import ./game { Bird, Layout, Stick }
import ./model
import ./replay { Replay }
import ./stages { stages }

fn lines_at(replay: Replay, cursor: Size) -> List<Text> {
  var editor = Editor.new(replay), frame = Frame.new((width, height))
  editor.go_to(cursor)
  draw(edit frame, editor)
  frame.text().lines().map(line => line.words().list().join(" "))
}

test "a hop moves the drop down the list, and the numbers stay where they are" {
  idle = lines_at(Replay.idle(stages[0].layout), 0)
  expect idle[1].starts_with("── next")
  expect idle[2..4] == [`04 {×} rotten 3 DROP column 4`, "94 «◆» golden unused"]

  hopped = lines_at(stages[0].targets[2], 1)
  expect hopped[1] == `▸ 04 {×} rotten 1 dust of a hop` and hopped[2].starts_with("── next")
  expect hopped[3] == "94 «◆» golden 3 DROP column 4"
}

test "the legend gives each fruit's numbers and points" {
  expect lines_at(stages[0].targets[0], 0)[17..]
    == [`00-19 {×} -200 20-59 •^• +100`, "60-89 (●) +200 90-99 «◆» +500"]
}

test "the busiest possible frame lists all of its draws" {
  birds = [Bird { column: 4, height: 2, period: 1 }, Bird { column: 4, height: 3, period: 1 }]
  layout = Layout { seed: 46, start: 4, drop_frames: [1], birds }
  expect lines_at(Replay.new(layout, [Stick.hop; 6]), 1)[1..7] == [
    "▸ 87 (●) apple 1 dust of a hop",
    "▸ 46 •^• cherry 1 jay startled",
    "▸ 87 (●) apple 1 jay wanders",
    "▸ 91 «◆» golden 1 crow startled",
    "▸ 64 (●) apple 1 crow wanders",
    "▸ 20 •^• cherry 1 DROP column 0",
  ]
}

// The words of a number's row. They're written out here, and not taken from the code under test.
fn number_words(number: Int) -> Text {
  fruit = match model.kind_for(number) {
    :rotten => `{×} rotten`
    :cherry => "•^• cherry"
    :apple => "(●) apple"
    :golden => "«◆» golden"
  }

  "{number.zero_pad(2)} {fruit}"
}

fn draw_words(used: Draw, cursor: Size) -> Text {
  user = match used.user {
    :step_dust => "dust of a step"
    :hop_dust => "dust of a hop"
    :startled_bird(bird) => ["jay startled", "crow startled"][bird]
    :wandering_bird(bird) => ["jay wanders", "crow wanders"][bird]
    :drop => "DROP column {used.number % 10}"
  }

  mark = if used.frame == cursor { "▸ " } else { "" }
  "{mark}{number_words(used.number)} {used.frame} {user}"
}

// Steps through the script, and compares every row with what the plain model draws.
fn expect_true_list(replay: Replay) {
  seed = replay.layout.seed
  draws = model.snapshots(replay.layout, replay.script).flat_map(snapshot => snapshot.draws)
  for cursor in 0..=replay.script.size {
    lines = lines_at(replay, cursor)
    divider = lines.find_where(line => line.starts_with("── next")) else panic("no divider")

    // Above the divider are the latest draws, which include all of this frame's.
    drawn = draws.filter(used => used.frame <= cursor)
    shown = max(drawn.count(used => used.frame == cursor), 3)
    expect lines[1..divider] == drawn.last_items(shown).map(used => draw_words(used, cursor))

    // Below it, the list and then the glimpse carry on from the last number drawn.
    var position = drawn.size
    for line in lines[divider + 1..15] {
      expect line
        == if draws.get(position) is some(used) {
          draw_words(used, cursor)
        } else {
          "{number_words(stream.number_at(seed, position))} unused"
        }

      position += 1
    }

    glimpse = List.filled_by(20, ahead => stream.number_at(seed, position + ahead).zero_pad(2))
    expect "{lines[15]} {lines[16]}" == "then {glimpse.join(" ")}"
  }
}

test "any script's numbers, drawn or upcoming, are shown with their true users" (
  sticks: [Stick; 36],
) {
  layout = stages[each(0..stages.size)].layout
  expect_true_list(Replay.new(layout, sticks[..layout.frame_count()]))
}

test "every recorded run's numbers are shown with their true users" {
  for stage in stages {
    for target in stage.targets { expect_true_list(target) }
  }
}

// The glimpse has no sprites, so there the color is the only quick sign of a number's fruit.
test "every number in the list and the glimpse has its fruit's color" {
  var editor = Editor.new(stages[each(0..stages.size)].targets[2])
  var frame = Frame.new((width, height))
  editor.go_to(8)
  draw(edit frame, editor)
  var checked = 0
  for part in frame.runs()[1..17].flat_map(row => row) {
    number = part.text.first_bytes(2).to_int() else continue
    if part.style.color == :usual { continue }  // A frame's number.
    expect part.style.color == [Color.magenta, :red, :green, :yellow][Int(model.kind_for(number))]
    checked += 1
  }

  expect checked == 13 + 20
}
