import ./game { Bird, Kind, Layout, Stick }
import ./model { Snapshot }
import ./replay { Replay }
import ./stages { stages }

fn lines_of(replay: Replay, cursor: Size) -> List<Text> {
  var frame = Frame.new((width, height))
  draw(edit frame, "", replay.worlds[cursor], replay.script.size)
  frame.text().lines().map(line => Text(line))
}

// Reads the cabinet as a player does: the three cells above a column's number on the ground. The
// hopper's feet are at level -1. Leaves and dust are read as blanks.
fn seen_at(lines: [Text], column: Int, level: Int) -> Text {
  middle = lines[9].char_list().find(Char('0' + u8(column))) else panic("no column {column}")
  seen = lines[7 - level].char_list()[middle - 1..middle + 2].map(cell => "{cell}")
  if seen.all(cell => "▓▒░°∙˚~".contains(cell)) { "   " } else { seen.join("") }
}

table sprite_and_mark(kind: Kind) -> (Str, Str) {
  :rotten => (`{×}`, "×")
  :cherry => ("•^•", "•")
  :apple  => ("(●)", "●")
  :golden => ("«◆»", "◆")
}

// What belongs in a place. A catch's points give way to anything else.
fn expected_at(now: Snapshot, frame: Size, stick: Stick, column: Int, level: Int) -> Text {
  if now.falling.first_where(fruit => (fruit.column, fruit.height) == (column, level))
      is some(fruit) {
    return sprite_and_mark(fruit.kind).0
  }

  here = now.outcomes.filter(outcome => outcome.fruit.column == column)
  for index, bird in now.birds {
    if (bird.column, bird.height) != (column, level) { continue }
    eaten = here.first_where(outcome => outcome.fate == :snatched and outcome.fruit.height == level)
    body = if eaten is some(meal) { sprite_and_mark(meal.fruit.kind).1 } else { ["v", "W"][index] }
    wing = ["^", "~"][(frame + index) % 2]
    return "{wing}{body}{wing}"
  }

  if column != now.basket {
    return if level == -1 and here.any(outcome => outcome.fate == :fell) { "_*_" } else { "   " }
  }

  caught = here.first_where(outcome => outcome.fate == :caught).map(outcome => outcome.fruit.kind)
  match (if stick == :hop { level - 1 } else { level }, caught) {
    (-1, _) => [`/Ö\`, `<Ö\`, "/Ö>", `\Ö/`][Int(stick)]
    (0, none) => "╘═╛"
    (0, some(kind)) => "╘{sprite_and_mark(kind).1}╛"
    (1, some(kind)) => ["200", "100", "200", "500"][Int(kind)]
    else => "   "
  }
}

// Steps through the script, and compares every place in the cabinet with the plain model.
fn expect_true_cabinet(replay: Replay) {
  for frame, now in model.snapshots(replay.layout, replay.script) {
    lines = lines_of(replay, frame)
    expect lines[1].words().list().join(" ")
      == "║ SCORE {now.score} FRAME {frame.zero_pad(2)}/{replay.script.size.zero_pad(2)} ║"

    stick = if frame == 0 { Stick.center } else { replay.script[frame - 1] }
    for level in -1..=5 {
      expect List.filled_by(10, column => seen_at(lines, column, level))
        == List.filled_by(10, column => expected_at(now, frame, stick, column, level))
    }
  }
}

test "the cabinet shows everything where it is, in any script" (sticks: [Stick; 36]) {
  layout = stages[each(0..stages.size)].layout
  expect_true_cabinet(Replay.new(layout, sticks[..layout.frame_count()]))
}

test "the cabinet shows everything where it is, in every recorded run" {
  expect_true_cabinet(stages[each(0..stages.size)].targets[each(0..3)])
}

// The hopper's column, from the row above the basket down to its body, after a script's last hop.
fn after_last_hop(layout: Layout, letters: Str) -> List<Text> {
  replay = Replay.from_letters(layout, letters) else panic("no script")
  frame = 1 + (letters.find_last('^') else panic("no hop"))
  [2, 1, 0].map(level => seen_at(lines_of(replay, frame), replay.worlds[frame].basket, level))
}

test "a fruit that's caught in a hop is in the basket, whether the hop is early or late" {
  expect after_last_hop(stages[0].layout, each("^.....^.", "^......^")) == ["500", "╘◆╛", `\Ö/`]
}

test "the ground lights the columns that fruit is falling toward" {
  run = stages[7].targets[2]
  for world in run.worlds {
    var frame = Frame.new((width, height))
    draw(edit frame, "", world, run.script.size)
    lights = frame.runs()[9].filter(part => part.style.reverse).map(part => part.text).join("")
    columns = List
      .filled_by(10, column => column)
      .filter(column => world.falling.any(fruit => fruit.column == column))
    expect lights == columns.map(column => " {column} ").join("")
  }
}

test "a catch's points have their sign" {
  expect lines_of(Replay.idle(stages[0].layout), 8)[6].contains(" -200 ")
  expect lines_of(stages[0].targets[2], 8)[6].contains(" +500 ")
}

test "a catch's points don't hide a bird or a fruit" {
  // The bird wanders over the basket in the frame of the catch.
  layout = Layout {
    seed: 26,
    start: 4,
    drop_frames: [1],
    birds: [Bird { column: 5, height: 2, period: 5 }],
  }

  expect after_last_hop(layout, "....^.") == ["~v~", "╘◆╛", `\Ö/`]

  // This seed drops two golden fruits in the basket's column.
  expect after_last_hop(Layout { seed: 35771, start: 4, drop_frames: [1, 3] }, ".....^..")
    == ["«◆»", "╘◆╛", `\Ö/`]
}
