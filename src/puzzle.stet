// Names one of the eight stages, or a remix of it.
import ./game { Layout }
import ./stages { stages }

pub const last_remix_number = 99_999

// A remix's number is the seed of its list of random numbers.
pub type RemixNumber = Int where 1 <= it <= last_remix_number

// `stage` is a position in `stages`. The original stage has no `remix`.
pub data Puzzle { stage: Size, remix: RemixNumber? = none }

pub const originals: List<Puzzle> = List.filled_by(stages.size, stage => Puzzle { stage })

pub fn Puzzle.name(self) -> Text {
  name = stages[@stage].name
  if @remix is some(number) { "{name} #{number}" } else { name }
}

// Only accepts a name as `name` writes it, so no puzzle has two.
pub fn Puzzle.from_name(name: Str) -> Puzzle? {
  (stage_name, digits) = name.cut_text(" #")
  var puzzle = Puzzle { stage: try stages.find_where(stage => stage.name == stage_name) }
  if digits is some(number) { puzzle.remix = try RemixNumber.of(try number.to_int()) }
  if puzzle.name() == name { puzzle } else { none }
}

pub fn Puzzle.layout(self) -> Layout {
  layout = stages[@stage].layout
  if @remix is some(number) { Layout { ..layout, seed: u64(number) } } else { layout }
}

test "a puzzle is found by its name" (stage: u8, remix: RemixNumber?) {
  puzzle = Puzzle { stage: stage % 8, remix }
  expect Puzzle.from_name(puzzle.name()) == puzzle
}

test "a name that's spelled another way finds no puzzle" {
  ending = each("s", " #", " #0", " #07", " #+7", " #-7", " #100000", " #7 #7", "#7")
  expect Puzzle.from_name("Early Bird{ending}") is none
}
