// Names one of the eight stages, or a remix of it.
import ./game { Layout }
import ./stages { stages }

pub const last_list = 99_999

// A list's number is its seed.
pub type ListNumber = Int where 1 <= it <= last_list

// `stage` is a position in `stages`. The original stage has no `remix`.
pub data Puzzle { stage: Size, remix: ListNumber? = none }

pub fn Puzzle.name(self) -> Text {
  name = stages[@stage].name
  if @remix is some(list) { "{name} #{list}" } else { name }
}

pub fn Puzzle.layout(self) -> Layout {
  layout = stages[@stage].layout
  if @remix is some(list) { Layout { ..layout, seed: u64(list) } } else { layout }
}
