// The sprites and colors that the panels share. Things differ in shape as well as in color, so the
// game can be played without color.
import extra/tui { Frame, Style }
import ./game { Kind }

pub const plain = Style {}
pub const faint = Style { dim: true }
pub const strong = Style { bold: true }
pub const gold = Style { color: :yellow, bold: true }
pub const good = Style { color: :green, bold: true }
pub const bad = Style { color: :red, bold: true }

// A sprite is three cells wide, and a mark is one.
pub data FruitLook { sprite: Str, mark: Str, style: Style }

pub table fruit(kind: Kind) -> FruitLook {
  :rotten => FruitLook { sprite: `{×}`, mark: "×", style: Style { color: :magenta } }
  :cherry => FruitLook { sprite: "•^•", mark: "•", style: Style { color: :red } }
  :apple  => FruitLook { sprite: "(●)", mark: "●", style: Style { color: :green } }
  :golden => FruitLook { sprite: "«◆»", mark: "◆", style: gold }
}

// A stage's first bird is a jay, and its second a crow.
pub table Species | body: Str | style: Style {
  jay             | "v"       | Style { color: :cyan, bold: true }
  crow            | "W"       | Style { color: :numbered(69), bold: true }
}

pub fn species(bird: Size) -> Species { Species.all[bird] }

pub fn signed(points: Int) -> Text {
  if points > 0 { "+{points}" } else { "{points}" }
}

pub fn put_centered(edit frame: Frame, row: Int, text: Str, style: Style) {
  frame.put((frame.columns - text.char_count()) / 2, row, text, style)
}

// `end` is the column after the text's last.
pub fn put_right(edit frame: Frame, end: Int, row: Int, text: Str, style: Style) {
  frame.put(end - text.char_count(), row, text, style)
}
