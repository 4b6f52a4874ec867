// Draws the whole script, a column for each frame, with what drops and lands in it.
import extra/tui { Frame, Style }
import ./editor { Editor }
import ./game { World }
import ./look

pub const width = 44
pub const height = 5

const label_width = 7

pub fn draw(edit frame: Frame, editor: Editor) {
  for row, label in ["frame", "stick", "drops", "lands"] { frame.put(1, row, label, look.faint) }
  for at, stick in editor.replay.script {
    column = label_width + at
    world = editor.replay.worlds[at + 1]
    if world.frame == 1 or world.frame % 5 == 0 {
      frame.put(column, 0, "{world.frame}", look.faint)
    }

    style = Style { bold: stick != :center, reverse: at == editor.cursor }
    frame.put(column, 1, "{stick.letter}", style)
    draw_drop(edit frame, column, world)
    draw_landing(edit frame, column, world)
  }

  draw_cursor(edit frame, editor)
}

fn draw_drop(edit frame: Frame, column: Int, world: World) {
  fruit = world.falling.first_where(each => each.height == game.drop_height) else return
  art = look.fruit(fruit.kind)
  frame.put(column, 2, art.mark, art.style)
}

// Several fruits can leave the air in one frame, and then a flaw is what she needs to see.
fn draw_landing(edit frame: Frame, column: Int, world: World) {
  if world.outcomes.any(outcome => outcome.is_flaw()) {
    frame.put(column, 3, "!", look.bad)
  } else if world.outcomes.any(outcome => outcome.fate == :caught) {
    frame.put(column, 3, "+", look.good)
  } else if not world.outcomes.is_empty() {
    frame.put(column, 3, "-", look.faint)
  }
}

fn draw_cursor(edit frame: Frame, editor: Editor) {
  column = label_width + editor.cursor
  caption = if editor.is_at_end() { "the end" } else { "next is {editor.cursor + 1}" }
  if column + 2 + caption.size < width {
    frame.put(column, 4, "▲ {caption}", look.strong)
  } else {
    look.put_right(edit frame, column + 1, 4, "{caption} ▲", look.strong)
  }
}
