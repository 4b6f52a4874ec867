// Draws the random numbers around the cursor, each with the thing that uses it in this script.
import extra/tui { Frame, Style }
import ./editor { Editor }
import ./game { Kind }
import ./look
import ./stream { Draw, Number }

pub const width = 36
pub const height = 19

// These rows hold the numbers that were drawn, a divider and the numbers that come next.
const list_rows = 14
const usual_drawn_rows = 3

// Below those is a glimpse of the numbers that come later still.
const glimpse_rows = 2
const glimpse_columns = 10

pub fn draw(edit frame: Frame, editor: Editor) {
  frame.put(0, 0, "RANDOM NUMBERS", look.strong)
  frame.put(15, 0, "frame used by", look.faint)

  planned = editor.replay.last_world().stream
  drawn = editor.world().stream.draws

  // The frame on the cabinet always has all of its draws listed, however many it made.
  just_drawn = drawn.count(used => used.frame == editor.cursor)
  first = max(drawn.size - max(just_drawn, usual_drawn_rows), 0)
  end = first + list_rows - 1
  for position in first..end {
    row = 1 + position - first + if position < drawn.size { 0 } else { 1 }
    if planned.draws.get(position) is some(used) {
      draw_used(edit frame, row, used, editor.cursor)
    } else {
      draw_number(edit frame, row, stream.number_at(planned.seed, position), false)
      frame.put(21, row, "unused", look.faint)
    }
  }

  frame.put(0, 1 + drawn.size - first, "── next " + "─".repeat(width - 9), look.faint)
  draw_glimpse(edit frame, 1 + list_rows, planned.seed, end)
  draw_legend(edit frame, height - 2)
}

// Any number could become a fruit, so each is shown with the one that it would be.
fn draw_number(edit frame: Frame, row: Int, number: Number, is_past: Bool) {
  art = look.fruit(game.kind_of(number))
  style = Style { ..art.style, dim: is_past }
  frame.put(2, row, "{number.zero_pad(2)} {art.sprite} {game.kind_of(number).name}", style)
}

fn draw_used(edit frame: Frame, row: Int, used: Draw, cursor: Size) {
  is_past = used.frame < cursor
  draw_number(edit frame, row, used.number, is_past)
  if used.frame == cursor { frame.put(0, row, "▸", look.strong) }
  look.put_right(edit frame, 19, row, "{used.frame}", Style { dim: is_past })
  frame.put(21, row, user_name(used), Style { ..user_style(used), dim: is_past })
}

fn user_name(used: Draw) -> Text {
  match used.user {
    :step_dust => "dust of a step"
    :hop_dust => "dust of a hop"
    :startled_bird(bird) => "{look.species(bird).name} startled"
    :wandering_bird(bird) => "{look.species(bird).name} wanders"
    :drop => "DROP column {game.column_of(used.number)}"
  }
}

fn user_style(used: Draw) -> Style {
  match used.user {
    :step_dust | :hop_dust => look.plain
    :startled_bird(bird) | :wandering_bird(bird) => look.species(bird).style
    :drop => Style { ..look.fruit(game.kind_of(used.number)).style, reverse: true }
  }
}

fn draw_glimpse(edit frame: Frame, top: Int, seed: u64, first: Size) {
  frame.put(0, top, "then", look.faint)
  for index in 0..glimpse_rows * glimpse_columns {
    number = stream.number_at(seed, first + index)
    style = look.fruit(game.kind_of(number)).style
    frame.put(
      5 + index % glimpse_columns * 3,
      top + index / glimpse_columns,
      number.zero_pad(2),
      style,
    )
  }
}

const numbers = List.filled_by(100, number => number)

fn draw_legend(edit frame: Frame, top: Int) {
  for index, kind in Kind.all {
    art = look.fruit(kind)
    own = numbers.filter(number => game.kind_of(number) == kind)
    span = "{own[0].zero_pad(2)}-{own[own.size - 1]}"
    frame.put(
      index % 2 * 18,
      top + index / 2,
      "{span} {art.sprite} {look.signed(kind.points)}",
      art.style,
    )
  }
}
