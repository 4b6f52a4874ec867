// Draws one frame of the game on the arcade cabinet.
import extra/tui { Frame, Style }
import ./game { Column, Outcome, World }
import ./look

const cell_width = 4
const screen_width = game.column_count * cell_width + 1

pub const width = screen_width + 2
pub const height = 11

const status_row = 1
const tree_row = 2
const basket_row = tree_row + game.drop_height
const feet_row = basket_row + 1
const ground_row = feet_row + 1

const casing = Style { color: :magenta }
const lit = Style { color: :white, bold: true }
const dust = Style { color: :numbered(180) }

pub fn draw(edit frame: Frame, title: Str, world: World, frame_count: Size) {
  draw_casing(edit frame, title)
  glow(edit frame, 2, status_row, "SCORE {world.score}", lit)
  counter = "FRAME {world.frame.zero_pad(2)}/{frame_count.zero_pad(2)}"
  glow(edit frame, width - 2 - counter.size, status_row, counter, lit)
  draw_scenery(edit frame, world)

  for index, bird in world.birds {
    species = look.species(index)
    wing = if (world.frame + index) % 2 == 0 { "^" } else { "~" }
    sprite = "{wing}{species.body}{wing}"
    glow(edit frame, left_of(bird.column), basket_row - bird.height, sprite, species.style)
  }

  draw_hopper(edit frame, world)
  for outcome in world.outcomes { draw_outcome(edit frame, world, outcome) }
  for fruit in world.falling {
    art = look.fruit(fruit.kind)
    glow(edit frame, left_of(fruit.column), basket_row - fruit.height, art.sprite, art.style)
  }
}

fn left_of(column: Column) -> Int { 2 + column * cell_width }

// The basket's height.
fn lift_of(world: World) -> Int {
  if world.stick == :hop { 1 } else { 0 }
}

// The cabinet's screen is dark even if the terminal isn't.
fn glow(edit frame: Frame, column: Int, row: Int, text: Str, style: Style) {
  frame.put(column, row, text, Style { ..style, background: :numbered(233) })
}

fn draw_casing(edit frame: Frame, title: Str) {
  edge = "═".repeat(screen_width)
  frame.put(0, 0, "╔{edge}╗", casing)
  look.put_centered(edit frame, 0, " {title} ", look.gold)
  for row in 1..height - 1 {
    frame.put(0, row, "║", casing)
    glow(edit frame, 1, row, " ".repeat(screen_width), lit)
    frame.put(width - 1, row, "║", casing)
  }

  frame.put(0, height - 1, "╚{edge}╝", casing)
}

// The ground numbers the columns, and lights those that a fruit is falling toward.
fn draw_scenery(edit frame: Frame, world: World) {
  leaves = "▓" + "▒▓▓░▒▓▓▒".repeat(game.column_count / 2)
  glow(edit frame, 1, tree_row, leaves, Style { color: :numbered(28) })

  soil = Style { color: :numbered(137) }
  glow(edit frame, 1, ground_row, "▔".repeat(screen_width), soil)
  for column in 0..game.column_count {
    below = world.falling.first_where(fruit => fruit.column == column)
    style = if below is some(fruit) {
      Style { ..look.fruit(fruit.kind).style, reverse: true }
    } else {
      soil
    }

    glow(edit frame, left_of(column), ground_row, " {column} ", style)
  }
}

fn draw_hopper(edit frame: Frame, world: World) {
  left = left_of(world.basket)
  lift = lift_of(world)
  body = match world.stick {
    :center => `/Ö\`
    :left => `<Ö\`
    :right => "/Ö>"
    :hop => `\Ö/`
  }

  glow(edit frame, left, basket_row - lift, "╘═╛", Style { color: :numbered(214), bold: true })
  glow(edit frame, left, feet_row - lift, body, lit)

  // The number that the dust drew chooses its shape.
  for used in world.stream.draws {
    if used.frame == world.frame and used.user is :step_dust | :hop_dust {
      puff = ["°", "∙", "˚", "~"][used.number % 4]
      match world.stick {
        :left => glow(edit frame, left + 3, feet_row, puff, dust)
        :right => glow(edit frame, left - 1, feet_row, puff, dust)
        :hop | :center => glow(edit frame, left, feet_row, puff.repeat(3), dust)
      }
    }
  }
}

fn draw_outcome(edit frame: Frame, world: World, outcome: Outcome) {
  art = look.fruit(outcome.fruit.kind)
  left = left_of(outcome.fruit.column)
  match outcome.fate {
    :caught => {
      // A late hop lifts the basket above the fruit that it catches.
      row = basket_row - lift_of(world)
      glow(edit frame, left + 1, row, art.mark, art.style)
      if is_clear_above_basket(world) {
        glow(edit frame, left - 1, row - 1, look.signed(outcome.points()), art.style)
      }
    }
    :snatched => glow(edit frame, left + 1, basket_row - outcome.fruit.height, art.mark, art.style)
    :fell => glow(edit frame, left, feet_row, "_*_", art.style)
  }
}

// A catch's points mustn't hide anything that she plans by.
fn is_clear_above_basket(world: World) -> Bool {
  above = (world.basket, lift_of(world) + 1)
  not world.birds.any(bird => (bird.column, bird.height) == above)
    and not world.falling.any(fruit => (fruit.column, fruit.height) == above)
}
