// Draws how well the player is doing: her scores, her stars and the crowd.
import extra/tui { Frame, Style }
import ./game { World }
import ./look
import ./replay { Replay }
import ./stages { Stage }

pub const width = 43
pub const height = 2

const largest_crowd = 9

// `name` says whose run it is.
pub fn draw(edit frame: Frame, stage: Stage, name: Str, run: Replay, best: Replay) {
  frame.put(1, 0, "{name} ", look.faint)
  frame.append("{run.score()} ", look.strong)
  if run.last_world().is_flawless {
    frame.append("flawless", look.good)
  } else {
    frame.append("flawed", look.bad)
  }

  look.put_right(edit frame, width - 1, 0, "your best {best.score()}", look.plain)

  frame.put(1, 1, "targets", look.faint)
  for index, target in stage.targets {
    is_earned = index < stage.stars_for(best)
    stars = (if is_earned { "★" } else { "☆" }).repeat(index + 1)
    frame.append("   {stars} {target.score()}", if is_earned { look.gold } else { look.plain })
  }
}

// People gather as the score nears the top target, and cheer a golden catch or a flawless ending.
pub fn draw_crowd(edit frame: Frame, stage: Stage, world: World) {
  size = max(world.score, 0) * largest_crowd / stage.top_target().score()
  is_cheering = (world.frame == stage.layout.frame_count() and world.is_flawless)
    or world.outcomes.any(outcome => outcome.fate == :caught and outcome.fruit.kind == :golden)
  for person in 0..size {
    // They stand to the left and right of the middle in turn.
    place = if person % 2 == 0 { person / 2 } else { -(person + 1) / 2 }
    style = Style { color: [tui.Color.cyan, :yellow, :green, :red][person % 4] }
    frame.put(width / 2 - 1 + place * 4, 0, if is_cheering { `\o/` } else { "(o)" }, style)
  }
}

// A stage's number and stars, as in "3★★☆".
pub fn badge(index: Size, stage: Stage, best: Replay) -> Text {
  earned = stage.stars_for(best)
  "{index + 1}{"★".repeat(earned)}{"☆".repeat(stage.targets.size - earned)}"
}
