// Says in words what happened in a frame.
import ./game { Outcome, World }
import ./look
import ./replay { Replay }
import ./stages { Stage }

pub fn on_frame(world: World) -> Text {
  world.outcomes.map(outcome => on_outcome(outcome)).join(" ")
}

fn on_outcome(outcome: Outcome) -> Text {
  fruit = match outcome.fruit.kind {
    :rotten => "rotten fruit"
    :cherry => "cherries"
    :apple => "apple"
    :golden => "golden fruit"
  }

  event = match outcome.fate {
    :caught => "Caught the {fruit}, {look.signed(outcome.points())}"
    :snatched => "A bird ate the {fruit}"
    :fell => "The {fruit} hit the ground"
  }

  if outcome.is_flaw() { "{event}!" } else { "{event}." }
}

pub fn on_ending(stage: Stage, run: Replay) -> Text {
  next = stage.targets.get(stage.stars_for(run))
    else return "PERFECT! No script can score more than {run.score()}."

  bonus = if run.last_world().is_flawless {
    "Flawless, {look.signed(game.flawless_bonus)}."
  } else {
    "Flawed, so there's no bonus."
  }

  "{bonus} This run is {next.score() - run.score()} short of {next.score()}."
}
