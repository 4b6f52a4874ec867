// Finds a remix's targets, and says whether it's fair.
import ./game { Layout }
import ./puzzle { RemixNumber, Puzzle }
import ./replay { Replay }
import ./search { Ending, Search }
import ./stages { Stage }

// Each case has the score that it's about.
pub type Unfair = flawed_top(Int) | shared_target(Int) | star_for_resting(Int)

pub fn Unfair.reason(self) -> Text {
  match self {
    :flawed_top(score) => "a flawed script gets its highest score, {score}"
    :shared_target(score) => "two of its targets would be {score}"
    :star_for_resting(score) => "resting throughout scores {score}, which earns a star"
  }
}

pub type Verdict = fair(Frozen<Stage>) | unfair(Unfair)

// This tries every script, which takes about a third of a second on the last stage.
pub fn judge(stage: Size, number: RemixNumber) -> Verdict uses nothing {
  puzzle = Puzzle { stage, remix: number }
  hint = "This is a remix, on another list. Press {stage + 1} to go back to the original stage."
  verdict_on(with_targets(puzzle.name(), hint, puzzle.layout()))
}

fn with_targets(name: Str, hint: Str, layout: Layout) -> Stage {
  var search = Search.new(layout)
  endings = search.endings()
  goals = [1, 2, 3].map(thirds => lowest_reaching(endings, thirds))
  stage = Stage(name, hint, layout, goals.map(goal => search.script_for(goal)))
  for star, goal in goals {
    last = stage.targets[star].last_world()
    if goal != (Ending { score: last.score, is_flawless: last.is_flawless }) {
      panic("the search and the game disagree about {name}")
    }
  }

  stage
}

// The first ending with at least this many thirds of the highest score. It's flawed if any with its
// score is, so the top target's run shows whether a flawed script gets the highest score.
fn lowest_reaching(endings: [Ending], thirds: Int) -> Ending {
  require endings.size > 0
  require every at in 1..endings.size { endings[at - 1].score <= endings[at].score }
  spec highest = endings[endings.size - 1].score
  claim endings.has(result) and result.score * 3 >= highest * thirds
  claim every ending in endings {
    if ending.score * 3 >= highest * thirds { result.score <= ending.score }
  }

  top = endings[endings.size - 1].score
  endings.first_where(ending => ending.score * 3 >= top * thirds)
    else panic("the highest score is negative, though rotten fruit can always be dodged")
}

spec fn is_fair(stage: Stage) -> Bool {
  stage.targets.size == 3
    and stage.targets[0].score() < stage.targets[1].score() < stage.targets[2].score()
    and stage.targets[2].last_world().is_flawless
    and stage.stars_for(Replay.idle(stage.layout)) == 0
}

fn verdict_on(stage: Stage) -> Verdict {
  require stage.targets.size == 3
  claim (result is :fair(_)) == is_fair(stage)
  claim if result is :fair(judged) { judged.value == stage }

  low = stage.targets[0].score()
  middle = stage.targets[1].score()
  top = stage.targets[2].score()
  resting = Replay.idle(stage.layout).score()
  if not stage.top_target().last_world().is_flawless { return :unfair(:flawed_top(top)) }
  if not (low < middle < top) { return :unfair(:shared_target(middle)) }
  if resting >= low { return :unfair(:star_for_resting(resting)) }
  :fair(Frozen.of(stage))
}
