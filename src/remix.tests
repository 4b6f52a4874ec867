import ./model
import ./plain_search { endings_that_reach }
import ./stages { stages }

fn fair(stage: Size, number: RemixNumber) -> Stage {
  :fair(remix) = judge(stage, number) else panic("it's unfair")
  remix.value
}

fn targets_of(remix: Stage) -> List<Int> { remix.targets.map(target => target.score()) }

fn ending_of(stage: Size, number: RemixNumber, letters: Str) -> (Int, Bool) {
  run = Replay.from_letters(Puzzle { stage, remix: number }.layout(), letters)
    else panic("no script")
  (run.score(), run.last_world().is_flawless)
}

test "the targets are the lowest scores that reach a third, two thirds and all of the highest" {
  expect targets_of(fair(2, 7)) == [700, 1300, 1900]
  expect targets_of(fair(0, 5)) == [500, 700, 1000]  // No script scores 400.
  expect targets_of(fair(7, 7)) == [1200, 2400, 3600]
}

test "a remix on a stage's own list has targets of its own" {
  remix = fair(1, 20523)
  expect remix.layout == stages[1].layout and remix.name == "Dusty Boots #20523"
  expect targets_of(remix) == [700, 1400, 2000]
}

// Friends compare these by number, so no later version may change them.
test "a remix's recorded runs are fixed" {
  expect fair(2, 7).targets.map(target => target.letters())
    == ["...........>....>>>>", ".<<.......>...>>..<<", "<<<.<>>><<>>.<<>>>>>"]
  expect fair(7, 7).targets.map(target => target.letters()) == [
    "...................<.<^<<>>^^..<>..>", ".......<^...<^....<.>>>^<.<<.>..>.<<",
    ".<^<<>^>>^<<<^.<.<>>>^>^>^<^<<>>>>>>",
  ]
}

test "a remix is unfair if two targets are the same, or resting earns a star" {
  expect judge(0, 2) == :unfair(:shared_target(1000))
  expect judge(0, 3) == :unfair(:star_for_resting(700))
}

test "a remix is unfair if a flawed script equals the best flawless one" {
  expect ending_of(2, 284, "......>><<<^<>>>....") == (1500, true)
  expect ending_of(2, 284, ">>>>^>>><<<^<<<...<<") == (1500, false)
  expect judge(2, 284) == :unfair(:flawed_top(1500))
}

test "a remix is unfair if a flawed script beats every flawless one" {
  expect ending_of(3, 592, ".<<<<.<>^<.....>>...>>") == (1700, false)
  expect judge(3, 592) == :unfair(:flawed_top(1700))
}

// Works from the rules' words, with the plain search.
fn expect_plain_verdict(stage: Size, number: RemixNumber) {
  layout = Layout { ..stages[stage].layout, seed: u64(number) }
  endings = endings_that_reach(layout, Int.min_value())
  scores = endings.map(world => world.score)
  top = scores.max() else panic("no ending")
  targets = [1.0, 2.0, 3.0].map(thirds => {
    scores.filter(score => F64(score) >= F64(top) * thirds / 3.0).min() else panic("no score")
  })

  frames = layout.frame_count()
  resting = model.snapshots(layout, List.filled(frames, game.Stick.center))[frames].score

  var reasons = List<Unfair>()
  if endings.any(world => world.score == top and not world.is_flawless) {
    reasons.push(:flawed_top(top))
  }

  if Set.of(targets).size < 3 { reasons.push(:shared_target(targets[1])) }
  if targets.any(target => resting >= target) { reasons.push(:star_for_resting(resting)) }

  match judge(stage, number) {
    :unfair(reason) => expect reasons.first() == reason
    :fair(remix) => expect reasons.is_empty() and targets_of(remix.value) == targets
  }
}

test "the first stage's first 300 remixes are judged as the rules say" {
  for number in 1..=300 { expect_plain_verdict(0, number) }
}

test "any remix of the first five stages is judged as the rules say" (
  stage: u8,
  number: RemixNumber,
) {
  set_time_limit(120s)
  expect_plain_verdict(stage % 5, number)
}

test "no script beats a long remix's top target, and no flawed one equals it" {
  set_time_limit(120s)
  remix = fair(each(5, 6, 7), each(7, 99_999))
  top = remix.top_target().score()
  endings = endings_that_reach(remix.layout, top)
  expect not endings.is_empty()
  expect endings.all(world => world.score == top and world.is_flawless)
}
