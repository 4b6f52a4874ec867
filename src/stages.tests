import ./plain_search { endings_that_reach }

test "the recorded runs still score what they did when they were made" {
  expect stages.map(stage => stage.targets.map(target => target.score())) == [
    [500, 700, 1000],
    [800, 1400, 2000],
    [800, 1600, 2200],
    [900, 1700, 2400],
    [1000, 1900, 2700],
    [1100, 2100, 2900],
    [1200, 2200, 3100],
    [1500, 2800, 3900],
  ]
}

test "the last stage's perfect run catches six golden fruits, as its hint says" {
  outcomes = stages[7].top_target().worlds.flat_map(world => world.outcomes)
  expect outcomes.count(outcome => outcome.fate == :caught and outcome.fruit.kind == :golden) == 6
  expect outcomes.size == 9
}

test "doing nothing earns no star" {
  for stage in stages {
    expect Replay.idle(stage.layout).score() < stage.targets[0].score()
  }
}

test "a run that's 100 short of a target doesn't earn its star" {
  run = Replay.from_letters(stages[0].layout, "^^.>>>>.") else panic("no script")
  expect run.score() == 600 and stages[0].stars_for(run) == 1
}

test "no script beats a stage's top target, and only a flawless one equals it" {
  set_time_limit(120s)
  for stage in stages {
    top = stage.top_target().score()
    endings = endings_that_reach(stage.layout, top)
    expect not endings.is_empty()
    expect endings.all(world => world.score == top and world.is_flawless)
  }
}
