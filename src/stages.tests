import ./game { Fruit, Stick, World }

test "the recorded runs still score what they did when they were made" {
  expect stages.map(stage => stage.targets.map(target => target.score())) == [
    [500, 700, 1000],
    [800, 1400, 2000],
    [800, 1600, 2200],
    [900, 1700, 2400],
    [1000, 1900, 2700],
    [1100, 2100, 2900],
    [1200, 2200, 3100],
    [1500, 2800, 3900],
  ]
}

test "the last stage's perfect run catches six golden fruits, as its hint says" {
  outcomes = stages[7].top_target().worlds.flat_map(world => world.outcomes)
  expect outcomes.count(outcome => outcome.fate == :caught and outcome.fruit.kind == :golden) == 6
  expect outcomes.size == 9
}

test "doing nothing earns no star" {
  for stage in stages {
    expect Replay.idle(stage.layout).score() < stage.targets[0].score()
  }
}

test "a run that's 100 short of a target doesn't earn its star" {
  run = Replay.from_letters(stages[0].layout, "^^.>>>>.") else panic("no script")
  expect run.score() == 600 and stages[0].stars_for(run) == 1
}

// What the demo would score if all went well from here, and every drop to come were golden.
fn score_limit(layout: Layout, world: World) -> Int {
  is_bonus_open = world.is_flawless and world.frame < layout.frame_count()
  world.score
    + world.falling.sum(fruit => max(fruit.kind.points, 0))
    + layout.drop_frames.count(frame => frame > world.frame) * game.Kind.golden.points
    + if is_bonus_open { game.flawless_bonus } else { 0 }
}

// All that a world's future depends on.
data Situation {
  basket: Int,
  drawn: Int,
  birds: List<Bird>,
  falling: List<Fruit>,
  is_flawless: Bool,
}

// Tries every script, and returns the endings that score at least `goal`. Where two scripts reach
// the same situation, only the one with the higher score is followed.
fn endings_that_reach(layout: Layout, goal: Int) -> List<World> {
  var worlds: List<World> = [layout.first_world()]
  for _ in 0..layout.frame_count() {
    var best = Map<Situation, World>()
    for before in worlds {
      for stick in Stick.all {
        world = layout.next_world(before, stick)
        if score_limit(layout, world) < goal { continue }

        situation = Situation {
          basket: world.basket,
          drawn: world.stream.draws.size,
          birds: world.birds,
          falling: world.falling,
          is_flawless: world.is_flawless,
        }

        if best.get(situation) is some(rival) and rival.score >= world.score { continue }
        best[situation] = world
      }
    }

    worlds = best.values()
  }

  worlds
}

test "no script beats a stage's top target, and only a flawless one equals it" {
  set_time_limit(120s)
  for stage in stages {
    top = stage.top_target().score()
    endings = endings_that_reach(stage.layout, top)
    expect not endings.is_empty()
    expect endings.all(world => world.score == top and world.is_flawless)
  }
}
