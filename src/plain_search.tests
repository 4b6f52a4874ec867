// A slow search of every script, which plays the real game. It mustn't use src/search.stet, which
// it checks.
import ./game { Bird, Fruit, Layout, Stick, World }

// What the demo would score if all went well from here, and every drop to come were golden.
fn score_limit(layout: Layout, world: World) -> Int {
  is_bonus_open = world.is_flawless and world.frame < layout.frame_count()
  world.score
    + world.falling.sum(fruit => max(fruit.kind.points, 0))
    + layout.drop_frames.count(frame => frame > world.frame) * game.Kind.golden.points
    + if is_bonus_open { game.flawless_bonus } else { 0 }
}

// All that a world's ending depends on.
data Situation {
  basket: Int,
  drawn: Int,
  birds: List<Bird>,
  falling: List<Fruit>,
  score: Int,
  is_flawless: Bool,
}

// Tries every script, and returns the endings that score at least `goal`. Where two scripts reach
// the same situation, only one is followed.
pub fn endings_that_reach(layout: Layout, goal: Int) -> List<World> {
  var worlds: List<World> = [layout.first_world()]
  for _ in 0..layout.frame_count() {
    var reached = Map<Situation, World>()
    for before in worlds {
      for stick in Stick.all {
        world = layout.next_world(before, stick)
        if score_limit(layout, world) < goal { continue }

        situation = Situation {
          basket: world.basket,
          drawn: world.stream.draws.size,
          birds: world.birds,
          falling: world.falling,
          score: world.score,
          is_flawless: world.is_flawless,
        }

        reached[situation] = world
      }
    }

    worlds = reached.values()
  }

  worlds
}
