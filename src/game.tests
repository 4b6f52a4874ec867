import ./model { Snapshot }
import ./stages { stages }
import ./stream { Draw }

// This seed's numbers begin 04 94 58 81 99 02.
const one_drop = Layout { seed: 36270, start: 4, drop_frames: [3] }

// Plays these frames, and then centers the stick until `frames` have been played.
fn play(layout: Layout, sticks: [Stick], frames: Size = 8) -> World {
  var world = layout.first_world()
  for index in 0..frames {
    world = layout.next_world(world, sticks.get(index) else :center)
  }

  world
}

test "a number's digits choose the fruit and its column" {
  expect [19, 20, 59, 60, 89, 90].map(number => kind_of(number))
    == [:rotten, :cherry, :cherry, :apple, :apple, :golden]
  expect play(one_drop, [], 3).falling == [Fruit { kind: :rotten, column: 4, height: 5 }]
}

test "a needless hop uses up a bad number, and turns the next drop golden" {
  expect play(one_drop, []).score == -200

  world = play(one_drop, [:hop])
  expect world.score == 500 + 500 and world.is_flawless
  expect world.stream.draws
    == [Draw { number: 4, frame: 1, user: :hop_dust }, Draw { number: 94, frame: 3, user: :drop }]
}

test "dust draws before a drop in the same frame" {
  expect play(one_drop, [:center, :center, :hop], 3).falling[0].kind == :golden
}

test "a step against a wall stays put, and still draws a number" {
  left = play(Layout { ..one_drop, start: 0 }, [:left], 1)
  right = play(Layout { ..one_drop, start: 9 }, [:right], 1)
  expect left.basket == 0 and right.basket == 9
  expect left.stream.draws.size == 1 and right.stream.draws.size == 1
}

test "a hop catches a fruit one frame early, and no earlier" {
  expect play(one_drop, [:hop, :center, :center, :center, :center, :hop], 6).score == 0
  expect play(one_drop, [:hop, :center, :center, :center, :center, :center, :hop], 7).score == 500
}

test "losing a good fruit forfeits the bonus, but dodging a rotten one doesn't" {
  lost = play(one_drop, [:left])
  expect lost.score == 0 and not lost.is_flawless and lost.outcomes[0].fate == :fell

  dodged = play(one_drop, [:center, :center, :center, :left])
  expect dodged.score == 500 and dodged.is_flawless
}

test "every fruit has left the air when the demo ends" (seed: u64, sticks: List<Stick>) {
  layout = Layout { seed, start: 4, drop_frames: [9, 1, 2] }
  expect layout.frame_count() == 14 and play(layout, sticks, 14).falling.is_empty()
}

test "a wandering bird takes a number, and flaps one column toward it" {
  layout = Layout { ..one_drop, birds: [Bird { column: 7, height: 3, period: 2 }] }
  expect play(layout, [], 1).birds[0].column == 7

  world = play(layout, [], 3)
  expect world.birds[0].column == 6 and world.falling[0].kind == :golden
  expect world.stream.draws.map(draw => draw.user) == [:wandering_bird(0), :drop]
}

test "only a hop right under a bird startles it" {
  layout = Layout { ..one_drop, birds: [Bird { column: 5, height: 3, period: 3 }] }
  expect play(layout, [:hop, :right, :hop], 3).stream.draws.map(draw => draw.user)
    == [:hop_dust, :step_dust, :hop_dust, :startled_bird(0), :wandering_bird(0), :drop]
}

test "a bird snatches a fruit that falls on it, which is a flaw unless that's rotten" {
  layout = Layout { ..one_drop, birds: [Bird { column: 4, height: 3, period: 99 }] }
  rotten = play(layout, [], 5)
  expect rotten.outcomes[0].fate == :snatched and rotten.is_flawless

  golden = play(layout, [:left, :center, :center, :right], 5)
  expect golden.outcomes[0].fate == :snatched and not golden.is_flawless and golden.score == 0
}

test "a bird that flaps into a fruit from the side misses it" {
  layout = stages[2].layout
  before = play(layout, [], 5)
  after = play(layout, [], 6)
  fruit = before.falling[0]
  expect (after.birds[0].column, after.birds[0].height) == (fruit.column, fruit.height)
  expect after.outcomes.is_empty() and after.falling[0].height == fruit.height - 1
}

fn expect_every_frame_as_modeled(layout: Layout, sticks: [Stick]) {
  var world = layout.first_world()
  for frame, expected in model.snapshots(layout, sticks) {
    drawn = world.stream.draws.size
    if frame > 0 { world = layout.next_world(world, sticks[frame - 1]) }
    expect expected == Snapshot {
      basket: world.basket,
      birds: world.birds,
      draws: world.stream.draws[drawn..],
      falling: world.falling,
      outcomes: world.outcomes,
      score: world.score,
      is_flawless: world.is_flawless,
    }
  }
}

test "the game agrees with a plain version" (seed: u64, start: Column, sticks: [Stick; 20]) {
  layout = Layout {
    seed,
    start,
    drop_frames: each([2], [1, 2, 6, 9, 15]),
    birds: [Bird { column: 3, height: 2, period: 3 }, Bird { column: 5, height: 4, period: 2 }],
  }

  expect_every_frame_as_modeled(layout, sticks[..layout.frame_count()])
}

type Birds = List<Bird> where it.size <= 3

test "the game agrees with a plain version for any birds, under unsorted and repeated drops" (
  seed: u64,
  start: Column,
  birds: Birds,
  sticks: [Stick; 12],
) {
  layout = Layout { seed, start, drop_frames: [7, 1, 3, 3, 2, 6], birds }
  expect_every_frame_as_modeled(layout, sticks)
}

test "the game agrees with a plain version on every recorded run" {
  for stage in stages {
    for target in stage.targets { expect_every_frame_as_modeled(stage.layout, target.script) }
  }
}
