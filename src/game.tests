import ./stream { Draw }

// This seed's numbers begin 04 94 58 81 99 02.
const one_drop = Layout { seed: 36270, start: 4, drop_frames: [3] }

// Plays these frames, and then centers the stick until `frames` have been played.
fn play(layout: Layout, sticks: [Stick], frames: Size = 8) -> World {
  var world = layout.first_world()
  for index in 0..frames {
    world = layout.next_world(world, sticks.get(index) else :center)
  }

  world
}

test "a number's digits choose the fruit and its column" {
  expect [19, 20, 59, 60, 89, 90].map(number => kind_of(number))
    == [:rotten, :cherry, :cherry, :apple, :apple, :golden]
  expect play(one_drop, [], 3).falling == [Fruit { kind: :rotten, column: 4, height: 5 }]
}

test "a needless hop uses up a bad number, and turns the next drop golden" {
  expect play(one_drop, []).score == -200

  world = play(one_drop, [:hop])
  expect world.score == 500 + 500 and world.is_flawless
  expect world.stream.draws
    == [Draw { number: 4, frame: 1, user: :hop_dust }, Draw { number: 94, frame: 3, user: :drop }]
}

test "dust draws before a drop in the same frame" {
  expect play(one_drop, [:center, :center, :hop], 3).falling[0].kind == :golden
}

test "a step against a wall stays put, and still draws a number" {
  left = play(Layout { ..one_drop, start: 0 }, [:left], 1)
  right = play(Layout { ..one_drop, start: 9 }, [:right], 1)
  expect left.basket == 0 and right.basket == 9
  expect left.stream.draws.size == 1 and right.stream.draws.size == 1
}

test "a hop catches a fruit one frame early, and no earlier" {
  expect play(one_drop, [:hop, :center, :center, :center, :center, :hop], 6).score == 0
  expect play(one_drop, [:hop, :center, :center, :center, :center, :center, :hop], 7).score == 500
}

test "losing a good fruit forfeits the bonus, but dodging a rotten one doesn't" {
  lost = play(one_drop, [:left])
  expect lost.score == 0 and not lost.is_flawless and lost.outcomes[0].fate == :fell

  dodged = play(one_drop, [:center, :center, :center, :left])
  expect dodged.score == 500 and dodged.is_flawless
}

test "every fruit has left the air when the demo ends" (seed: u64, sticks: List<Stick>) {
  layout = Layout { seed, start: 4, drop_frames: [9, 1, 2] }
  expect layout.frame_count() == 14 and play(layout, sticks, 14).falling.is_empty()
}
