import ./game { Bird }

fn layout_for(seed: u64) -> Layout {
  Layout {
    seed,
    start: 4,
    drop_frames: [2, 4, 7],
    birds: [Bird { column: 4, height: 2, period: 3 }],
  }
}

test "a replay has the opening position and every frame" {
  layout = Layout { seed: 36270, start: 4, drop_frames: [3] }
  replay = Replay.from_letters(layout, "^..<.>..") else panic("it has eight frames")
  expect replay.worlds.map(world => world.basket) == [4, 4, 4, 4, 3, 3, 4, 4, 4]
  expect replay.score() == 1000 and Replay.idle(layout).score() == -200
}

test "a script reads back from its letters" (seed: u64, script: [Stick; 12]) {
  replay = Replay.new(layout_for(seed), script)
  expect Replay.from_letters(layout_for(seed), replay.letters()) == replay
}

test "letters that aren't a whole script are refused" {
  letters = each("", "...........", ".............", "...........x", "..........é")
  expect Replay.from_letters(layout_for(1), letters) is none
}
