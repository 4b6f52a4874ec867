// A layout with its targets, and the eight original stages. src/remix.stet makes a `Stage` for each
// remix. No target score is written down here: each is whatever its recorded run scores.
import ./game { Bird, Layout, Stick }
import ./replay { Replay }

pub type Stage {
  pub readonly name: Text,
  pub readonly hint: Text,
  pub readonly layout: Layout,
  // One recorded run for each star, from the lowest score to the highest.
  pub readonly targets: List<Replay>,
}
  claim every target in @targets { target.layout == @layout }

pub fn Stage.new(name: Str, hint: Str, layout: Layout, scripts: [List<Stick>]) -> Stage {
  claim result.layout == layout

  Stage { name, hint, layout, targets: scripts.map(script => Replay.new(layout, script)) }
}

// A run earns a star for each target that it equals or beats.
pub fn Stage.stars_for(self, run: Replay) -> Size {
  @targets.count(target => run.score() >= target.score())
}

pub fn Stage.top_target(self) -> read Replay { @targets[@targets.size - 1] }

// A script on this stage that's the same as a target's recording gets that target's score.
pub proof fn targets_can_be_reached(stage: Stage, star: Size, attempt: Replay) {
  require star < stage.targets.size
  require attempt.layout == stage.layout and attempt.script == stage.targets[star].script
  claim attempt.score() == stage.targets[star].score()

  replay.same_script_same_score(attempt, stage.targets[star])
}

// The recordings are in the sticks' letters.
fn original(name: Str, hint: Str, layout: Layout, recordings: [Str]) -> Stage {
  scripts = recordings.map(letters => {
    replay.script_from_letters(layout, letters) else panic("a recording doesn't fit {name}")
  })

  Stage(name, hint, layout, scripts)
}

pub const stages: List<Stage> = [
  original(
    "One Bad Apple",
    "Left alone, the drop draws 04, a rotten fruit. Hop, and the dust takes it.",
    Layout { seed: 36270, start: 4, drop_frames: [3] },
    ["...>....", "<<<.....", "^......."],
  ),
  original(
    "Dusty Boots",
    "Steps raise dust too, so it matters whether you walk before a drop or after.",
    Layout { seed: 20523, start: 4, drop_frames: [3, 7, 11] },
    [">>.>....<<<<>...", "^..^^>..<<<.>...", "^>>...^<<<<.<..."],
  ),
  original(
    "Early Bird",
    "The bird draws a number every second frame, and eats fruit that falls on it.",
    Layout {
      seed: 31840,
      start: 2,
      drop_frames: [3, 7, 11, 15],
      birds: [Bird { column: 6, height: 3, period: 2 }],
    },
    [".......<....>>.>....", "<<.........>^...>>..", "...>>.>^..^<^^^>>.>>"],
  ),
  original(
    "Windfall",
    "A hop catches a fruit one frame early, which leaves a frame for the next.",
    Layout { seed: 40017, start: 5, drop_frames: [3, 5, 10, 12, 17] },
    ["^<......<<............", "............<..>><<...", "^^.^^<^<<<..^<.>.>...."],
  ),
  original(
    "Boo!",
    "Hop right under the bird to startle it, and that frame uses an extra number.",
    Layout {
      seed: 50370,
      start: 4,
      drop_frames: [3, 7, 10, 14, 17],
      birds: [Bird { column: 5, height: 2, period: 4 }],
    },
    ["<.......^>>.<.<>......", ">^.^^...>>.....<<..<<.", "^>.^>>>>^^<<<^<....>.."],
  ),
  original(
    "Fool's Gold",
    "The best fruit that you can get now may cost you a better one later.",
    Layout { seed: 61183, start: 7, drop_frames: [4, 8, 12, 16, 20, 24] },
    [
      "^^^.^^^>>^^.....^^^^.........",
      "^^<<........>^^>.<..<>.......",
      "^^<<........>^>..<<<.<<.<>>>>",
    ],
  ),
  original(
    "Two in the Bush",
    "Two birds keep different beats. The numbers that you pass up steer them.",
    Layout {
      seed: 70335,
      start: 4,
      drop_frames: [3, 7, 10, 14, 17, 21, 24],
      birds: [Bird { column: 2, height: 3, period: 3 }, Bird { column: 7, height: 2, period: 4 }],
    },
    [
      "....>.....>>..>..............",
      "^>......>..^>>><.....<..<...>",
      "^>>.>^.^^>^><....^<.^<^.<....",
    ],
  ),
  original(
    "Saturday Night",
    "The arcade is packed. A perfect demo catches six golden fruits in nine drops.",
    Layout {
      seed: 80105,
      start: 5,
      drop_frames: [3, 7, 9, 14, 18, 20, 25, 28, 31],
      birds: [Bird { column: 3, height: 4, period: 2 }, Bird { column: 6, height: 2, period: 5 }],
    },
    [
      "^>>>................<...............",
      "<.^.^...<...^^^^<.<......>..>..>.<..",
      ".....^^>.^^>>.^^^.<>...<.<..<<.<.<<.",
    ],
  ),
]
