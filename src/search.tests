import random
import ./game { Bird }
import ./model
import ./plain_search { endings_that_reach }
import ./stages { stages }

fn ending_of(layout: Layout, script: [Stick]) -> Ending {
  last = model.snapshots(layout, script)[script.size]
  Ending { score: last.score, is_flawless: last.is_flawless }
}

fn expect_same_endings_as_plain_search(layout: Layout) {
  var search = Search.new(layout)
  endings = search.endings()
  plain = endings_that_reach(layout, Int.min_value())
    .map(world => Ending { score: world.score, is_flawless: world.is_flawless })
  expect Set.of(endings) == Set.of(plain)
  for ending in endings {
    expect ending_of(layout, search.script_for(ending)) == ending
  }
}

test "the first five stages have the endings that a plain search finds, on any list" (seed: u64) {
  set_time_limit(120s)
  expect_same_endings_as_plain_search(Layout { ..stages[Int(seed % 5)].layout, seed })
}

test "short, busy demos with two birds have the endings that a plain search finds" (seed: u64) {
  var rng = random.new(seed)
  birds = List.filled_by(2, _ => {
    Bird { column: rng.below(10), height: rng.below(6), period: 1 + rng.below(4) }
  })

  drop_frames = List<Size>.filled_by(3, _ => 1 + rng.below(5))
  expect_same_endings_as_plain_search(Layout { seed, start: rng.below(10), drop_frames, birds })
}

test "an ending's script is the first of all the scripts that have it" {
  bird = Bird { column: 5, height: 2, period: 2 }
  layout = Layout { seed: each(u64(1), 2, 3), start: 4, drop_frames: [1, 2], birds: [bird] }
  var first = Map<Ending, List<Stick>>()
  for count in 0..Int(4).pow(7) {
    script = List.filled_by(7, at => Stick.all[count / Int(4).pow(6 - at) % 4])
    _ = first.get_or_insert(ending_of(layout, script), script)
  }

  var search = Search.new(layout)
  expect search.endings() == first.keys().sorted_by(ending => (ending.score, ending.is_flawless))
  for ending, script in first { expect search.script_for(ending) == script }
}

test "each stage's own list has its recorded runs' endings, and the top one is the last" {
  set_time_limit(120s)
  stage = stages[each(0..stages.size)]
  var search = Search.new(stage.layout)
  endings = search.endings()
  for target in stage.targets { expect endings.has(ending_of(stage.layout, target.script)) }
  expect endings.last() == Ending { score: stage.top_target().score(), is_flawless: true }
  for ending in endings {
    expect ending_of(stage.layout, search.script_for(ending)) == ending
  }
}

test "nine rotten catches and nine golden ones both fit in a set of tallies" {
  nothing = Tallies { flawless: 1 << zero_bit }
  expect nothing.after(Tally { points: -1800, is_flawless: false }).endings()
    == [Ending { score: -1800, is_flawless: false }]
  expect nothing.after(Tally { points: 4500 }).endings()
    == [Ending { score: 5000, is_flawless: true }]
}
