// A script, with every frame that it leads to.
import ./game { Layout, Stick, World }
import ./rules

// `worlds[n]` is the game after n frames, so `script[n]` leads from `worlds[n]` to `worlds[n + 1]`.
pub type Replay {
  pub readonly layout: Layout,
  pub readonly script: List<Stick>,
  pub readonly worlds: List<World>,
}
  claim @script.size == @layout.frame_count() and @worlds.size == @script.size + 1

  // Every frame is what the game makes of the script, so none can be stale or made up.
  claim @worlds[0] == @layout.first_world()
  claim every at, stick in @script { @worlds[at + 1] == @layout.next_world(@worlds[at], stick) }

  // Each frame only adds to the record of draws, and marks what it adds with its own number.
  claim every at, world in @worlds { world.frame == at }
  claim every at in 0..@script.size { @worlds[at + 1].stream.continues(@worlds[at].stream, at + 1) }

  // The score is the sum of the catches, plus the bonus if every good fruit was caught and no
  // rotten one.
  claim @worlds[@script.size].is_flawless == is_flawless(@worlds)
  claim @worlds[@script.size].score == catches(@worlds) + if is_flawless(@worlds) { 500 } else { 0 }

  // No fruit is left in the air at the end, so the score and the bonus take account of them all.
  claim @worlds[@script.size].falling.is_empty()

spec fn catches(worlds: [World]) -> Int { worlds.sum(world => rules.catches(world.outcomes)) }

spec fn is_flawless(worlds: [World]) -> Bool {
  every world in worlds { rules.are_flawless(world.outcomes) }
}

pub fn Replay.new(layout: Layout, script: [Stick]) -> Replay {
  require script.size == layout.frame_count()
  claim result.layout == layout and result.script == script

  var worlds: List<World> = [layout.first_world()]
  for at, stick in script {
    invariant worlds.size == at + 1 and worlds[at].frame == at
    invariant worlds[at].is_flawless == is_flawless(worlds)
    invariant worlds[at].score
      == catches(worlds) + if at == script.size and worlds[at].is_flawless { 500 } else { 0 }
    invariant every fruit in worlds[at].falling { 1 <= fruit.height <= script.size - at }

    world = layout.next_world(worlds[at], stick)
    proof rules.fruit_keeps_falling(
      worlds[at].falling,
      world.birds,
      world.basket,
      stick,
      script.size - at,
    )
    worlds.push(world)
  }

  Replay { layout, script, worlds }
}

// The demo with nobody at the joystick.
pub fn Replay.idle(layout: Layout) -> Replay {
  Replay.new(layout, List.filled(layout.frame_count(), Stick.center))
}

// Returns none unless there's exactly one of the sticks' letters for each frame.
pub fn script_from_letters(layout: Layout, letters: Str) -> List<Stick>? {
  var script = List<Stick>()
  for letter in letters.chars {
    script.push(try Stick.all.first_where(stick => stick.letter == letter))
  }

  if script.size == layout.frame_count() { script } else { none }
}

pub fn Replay.from_letters(layout: Layout, letters: Str) -> Replay? {
  Replay.new(layout, try script_from_letters(layout, letters))
}

pub fn Replay.letters(self) -> Text {
  var letters = ""
  for stick in @script { letters.push_char(stick.letter) }
  letters
}

pub fn Replay.last_world(self) -> read World { @worlds[@script.size] }

pub fn Replay.score(self) -> Int {
  claim result == catches(@worlds) + if is_flawless(@worlds) { 500 } else { 0 }

  @last_world().score
}

// Two scripts that begin alike play alike until they differ.
pub proof fn same_start_same_frames(a: Replay, b: Replay, frames: Size) {
  require a.layout == b.layout and frames <= a.script.size
  require a.script[..frames] == b.script[..frames]
  claim a.worlds[..frames + 1] == b.worlds[..frames + 1]

  if frames > 0 { same_start_same_frames(a, b, frames - 1) }
}

pub proof fn same_script_same_score(a: Replay, b: Replay) {
  require a.layout == b.layout and a.script == b.script
  claim a.score() == b.score()

  same_start_same_frames(a, b, a.script.size)
}

// Whatever the script, each frame's draws come from the layout's list, and none of them is missing
// from a later frame's record.
pub proof fn no_draw_is_lost(replay: Replay, earlier: Size, later: Size) {
  require earlier <= later <= replay.script.size
  claim replay.worlds[later].stream.seed == replay.layout.seed
  claim replay.worlds[later].stream.draws.size >= replay.worlds[earlier].stream.draws.size
  claim every position, draw in replay.worlds[earlier].stream.draws {
    replay.worlds[later].stream.draws[position] == draw
  }

  if later > 0 { no_draw_is_lost(replay, min(earlier, later - 1), later - 1) }
}
