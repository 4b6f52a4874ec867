// Finds every way that a demo can end, and a script for each.
//
// `Layout.next_world` is too slow for this, so here the game is played on just what a demo's future
// depends on. A change to the game's rules has to be made here too.
import ./game { Column, Fate, Fruit, Layout, Outcome, Stick, column_count, drop_height }
import ./stream { Number }

pub data Ending { score: Int, is_flawless: Bool }

// These are the most that any stage has.
const most_birds = 2
const most_drops = 9

// Scripts that reach the same situation have the same choices from there on. `falling[n]` is the
// number of the fruit that will be at height n in the next frame.
data Situation {
  frame: Size = 0,
  drawn: Size = 0,
  basket: Column,
  birds: [Column; most_birds] = [0; most_birds],
  falling: [Number?; drop_height] = [none; drop_height],
}

// What some frames of a script catch, without the bonus.
data Tally { points: Int = 0, is_flawless: Bool = true }

fn Tally.add(edit self, fruit: Fruit, fate: Fate) {
  outcome = Outcome { fruit, fate }
  @points += outcome.points()
  if outcome.is_flaw() { @is_flawless = false }
}

// A set of tallies, with a bit for each hundred points. Nine drops are worth from -1800 to 4500,
// which just fits.
data Tallies { flawless: u64 = 0, flawed: u64 = 0 }

const points_per_bit = 100
const zero_bit = -most_drops * game.Kind.rotten.points / points_per_bit

// Adds `earlier` to each of these.
fn Tallies.after(self, earlier: Tally) -> Tallies {
  flawless = shifted(@flawless, earlier.points / points_per_bit)
  flawed = shifted(@flawed, earlier.points / points_per_bit)
  if earlier.is_flawless {
    Tallies { flawless, flawed }
  } else {
    Tallies { flawed: flawless | flawed }
  }
}

fn shifted(bits: u64, places: Int) -> u64 {
  if places >= 0 { bits << places } else { bits >> -places }
}

// How whole demos with these tallies end.
fn Tallies.endings(self) -> List<Ending> {
  var endings = List<Ending>()
  for bit in 0..64 {
    points = (bit - zero_bit) * points_per_bit
    if ((@flawed >> bit) & 1) == 1 { endings.push(Ending { score: points, is_flawless: false }) }
    if ((@flawless >> bit) & 1) == 1 {
      endings.push(Ending { score: points + game.flawless_bonus, is_flawless: true })
    }
  }

  endings
}

pub type Search {
  layout: Layout,
  // As much of the list as any script can draw.
  numbers: List<Number>,
  // For each frame, what can still be tallied from each situation that's been explored.
  known: List<Map<Int, Tallies>>,
}

pub fn Search.new(layout: Layout) -> Search {
  require layout.birds.size <= most_birds and layout.drop_frames.size <= most_drops

  // The dust and the drop draw once in a frame at most, and each bird twice.
  most_draws = layout.frame_count() * (2 + 2 * layout.birds.size)
  Search {
    layout,
    numbers: List.filled_by(most_draws, position => stream.number_at(layout.seed, position)),
    known: List.filled_by(layout.frame_count(), _ => Map<Int, Tallies>()),
  }
}

// Every ending that some script has. They're in order of score, with a flawed one before a
// flawless one that ties with it.
pub fn Search.endings(edit self) -> List<Ending> {
  @explore(@start()).endings().sorted_by(ending => (ending.score, ending.is_flawless))
}

// Of the scripts with this ending, returns the first in the order of `Stick.all`. There has to be
// one.
pub fn Search.script_for(edit self, ending: Ending) -> List<Stick> {
  var script = List<Stick>(), now = @start(), tally = Tally {}
  for _ in 0..@layout.frame_count() {
    stick = @first_stick_toward(ending, now, tally)
    now = @play(now, stick, edit tally)
    script.push(stick)
  }

  script
}

fn Search.first_stick_toward(edit self, ending: Ending, now: Situation, so_far: Tally) -> Stick {
  for stick in Stick.all {
    var tally = so_far
    next = @play(now, stick, edit tally)
    if @explore(next).after(tally).endings().has(ending) { return stick }
  }

  panic("no script has that ending")
}

fn Search.start(self) -> Situation {
  var start = Situation { basket: @layout.start }
  for index, bird in @layout.birds { start.birds[index] = bird.column }
  start
}

// Returns all that the rest of a script can tally.
fn Search.explore(edit self, now: Situation) -> Tallies {
  if now.frame == @known.size { return Tallies { flawless: 1 << zero_bit } }
  key = now.key()
  if @known[now.frame].get(key) is some(tallies) { return tallies }

  var all = Tallies {}
  for stick in Stick.all {
    var tally = Tally {}
    next = @play(now, stick, edit tally)
    tallies = @explore(next).after(tally)
    all.flawless |= tallies.flawless
    all.flawed |= tallies.flawed
  }

  @known[now.frame][key] = all
  all
}

// No two situations in one frame have the same key.
fn Situation.key(self) -> Int {
  var key = @drawn * column_count + @basket
  for column in @birds { key = key * column_count + column }
  for number in @falling { key = key * 101 + (number else 100) }
  key
}

// Plays one frame, and adds what it catches and loses to `tally`.
fn Search.play(self, before: Situation, stick: Stick, edit tally: Tally) -> Situation {
  var now = Situation { ..before, frame: before.frame + 1, falling: [none; drop_height] }
  if stick == :left and now.basket > 0 { now.basket -= 1 }
  if stick == :right and now.basket < column_count - 1 { now.basket += 1 }
  if stick != :center { now.drawn += 1 }

  for index, bird in @layout.birds {
    if stick == :hop and now.birds[index] == now.basket { @flap(edit now, index) }
    if now.frame % bird.period == 0 { @flap(edit now, index) }
  }

  for height, falling in before.falling {
    number = falling else continue
    fruit = Fruit { kind: game.kind_of(number), column: game.column_of(number), height }
    if @fate_of(fruit, now, stick) is some(fate) {
      tally.add(fruit, fate)
    } else {
      now.falling[height - 1] = number
    }
  }

  if @layout.drop_frames.has(now.frame) { now.falling[drop_height - 1] = @draw(edit now) }
  now
}

fn Search.draw(self, edit now: Situation) -> Number {
  now.drawn += 1
  @numbers[now.drawn - 1]
}

fn Search.flap(self, edit now: Situation, bird: Size) {
  goal = game.column_of(@draw(edit now))
  now.birds[bird] += (goal - now.birds[bird]).sign()
}

// A fruit counts as fallen as soon as the basket can't get to it, which leaves far fewer
// situations. If a bird eats it later, it's lost just the same.
fn Search.fate_of(self, fruit: Fruit, now: Situation, stick: Stick) -> Fate? {
  for index, bird in @layout.birds {
    if now.birds[index] == fruit.column and bird.height == fruit.height { return :snatched }
  }

  reach = if stick == :hop { 1 } else { 0 }
  if fruit.column == now.basket and fruit.height <= reach { return :caught }
  if (fruit.column - now.basket).abs() > fruit.height { :fell } else { none }
}
