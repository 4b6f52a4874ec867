// Fruit Hopper, the game inside the cabinet. A frame's result depends only on the layout, the frame
// before it and the joystick.
import ./rules
import ./stream { Draw, Number, Stream }

pub const column_count = 10
pub const drop_height = 5
pub const flawless_bonus = 500

pub type Column = Int where 0 <= it < column_count

// Rows above a basket that's on the ground.
pub type Height = Int where 0 <= it <= drop_height

pub table Stick | letter: Char {
  center        | '.'
  left          | '<'
  right         | '>'
  hop           | '^'
}

pub table Kind | points: Int {
  rotten       | -200
  cherry       | 100
  apple        | 200
  golden       | 500
}

pub data Fruit { kind: Kind, column: Column, height: Height }

pub type Period = Int where it >= 1

// A bird stays at its height, and wanders once in every `period` frames.
pub data Bird { column: Column, height: Height, period: Period }

pub type Fate = caught | snatched | fell

// What became of a fruit that left the air.
pub data Outcome { fruit: Fruit, fate: Fate }

pub data Layout { seed: u64, start: Column, drop_frames: List<Size>, birds: List<Bird> = [] }

// The game after `frame` frames. `stick` and `outcomes` are those of that frame alone.
pub data World {
  frame: Size = 0,
  stick: Stick = :center,
  basket: Column,
  birds: List<Bird>,
  falling: List<Fruit> = [],
  outcomes: List<Outcome> = [],
  score: Int = 0,
  is_flawless: Bool = true,
  stream: Stream,
}

// A number's first digit chooses a kind of fruit, and its last digit a column.
pub table kind_of(number: Number) -> Kind {
  0..=19  => :rotten
  20..=59 => :cherry
  60..=89 => :apple
  90..=99 => :golden
}

pub fn column_of(number: Number) -> Column { number % column_count }

// It's a flaw to catch a rotten fruit, or to lose a good one.
pub fn Outcome.is_flaw(self) -> Bool { (@fate == :caught) == (@fruit.kind == :rotten) }

pub fn Outcome.points(self) -> Int {
  if @fate == :caught { @fruit.kind.points } else { 0 }
}

// The demo ends as its last fruit reaches the ground.
pub fn Layout.frame_count(self) -> Size { (@drop_frames.max() else 0) + drop_height }

pub fn Layout.first_world(self) -> World {
  claim result.basket == @start and result.birds == @birds
  claim result.falling.is_empty() and result.outcomes.is_empty() and result.stream.draws.is_empty()

  World { basket: @start, birds: @birds, stream: Stream.new(@seed) }
}

// Plays one frame. The order of the calls here is the order in which things draw their numbers.
pub fn Layout.next_world(self, before: World, stick: Stick) -> World uses nothing {
  claim result.frame == before.frame + 1
  claim result.stream.continues(before.stream, result.frame)

  // Every action uses up a number, and that's the frame's first.
  claim if stick != :center {
    result.stream.draws.get(before.stream.draws.size)
      is some(Draw { user: :step_dust | :hop_dust, .. })
  }

  // Each draw is recorded with the right user, in the right order.
  claim result.stream.users() == before.stream.users() + rules.users(self, before, stick)

  // A bird moves by the numbers that are recorded for it, and by nothing else.
  claim rules.are_steered(before.birds, result.birds, result.stream.draws, before.stream.draws.size)

  // The basket moves one column with the stick, unless it's at a wall.
  claim result.stick == stick and result.basket == rules.basket_after(before.basket, stick)

  // The fruit that drops is the one that its recorded number stands for.
  claim if @drop_frames.has(result.frame) {
    result.stream.draws.last() is some(Draw { number, user: :drop, .. })
      and result.falling.last() == rules.fruit_for(number)
  }

  // Each fruit that was falling moves down a row, and meets the birds and the basket where they
  // are now.
  claim result.outcomes == rules.settled(before.falling, result.birds, result.basket, stick)
  spec dropped = if @drop_frames.has(result.frame) { 1 } else { 0 }
  claim result.falling.size >= dropped
    and result.falling[..result.falling.size - dropped]
      == rules.still_falling(before.falling, result.birds, result.basket, stick)

  // No fruit vanishes, or is counted twice.
  claim result.falling.size + result.outcomes.size == before.falling.size + dropped

  // Only catches score, apart from the bonus in the last frame of a flawless demo.
  claim result.is_flawless == (before.is_flawless and rules.are_flawless(result.outcomes))
  claim result.score
    == before.score
      + rules.catches(result.outcomes)
      + if result.frame == @frame_count() and result.is_flawless { 500 } else { 0 }

  var world = World { ..before, frame: before.frame + 1, stick, outcomes: [] }
  world.move_basket()
  spec after_dust = world.stream
  world.move_birds()
  prove world.stream.continues(before.stream, world.frame)
  prove rules.bird_users(before.birds, before.birds.size, world.frame, stick, world.basket)
    == rules.bird_users(before.birds, before.birds.size, world.frame, stick, before.basket)
  spec after_birds = world.stream
  world.move_fruit()
  if @drop_frames.has(world.frame) { world.drop_fruit() }
  proof rules.only_birds_steer(
    before.birds, world.birds, world.stream.draws, before.stream.draws.size, after_dust.draws.size,
    after_birds.draws.size,
  )
  if world.frame == @frame_count() and world.is_flawless { world.score += flawless_bonus }
  world
}

// A step against a wall goes nowhere, but still raises dust.
fn World.move_basket(edit self) {
  claim @stream.continues(old @stream, @frame)
  claim @stream.users() == (old @stream).users() + rules.dust_users(@stick)
  claim @basket == rules.basket_after(old @basket, @stick)

  match @stick {
    :center => return
    :left => if @basket > 0 { @basket -= 1 }
    :right => if @basket < column_count - 1 { @basket += 1 }
    :hop => {}
  }

  _ = @stream.draw(@frame, if @stick == :hop { :hop_dust } else { :step_dust })
}

// A bird that's startled in a frame when it was going to wander does both.
fn World.move_birds(edit self) {
  claim @stream.continues(old @stream, @frame)
  claim @stream.users()
    == (old @stream).users() + rules.bird_users(old @birds, @birds.size, @frame, @stick, @basket)
  claim rules.are_steered(old @birds, @birds, @stream.draws, (old @stream).draws.size)

  for index, edit bird in @birds {
    invariant @stream.users()
      == (old @stream).users() + rules.bird_users(old @birds, index, @frame, @stick, @basket)
    invariant every other, was in old @birds {
      @birds[other].height == was.height
        and @birds[other].period == was.period
        and @birds[other].column
          == rules.steered(other, was.column, @stream.draws, (old @stream).draws.size)
    }

    if @stick == :hop and bird.column == @basket {
      bird.flap(@stream.draw(@frame, :startled_bird(index)))
    }

    if @frame % bird.period == 0 { bird.flap(@stream.draw(@frame, :wandering_bird(index))) }
  }
}

// Moves one column toward the number's column.
fn Bird.flap(edit self, number: Number) { @column += (column_of(number) - @column).sign() }

fn World.move_fruit(edit self) {
  claim @outcomes == old @outcomes + rules.settled(old @falling, @birds, @basket, @stick)
  claim @falling == rules.still_falling(old @falling, @birds, @basket, @stick)
  claim @falling.size + @outcomes.size == (old @falling).size + (old @outcomes).size
  claim @score - rules.catches(@outcomes) == old @score - rules.catches(old @outcomes)
  claim @is_flawless == (old @is_flawless and rules.are_flawless(@outcomes[(old @outcomes).size..]))

  for above in replace(edit @falling, []) {
    fruit = Fruit { ..above, height: above.height - 1 }
    if @fate_of(fruit) is some(fate) {
      @settle(Outcome { fruit, fate })
    } else {
      @falling.push(fruit)
    }
  }
}

// Returns none if the fruit keeps falling.
fn World.fate_of(self, fruit: Fruit) -> Fate? {
  if @birds.any(bird => bird.column == fruit.column and bird.height == fruit.height) {
    return :snatched
  }

  reach = if @stick == :hop { 1 } else { 0 }
  if fruit.column == @basket and fruit.height <= reach { return :caught }
  if fruit.height == 0 { :fell } else { none }
}

fn World.settle(edit self, outcome: Outcome) {
  @score += outcome.points()
  if outcome.is_flaw() { @is_flawless = false }
  @outcomes.push(outcome)
}

fn World.drop_fruit(edit self) {
  claim @stream.users() == (old @stream).users() + [:drop]
  claim @stream.draws.last() is some(last)
    and @falling == old @falling + [rules.fruit_for(last.number)]

  number = @stream.draw(@frame, :drop)
  @falling.push(Fruit { kind: kind_of(number), column: column_of(number), height: drop_height })
}
