// The game's rules as README.md gives them, for claims to use. They mustn't call the code that
// they judge, or one slip would change both.
import ./game { Bird, Fate, Fruit, Kind, Layout, Outcome, Stick, World }
import ./stream { Draw, Number, User }

// Who draws in the frame after `before`, in order: the dust, then each bird, and then the drop.
pub spec fn users(layout: Layout, before: World, stick: Stick) -> [User] {
  dust_users(stick)
    + bird_users(before.birds, before.birds.size, before.frame + 1, stick, before.basket)
    + if layout.drop_frames.has(before.frame + 1) { [User.drop] } else { [] }
}

pub spec fn dust_users(stick: Stick) -> [User] {
  match stick {
    :center => []
    :left | :right => [:step_dust]
    :hop => [:hop_dust]
  }
}

// Each of the first `count` birds draws if a hop is right under it, and then if it's on its beat.
pub spec fn bird_users(
  birds: [Bird],
  count: Size,
  frame: Int,
  stick: Stick,
  basket: Int,
) -> [User] {
  if count == 0 { return [] }
  index = count - 1
  bird = birds.get(index) else return []
  bird_users(birds, index, frame, stick, basket)
    + (if stick == :hop and bird.column == basket { [User.startled_bird(index)] } else { [] })
    + (if frame % bird.period == 0 { [User.wandering_bird(index)] } else { [] })
}

// Where a bird ends up, if it flaps one column toward the last digit of each number that's
// recorded for it in `draws[from..]`.
pub spec fn steered(bird: Size, column: Int, draws: [Draw], from: Size) -> Int {
  if draws.size <= from { return column }
  so_far = steered(bird, column, draws[..draws.size - 1], from)
  last = draws[draws.size - 1]
  if last.user != :startled_bird(bird) and last.user != :wandering_bird(bird) { return so_far }
  goal = last.number % 10
  if goal > so_far { so_far + 1 } else if goal < so_far { so_far - 1 } else { so_far }
}

// Whether `after` has the same birds as `before`, each moved only as `draws[from..]` steer it.
pub spec fn are_steered(before: [Bird], after: [Bird], draws: [Draw], from: Size) -> Bool {
  opaque

  after.size == before.size and every index, bird in before {
    after[index].column == steered(index, bird.column, draws, from)
      and after[index].height == bird.height
      and after[index].period == bird.period
  }
}

pub spec fn basket_after(column: Int, stick: Stick) -> Int {
  match stick {
    :left => max(column - 1, 0)
    :right => min(column + 1, 9)
    :center | :hop => column
  }
}

pub spec fn fruit_for(number: Number) -> Fruit {
  kind: Kind = match number / 10 {
    0 | 1 => :rotten
    2..=5 => :cherry
    6..=8 => :apple
    else => :golden
  }

  Fruit { kind, column: number % 10, height: 5 }
}

spec fn one_row_down(fruit: Fruit) -> Fruit { Fruit { ..fruit, height: max(fruit.height - 1, 0) } }

// What becomes of a fruit that has just moved down, or none if it stays in the air.
spec fn fate(fruit: Fruit, birds: [Bird], basket: Int, stick: Stick) -> Fate? {
  if any bird in birds { bird.column == fruit.column and bird.height == fruit.height } {
    return :snatched
  }

  is_over_basket = fruit.column == basket
  match fruit.height {
    0 => if is_over_basket { :caught } else { :fell }
    1 if is_over_basket and stick == :hop => :caught
    else => none
  }
}

// Of the fruits that were falling before a frame, these leave the air in it.
pub spec fn settled(falling: [Fruit], birds: [Bird], basket: Int, stick: Stick) -> [Outcome] {
  falling.flat_map(above => match fate(one_row_down(above), birds, basket, stick) {
    some(end) => [Outcome { fruit: one_row_down(above), fate: end }]
    none => []
  })
}

// And these are the rest.
pub spec fn still_falling(falling: [Fruit], birds: [Bird], basket: Int, stick: Stick) -> [Fruit] {
  falling.flat_map(above => match fate(one_row_down(above), birds, basket, stick) {
    some(_) => []
    none => [one_row_down(above)]
  })
}

pub spec fn worth(outcome: Outcome) -> Int {
  if outcome.fate != :caught { return 0 }
  match outcome.fruit.kind {
    :rotten => -200
    :cherry => 100
    :apple => 200
    :golden => 500
  }
}

pub spec fn catches(outcomes: [Outcome]) -> Int { outcomes.sum(outcome => worth(outcome)) }

// Whether every good fruit here was caught, and no rotten one.
pub spec fn are_flawless(outcomes: [Outcome]) -> Bool {
  opaque

  every outcome in outcomes {
    if outcome.fruit.kind == :rotten { outcome.fate != :caught } else { outcome.fate == :caught }
  }
}

// The dust's draw before `first` and the drop's from `end` on move no bird.
pub proof fn only_birds_steer(
  before: [Bird],
  after: [Bird],
  draws: [Draw],
  from: Size,
  first: Size,
  end: Size,
) {
  require from <= first <= end <= draws.size <= end + 1
  require every at in from..first { draws[at].user is :step_dust | :hop_dust }
  require if end < draws.size { draws[end].user == :drop }
  require are_steered(before, after, draws[..end], first)
  claim are_steered(before, after, draws, from)
}

pub proof fn fruit_keeps_falling(
  falling: [Fruit],
  birds: [Bird],
  basket: Int,
  stick: Stick,
  top: Int,
) {
  require every fruit in falling { fruit.height <= top }
  claim every fruit in still_falling(falling, birds, basket, stick) { 1 <= fruit.height < top }

  if falling.size > 0 {
    fruit_keeps_falling(falling[..falling.size - 1], birds, basket, stick, top)
  }
}
