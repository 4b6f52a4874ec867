// A plain version of the game, for tests of the game and of the screen. It shares the game's types
// and its list of numbers, but it mustn't call any of its rules.
import ./game { Bird, Fate, Fruit, Kind, Layout, Outcome, Stick }
import ./stream { Draw, User, number_at }

// The game after a frame. `draws` and `outcomes` are those of that frame alone.
pub data Snapshot {
  basket: Int,
  birds: List<Bird>,
  draws: List<Draw> = [],
  falling: List<Fruit> = [],
  outcomes: List<Outcome> = [],
  score: Int = 0,
  is_flawless: Bool = true,
}

pub fn kind_for(number: Int) -> Kind {
  if number < 20 { return :rotten }
  if number < 60 { :cherry } else if number < 90 { :apple } else { :golden }
}

// Returns the opening position and then every frame. It follows the basket and the birds through
// the whole demo first, and then each fruit by itself.
pub fn snapshots(layout: Layout, sticks: [Stick]) -> List<Snapshot> {
  var frames = follow_basket_and_birds(layout, sticks)
  for draw in frames.flat_map(snapshot => snapshot.draws) {
    if draw.user == :drop { follow_fruit(edit frames, sticks, draw) }
  }

  edit last = frames[sticks.size]
  if last.is_flawless { last.score += 500 }
  frames
}

fn follow_basket_and_birds(layout: Layout, sticks: [Stick]) -> List<Snapshot> {
  var frames: List<Snapshot> = [Snapshot { basket: layout.start, birds: layout.birds }], drawn = 0
  for at, stick in sticks {
    frame = at + 1
    var now = Snapshot { ..frames[at], draws: [] }, users = List<User>()
    if stick == :left { now.basket = max(now.basket - 1, 0) }
    if stick == :right { now.basket = min(now.basket + 1, 9) }
    if stick != :center {
      users.push(if stick == :hop { :hop_dust } else { :step_dust })
    }

    for index, bird in now.birds {
      if stick == :hop and bird.column == now.basket { users.push(:startled_bird(index)) }
      if frame % bird.period == 0 { users.push(:wandering_bird(index)) }
    }

    if layout.drop_frames.has(frame) { users.push(:drop) }

    for user in users {
      number = number_at(layout.seed, drawn)
      drawn += 1
      now.draws.push(Draw { number, frame, user })
      if user is :startled_bird(index) | :wandering_bird(index) {
        edit bird = now.birds[index]
        bird.column = (number % 10).clamp(bird.column - 1, bird.column + 1)
      }
    }

    frames.push(now)
  }

  frames
}

fn follow_fruit(edit frames: List<Snapshot>, sticks: [Stick], drop: Draw) {
  for age in 0..=5 {
    frame = drop.frame + age
    fruit = Fruit { kind: kind_for(drop.number), column: drop.number % 10, height: 5 - age }
    is_touched = frames[frame].birds.any(bird => {
      (bird.column, bird.height) == (fruit.column, fruit.height)
    })

    is_in_reach = age == 5 or (age == 4 and sticks[frame - 1] == :hop)
    fate: Fate = if age > 0 and is_touched {
      :snatched
    } else if is_in_reach and frames[frame].basket == fruit.column {
      :caught
    } else if age == 5 {
      :fell
    } else {
      frames[frame].falling.push(fruit)
      continue
    }

    frames[frame].outcomes.push(Outcome { fruit, fate })
    for edit later in frames[frame..] {
      if fate == :caught {
        later.score += [-200, -200, 100, 100, 100, 100, 200, 200, 200, 500][drop.number / 10]
      }

      if (fate == :caught) != (drop.number >= 20) { later.is_flawless = false }
    }

    return
  }
}
