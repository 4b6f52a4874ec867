// The cabinet's one list of random numbers, and the record of what used each of them.

pub type Number = Int where 0 <= it <= 99

// A bird is known by its position among the layout's birds.
pub type User = step_dust | hop_dust | startled_bird(Size) | wandering_bird(Size) | drop

pub data Draw { number: Number, frame: Size, user: User }

// The next number is the one after the last recorded draw, so the stream can't advance without
// recording a user.
pub type Stream { pub readonly seed: u64, pub readonly draws: List<Draw> }
  // The draws are the start of the seed's list, with no number skipped or used twice.
  claim every position, draw in @draws { draw.number == number_at(@seed, position) }

pub fn Stream.new(seed: u64) -> Stream { Stream { seed, draws: [] } }

pub fn Stream.draw(edit self, frame: Size, user: User) -> Number {
  claim @draws == old @draws + [Draw { number: result, frame, user }]
  claim @seed == old @seed

  number = number_at(@seed, @draws.size)
  @draws.push(Draw { number, frame, user })
  number
}

pub spec fn Stream.users(self) -> [User] { @draws.map(draw => draw.user) }

// Whether this stream is `earlier` with nothing but draws from this frame added.
pub spec fn Stream.continues(self, earlier: Stream, frame: Size) -> Bool {
  @seed == earlier.seed
    and @draws.size >= earlier.draws.size
    and @draws[..earlier.draws.size] == earlier.draws
    and every position in earlier.draws.size..@draws.size { @draws[position].frame == frame }
}

// Looks at any number in a seed's list without drawing it. This is SplitMix64's mixer, and every
// recorded run depends on its exact results.
pub fn number_at(seed: u64, position: Size) -> Number {
  var bits = seed *% 0xD1342543DE82EF95 +% u64(position + 1) *% 0x9E3779B97F4A7C15
  bits = (bits ^ (bits >> 30)) *% 0xBF58476D1CE4E5B9
  bits = (bits ^ (bits >> 27)) *% 0x94D049BB133111EB
  Int((bits ^ (bits >> 31)) % 100)
}

test "a seed's list is fixed" {
  expect List.filled_by(8, position => number_at(46, position)) == [87, 46, 87, 91, 64, 20, 4, 23]
}

test "draws follow the list, whoever makes them" (seed: u64, users: List<User>) {
  var stream = Stream.new(seed)
  for position, user in users {
    number = stream.draw(7, user)
    expect number == number_at(seed, position)
    expect stream.draws.last() == Draw { number, frame: 7, user }
  }

  expect stream.draws.size == users.size
}
