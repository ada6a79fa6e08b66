// The parade's route, which runs north from row 0 between two crowds.
import random
import ./grid { Spot }

pub const width = 7
pub const block_length = 8
pub const block_count = 5

// These rows of each block have a cart. They're never adjacent, so there's always a way through.
const cart_rows = [3, 6]
const clear_rows = 2  // Each block begins with this many empty rows, as room for a figure.

pub table Ground | symbol: Str | is_open: Bool {
  cobbles        | "."         | true
  puddle         | "~"         | true
  lettuce        | "*"         | true
  cart           | "#"         | false
  crowd          | "|"         | false
}

// A troupe keeps a copy for each turn, and those share their props until a lettuce is taken.
pub type Street { props: Frozen<Map<Spot, Ground>> }

// Returns a street of cobbles, apart from `props`.
pub fn Street.new(take props: Map<Spot, Ground>) -> Street { Street { props: Frozen.of(props) } }

// Returns a random street, with longer carts and more puddles as it goes on.
pub fn lay(edit rng: random.Rng) -> Street {
  var props = Map<Spot, Ground>()
  for block in 0..block_count {
    first_row = block * block_length
    cart_length = 3 + block / 2
    for row in cart_rows {
      west_end = rng.below(width - cart_length + 1)
      for x in west_end..west_end + cart_length { props[Spot { x, y: first_row + row }] = :cart }
    }

    var free = List<Spot>()
    for y in first_row + clear_rows..first_row + block_length {
      for x in 0..width {
        if not props.has(Spot { x, y }) { free.push(Spot { x, y }) }
      }
    }

    for i, spot in rng.sample(free, 4 + block) {
      props[spot] = if i == 0 { :lettuce } else { :puddle }
    }
  }

  Street(props)
}

pub fn Street.ground(self, spot: Spot) -> Ground {
  if 0 <= spot.x < width { @props.get(spot) else :cobbles } else { :crowd }
}

// Returns whether there was a lettuce to take.
pub fn Street.take_lettuce(edit self, spot: Spot) -> Bool {
  claim result == ((old self).ground(spot) is :lettuce)
  claim every other: Spot {
    @ground(other) == if result and other == spot { :cobbles } else { (old self).ground(other) }
  }

  if @ground(spot) is not :lettuce { return false }
  @props.edit_value(props => { props[spot] = :cobbles })
  true
}
