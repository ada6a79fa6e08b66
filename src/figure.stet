// The figures that the crowd applauds, and how to find them in a dragon's body.
import ./grid { Spot }

pub table Figure | applause: Int {
  banner         | 2
  arch           | 3
  coil           | 4
  wave           | 6
  pearl          | 8
  stairs         | 5
  tide           | 12
  spiral         | 12
}

// Returns where a run of neighbors stands, in one of the figure's orientations.
pub fn Figure.shape(self) -> List<Spot> {
  pairs: List<(Int, Int)> = match self {
    :banner => [(0, 0), (2, 0), (4, 0)]
    :arch => [(0, 0), (1, 1), (2, 0)]
    :coil => [(0, 0), (0, 1), (1, 1), (1, 0)]
    :wave => [(0, 0), (1, 1), (2, 0), (3, 1)]
    :pearl => [(0, 1), (1, 2), (2, 1), (1, 0)]
    :stairs => [(0, 0), (1, 0), (1, 1), (2, 1), (2, 2)]
    :tide => [(0, 0), (1, 1), (2, 0), (3, 1), (4, 0), (5, 1)]
    :spiral => [(1, 1), (1, 0), (0, 0), (0, 1), (0, 2), (1, 2), (2, 2)]
  }

  pairs.map(((x, y)) => Spot { x, y })
}

// The eight ways to rotate or reflect a square grid.
pub table Symmetry | swaps_axes: Bool | flips_x: Bool | flips_y: Bool {
  same             | false            | false         | false
  quarter_turn     | true             | true          | false
  half_turn        | false            | true          | true
  quarter_back     | true             | false         | true
  mirror_x         | false            | true          | false
  mirror_y         | false            | false         | true
  diagonal         | true             | false         | false
  other_diagonal   | true             | true          | true
}

pub fn Symmetry.apply(self, spot: Spot) -> Spot {
  (x, y) = if @swaps_axes { (spot.y, spot.x) } else { (spot.x, spot.y) }
  Spot { x: if @flips_x { -x } else { x }, y: if @flips_y { -y } else { y } }
}

// Whether some run of neighbors makes the figure, counting from either end of the run.
pub fn Figure.is_in(self, body: [Spot]) -> Bool {
  claim result == (holds_shape(body, @shape()) or holds_shape(body, @shape().reversed()))

  shape = @shape()
  has_shape(body, shape) or has_shape(body, shape.reversed())
}

// Whether the dancers from `start` on stand in `shape`, once it's turned and moved to the first.
pub spec fn stands_in(body: [Spot], start: Int, shape: [Spot], symmetry: Symmetry) -> Bool {
  0 <= start <= body.size - shape.size and every i in 0..shape.size {
    body[start + i].x - body[start].x == turned_x(symmetry, shape[i]) - turned_x(symmetry, shape[0])
      and body[start + i].y - body[start].y
        == turned_y(symmetry, shape[i]) - turned_y(symmetry, shape[0])
  }
}

// The symmetries again, written out for claims.
pub spec fn turned_x(symmetry: Symmetry, spot: Spot) -> Int {
  match symmetry {
    :same | :mirror_y => spot.x
    :half_turn | :mirror_x => -spot.x
    :quarter_back | :diagonal => spot.y
    :quarter_turn | :other_diagonal => -spot.y
  }
}

pub spec fn turned_y(symmetry: Symmetry, spot: Spot) -> Int {
  match symmetry {
    :same | :mirror_x => spot.y
    :half_turn | :mirror_y => -spot.y
    :quarter_turn | :diagonal => spot.x
    :quarter_back | :other_diagonal => -spot.x
  }
}

pub spec fn holds_shape(body: [Spot], shape: [Spot]) -> Bool {
  any start in 0..=body.size {
    any symmetry: Symmetry { stands_in(body, start, shape, symmetry) }
  }
}

fn has_shape(body: [Spot], shape: [Spot]) -> Bool {
  claim result == holds_shape(body, shape)

  for start in 0..body.size - shape.size + 1 {
    if Symmetry.all.any(symmetry => matches(body, start, shape, symmetry)) { return true }
  }

  false
}

fn matches(body: [Spot], start: Int, shape: [Spot], symmetry: Symmetry) -> Bool {
  require 0 <= start <= body.size - shape.size
  claim result == stands_in(body, start, shape, symmetry)

  for i, spot in shape {
    if body[start + i].seen_from(body[start]) != symmetry.apply(spot.seen_from(shape[0])) {
      return false
    }
  }

  true
}

// A dragon that's rotated or reflected, and then moved, still makes the figures that it made.
pub proof fn turning_keeps_figures(
  figure: Figure,
  body: [Spot],
  moved: [Spot],
  turn: Symmetry,
  shift: Spot,
) {
  require is_image(body, moved, turn, shift)
  claim if figure.is_in(body) { figure.is_in(moved) }

  turning_keeps_shape(figure.shape(), body, moved, turn, shift)

  // A figure also counts from its other end.
  turning_keeps_shape(figure.shape().reversed(), body, moved, turn, shift)
}

pub spec fn is_image(body: [Spot], moved: [Spot], turn: Symmetry, shift: Spot) -> Bool {
  moved.size == body.size and every i in 0..body.size {
    moved[i].x == turned_x(turn, body[i]) + shift.x
      and moved[i].y == turned_y(turn, body[i]) + shift.y
  }
}

proof fn turning_keeps_shape(
  shape: [Spot],
  body: [Spot],
  moved: [Spot],
  turn: Symmetry,
  shift: Spot,
) {
  require is_image(body, moved, turn, shift)
  claim if holds_shape(body, shape) { holds_shape(moved, shape) }

  prove every start in 0..=body.size {
    every first: Symmetry {
      if stands_in(body, start, shape, first) {
        stands_in(moved, start, shape, composed(first, turn))
      }
    }
  }
}

// The one symmetry that does what `first` and then `second` do.
spec fn composed(first: Symmetry, second: Symmetry) -> Symmetry {
  flips_x = second.flips_x != if second.swaps_axes { first.flips_y } else { first.flips_x }
  flips_y = second.flips_y != if second.swaps_axes { first.flips_x } else { first.flips_y }
  match (first.swaps_axes != second.swaps_axes, flips_x, flips_y) {
    (false, false, false) => :same
    (true, true, false) => :quarter_turn
    (false, true, true) => :half_turn
    (true, false, true) => :quarter_back
    (false, true, false) => :mirror_x
    (false, false, true) => :mirror_y
    (true, false, false) => :diagonal
    (true, true, true) => :other_diagonal
  }
}
