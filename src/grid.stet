// Squares of the street, and steps between them.

// x grows to the east, and y grows to the north, which is the way that the parade goes.
pub data Spot { x: Int, y: Int }

pub table Step | key: Str | x: Int | y: Int {
  north        | "n"      | 0      | 1
  east         | "e"      | 1      | 0
  south        | "s"      | 0      | -1
  west         | "w"      | -1     | 0
  stay         | "x"      | 0      | 0
}

pub fn Spot.after(self, step: Step) -> Spot {
  claim result.distance(self) == if step is :stay { 0 } else { 1 }
  claim result.x - @x == Int(step is :east) - Int(step is :west)
  claim result.y - @y == Int(step is :north) - Int(step is :south)

  Spot { x: @x + step.x, y: @y + step.y }
}

// Returns how many steps it takes to walk from one square to the other.
pub fn Spot.distance(self, other: Spot) -> Int { (@x - other.x).abs() + (@y - other.y).abs() }

// Returns how far east and north of `origin` this square is.
pub fn Spot.seen_from(self, origin: Spot) -> Spot { Spot { x: @x - origin.x, y: @y - origin.y } }

// Reads a step's name or its key, in either case.
pub fn step_named(word: Str) -> Step? {
  Step.all.first_where(
    step => word.equals_no_case_ascii(step.name) or word.equals_no_case_ascii(step.key)
  )
}
