import ./grid { Step }
import ./helpers { spots }

fn dance(body: [Spot], steps: [Step]) -> List<Spot> {
  settle(body, List.filled_by(body.size, i => body[i].after(steps[i])))
}

test "a dancer may step onto a square that another is leaving, or trade squares" {
  body = spots([(0, 2), (0, 1), (0, 0)])
  expect dance(body, [:north, :north, :north]) == spots([(0, 3), (0, 2), (0, 1)])
  expect dance(body, [:south, :north, :stay]) == spots([(0, 1), (0, 2), (0, 0)])
}

test "neighbors who pull apart are both stopped, though either step alone would fit" {
  body = spots([(0, 2), (0, 1), (0, 0)])
  expect dance(body, [:east, :west, :west]) == spots([(0, 2), (0, 1), (-1, 0)])
}

test "a tail that stands still holds back a whole taut dragon" {
  body = spots([(0, 6), (0, 4), (0, 2), (0, 0)])
  expect dance(body, [:north, :north, :north, :stay]) == body
}

test "two who want one square both stay, and so does whoever was following" {
  body = spots([(0, 2), (0, 0), (0, -1)])
  expect dance(body, [:south, :north, :north]) == body
}

// The rules as README.md gives them, with a set of stopped dancers that grows pair by pair.
fn model(body: [Spot], steps: [Step]) -> List<Spot> {
  var stopped = Set<Int>(), now = List<Spot>()
  for _ in 0..=body.size {
    now = List.filled_by(
      body.size,
      i => body[i].after(if stopped.has(i) { :stay } else { steps[i] }),
    )
    for i, a in now {
      for j, b in now[..i] {
        gap = (a.x - b.x).abs() + (a.y - b.y).abs()
        if gap == 0 or (i == j + 1 and gap > 2) { stopped.extend([i, j]) }
      }
    }
  }

  now
}

test "any dance agrees with the model, from either end of the dragon" (turns: List<[Step; 6]>) {
  var body = spots([(0, 0), (0, 1), (1, 2), (3, 2), (3, 1), (2, 1)])
  for steps in turns {
    next = dance(body, steps)
    expect next == model(body, steps)
    expect next.reversed() == dance(body.reversed(), steps.reversed())
    body = next
  }
}
