import ./helpers { spots }
import ./street { Ground }

fn empty() -> Street { Street(Map()) }

test "an apprentice follows, unless a cue from ahead begins with a step" {
  body = spots([(3, 1), (3, 0)])
  expect step(empty(), body, 1, Heard {}) == :north
  expect step(empty(), body, 1, Heard { from_ahead: "West now" }) == :west
  expect step(empty(), body, 1, Heard { from_ahead: "x" }) == :stay
  expect step(empty(), body, 1, Heard { from_ahead: "wave", from_behind: "e" }) == :north
  expect step(empty(), body, 0, Heard {}) == :stay
}

test "an apprentice goes around a corner by the better square" {
  body = spots([(4, 1), (3, 0)])
  bad: Ground = each(:cart, :puddle)
  expect step(Street(Map.of_pairs([(Spot { x: 3, y: 1 }, bad)])), body, 1, Heard {}) == :east
  expect step(Street(Map.of_pairs([(Spot { x: 4, y: 0 }, bad)])), body, 1, Heard {}) == :north
  expect step(empty(), body + spots([(3, 1)]), 1, Heard {}) == :east
}

expect relay(Heard {}) is none
expect relay(Heard { from_behind: "wait" }) == Cue { way: :forward, words: "wait" }
expect relay(Heard { from_ahead: "go", from_behind: "wait" }) == Cue { way: :back, words: "go" }
