import ./helpers { spots }
import ./street { Ground }

fn empty() -> Street { Street(Map()) }

test "an apprentice follows, unless a cue from ahead begins with a step" {
  body = spots([(3, 1), (3, 0)])
  expect step(empty(), body, 1, Heard {}) == :north
  expect step(empty(), body, 1, Heard { from_ahead: "West now" }) == :west
  expect step(empty(), body, 1, Heard { from_ahead: "x" }) == :stay
  expect step(empty(), body, 1, Heard { from_ahead: "wave", from_behind: "e" }) == :north
  expect step(empty(), body, 0, Heard {}) == :stay
}

table Mark    | text: Str {
  comma       | ","
  period      | "."
  semicolon   | ";"
  colon       | ":"
  exclamation | "!"
}

test "any step's name with any run of marks is an order, and is passed on as typed" (
  ordered: Step,
  marks: List<Mark>,
) {
  name = each(ordered.key, ordered.name)
  run = marks.map(mark => mark.text).join("")
  words = "{each(name.lower_ascii(), name.upper_ascii())}{run}{each("", " then w")}"
  heard = Heard { from_ahead: words }

  // Left to itself, one of these apprentices would go north and the other south.
  expect step(empty(), spots([(3, each(1, -1)), (3, 0)]), 1, heard) == ordered
  expect relay(heard) == Cue { way: :back, words }
}

test "a first word with anything else beside a step's name is no order" (
  named: Step,
  mark: Mark,
  other: Char,
) {
  name = each(named.key, named.name)
  expect ordered_step("{mark.text}{name}") is none and ordered_step("{mark.text} {name}") is none
  if not other.is_space() and other is not ',' | '.' | ';' | ':' | '!' {
    expect ordered_step("{name}{each("", mark.text)}{other}{each("", mark.text)}") is none
  }
}

test "an apprentice goes around a corner by the better square" {
  body = spots([(4, 1), (3, 0)])
  bad: Ground = each(:cart, :puddle)
  expect step(Street(Map.of_pairs([(Spot { x: 3, y: 1 }, bad)])), body, 1, Heard {}) == :east
  expect step(Street(Map.of_pairs([(Spot { x: 4, y: 0 }, bad)])), body, 1, Heard {}) == :north
  expect step(empty(), body + spots([(3, 1)]), 1, Heard {}) == :east
}

expect relay(Heard {}) is none
expect relay(Heard { from_behind: "wait" }) == Cue { way: :forward, words: "wait" }
expect relay(Heard { from_ahead: "go", from_behind: "wait" }) == Cue { way: :back, words: "go" }
