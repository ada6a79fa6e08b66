import random
import ./crowd { Crowd }
import ./figure { Figure }
import ./cue { Cue }
import ./grid { Step }
import ./helpers { parade_on, play }
import ./parade { Move }

const trio: List<Text> = ["ann", "bob", "cy"]

test "the head's screen shows the road ahead, and none of it behind" {
  var parade =
    parade_on(3, [(2, 3, :cart), (3, 3, :cart), (6, 5, :lettuce), (0, 2, :puddle), (1, 0, :cart)])
  play(edit parade, "nnn exx nnn")
  expect turn(view.of(parade, 0), trio) == """

    == Turn 4 of 100, block 1 of 5, applause 0 ==
    You stepped north.
      | . . . . . . . |   @ you, dancer 1 of 3, on cobbles
      + . . . . . . . +   B behind: bob, 1 south and 1 west
      | . . . . . . . |   # cart, ~ puddle, * lettuce, o dancer, + next block
      | . . . . . . . |
      | . . . . . . * |   This crowd wishes for: wave
      | . . . . . . . |     .  2  .  4
      | . . # # . . . |     1  .  3  .
      | ~ . . . @ . . |
      |       B ? ?   |
      |         ?     |
    {prompt}

    """
}

test "another dancer's screen shows neighbors, cues and the ground underfoot" {
  var parade = parade_on(3, [(4, -1, :puddle), (3, 2, :cart)])
  parade.play_turn([
    Move { step: :stay, cue: Cue { way: :back, words: "cart soon" } },
    Move { step: :east },
    Move { step: :stay, cue: Cue { way: :forward, words: "ready" } },
  ])

  expect turn(view.of(parade, 1), trio) == """

    == Turn 2 of 100, block 1 of 5, applause 1 ==
    You stepped east.
    Splash! Someone has soaked the front row. (-2)
    The crowd applauds your arch! (+3)
          ?       @ you, dancer 2 of 3, in a puddle
        A ? ?     A ahead: ann, 1 north and 1 west
      ? ? @ ? ?   B behind: cy, 1 south and 1 west
        B ? ?
          ?
    Cue from ahead: cart soon
    Cue from behind: ready
    {prompt}

    """
}

test "every wish fits beside the road, in 80 columns" {
  parade = Parade(3, street.Street(Map()), [Crowd(each(Figure.all))])
  text = turn(view.of(parade, 0), List.filled(3, "a".repeat(16)))
  expect text.lines().all(line => line.size <= 80)
}

test "the head is told once the wish has been granted" {
  var parade = parade_on(4)
  play(edit parade, "exex")
  expect turn(view.of(parade, 0), trio).contains("This crowd has seen its wave.\n")
}

test "the finale greets a dragon that reached the end" {
  var parade = parade_on(3)
  play(edit parade, "n ".repeat(40))
  expect finale(parade).starts_with("""

    == The parade is over, after 40 turns ==
    Firecrackers! The dragon has reached the end of the street! (+20)
      1

    """)
}

expect [49, 50, 99, 100, 159, 160].map(applause => verdict(applause).first_bytes(7))
  == ["Somebod", "The chi", "The chi", "The str", "The str", "They'll"]

test "each dancer is told what stopped their step" {
  var parade = parade_on(3, [(6, 1, :cart)])
  play(edit parade, "eee eee eee nen")
  expect List.filled_by(3, place => copy turn(view.of(parade, place), trio).lines()[2]) == [
    "You ran into the cart.",
    "You ran into the crowd.",
    "Your step was canceled: the cloth or another dancer held you back.",
  ]
}

// Reads the road off the head's screen, and compares it with the parade itself, not with a view.
fn expect_true_road(parade: Parade, text: Str) {
  rows = text.lines().filter(line => line.starts_with("  | ") or line.starts_with("  + "))
  for ahead, row in rows[..8].reversed() {
    y = parade.body[0].y + ahead
    edge = if y == 8 * (parade.blocks_done + 1) { "+" } else { "|" }
    squares = List.filled_by(7, x => match parade.body.find(Spot { x, y }) {
      none => parade.street.ground(Spot { x, y }).symbol
      some(0) => "@"
      some(1) => "B"
      some(_) => "o"
    })

    expect row.starts_with("  {edge} {squares.join(" ")} {edge}")
  }

  Crowd { wish, seen } = parade.crowds[parade.blocks_done]
  expect text.contains("This crowd has seen its {wish.name}.\n") == seen.has(wish)
  expect text.contains("This crowd wishes for: {wish.name}\n") == not seen.has(wish)
}

// The head mostly goes north, but wanders enough to get behind its own body.
test "all the way up a street, screens show the road and the ground as they are" (seed: Int) {
  var parade = parade.from_seed(4, seed), rng = random.new(seed)
  while not parade.is_over() {
    names: List<Text> = List.filled(parade.body.size, "ann")
    expect_true_road(parade, turn(view.of(parade, 0), names))
    for place, spot in parade.body {
      expect turn(view.of(parade, place), names).contains(" {parade.street.ground(spot).name}\n")
    }

    goes_north = parade.street.ground(parade.body[0].after(:north)).is_open and rng.chance(0.8)
    play(edit parade, if goes_north { "n" } else { Step.all[rng.below(4)].key })
  }
}
