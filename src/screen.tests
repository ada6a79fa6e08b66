import ./crowd { Crowd }
import ./figure { Figure }
import ./cue { Cue }
import ./helpers { parade_on, play }
import ./parade { Move }

const trio: List<Text> = ["ann", "bob", "cy"]

test "the head's screen shows the road ahead, and none of it behind" {
  var show =
    parade_on(3, [(2, 3, :cart), (3, 3, :cart), (6, 5, :lettuce), (0, 2, :puddle), (1, 0, :cart)])
  play(edit show, "nnn exx nnn")
  expect turn(view.of(show, 0), trio) == """

    == Turn 4 of 100, block 1 of 5, applause 0 ==
    You stepped north.
      | . . . . . . . |   @ you, dancer 1 of 3, on cobbles
      + . . . . . . . +   B behind: bob, 1 south and 1 west
      | . . . . . . . |   # cart, ~ puddle, * lettuce, o dancer, + next block
      | . . . . . . . |
      | . . . . . . * |   This crowd wishes for: wave
      | . . . . . . . |     .  2  .  4
      | . . # # . . . |     1  .  3  .
      | ~ . . . @ . . |
      |       B ? ?   |
      |         ?     |
    {prompt}

    """
}

test "another dancer's screen shows neighbors, cues and the ground underfoot" {
  var show = parade_on(3, [(4, -1, :puddle), (3, 2, :cart)])
  show.play_turn([
    Move { step: :stay, cue: Cue { way: :back, words: "cart soon" } },
    Move { step: :east },
    Move { step: :stay, cue: Cue { way: :forward, words: "ready" } },
  ])

  expect turn(view.of(show, 1), trio) == """

    == Turn 2 of 100, block 1 of 5, applause 1 ==
    You stepped east.
    Splash! Someone has soaked the front row. (-2)
    The crowd applauds your arch! (+3)
          ?       @ you, dancer 2 of 3, in a puddle
        A ? ?     A ahead: ann, 1 north and 1 west
      ? ? @ ? ?   B behind: cy, 1 south and 1 west
        B ? ?
          ?
    Cue from ahead: cart soon
    Cue from behind: ready
    {prompt}

    """
}

test "every wish fits beside the road, in 80 columns" {
  show = Parade(3, street.Street(Map()), [Crowd(each(Figure.all))])
  text = turn(view.of(show, 0), List.filled(3, "a".repeat(16)))
  expect text.lines().all(line => line.size <= 80)
}

test "the head is told once the wish has been granted" {
  var show = parade_on(4)
  play(edit show, "exex")
  expect turn(view.of(show, 0), trio).contains("This crowd has seen its wave.\n")
}

test "the finale greets a dragon that reached the end" {
  var show = parade_on(3)
  play(edit show, "n ".repeat(40))
  expect finale(show).starts_with("""

    == The parade is over, after 40 turns ==
    Firecrackers! The dragon has reached the end of the street! (+20)
      1

    """)
}

expect [49, 50, 99, 100, 159, 160].map(applause => verdict(applause).first_bytes(7))
  == ["Somebod", "The chi", "The chi", "The str", "The str", "They'll"]
