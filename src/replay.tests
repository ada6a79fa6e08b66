import ./helpers { history_of, parade_on }

test "a replay has the street, the new legs, each step and the crowd's reactions" {
  opening = parade_on(3, [(3, 8, :lettuce), (4, 6, :puddle), (0, 11, :cart), (6, 4, :lettuce)])
  expect of(history_of(opening, "nnn ".repeat(7) + "xxe nnn"), 9) == """
    == Replay of turn 9 of 100, applause 3 ==
    |  #  .  .  .  .  .  .  |
    |  .  .  .  .  .  .  .  |
    |  .  .  .  .  .  .  .  |
    |  .  .  .  1  .  .  .  |
    |  .  .  .  2  .  .  .  |
    |  .  .  .  .  3  .  .  |
    |  .  .  .  .  4  .  .  |
    |  .  .  .  .  .  .  *  |
    1 an apprentice: stepped north onto a lettuce
    2 an apprentice: stepped north
    3 an apprentice: stepped north into a puddle
    The dragon snaps up a lucky lettuce! (+5)
    Splash! Someone has soaked the front row. (-2)

    """
}

// Returns what each place that danced did, without its number or its name.
fn steps_in(text: Str) -> List<Text> {
  text.lines().filter_map(line => line.cut_text(": ").1.map(step => copy step))
}

test "a step that didn't happen says which way it was tried, and what stopped it" {
  history = history_of(parade_on(3, [(6, 1, :cart)]), "eee eee eee nen")
  expect steps_in(of(history, 4))
    == ["tried north, hit the cart", "tried east, hit the crowd", "tried north, canceled"]
}

test "only the step that takes a lettuce is onto it, and standing in a puddle isn't a step" {
  history = history_of(parade_on(3, [(3, 1, :lettuce), (3, 2, :puddle)]), "nnn nnn xxx")
  expect steps_in(of(history, 1))[0] == "stepped north onto a lettuce"
  expect steps_in(of(history, 2))[..2] == ["stepped north into a puddle", "stepped north"]
  expect steps_in(of(history, 3))[0] == "stood still"
}

test "a lettuce is drawn until it's taken" {
  history = history_of(parade_on(3, [(4, 0, :lettuce)]), "xxx exx wxx")
  expect [1, 2, 3].map(number => of(history, number).contains("*")) == [true, false, false]
}

test "the rows go by the northmost and southmost dancers, who needn't be the head and the tail" {
  history = history_of(parade_on(4), "exxw snxn xxxn")
  expect of(history, 3).lines()[1..8] == [
    "|  .  .  .  .  .  .  .  |",
    "|  .  .  .  .  .  .  .  |",
    "|  .  .  .  .  .  .  .  |",
    "|  .  .  .  2  .  .  .  |",
    "|  .  .  4  .  1  .  .  |",
    "|  .  .  .  3  .  .  .  |",
    "|  .  .  .  .  .  .  .  |",
  ]
}
