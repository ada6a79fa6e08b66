import ./helpers { history_of, parade_on }

test "a recap names a turn once, and counts apprentices' steps but not a step into a cart" {
  opening = parade_on(3, [
    (3, 1, :cart),
    (4, 0, :puddle),
    (4, -1, :puddle),
    (4, 1, :lettuce),
    (4, 4, :cart),
  ])

  // From turn 4 on, apprentices dance behind the head.
  expect of(history_of(opening, "nxx eee nnn n n x")) == """
    == Recap of 100 turns, applause 0 ==
    Block 1 wished for wave: missed.
    Figures: none.
    Turns with a lettuce: 3.
    Turns with a splash: 2, 3, 4.
    Turns with a canceled step: 6.

    """
}

test "a wish is granted in its own block, and one turn's figures are in the order of the list" {
  turns = "exex wxwx {"nnnn ".repeat(16)} exexxx"
  expect of(history_of(parade_on(4), turns)).lines()[1..5] == [
    "Block 1 wished for wave: granted in turn 1.",
    "Block 2 wished for wave: missed.",
    "Block 3 wished for wave: granted in turn 19.",
    "Figures: arch in turn 1, wave in turn 1, arch in turn 19, wave in turn 19.",
  ]
}

test "a block is listed once the head has reached it, even in the last turn or only for a while" {
  turns = each("xxx ".repeat(92) + "nnn ".repeat(8), "nnn ".repeat(8) + "ssss")
  expect of(history_of(parade_on(3), turns)).count("Block ") == 2
}

test "a dragon that reached the end has five blocks" {
  text = of(history_of(parade_on(3), "n ".repeat(40)))
  expect text.starts_with("== Recap of 40 turns, applause 20 ==\n") and text.count("Block ") == 5
}
