// The other tests of figures take their shapes from the code, so this one writes them out.
test "each figure has its own shape and applause" {
  expect figures().ends_with("""
    banner: 2
      1  .  2  .  3
    arch: 3
      .  2  .
      1  .  3
    coil: 4
      2  3
      1  4
    wave: 6
      .  2  .  4
      1  .  3  .
    pearl: 8
      .  2  .
      1  .  3
      .  4  .
    stairs: 5
      .  .  5
      .  3  4
      1  2  .
    tide: 12
      .  2  .  4  .  6
      1  .  3  .  5  .
    spiral: 12
      5  6  7
      4  1  .
      3  2  .

    """)
}

test "help lists the commands for after a parade" {
  expect rules().contains("\n  {each("recap", "replay N", "again")}  ")
}

expect rules().contains("\n  say WORDS  ")
