test "a crowd applauds each figure once, and its wish three times as loudly" {
  var crowd = Crowd(:wave)
  reactions = crowd.watch(Figure.wave.shape())
  expect reactions == [:figure(:arch), :wish(:wave)]
  expect tally(10, reactions) == 10 + 3 + 18
  expect crowd.watch(Figure.wave.shape()) == []
  expect crowd.watch(Figure.coil.shape()) == [:figure(:coil)]
}

expect tally(5, [:splash, :lettuce]) == 8
expect tally(1, [:splash]) == 0

test "the crowds wish for five different figures that the dragon can make" (seed: Int) {
  var rng = random.new(seed)
  for first_size in 3..=8 {
    wishes = gather(first_size, edit rng).map(crowd => crowd.wish)
    expect Set.of(wishes).size == 5
    for block, wish in wishes { expect wish.shape().size <= first_size + block }
  }
}
