import ./helpers { parade_on, play, spots }

test "a cart stops the head, and the head stops those who follow" {
  var parade = parade_on(3, [(3, 1, :cart)])
  play(edit parade, "nnn")
  expect parade.body == spots([(3, 0), (3, -1), (3, -2)])
  expect parade.outcomes == [:ran_into(:cart), :held_back, :held_back]
}

test "a step into a cart or the crowd doesn't hold back steps that fit" {
  var parade = parade_on(3, [(5, 1, :cart)])
  parade.body = spots([(5, 0), (6, -1), (6, -2)])
  play(edit parade, "nes")
  expect parade.body == spots([(5, 0), (6, -1), (6, -3)])
  expect parade.outcomes == [:ran_into(:cart), :ran_into(:crowd), :took(:south)]
}

test "a lettuce is taken once, and a puddle splashes for each step into it" {
  var parade = parade_on(3, [(3, 1, :lettuce), (3, 2, :puddle)])
  play(edit parade, "nnn nnn")
  expect parade.applause == 5 - 2
  play(edit parade, "xxx nxx")
  expect parade.applause == 3
  play(edit parade, "nnn")
  expect parade.reactions == [:splash]
}

test "every dancer's step splashes or takes a lettuce, unless it's canceled" {
  var parade = parade_on(12, [(4, 0, :lettuce), (4, -10, :puddle), (4, -11, :puddle)])
  play(edit parade, "exxxxxxxxxee")
  expect parade.reactions == [:lettuce, :splash, :splash]
  play(edit parade, "xxxxxxxxxxen")
  expect parade.outcomes[10..] == [:held_back, :held_back]
  expect (parade.reactions, parade.applause) == ([], 1)
}

test "a block adds one pair of legs, however often the head crosses its end" {
  var parade = parade_on(3)
  play(edit parade, "nnn ".repeat(7))
  expect parade.body.size == 3
  play(edit parade, "nnn")
  expect parade.body == spots([(3, 8), (3, 7), (3, 6), (3, 5)])
  play(edit parade, "ssss nnn ssss nnn")
  expect parade.body.size == 4 and parade.body[0].y == 8
}

test "new legs wait while there's no room by the tail" {
  var walls = List<(Int, Int, Ground)>()
  for y in 0..9 { walls.extend([1, 2, 4, 5].map(x => (x, y, Ground.cart))) }
  var parade = parade_on(3, walls + [(3, 5, :cart), (3, 4, :cart)])
  parade.body = spots([(3, 8), (3, 7), (3, 6)])
  play(edit parade, "xxx")
  expect (parade.blocks_done, parade.body.size) == (1, 3)
  play(edit parade, "nnn")
  expect parade.body == spots([(3, 9), (3, 8), (3, 7), (3, 6)])
}

test "a figure earns applause again in the next block" {
  var parade = parade_on(3)
  play(edit parade, "xex xwx xwx xex")
  expect parade.applause == 3
  play(edit parade, "nnn ".repeat(8) + "xexx")
  expect parade.applause == 6
}

test "a figure counts wherever it is along a dragon of twelve" {
  figure = each(Figure.all)
  var parade = parade_on(12), body = figure.shape()
  for _ in 0..each(0..=12 - body.size) { add_legs(edit body) }
  body.reverse()
  while body.size < 12 { add_legs(edit body) }
  parade.body = body
  play(edit parade, "x".repeat(12))
  expect parade.reactions.has(if figure is :wave { :wish(figure) } else { :figure(figure) })
}

fn add_legs(edit body: List<Spot>) {
  body.push(room_by_tail(Street(Map()), body) else panic("an empty street has room"))
}

test "a figure that's made as a block ends counts for that block's crowd" {
  var parade = parade_on(3)
  parade.crowds[0] = Crowd(:arch)
  parade.body = spots([(3, 7), (4, 7), (3, 6)])
  play(edit parade, "nxx")
  expect (parade.blocks_done, parade.reactions) == (1, [:wish(:arch)])
  play(edit parade, "xxxx")
  expect parade.reactions == [:figure(:arch)]
}

test "a figure that needs the new legs doesn't count until they've danced a turn" {
  // Carts leave the new legs only one square next to the tail, and it closes a coil.
  var parade = parade_on(3, [(4, 6, :cart), (5, 7, :cart)])
  parade.body = spots([(3, 7), (4, 8), (4, 7)])
  play(edit parade, "nxx")
  expect parade.body == spots([(3, 8), (4, 8), (4, 7), (3, 7)])
  expect parade.reactions == []
  play(edit parade, "xxxx")
  expect parade.reactions == [:figure(:coil)]
}

test "the parade ends at the end of the street, or after 100 turns" {
  var quick = parade_on(8), slow = parade_on(3)
  play(edit quick, "n ".repeat(39))
  play(edit slow, "x ".repeat(99))
  expect not quick.is_over() and not slow.is_over()
  play(edit quick, "n")
  play(edit slow, "x")
  expect quick.is_over() and slow.is_over()
  expect (quick.body.size, quick.applause, slow.applause) == (13, 20, 0)
}

test "a cue takes a turn for each apprentice that it passes" {
  var parade = parade_on(5)
  parade.play_turn([
    Move { step: :stay, cue: Cue { way: :back, words: "hi" } },
    none,
    none,
    none,
    none,
  ])
  for place in 1..=5 {
    expect parade.heard
      == List.filled_by(5, i => if i == place { Heard { from_ahead: "hi" } } else { Heard {} })
    play(edit parade, "x")
  }
}

test "three friends can cue three apprentices into a tide" {
  var parade = parade_on(6)
  turns: List<(Step, Text)> = [(:stay, "x"), (:stay, "e"), (:stay, "w"), (:east, "done")]
  for (step, words) in turns {
    third = Move { step, cue: Cue { way: :back, words } }
    parade.play_turn([Move { step }, Move { step: :stay }, third, none, none, none])
  }

  expect parade.reactions.has(:figure(:tide))
}

type FirstSize = Int where 3 <= it <= 8

// Dancers mostly follow a head that mostly heads north, so that many of these parades go far.
test "in a whole parade, nobody jumps or stands on a cart, and the dragon keeps growing" (
  seed: Int,
  size: FirstSize,
) {
  var parade = from_seed(size, seed), rng = random.new(seed), farthest_row = 0
  while not parade.is_over() {
    before = copy parade.body
    is_head_free = parade.street.ground(before[0].after(:north)).is_open
    parade.play_turn(List.filled_by(before.size, place => {
      if place == 0 and is_head_free and rng.chance(0.9) { return Move { step: :north } }
      if place == 0 or rng.chance(0.05) { Move { step: Step.all[rng.below(5)] } } else { none }
    }))

    farthest_row = max(farthest_row, parade.body[0].y)
    expect parade.body.size + parade.waiting_for_room == size + farthest_row / 8
    expect parade.waiting_for_room == 0 or room_by_tail(parade.street, parade.body) is none
    expect parade.body.all(spot => parade.street.ground(spot).is_open)
    for place, spot in before { expect parade.body[place].distance(spot) <= 1 }
  }
}

test "a step in any direction splashes in a puddle, or takes a lettuce" (seed: Int) {
  var rng = random.new(seed), props = List<(Int, Int, Ground)>()
  for y in -9..9 {
    for x in 0..7 {
      props.push((x, y, Ground.all.filter(each => each.is_open)[rng.below(3)]))
    }
  }

  var parade = parade_on(4, props)
  for _ in 0..30 {
    before = copy parade
    play(edit parade, List.filled_by(3, _ => Step.all[rng.below(5)].key).join(""))
    var trodden = List<Ground>()
    for place, stood in before.body {
      if parade.body[place] != stood { trodden.push(before.street.ground(parade.body[place])) }
    }

    expect parade.reactions.count(each => each is :splash) == trodden.count(each => each is :puddle)
    expect parade.reactions.count(each => each is :lettuce)
      == trodden.count(each => each is :lettuce)
  }
}
