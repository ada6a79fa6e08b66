import random
import ../helpers

test "when the last to choose leaves, an apprentice dances and the turn is played" {
  var troupe = started("ann bob cy")
  _ = troupe.type_line("ann", "n") + troupe.type_line("cy", "n")
  expect told(troupe.leave("bob"), "cy").contains("A ahead: an apprentice, 1 north")
}

test "when the head leaves, the foremost friend takes it and chooses again" {
  var troupe = started("ann bob cy")
  _ = troupe.type_line("bob", "e") + troupe.type_line("cy", "x")
  notices = troupe.leave("ann")
  expect told(notices, "bob").contains("@ you, dancer 1 of 3")
  expect told(notices, "cy").ends_with("* bob takes over the head.\n")
  expect told(troupe.type_line("bob", "n"), "cy").contains("== Turn 2")
}

test "the head goes to the foremost friend, and not to whoever joined first" {
  var troupe = started("ann bob cy")
  _ = troupe.leave("bob") + troupe.join("dee") + troupe.leave("ann")
  expect troupe.lineup.names_by_place(3) == ["dee", "an apprentice", "cy"]
}

test "a friend who takes over the head isn't told the old head's step as their own" {
  var troupe = started("ann bob cy")
  _ = troupe.type_line("ann", "e") + troupe.type_line("bob", "x") + troupe.type_line("cy", "x")
  expect not told(troupe.leave("ann"), "bob").contains("You stepped east.")
  expect not told(troupe.type_line("bob", "look"), "bob").contains("You stepped east.")
  _ = troupe.type_line("bob", "n")
  expect told(troupe.type_line("cy", "n"), "bob").contains("You stepped north.")
}

test "a friend who comes back takes over from the apprentice" {
  var troupe = started("ann bob cy")
  _ = troupe.leave("bob")
  expect told(troupe.join("bob"), "bob").contains("@ you, dancer 2 of 3")
}

test "a latecomer sees nothing until the dragon grows, and then gets the new legs" {
  var troupe = started("ann bob cy"), notices = List<Notice>()
  troupe.parade = helpers.parade_on(3)
  expect told(troupe.join("dee"), "dee").ends_with("next place that opens in the dragon.\n")
  expect troupe.type_line("dee", "look") fails Refusal.no_place
  if each(false, true) {
    expect troupe.type_line("dee", "n")
      == [Notice { to: "dee", text: "* Waiting for ann, bob, cy.\n" }]
  }

  for _ in 0..8 {
    expect told(notices, "dee") == ""
    for name in ["ann", "bob", "cy"] { notices = troupe.type_line(name, "n") }
  }

  expect told(notices, "dee").contains("@ you, dancer 4 of 4")
}

test "only one latecomer is promised the next place" {
  var troupe = started("ann bob cy")
  expect told(troupe.join("dee"), "dee").contains("the next place")
  expect not told(troupe.join("eve"), "eve").contains("the next place")
  expect told(troupe.leave("cy"), "eve").ends_with("* dee takes over as dancer 3.\n")
}

test "a friend who waits for a place is only passed over for those they were told of" (seed: Int) {
  var rng = random.new(seed), troupe = started("p0 p1 p2")
  var last_word = Map<Text, Text>()  // what each friend was last told about the wait
  for _ in 0..400 {
    name = "p{rng.below(8)}"
    before = copy troupe.lineup
    notices = troupe.undergo(name, draw_happening(edit rng), troupe.draw_move(name, edit rng))
    for notice in notices {
      if notice.text.starts_with("* You") { last_word[notice.to] = notice.text }
    }

    friends = troupe.lineup.friends
    placed = friends.filter(each => each.place is not none and before.place_of(each.name) is none)
    for friend in friends.filter(each => each.place is none and not each.is_sitting_out()) {
      for other in placed { expect last_word[friend.name].contains(other.name) }
    }
  }
}

test "whoever comes, goes or steps, the places stay in order and only the head sees the road" (
  seed: Int,
) {
  var troupe = Troupe(), rng = random.new(seed)
  lines = ["start", "look", "n", "n", "n", "e b x", "w f hi", "n b n"]
  for _ in 0..400 {
    name = "p{rng.below(6)}"
    notices = if not troupe.lineup.friends.any(friend => friend.name == name) {
      troupe.join(name)
    } else if troupe.is_waiting() and rng.chance(0.1) {
      troupe.stop_waiting()
    } else if rng.chance(0.05) {
      troupe.leave(name)
    } else {
      troupe.type_line(name, lines[rng.below(lines.size)]) catch _ { continue }
    }

    head = troupe.lineup.friend_at(0)?.name
    for notice in notices {
      expect troupe.lineup.friends.any(friend => friend.name == notice.to)
      if notice.text.contains("# cart") { expect head == notice.to[..] }
    }

    if troupe.is_empty() { troupe = Troupe() }
    size = troupe.parade?.body.size else continue
    places = troupe.lineup.friends.filter_map(friend => friend.place)
    expect Set.of(places).size == places.size
    expect places.size
      == min(size, troupe.lineup.friends.count(friend => not friend.is_sitting_out()))
    expect places.has(0) == not places.is_empty()
    expect troupe.lineup.undecided().is_empty() == places.is_empty()
    expect not (troupe.is_waiting() and places.is_empty())
  }
}

test "a head who misses two turns in a row sits out, and can come back to another place" {
  var troupe = started("ann bob cy")
  _ = troupe.play_without_ann()
  for name in ["ann", "bob", "cy"] { _ = troupe.type_line(name, "x") }
  expect not told(troupe.play_without_ann(), "ann").contains("sits out")

  notices = troupe.play_without_ann()
  expect told(notices, "ann").contains("* ann sits out")
  expect told(notices, "bob").contains("@ you, dancer 1 of 3")
  expect told(troupe.type_line("bob", "x"), "bob") == "* Waiting for cy.\n"
  expect told(troupe.type_line("ann", each("look", "n")), "ann").contains("@ you, dancer 2 of 3")
  expect troupe.lineup.undecided() == ["ann", "cy"]
}

test "a friend who sat out can take the head of a dragon that everyone else has left" {
  var troupe = started("ann bob cy")
  _ = troupe.play_without_ann() + troupe.play_without_ann()
  _ = troupe.leave("bob") + troupe.leave("cy")
  expect not troupe.is_waiting()
  expect told(troupe.type_line("ann", "look"), "ann").contains("@ you, dancer 1 of 3")
}

test "a friend in line misses no turns, and gets the place of one who sits out" {
  var troupe = started("bob cy ann")
  _ = troupe.join("dee") + troupe.play_without_ann() + troupe.play_without_ann()
  expect troupe.lineup.names_by_place(3) == ["bob", "cy", "dee"]
}

test "a friend who sat out lines up for the next parade" {
  var troupe = started("ann bob cy")
  _ = troupe.play_without_ann() + troupe.play_without_ann()
  while troupe.parade is not none {
    _ = troupe.type_line("bob", "x") + troupe.type_line("cy", "x")
  }

  expect told(troupe.type_line("bob", "start"), "ann").contains("@ you, dancer 3 of 3")
  expect told(troupe.type_line("ann", "n"), "ann") == "* Waiting for bob, cy.\n"
}

test "friends are told of each move they lose, and sit out just for two turns with no choice" (
  seed: Int,
) {
  var rng = random.new(seed), troupe = started("p0 p1 p2 p3")
  var standing = Map<Text, Size>()  // the place that each friend's move is for
  var in_time = Set<Text>()         // who has chosen in this turn, whatever became of the move
  var missed = Map<Text, Int>()
  for _ in 0..400 {
    if troupe.parade is none { break }
    (name, happening): (Text, Happening) = if rng.chance(0.1)
        and troupe.lineup.friend_at(0) is some(head) {
      (head.name, :leaves)
    } else {
      ("p{rng.below(6)}", draw_happening(edit rng))
    }

    if happening is :leaves {
      standing.swap_remove(name)
      in_time.swap_remove(name)
      missed.swap_remove(name)
    } else if missed.get(name) == 2 and happening is not :times_out {
      missed[name] = 0
    } else if happening is :moves and troupe.lineup.place_of(name) is some(place) {
      standing[name] = place
      in_time.add(name)
      missed[name] = 0
    }

    before = copy troupe
    notices = troupe.undergo(name, happening, troupe.draw_move(name, edit rng))
    if troupe.parade?.turns_played != before.parade?.turns_played {
      for friend in troupe.lineup.friends {
        was_dancing = before.lineup.place_of(friend.name) is not none
        if was_dancing and not in_time.has(friend.name) { missed.increment(friend.name) }
      }

      standing.clear()
      in_time.clear()
    }

    for friend in troupe.lineup.friends {
      expect friend.is_sitting_out() == (missed.get(friend.name) == 2)
      is_lost = standing.get(friend.name) is some(place) and friend.place != place
      text = told(notices, friend.name)
      expect text.count("* Your move was for your old place.") == Int(is_lost)
      expect text.contains("Type your step again.\n\n== Turn") == is_lost
      if is_lost { standing.swap_remove(friend.name) }
    }
  }
}
