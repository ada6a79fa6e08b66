import random

fn Troupe.expect_own_screens(self, notices: [Notice], earlier: Lineup) {
  parade = @parade else return
  var names: List<Text> = List.filled(parade.body.size, "an apprentice")
  for friend in @lineup.friends { names[friend.place else continue] = friend.name }
  for friend in @lineup.friends {
    text = told(notices, friend.name)
    expect text.count("== Turn") == Int(friend.place is not none)
    var view = view.of(parade, friend.place else continue)
    if earlier.place_of(friend.name) != friend.place { view.outcome = none }
    expect text.ends_with(screen.turn(view, names))
  }
}

// Returns the lines that say what became of a step.
fn outcomes_in(text: Str) -> List<Text> {
  text.lines().filter(line => line.starts_with("You")).map(line => copy line)
}

test "a parade takes three friends, and starts once" {
  var troupe = gathered("ann bob")
  expect troupe.type_line("ann", "start") fails Refusal.too_few
  expect troupe.type_line("ann", "n") fails Refusal.not_started
  _ = troupe.join("cy")
  expect troupe.type_line("cy", "start").size == 6
  expect troupe.type_line("ann", "start") fails Refusal.already_started
}

test "a move is secret, and can be changed until the turn is played" {
  var troupe = started("ann bob cy")
  before = troupe.type_line("bob", "look")
  expect troupe.type_line("ann", "e back oops")
    == [Notice { to: "ann", text: "* Waiting for bob, cy.\n" }]
  expect troupe.type_line("bob", "look") == before
  _ = troupe.type_line("ann", "n") + troupe.type_line("bob", "n")
  notices = troupe.type_line("cy", "n")
  expect told(notices, "ann").contains("You stepped north.")
  expect not told(notices, "bob").contains("oops")
}

test "a cue can't be passed off either end" {
  var troupe = started("ann bob cy")
  expect troupe.type_line("ann", "n forward hi") fails Refusal.nobody_there
  expect troupe.type_line("cy", "n back hi") fails Refusal.nobody_there
  expect not troupe.is_waiting()
}

test "after a parade, everyone sees the dragon and the next friend gets the head" {
  var troupe = started("ann bob cy"), notices = List<Notice>()
  for _ in 0..100 {
    for name in ["ann", "bob", "cy"] { notices = troupe.type_line(name, "x") }
  }

  expect told(notices, "cy") == """

    == The parade is over, after 100 turns ==
    The drums stop with the dragon still in block 1.
      1
      2
      3
    Applause: 0. Somebody's aunt claps politely.
    * Try 1 on this street. Best applause: 0. Type recap, replay or again.
    * Type start for another parade, with bob as the head.

    """
  expect told(troupe.type_line("ann", "start"), "bob").contains("dancer 1 of 3")
}

test "until a turn is played, friends are told the same whatever has been chosen" (seed: Int) {
  var rng = random.new(seed), troupe = Troupe(), twin = Troupe()
  for _ in 0..300 {
    (name, happening) = ("p{rng.below(6)}", draw_happening(edit rng))
    turn = troupe.parade?.turns_played
    notices = troupe.undergo(name, happening, troupe.draw_move(name, edit rng))
    twin_notices = twin.undergo(name, happening, twin.draw_move(name, edit rng))
    expect troupe.parade?.turns_played == twin.parade?.turns_played
    if turn is none or troupe.parade?.turns_played == turn {
      expect notices == twin_notices
    } else {
      twin = copy troupe
    }
  }
}

test "whoever comes or goes, a turn is danced with each friend's latest move" (seed: Int) {
  var rng = random.new(seed), troupe = Troupe()
  var latest = Map<Text, (Size, Move)>()  // each friend's move, and the place that it was meant for
  for _ in 0..400 {
    (name, happening) = ("p{rng.below(8)}", draw_happening(edit rng))
    line = troupe.draw_move(name, edit rng)
    if happening is :leaves { latest.swap_remove(name) }
    if happening is :moves and troupe.lineup.place_of(name) is some(place) {
      :act(:move(move)) = command.parse(line) else panic("not a move")
      latest[name] = (place, move)
    }

    before = copy troupe
    notices = troupe.undergo(name, happening, line)
    var expected = copy (before.parade else continue)
    parade = troupe.parade else {
      latest.clear()
      continue
    }

    if parade.turns_played > expected.turns_played {
      var chosen: List<Move?> = List.filled(expected.body.size, none)
      for _, (place, move) in latest { chosen[place] = move }
      expected.play_turn(chosen)
      latest.clear()
      troupe.expect_own_screens(notices, before.lineup)
    }

    expect (parade.body, parade.heard) == (expected.body, expected.heard)
    latest.retain((friend, (place, _)) => troupe.lineup.place_of(friend) == place)
    for friend in troupe.lineup.friends {
      expect (friend.this_turn is :chose) == latest.has(friend.name)
    }
  }
}

test "whoever comes or goes, friends are told what became of their own steps, and no others" (
  seed: Int,
) {
  var rng = random.new(seed), troupe = Troupe()
  var danced = Map<Text, Size>()  // the friends who still have the place that they last danced
  for _ in 0..400 {
    name = "p{rng.below(6)}"
    before = copy troupe
    notices = troupe.undergo(name, draw_happening(edit rng), troupe.draw_move(name, edit rng))
    if before.parade is some(earlier) and troupe.parade?.turns_played != earlier.turns_played {
      for friend in before.lineup.friends { danced[friend.name] = friend.place else continue }
    }

    danced.retain((friend, place) => troupe.lineup.place_of(friend) == place)
    parade = troupe.parade else continue
    names = troupe.lineup.names_by_place(parade.body.size)
    for notice in notices.filter(notice => notice.text.contains("== Turn")) {
      own = danced.get(notice.to).map(place => screen.turn(view.of(parade, place), names)) else ""
      expect outcomes_in(notice.text) == outcomes_in(own)
    }
  }
}

test "after any history, a friend who keeps stepping gets to dance if all the others go quiet" (
  seed: Int,
) {
  var rng = random.new(seed), troupe = started("p0 p1 p2")
  for _ in 0..rng.below(100) {
    name = "p{rng.below(8)}"
    _ = troupe.undergo(name, draw_happening(edit rng), troupe.draw_move(name, edit rng))
  }

  for friend in troupe.lineup.friends {
    var alone = copy troupe
    if friend.is_sitting_out() { _ = alone.type_line(friend.name, "x") }

    // After a turn that they may have chosen for, seven friends sit out, two in every two turns.
    for _ in 0..9 {
      turn = alone.parade?.turns_played else break
      _ = alone.type_line(friend.name, "x")
      if alone.is_waiting() { _ = alone.stop_waiting() }
      expect alone.parade?.turns_played != turn
    }

    expect alone.parade is none or alone.lineup.place_of(friend.name) == 0
  }
}

test "whoever comes or goes, a turn waits for just as long as a choice or a call is left" (
  seed: Int,
) {
  var rng = random.new(seed), troupe = started("p0 p1 p2")
  var stepped = Map<Text, Size?>()  // who has stepped in this turn, and from which place, if any
  for _ in 0..400 {
    (name, happening) = ("p{rng.below(6)}", draw_happening(edit rng))
    if happening is :leaves { stepped.swap_remove(name) }
    if happening is :moves
        and troupe.parade is not none
        and troupe.lineup.friends.any(each => each.name == name and not each.is_sitting_out()) {
      stepped[name] = troupe.lineup.place_of(name)
    }

    turn = troupe.parade?.turns_played
    _ = troupe.undergo(name, happening, troupe.draw_move(name, edit rng))
    if troupe.parade?.turns_played != turn { stepped.clear() }
    stepped.retain((friend, place) => troupe.lineup.place_of(friend) == place)
    expect troupe.is_waiting() == not stepped.is_empty()
  }
}
