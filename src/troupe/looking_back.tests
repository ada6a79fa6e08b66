import random
import ../apprentice
import ../grid { Spot, Step }
import ../helpers
import ../street { Ground }

// Returns the lines of a replay that say who danced, and how.
fn Troupe.dancers_in(edit self, turn: Int) -> List<Text> {
  text = @type_line(@lineup.friends[0].name, "replay {turn}")[0].text
  text.lines().filter(line => line[0].is_digit()).map(line => copy line)
}

// Dances a parade with moves that depend only on the seed and on the parade, and returns how each
// turn began. The dancers mostly walk up the street, so that they take lettuces and finish blocks.
fn Troupe.wander(edit self, seed: Int) -> List<Parade> {
  var rng = random.new(seed), parades = List<Parade>()
  while (copy @parade) is some(parade) {
    for place, name in @lineup.undecided() {
      step = helpers.step_onward(parade, place).key
      _ = @type_line(name, if rng.chance(0.05) { @draw_move(name, edit rng) } else { step })
    }

    parades.push(parade)
  }

  parades
}

// Has the dancers walk up the street to the parade's end, and returns all that the head is told.
fn Troupe.walk_to_the_end(edit self) -> Text {
  head = copy @lineup.friends[0].name
  var text = told(@type_line(head, "look"), head)
  while (copy @parade) is some(parade) {
    for place, name in @lineup.undecided() {
      text.add(told(@type_line(name, helpers.step_onward(parade, place).key), head))
    }
  }

  text
}

fn Troupe.all_replays(edit self, name: Str) -> List<Text> {
  var replays = List<Text>()
  loop {
    replays.push(told(@type_line(name, "replay"), name) catch Refusal(_) { return replays })
  }
}

// Returns the mark or the number on each square of a replay, by rows from the north.
fn squares_in(text: Str) -> List<List<Text>> {
  rows = text.lines().filter(line => line.starts_with("|"))
  rows.map(row => List.filled_by(7, x => copy row[1 + 3 * x..4 + 3 * x].trim()))
}

fn count_drawn_dancers(text: Str) -> Int {
  squares_in(text).sum(row => row.count(mark => mark.to_int() is not none))
}

// A plain model of a replay below its heading. It goes by the moves that were made and by where the
// dancers ended up, and not by the outcomes and cues that the parade recorded.
fn modeled_replay(before: Parade, chosen: [Move?], names: [Text]) -> Text {
  var after = copy before, text = ""
  after.play_turn(chosen)
  for y in reverse -120..50 {
    if after.body.all(spot => y > spot.y + 3) or after.body.all(spot => y < spot.y - 1) { continue }
    text.add("|")
    for x in 0..7 {
      var mark = copy after.street.ground(Spot { x, y }).symbol
      if after.body.find(Spot { x, y }) is some(place) { mark = "{place + 1}" }
      text.add(mark.pad_start(3))
    }

    text.add("  |\n")
  }

  for place, from in before.body {
    heard = before.heard[place]
    move = chosen[place] else Move {
      step: apprentice.step(before.street, before.body, place, heard),
      cue: apprentice.relay(heard),
    }

    ground = before.street.ground(from.after(move.step))
    step = modeled_step(move.step, ground, has_moved: after.body[place] != from)
    text.add("{place + 1} {names[place]}: {step.replace("WAY", move.step.name)}")
    if move.cue is some(cue) and place != if cue.way is :back { chosen.size - 1 } else { 0 } {
      text.add("; cued {cue.way.name}: {cue.words}")
    }

    text.add("\n")
  }

  text + after.reactions.map(reaction => "{screen.describe_reaction(reaction)}\n").join("")
}

table modeled_step(step: Step, ground: Ground, has_moved: Bool) -> Str {
  :stay | _        | _     => "stood still"
  _     | :cart    | _     => "tried WAY, hit the cart"
  _     | :crowd   | _     => "tried WAY, hit the crowd"
  _     | _        | false => "tried WAY, canceled"
  _     | :puddle  | _     => "stepped WAY into a puddle"
  _     | :lettuce | _     => "stepped WAY onto a lettuce"
  _     | :cobbles | _     => "stepped WAY"
}

test "looking back needs a finished parade, and doesn't bring back a friend who's sitting out" {
  line = each("recap", "replay", "replay 1")
  var troupe = gathered("ann bob cy")
  expect troupe.type_line("ann", line) fails Refusal.none_finished
  for _ in 0..2 {
    _ = troupe.type_line("ann", "start") + troupe.play_without_ann() + troupe.play_without_ann()
    for name in ["ann", "bob"] { expect troupe.type_line(name, line) fails Refusal.not_over }
    expect troupe.lineup.place_of("ann") is none
    _ = troupe.stand_to_the_end()
    expect troupe.type_line("ann", line).map(notice => notice.to) == ["ann"]
  }
}

test "a replay has no move of a friend who left, or who was given the head and chose no other" {
  var troupe = started("ann bob cy")
  _ = troupe.type_line("ann", "e back gone")
    + troupe.type_line("bob", "w back moved")
    + troupe.leave("ann")
  _ = troupe.type_line("cy", "x") + troupe.stop_waiting()
  _ = troupe.stand_to_the_end()
  expect troupe.dancers_in(1) == [
    "1 an apprentice for bob: stood still",
    "2 an apprentice: tried north, canceled",
    "3 cy: stood still",
  ]
}

test "a replay leaves out a cue that an apprentice passed off the tail" {
  var troupe = started("ann bob cy")
  _ = troupe.type_line("ann", "x") + troupe.type_line("bob", "x back e") + troupe.leave("cy")
  _ = troupe.stand_to_the_end()
  expect troupe.dancers_in(1)[1..]
    == ["2 bob: stood still; cued back: e", "3 an apprentice: tried north, canceled"]
  expect troupe.dancers_in(2)[2] == "3 an apprentice: stepped east"
}

test "plain replay begins at turn 1 after a friend's own join, and for each new parade" {
  var troupe = gathered("ann bob cy")
  for _ in 0..2 {
    _ = troupe.type_line("ann", "start")
    _ = troupe.stand_to_the_end()
    for name in ["ann", "bob"] {
      expect told(troupe.type_line(name, "replay"), name).starts_with("== Replay of turn 1 of")
    }

    _ = troupe.leave("ann") + troupe.join("ann")
    expect told(troupe.type_line("ann", "replay"), "ann").starts_with("== Replay of turn 1 of")
    expect told(troupe.type_line("bob", "replay"), "bob").starts_with("== Replay of turn 2 of")
  }
}

test "in a parade, again does just what start does" {
  var troupe = started("ann bob cy")
  _ = troupe.play_without_ann() + troupe.play_without_ann()
  expect troupe.type_line("bob", "again") fails Refusal.already_started
  var twin = copy troupe
  expect troupe.type_line("ann", "again") == twin.type_line("ann", "start")
  expect troupe.lineup.place_of("ann") == 1
}

test "two friends who type again are told what the street needs, if they have one" {
  var troupe = gathered("ann bob")
  expect troupe.type_line("ann", "again") fails Refusal.none_finished
  _ = troupe.join("cy") + troupe.type_line("ann", "start")
  _ = troupe.stand_to_the_end()
  _ = troupe.leave("cy")
  expect troupe.type_line("ann", "again") fails Refusal.too_few_for_street(3)
}

test "more friends get the same street and the same wishes" (seed: Int) {
  var troupe = gathered("ann bob cy")
  _ = troupe.start(seed)
  _ = troupe.stand_to_the_end()
  _ = troupe.join("di") + troupe.join("eve") + troupe.type_line("eve", "again")
  first = parade.from_seed(3, seed)
  expect troupe.parade == Parade(5, first.street, first.crowds)
}

test "the best applause is what a try ended with, and not the most that it had" {
  var troupe = gathered("ann bob cy")
  _ = troupe.begin(History(helpers.parade_on(3, [(3, 1, :lettuce), (3, 2, :puddle)])))
  for _ in 0..6 { _ = troupe.type_line(troupe.lineup.undecided()[0], "n") }
  expect troupe.stand_to_the_end().contains("Best applause: 3.")
}

test "on the same street with as many friends, the same moves give the same parade" (seed: Int) {
  var troupe = gathered("ann bob cy")
  _ = troupe.start(seed)
  first_try = troupe.wander(seed)
  summary = troupe.type_line("ann", "recap")
  _ = troupe.leave("bob") + troupe.join("di") + troupe.type_line("di", "again")
  expect troupe.wander(seed) == first_try
  expect troupe.type_line("ann", "recap") == summary
}

test "eight friends walk to the end, look back on it, and walk it again the same way" {
  var troupe = gathered("p0 p1 p2 p3 p4 p5 p6 p7")
  _ = troupe.start(1)
  story = troupe.walk_to_the_end()
  summary = told(troupe.type_line("p0", "recap"), "p0")
  replays = troupe.all_replays("p0")

  // Screen n is the one that follows turn n.
  screens = story.split_text("== Turn ").list()[1..]
  expect summary.count("Block ") == 5
  for block in 1..=5 {
    text = screens.first_where(each => each.contains("block {block} of")) else panic("no screen")
    wish = text.cut_text("This crowd wishes for: ").1 else panic("no wish")
    expect summary.contains("Block {block} wished for {wish.cut('\n').0}: ")
  }

  taken = screens.find_where(text => text.contains("lucky lettuce")) else panic("no lettuce")
  expect summary.contains("Turns with a lettuce: {taken}")
  expect replays[taken - 2].count("*") == 1 and replays[taken - 1].count(" onto a lettuce\n") == 1

  // On this street, the next lettuce comes into sight ten turns later.
  expect not replays[taken - 1..taken + 9].any(text => text.contains("*"))

  grown = screens.find_where(text => text.contains("block 2 of")) else panic("no second block")
  expect count_drawn_dancers(replays[grown - 1]) == 9 and troupe.dancers_in(grown).size == 8
  expect troupe.dancers_in(grown + 1)[8].starts_with("9 an apprentice: ")

  last = replays[screens.size - 1]
  applause = (story.cut_text("\nApplause: ").1 else panic("no finale")).cut('.').0
  expect last.starts_with(
    "== Replay of turn {screens.size} of {screens.size}, applause {applause} =="
  )
  expect count_drawn_dancers(last) == 13
  expect troupe.type_line("p1", "replay {screens.size + 1}") fails Refusal.no_such_turn(
    screens.size
  )

  _ = troupe.type_line("p0", "again")
  _ = troupe.walk_to_the_end()
  expect told(troupe.type_line("p0", "recap"), "p0") == summary
  var renamed = troupe.all_replays("p0")
  for edit text in renamed {
    for place in 1..=8 {
      text = text.replace("{place} p{place % 8}:", "{place} p{place - 1}:")
    }
  }

  expect renamed == replays
}

test "whoever comes, goes or changes their mind, each replay shows what was danced" (seed: Int) {
  var rng = random.new(seed), troupe = gathered("p0 p1 p2 p3"), expected = List<Text>()
  var latest = Map<Text, (Size, Move)>()  // each friend's move, and the place that it was meant for
  _ = troupe.start(seed)
  while (copy troupe.parade) is some(parade) {
    (name, happening) = ("p{rng.below(6)}", draw_happening(edit rng))
    var line = troupe.draw_move(name, edit rng)
    if happening is :moves and troupe.lineup.place_of(name) is some(place) {
      if rng.chance(0.7) { line = helpers.step_onward(parade, place).key + line[1..] }
      :act(:move(move)) = command.parse(line) else panic("not a move")
      latest[name] = (place, move)
    }

    staying = troupe.lineup.friends.filter(each => each.name != name or happening is not :leaves)
    _ = troupe.undergo(name, happening, line)
    if troupe.parade?.turns_played != parade.turns_played {
      var chosen: List<Move?> = List.filled(parade.body.size, none)
      var names: List<Text> = List.filled(parade.body.size, "an apprentice")
      for friend in staying {
        place = friend.place else continue
        chosen[place] = latest.get(friend.name).map(((_, move)) => move)
        names[place] = if latest.has(friend.name) {
          friend.name
        } else {
          "an apprentice for {friend.name}"
        }
      }

      expected.push(modeled_replay(parade, chosen, names))
      latest.clear()
    }

    latest.retain((friend, (place, _)) => troupe.lineup.place_of(friend) == place)
  }

  _ = troupe.join("newcomer")
  replays = troupe.all_replays("newcomer")
  expect replays.size == expected.size
  for at, text in replays { expect text.cut('\n').1 == expected[at][..] }
}

test "however much one friend looks back, the others are told the same" (seed: Int) {
  var rng = random.new(seed), troupe = started("p0 p1 p2")
  _ = troupe.stand_to_the_end()
  var twin = copy troupe
  lines = ["recap", "replay", "replay 7", "replay two", "again"]
  for _ in 0..200 {
    is_parade_on = twin.parade is not none
    [answer] = twin.undergo("p0", :types(lines[rng.below(4)]), "") else panic("not one notice")
    expect answer.to == "p0" and (answer.text == Refusal.not_over.advice()) == is_parade_on

    name = "p{1 + rng.below(4)}"
    happening = if rng.chance(0.3) { :types(lines[rng.below(5)]) } else { draw_happening(edit rng) }
    move = troupe.draw_move(name, edit rng)
    expect troupe.undergo(name, happening, move) == twin.undergo(name, happening, move)
  }
}
