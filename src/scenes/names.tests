// Sitting out, and taking a name back on a new connection, in a parade or after it.
import random
import tasks
import server/scenarios { close, wait, write_bytes }
import ./answers
import ./helpers {
  connect, dance_to_the_end, expect_heard, expect_no_news_for_five_seconds, flood_cy, join,
  last_words, play_turn, quit, receive, send, start_trio, start_with_di_in_line, time_out_with,
  trio, with_server,
}

const back = "* bob is back on a new connection.\n"
const next_lineup = "* The troupe is bob, cy, ann. Type start when everyone is here.\n"

// Tries to take the name on the connection "twin", which has to be open already.
fn expect_name_is_kept(name: Str, refusal: Str = answers.name_taken) {
  _ = receive(name)
  expect send("twin", "join red {name}\n") == refusal
  expect receive(name) == ""
}

// Plays a parade in which bob misses the last turns. Nobody has anything left to read.
fn finish_without_bob(missed_turns: Int) {
  _ = start_trio()
  for _ in missed_turns..100 { _ = play_turn("x", "x", "x") }
  for _ in 0..min(missed_turns, 2) { time_out_with(["ann", "cy"]) }
  if missed_turns > 2 { _ = dance_to_the_end(["ann", "cy"]) }
  expect receive("bob").ends_with("with bob as the head.\n")
}

test "a name can't be taken before the first parade, from a dancer or from a friend in line"
    with scenarios {
  with_server(patience: 2s, () => {
    for name in trio { _ = join("red", name) }
    connect("twin")
    expect_name_is_kept("bob", answers.name_taken_between_parades)
    _ = send("ann", "start\n")
    for _ in 0..2 {
      expect_name_is_kept("bob")
      time_out_with(["ann", "cy"])
    }

    expect receive("bob").contains("* bob sits out")
    _ = send("bob", "look\n")
    expect_name_is_kept("bob")
    _ = join("red", "di")
    expect_name_is_kept("di")
  })
}

test "a friend who sits out can take his name back in a troupe of eight" with scenarios {
  with_server(patience: 2s, () => {
    names = ["ann", "bob", "cy", "di", "eve", "fay", "gus", "hal"]
    seven = names.filter(name => name != "bob")
    for name in names { _ = join("red", name) }
    _ = send("ann", "start\n")
    for _ in 0..2 { time_out_with(seven) }
    expect receive("bob").contains("* bob sits out")

    news = "{back}* bob takes over as dancer 2.\n"
    expect join("red", "bob", on: "new bob").starts_with("{news}\n== Turn 3 of")
    expect last_words("bob") == answers.replaced
    close("bob")
    for name in seven { expect receive(name) == news }

    for turn in 4..=101 {
      for name in seven { _ = send(name, "x\n") }
      texts = [send("new bob", "x\n")] + seven.map(receive)
      expected = if turn <= 100 { "== Turn {turn} of" } else { "with bob as the head." }
      expect texts.all(text => text.contains(expected))
    }
  })
}

test "a friend who takes his name back waits in line if his place has gone" with scenarios {
  with_server(patience: 2s, () => {
    start_with_di_in_line()
    for _ in 0..2 { time_out_with(["ann", "cy"]) }
    expect receive("di").contains("* di takes over as dancer 2.\n")
    expect join("red", "bob", on: "new bob") == back + answers.first_in_line
    expect join("red", "bob", on: "third bob") == answers.name_taken
    for name in ["ann", "cy", "di"] { expect receive(name) == back }
    expect_no_news_for_five_seconds(["new bob"])
  })
}

// Ann dances every turn, and the others only ever come back. So any other turn would be the work of
// an old connection.
test "a name can be taken back just while it's sitting out, and then only the new connection counts" (
  seed: Int,
) with scenarios {
  with_server(patience: 2s, () => {
    var rng = random.new(seed), sitting_out = Set<Text>()
    names: List<Text> = List.filled_by(2 + rng.below(6), i => "p{i}")
    var connections = copy names
    _ = join("red", "ann")
    for name in names { _ = join("red", name) }
    _ = send("ann", "start\n")
    for round in 0..30 {
      if rng.chance(0.3) {
        _ = send("ann", "x\n")
        wait(3s)
        news = receive("ann")
        sitting_out.extend(names.filter(name => news.contains("* {name} sits out")))
        continue
      }

      at = rng.below(names.size)
      (name, earlier) = (names[at], connections[at])
      _ = receive(earlier)
      reply = join("red", name, on: "try {round}")
      if not sitting_out.has(name) {
        expect reply == answers.name_taken
        expect receive(earlier) == "" and receive("ann") == ""
        continue
      }

      expect reply.starts_with("* {name} is back on a new connection.\n* {name} takes over as")
      sitting_out.swap_remove(name)
      connections[at] = "try {round}"
      if rng.chance(0.7) {
        expect last_words(earlier, ["", "x\n", "look\n", "quit\n"][rng.below(4)])
          == answers.replaced
      }

      if rng.chance(0.7) { close(earlier) }
      wait(3s)
      expect receive("ann") == reply.cut_text("\n== Turn").0
      expect send(connections[at], "look\n").starts_with("\n== Turn")
    }
  })
}

test "of two new connections and the old one at once, exactly one ends up as bob" with scenarios {
  with_server(patience: 2s, () => {
    _ = start_trio()
    for _ in 0..2 { time_out_with(["ann", "cy"]) }
    rivals = ["bob", "second", "third"]
    for rival in rivals { _ = receive(rival) }
    line = each("look\n", "x\n", "quit\n", "help\n")
    replies = simulate(only: [], () => tasks.map(rivals, rival => {
      send(rival, if rival == "bob" { line } else { "join red bob\n" })
    }))

    expect replies.count(reply => reply.contains("== Turn 3")) == 1
    winner = rivals[replies.find_where(reply => reply.contains("== Turn 3")) else panic("no bob")]
    news = receive("ann")
    expect news.contains(back) == replies[0].ends_with(answers.replaced)
    for rival in rivals {
      if rival != winner { close(rival) }
    }

    _ = send("ann", "x\n") + send("cy", "x\n")
    expect send(winner, "x\n").starts_with("\n== Turn 4")
  })
}

test "a backed-up connection's text and its end don't reach the one that takes its name"
    with scenarios {
  with_server(patience: 2s, () => {
    _ = start_trio()
    for _ in 0..2 { time_out_with(["ann", "bob"]) }
    flood_cy(each(80_000, 140_000))  // The second overflows cy's outbox.
    news = "* cy is back on a new connection.\n* cy takes over as dancer 3.\n"
    expect join("red", "cy", on: "new cy").starts_with("{news}\n== Turn 3 of")
    if each(true, false) {
      text = last_words("cy")
      expect text.ends_with(".\n{answers.replaced}") and not text.contains("is back")
    } else {
      wait(65s)
      expect write_bytes("cy", "", 1s).is_closed()
    }

    expect receive("ann") == news
    expect send("new cy", "x\n") == "* Waiting for ann, bob.\n"
  })
}

test "a friend who's sitting out when the parade ends can still take his name back" with scenarios {
  with_server(patience: 2s, () => {
    finish_without_bob(missed_turns: each(100, 2))
    expect send("bob", "replay 4\n").starts_with("== Replay of turn 4 of 100,")
    expect_heard("bob", "say hi", "* bob says: hi")
    expect send("bob", "n\n") == answers.not_started

    expect join("red", "bob", on: "new bob") == back + next_lineup
    for name in ["ann", "cy"] { expect receive(name) == back }
    expect last_words("bob") == answers.replaced
    expect send("new bob", "replay\n").starts_with("== Replay of turn 1 of 100,")
    connect("twin")
    for name in ["bob", "cy"] {
      expect send("twin", "join red {name}\n") == answers.name_taken_between_parades
    }

    _ = send("ann", "again\n")
    expect receive("new bob").contains("@ you, dancer 1 of 3")
  })
}

test "after a parade, look brings back a friend who's sitting out, and keeps his replay's turn"
    with scenarios {
  with_server(patience: 2s, () => {
    finish_without_bob(missed_turns: 100)
    _ = send("bob", "replay 4\n")
    expect send("bob", "look\n") == next_lineup
    expect join("red", "bob", on: "twin") == answers.name_taken_between_parades
    expect_no_news_for_five_seconds(trio)
    expect send("bob", "replay\n").starts_with("== Replay of turn 5 of 100,")
  })
}

test "a friend who's sitting out can begin the next parade, and lines up for it" with scenarios {
  with_server(patience: 2s, () => {
    finish_without_bob(missed_turns: 100)
    (line, tries) = each(("again\n", 2), ("start\n", 1))
    text = send("bob", line)
    expect text.starts_with("* The drums begin, and bob lifts the head.\n")
    expect text.contains("@ you, dancer 1 of 3")
    expect join("red", "bob", on: "twin") == answers.name_taken
    expect dance_to_the_end(["bob", "cy", "ann"]).contains(answers.try_line(tries, best: 0))
  })
}

test "a refused start or again leaves a friend sitting out" with scenarios {
  with_server(patience: 2s, () => {
    finish_without_bob(missed_turns: 100)
    quit("cy")
    _ = receive("bob")
    expect send("bob", "start\n") == "! It takes at least three friends to start.\n"
    expect send("bob", "again\n") == answers.too_few_for_street(3)
    expect join("red", "bob", on: "new bob") == "{back}* The troupe is bob, ann.\n"
  })
}

test "a friend who misses only a parade's last turn keeps his name, and starts the next afresh"
    with scenarios {
  with_server(patience: 2s, () => {
    finish_without_bob(missed_turns: 1)
    expect join("red", "bob", on: "twin") == answers.name_taken_between_parades
    _ = send("ann", "again\n")
    time_out_with(["ann", "cy"])
    expect send("twin", "join red bob\n") == answers.name_taken
  })
}
