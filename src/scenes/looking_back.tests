// After a parade: the finale, `recap`, `replay` and `again`.
import tasks
import server/scenarios
import ./answers
import ./helpers {
  dance_to_the_end, expect_no_news_for_five_seconds, join, play_turn, quit, receive, send,
  start_trio, start_with_di_in_line, time_out_with, trio, with_server,
}

// The moves of dancers 1 to 3 in each turn. They make an arch in turn 4.
const short_dance: List<List<Text>> = [
  ["n back coil next", "x", "x"],
  ["e", "x back oil", "w forward what"],
  ["s", "x", "x"],
  ["w", "x", "x"],
]

// Starts new troupes of ann, bob and cy until the first crowd has this wish. Returns ann's screen.
fn start_trio_wishing(wish: Str) -> Text {
  loop {
    text = start_trio()[0]
    if text.contains("wishes for: {wish}\n") { return text }
    for name in trio { quit(name) }
  }
}

// Returns the eight rows of road on the head's screen, north first, as a replay would draw them.
fn road_on(text: Str) -> List<Text> {
  rows = text.lines().filter(line => line.starts_with("  | "))
  rows[..8].map(row => row[2..19].replace(" ", "  "))
}

test "the finale offers a recap, which only the asker gets" with scenarios {
  with_server(patience: 2s, () => {
    (wish, applause, fate) = each(("arch", 9, "granted in turn 4"), ("banner", 3, "missed"))
    _ = start_trio_wishing(wish)
    expect dance_to_the_end(trio, short_dance).ends_with(
      "\n{answers.try_line(1, applause)}* Type start for another parade, with bob as the head.\n"
    )

    expect send("cy", "recap\n") == """
      == Recap of 100 turns, applause {applause} ==
      Block 1 wished for {wish}: {fate}.
      Figures: arch in turn 4.
      Turns with a lettuce: none.
      Turns with a splash: none.
      Turns with a canceled step: 2.

      """
    expect_no_news_for_five_seconds(trio)
  })
}

test "a newcomer can replay a turn of a friend who has left" with scenarios {
  with_server(patience: 2s, () => {
    road = road_on(start_trio_wishing("arch"))
    _ = dance_to_the_end(trio, short_dance)
    quit("ann")
    _ = join("red", "di")
    expect send("di", "replay 4\n") == """
      == Replay of turn 4 of 100, applause 9 ==
      {road[4]}
      {road[5]}
      |  .  .  .  .  .  .  .  |
      |  .  .  1  .  .  .  .  |
      |  .  .  .  2  .  .  .  |
      |  .  .  3  .  .  .  .  |
      |  .  .  .  .  .  .  .  |
      1 ann: stepped west
      2 bob: stood still
      3 cy: stood still
      The crowd roars for the arch that it wished for! (+9)

      """
  })
}

test "each friend steps through the replays alone, and a refusal doesn't lose their turn"
    with scenarios {
  with_server(patience: 2s, () => {
    _ = start_trio()
    _ = dance_to_the_end(trio, short_dance)
    expect send("bob", "replay\n").starts_with("== Replay of turn 1 of 100,")
    second = send("bob", "replay\n")
    expect second.starts_with("== Replay of turn 2 of 100, applause 0 ==\n")
    expect second.ends_with("""
      1 ann: tried east, canceled
      2 bob: stood still; cued back: oil
      3 cy: stepped west; cued forward: what

      """)

    expect send("cy", "replay\n").starts_with("== Replay of turn 1 of 100,")
    for turn in ["0", "101", "-1", "two", "1 2"] {
      expect send("bob", "replay {turn}\n") == answers.no_such_turn
    }

    expect send("bob", "replay\n").starts_with("== Replay of turn 3 of 100,")
    expect send("bob", "replay 100\n").starts_with("== Replay of turn 100 of 100,")
    expect send("bob", "replay\n") == answers.no_such_turn
    expect_no_news_for_five_seconds(trio)
  })
}

test "a replay names who an apprentice stood in for, and has no changed move or call"
    with scenarios {
  with_server(patience: 2s, () => {
    start_with_di_in_line()
    _ = send("ann", "e back oops\nx back w\n") + send("di", "n back secret\n")
    time_out_with(["cy"])
    time_out_with(["ann", "cy"])
    _ = dance_to_the_end(["ann", "di", "cy"])
    replays = List.filled_by(100, _ => send("ann", "replay\n"))
    expect replays[0].contains(
      "\n1 ann: stood still; cued back: w\n2 an apprentice for bob: tried north, canceled\n"
    )
    expect replays[1].contains("\n2 an apprentice for bob: stepped west; cued back: w\n")
    expect replays[2].contains("\n2 di: stood still\n")
    expect not replays.any(text => text.contains("oops") or text.contains("secret"))
  })
}

test "a friend's leaving can play the last turn, and its replay has an apprentice in her place"
    with scenarios {
  with_server(() => {
    _ = start_trio()
    for _ in 0..99 { _ = play_turn("x", "x", "x") }
    _ = send("ann", "x\n") + send("bob", "x\n")
    quit("cy")
    for text in ["ann", "bob"].map(receive) {
      expect text.starts_with(
        "* cy left. The troupe is ann, bob.\n\n== The parade is over, after 100 turns ==\n"
      )
      expect text.ends_with("with bob as the head.\n")
    }

    expect send("ann", "replay 100\n").ends_with(
      "\n1 ann: stood still\n2 bob: stood still\n3 an apprentice: tried north, canceled\n"
    )
  })
}

test "again brings back the street and counts the tries, and start counts afresh" with scenarios {
  with_server(patience: 2s, () => {
    road = road_on(start_trio_wishing("arch"))
    _ = dance_to_the_end(trio, short_dance)
    expect send("cy", "again\n").starts_with("* The drums begin, and bob lifts the head.\n")
    text = receive("bob")
    expect road_on(text) == road and text.contains("This crowd wishes for: arch\n")

    _ = receive("ann")
    for line in ["recap", "replay 1", "replay two"] {
      expect send("ann", "{line}\n") == answers.not_over
    }

    expect send("ann", "again\n") == answers.already_started
    expect_no_news_for_five_seconds(trio)
    expect send("ann", "look\n").contains("== Turn 1 of")

    finale = dance_to_the_end(["bob", "cy", "ann"])
    expect finale.contains("\nApplause: 0.") and finale.contains(answers.try_line(2, best: 9))
    expect send("ann", "recap\n").contains("\nFigures: none.\n")

    _ = send("ann", "again\n")
    third = dance_to_the_end(["cy", "ann", "bob"], short_dance)
    expect third.contains("\nApplause: 9.") and third.contains(answers.try_line(3, best: 9))

    _ = send("ann", "start\n")
    expect dance_to_the_end(trio).contains(answers.try_line(1, best: 0))
  })
}

test "again needs as many friends as the first try, and an empty troupe forgets its street"
    with scenarios {
  with_server(patience: 2s, () => {
    four = ["ann", "bob", "cy", "di"]
    for name in four { _ = join("red", name) }
    for line in ["recap", "replay", "again"] {
      expect send("di", "{line}\n") == answers.none_finished
    }

    _ = send("di", "start\n") + dance_to_the_end(four)

    quit("di")
    _ = receive("ann")
    expect send("ann", "again\n") == answers.too_few_for_street(4)
    expect send("ann", "recap\n").starts_with("== Recap of 100 turns")

    _ = join("red", "eve") + join("red", "fay")
    expect send("fay", "again\n").contains("@ you, dancer 5 of 5")
    _ = dance_to_the_end(["bob", "cy", "ann", "eve", "fay"])

    quit("bob")
    expect send("fay", "again\n").contains("@ you, dancer 4 of 4")
    for name in ["cy", "ann", "eve", "fay"] { quit(name) }
    _ = join("red", "ann")
    expect send("ann", "recap\n") == answers.none_finished
  })
}

test "of friends who look back and try again at once, one starts and none sees the new parade"
    with scenarios {
  with_server(patience: 2s, () => {
    _ = start_trio()
    _ = dance_to_the_end(trio, short_dance)
    line = each("recap\n", "replay 4\n")
    answer = send("cy", line)
    replies = simulate(only: [], () => tasks.map(trio, name => {
      send(name, if name == "cy" { line } else { "again\n" })
    }))

    expect replies.all(text => text.count("* The drums begin") == 1)
    expect replies.count(text => text.contains(answers.already_started)) == 1
    expect replies[2].starts_with(answer) != replies[2].contains(answers.not_over)
    expect replies[2].count("== Re") == Int(replies[2].starts_with(answer))
  })
}
