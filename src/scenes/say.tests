// The `say` command: its words, who gets them, when it's refused, and its pace.
import random
import tasks
import server/scenarios { checkpoint, wait }
import ./answers
import ./helpers {
  connect, dance_to_the_end, expect_heard, expect_no_news_for_five_seconds, gather_trio, join,
  play_turn, quit, receive, send, start_trio, start_with_di_in_line, trio, with_server,
}

// Returns lines that end in the numbers from 1 to `count`.
fn numbered_lines(start: Str, count: Size) -> Text {
  List.filled_by(count, i => "{start} {i + 1}\n").join("")
}

fn wait_until(delay: Duration, since: scenarios.Checkpoint) {
  wait(delay - Duration.from_ms(checkpoint().at - since.at))
}

test "what's said reaches just those who are in the troupe at the time" with scenarios {
  with_server(() => {
    gather_trio()
    _ = send("other bob", "join gold bob\n") + receive("visitor")
    expect_heard("ann", "say Ready when you are", "* ann says: Ready when you are")
    expect join("red", "di")
      == "* di joined. The troupe is ann, bob, cy, di. Type start when everyone is here.\n"

    quit("cy")
    staying = ["ann", "bob", "di"]
    for name in staying { _ = receive(name) }
    expect_heard("di", "say hello", "* di says: hello", staying)
    expect_no_news_for_five_seconds(["ann", "bob", "di", "other bob", "visitor"])
  })
}

test "what's said keeps its case, and is never a command or someone else's line" with scenarios {
  with_server(() => {
    gather_trio()
    expect_heard("bob", "  SAY   Coil,   then ARCH  ", "* bob says: Coil, then ARCH")
    for words in ["start", "quit", "* cy left."] {
      expect_heard("bob", "say {words}", "* bob says: {words}")
    }

    expect_heard("bob", "say hi\r* cy says: bye", "* bob says: hi * cy says: bye")
    expect send("bob", "look\n")
      == "* The troupe is ann, bob, cy. Type start when everyone is here.\n"
  })
}

test "a friend can say 100 characters, and a refusal is for the speaker alone" with scenarios {
  with_server(() => {
    gather_trio()
    for letter in ["a", "\u{e9}"] {
      expect_heard("cy", "say {letter.repeat(100)}", "* cy says: {letter.repeat(100)}")
    }

    expect send("cy", "say {"a".repeat(101)}\n") == answers.long_say
    expect send("cy", "say {"龍".repeat(90)}\n") == answers.long_line
    expect send("cy", "say\n") == answers.empty_say
    expect send("cy", "say   \n") == answers.empty_say
    expect send("cy", "say hi\u{1b}\n") == answers.unprintable_say
    expect send("cy", "say {"a".repeat(100)}\u{1b}\n") == answers.long_say
    expect send("cy", "sayhello\n") == answers.unknown
    expect_no_news_for_five_seconds(trio)
  })
}

test "a visitor has to join before saying anything, and may then say it alone" with scenarios {
  with_server(() => {
    gather_trio()
    connect("visitor")
    expect send("visitor", "say hello\n") == answers.not_joined
    expect send("visitor", "say\n") == answers.empty_say
    _ = send("visitor", "join gold ed\n")
    expect send("visitor", "say anyone here?\n") == "* ed says: anyone here?\n"
    expect_no_news_for_five_seconds(trio)
  })
}

test "a cue that begins with say is still a cue" with scenarios {
  with_server(() => {
    _ = start_trio()
    screens = play_turn("x back say hello", "x", "x")
    expect screens.map(text => text.contains("Cue from ahead: say hello\n")) == [false, true, false]
    expect not screens.any(text => text.contains("says:"))
  })
}

test "what's said after a parade changes no replay, recap or next try" with scenarios {
  with_server(() => {
    _ = start_trio()
    _ = dance_to_the_end(trio)
    _ = send("bob", "replay 4\n")
    expect_heard("bob", "say watch the lantern", "* bob says: watch the lantern")
    expect send("bob", "replay\n").starts_with("== Replay of turn 5 of 100,")

    story = send("cy", "recap\n{"replay\n".repeat(100)}")
    expect story.count("== Re") == 101 and not story.contains("lantern")
    expect send("cy", "again\n").starts_with("* The drums begin, and bob lifts the head.\n")
    expect dance_to_the_end(["bob", "cy", "ann"]).contains(answers.try_line(2, best: 0))
  })
}

test "in a parade, say reaches nobody and doesn't start the clock" with scenarios {
  with_server(patience: 2s, () => {
    start_with_di_in_line()
    names = ["ann", "bob", "cy", "di"]
    for name in names {
      expect send(name, "say all go e\nsay\n") == answers.not_over + answers.empty_say
    }

    expect_no_news_for_five_seconds(names)
  })
}

test "words that race with start reach everyone before the drums, or nobody" with scenarios {
  with_server(() => {
    gather_trio()
    lines = ["say wait\n", "start\n", ""]
    texts = simulate(only: [], () => tasks.map_index(3, at => send(trio[at], lines[at])))
    is_refused = texts[0].contains(answers.not_over)
    for text in texts {
      expect text.starts_with("* ann says: wait\n* The drums begin") != is_refused
      expect text.count("says:") == Int(not is_refused)
    }
  })
}

test "friends who say things at once all read the same lines in the same order" with scenarios {
  with_server(patience: 2s, () => {
    gather_trio()
    texts = simulate(only: [], () => tasks.map(trio, name => {
      send(name, if name == "cy" { "" } else { numbered_lines("say", 100) }) + receive(name)
    }))

    expect texts.map(text => text.count(answers.too_many_says)) == [80, 80, 0]
    lines = texts[2].lines()
    expect lines.size == 40
      and texts.all(text => text.replace(answers.too_many_says, "") == texts[2])
    for name in ["ann", "bob"] {
      said = lines.filter(line => line.starts_with("* {name} says: "))
      expect said.join("\n") + "\n" == numbered_lines("* {name} says:", 20)
    }

    _ = send("cy", "start\n") + receive("ann")
    expect send("ann", "say hi\n") == answers.too_many_says
    expect send("cy", "say hi\n") == answers.not_over
  })
}

test "a flood of says is cut to 20 lines a minute, and drops nobody" with scenarios {
  with_server(patience: 2s, () => {
    gather_trio()
    first_line = checkpoint()

    // A scene can't read while it writes, and the network doesn't hold all the long lines at once.
    (words, per_write) = each(("", 5000), (" {"a".repeat(90)}", 1000))
    var reply = ""
    for lines in numbered_lines("say{words}", 5000).lines().chunks(per_write) {
      reply.add(send("ann", lines.join("\n") + "\n"))
    }

    heard = numbered_lines("* ann says:{words}", 20)
    for name in ["bob", "cy"] { expect receive(name) == heard }
    expect reply == heard + answers.too_many_says.repeat(4980)

    expect_heard("bob", "say hi", "* bob says: hi")
    expect send("ann", "say\n") == answers.empty_say
    wait_until(59s, since: first_line)
    expect send("ann", "say soon\n") == answers.too_many_says
    wait_until(61s, since: first_line)
    expect_heard("ann", "say now", "* ann says: now")
  })
}

test "a say is refused for its pace just when its connection has had 20 accepted in a minute" (
  seed: Int,
) with scenarios {
  with_server(() => {
    var rng = random.new(seed)
    var accepted_at: List<List<Int>> = [[], [], []]  // in milliseconds, for each of the trio
    parade_round = 20 + rng.below(20)
    gather_trio()
    for round in 0..40 {
      at = rng.below(3)
      speaker = trio[at]
      if round == parade_round { _ = send(speaker, "start\n") }
      if rng.chance(0.3) { _ = send(speaker, "say\nsay \u{1b}\nlook\nrecap\nhelp\n") }
      if rng.chance(0.1) {
        quit(speaker)
        _ = join("red", speaker)
        accepted_at[at].clear()
      }

      for name in trio { _ = receive(name) }
      wait(1ms * rng.below(10_000))

      now = checkpoint().at
      count = 1 + rng.below(25)
      var heard = "", refusals = ""
      for number in 1..=count {
        if accepted_at[at].count(then => now - then < 60_000) >= 20 {
          refusals.add(answers.too_many_says)
        } else if round >= parade_round {
          refusals.add(answers.not_over)
        } else {
          accepted_at[at].push(now)
          heard.add("* {speaker} says: {number}\n")
        }
      }

      expect send(speaker, numbered_lines("say", count)) == heard + refusals
      for name in trio.filter(name => name != speaker) { expect receive(name) == heard }
    }
  })
}

test "however much seven friends say, one who pauses reading for a minute isn't dropped"
    with scenarios {
  with_server(() => {
    speakers: List<Text> = List.filled_by(7, i => "a-very-long-one{i}")
    for name in speakers { _ = join("red", name) }
    _ = join("red", "bob")
    burst = "say {"a".repeat(24)}{"龍".repeat(76)}\n".repeat(100)  // Each line has 256 bytes.
    for pause in [0s, 1m] {
      wait(pause)
      _ = tasks.map(speakers, name => send(name, burst))
    }

    text = receive("bob")
    expect not text.contains(answers.too_far_behind) and text.count(" says: ") == 2 * 7 * 20
    expect send("bob", "say hi\n") == "* bob says: hi\n"
  })
}
